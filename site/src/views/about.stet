// The leaflet that says how the museum works.
import widgets/dialog
import widgets/shortcuts
import ../commands

pub view About(on.close) {
  <dialog.Dialog class="about" aria-label="How the museum works" on.close={on.close()}>
    <h2 tabindex="-1" autofocus>"How the museum works"</h2>
    <p>
      "A picture has 256 squares, so there are 2"
      <sup>"256"</sup>
      " pictures. Each hangs here exactly once, and nearly all of them look like static. Nothing is stored: a picture and its address are the same 256 facts, written in two ways."
    </p>
    <p>
      "Any two neighboring frames differ by one square, even through a doorway or a ceiling. The middle squares change from frame to frame, and those further out change only from one district to the next. So a district's sign shows what all its pictures share, and is gray where they vary."
    </p>
    <p>
      "The guide ranks the 32 pictures of your room, and no others. Symmetry is how many squares match when a picture is folded in half, each way. Smoothness is how many touching squares match. They count equally."
    </p>
    <h3>"Getting about"</h3>
    <p>
      "Click a frame, a room or a sign to go there. Drag to stroll, and scroll or pinch to zoom."
    </p>
    <shortcuts.Sheet commands={commands.listed}/>
    <footer><button class="primary" on.click={on.close()}>"Back to the halls"</button></footer>
  </dialog.Dialog>
}
