// A picture outside the canvas.
import ../rules/picture { Picture, Square, side }

// The squares in `ringed` are pointed out. It's hidden from screen readers, so its parent has to
// say what it is.
pub view Print(picture: Picture, ringed: [Square] = []) {
  <svg class="print" viewBox="0 0 {side} {side}" aria-hidden="true">
    <path d={outline(picture)}/>
    for square in ringed {
      <rect class="ring" x={square % side - 1} y={square / side - 1} width="3" height="3" rx="0.3"/>
    }
  </svg>
}

// An SVG path that has each black square.
pub fn outline(picture: Picture) -> Text {
  var path = ""
  for square, is_black in picture.squares {
    if is_black { path.add("M{square % side} {square / side}h1v1h-1z") }
  }

  path
}
