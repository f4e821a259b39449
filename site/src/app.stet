// The page: the halls, with a panel beside them.
import widgets/shortcuts
import widgets/toasts
import ./commands
import ./views/guide_bar { GuideBar }
import ./views/halls { Halls }
import ./views/masthead { Masthead }
import ./views/panel { Panel }
import ./views/signposts { Caption, ZoomBar }

view Page() {
  var listener = shortcuts.Listener()

  <main
    class="museum"
    on.keydown={
      if @listener.press(event, commands.commands) is some(request) { commands.run(request) }
    }
    on.pointerup={commands.free_arrow_keys()}
    // A tap gives the focus only after its finger has lifted.
    on.mouseup={commands.free_arrow_keys()}
  >
    <Masthead/>
    <section class="halls">
      <div class="stage"><Halls/><Caption/><ZoomBar/></div>
      <GuideBar/>
    </section>
    <Panel/>
    <toasts.ToastList/>
  </main>
}
