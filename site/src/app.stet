import widgets/shortcuts
import widgets/toasts
import ./commands
import ./views/halls { Halls }
import ./views/signposts { Caption, ZoomBar }

view Page() {
  var listener = shortcuts.Listener()

  <main
    class="museum dark"
    on.keydown={
      if @listener.press(event, commands.commands) is some(request) { commands.run(request) }
    }
  >
    <section class="stage"><Halls/><Caption/><ZoomBar/></section>
    <aside class="panel"><h1>"Museum of Every Picture"</h1></aside>
    <toasts.ToastList/>
  </main>
}
