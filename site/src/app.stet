import widgets/shortcuts
import widgets/toasts
import ./commands
import ./views/guide_bar { GuideBar }
import ./views/halls { Halls }
import ./views/panel { Panel }
import ./views/signposts { Caption, ZoomBar }

view Page() {
  var listener = shortcuts.Listener()

  <main
    class="museum dark"
    on.keydown={
      if @listener.press(event, commands.commands) is some(request) { commands.run(request) }
    }
  >
    <section class="halls">
      <div class="stage"><Halls/><Caption/><ZoomBar/></div>
      <GuideBar/>
    </section>
    <Panel/>
    <toasts.ToastList/>
  </main>
}
