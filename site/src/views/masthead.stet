// The museum's name, and the way to its leaflet.
import icons { Icon }
import ./about { About }

pub view Masthead() {
  var is_about_open = false

  <header class="masthead">
    <h1>"Museum of Every Picture"</h1>
    <button class="ghost icon" aria-label="How it works" on.click={@is_about_open = true}>
      <Icon name={icons.circle_help}/>
    </button>
    <p class="hint">
      "Every 16 × 16 picture in black and white already hangs here, even the one you're about to draw."
    </p>
  </header>
  if @is_about_open { <About on.close={@is_about_open = false}/> }
}
