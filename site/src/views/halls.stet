// The canvas that shows the museum.
import browser
import page
import ../marking
import ../paint/scene { Painter, Scene }
import ../pointing
import ../space/camera { Rect }
import ../space/mark { Mark }
import ../space/stage { least_side }
import ../steering
import ../visit

// When the browser resets its graphics, it gives the canvas back blank, and the painter's sheets
// too.
var is_wiped = false

pub view Halls() {
  <canvas
    id="halls"
    role="img"
    tabindex="-1"
    aria-label="The halls of the museum"
    aria-description={marking.shown.map(describe)}
    style.min-width="{least_side}px"
    style.min-height="{least_side}px"
    class.dragging={pointing.is_pressed}
    on.mount={await animate(element)}
    on.pointerdown={pointing.press(event)}
    on.pointermove={pointing.move(event)}
    on.pointerup={pointing.lift(event)}
    on.pointercancel={pointing.cancel(event)}
    on.pointerleave={pointing.leave()}
    on.wheel.prevent={steering.turn_wheel(event)}
  ></canvas>
}

fn describe(shown: Mark) -> Text {
  if shown.arrow is none { "{shown.name} is marked." } else { "An arrow points to {shown.name}." }
}

fn animate(canvas: HTMLCanvasElement) {
  ResizeObserver(_ => measure(canvas)).observe(canvas)
  measure(canvas)
  canvas.on_contextrestored(_ => @is_wiped = true)
  pen = canvas.get_context("2d") else return
  var painter = Painter(pen)
  var last_frame = await Window.next_frame()
  loop {
    if @is_wiped {
      painter = Painter(pen)
      @is_wiped = false
    }

    // The caption's size changes with its words, as well as with the window.
    if marking.shown is not none { marking.keep_clear_of(find_covers(canvas)) }
    painter.show(Scene {
      camera: visit.camera,
      cast: visit.cast,
      target: pointing.target,
      mark: marking.shown,
      is_flying: visit.is_flying,
      warp: visit.warp,
      stage: visit.stage,
      pixel_ratio: window.device_pixel_ratio,
    })

    now = await Window.next_frame()

    // A hidden tab gets no frames, so a long gap counts as a short one.
    visit.advance(min(now - last_frame, 250.0) / 1000.0)
    last_frame = now
  }
}

fn measure(canvas: HTMLCanvasElement) {
  visit.resize(F64(canvas.client_width), F64(canvas.client_height))
}

// In a very low window, the canvas goes on behind the guide's bar.
fn find_covers(canvas: HTMLCanvasElement) -> List<Rect> {
  origin = canvas.get_bounding_client_rect()
  [".caption", ".zoom-bar", ".guide-bar"].filter_map(selector => {
    box = try page.rect(selector)
    Rect { x: box.x - origin.x, y: box.y - origin.y, width: box.width, height: box.height }
  })
}
