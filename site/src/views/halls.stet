// The canvas that shows the museum.
import browser
import extra/gestures
import ../paint/scene { Painter, Scene }
import ../pointing
import ../rules/level
import ../space/stage { least_side }
import ../visit

var pointers = gestures.Pointers.new()

// Where the mouse is, while it's over the canvas and isn't dragging.
var mouse: (F64, F64)? = none

live target = if @mouse is some((x, y)) and not visit.is_moving {
  pointing.target_at(x, y)
} else {
  none
}

pub view Halls() {
  <canvas
    id="halls"
    role="img"
    tabindex="-1"
    aria-label="The halls of the museum"
    style.min-width="{least_side}px"
    style.min-height="{least_side}px"
    class.dragging={@pointers.count() > 0}
    on.mount={await animate(element)}
    on.pointerdown={if event.button == 0 { @pointers.press(event) }}
    on.pointermove={move_pointer(event)}
    on.pointerup={if @pointers.lift(event) { pointing.click(event.x, event.y) }}
    on.pointercancel={@pointers.cancel(event)}
    on.pointerleave={@mouse = none}
    on.wheel.prevent={turn_wheel(event)}
  ></canvas>
}

fn move_pointer(event: PointerEvent) {
  if @pointers.move(event) is some(motion) { pointing.follow(motion) }
  @mouse = if event.touch or @pointers.count() > 0 { none } else { (event.x, event.y) }
}

// There are forty levels of districts, so the wheel goes faster among them.
fn turn_wheel(event: PointerEvent) {
  var motion = gestures.wheel(event, always_zooms: true)
  if visit.camera.level() > level.wing + 1 { motion.scale = motion.scale.powi(3) }
  pointing.follow(motion)
}

fn animate(canvas: HTMLCanvasElement) {
  ResizeObserver(_ => measure(canvas)).observe(canvas)
  measure(canvas)
  var painter = Painter(canvas.get_context("2d") else return)
  var last_frame = await Window.next_frame()
  loop {
    painter.show(Scene {
      camera: visit.camera,
      cast: visit.cast,
      target: @target,
      is_on_trip: visit.is_on_trip,
      warp: visit.warp,
      stage: visit.stage,
      pixel_ratio: window.device_pixel_ratio,
    })

    now = await Window.next_frame()

    // A hidden tab gets no frames, so a long gap counts as a short one.
    visit.advance(min(now - last_frame, 250.0) / 1000.0)
    last_frame = now
  }
}

fn measure(canvas: HTMLCanvasElement) {
  visit.resize(F64(canvas.client_width), F64(canvas.client_height))
}
