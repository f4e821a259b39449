// The canvas that shows the museum.
import browser
import page
import extra/gestures
import ../paint/scene { Painter, Scene }
import ../paint/tags { pin_rect }
import ../pointing
import ../rules/level
import ../space/camera { Rect }
import ../space/mark { Mark, Surroundings }
import ../space/stage { least_side }
import ../visit
import ../wayfinding

var pointers = gestures.Pointers.new()

// Where the mouse is, while it's over the canvas and isn't dragging.
var mouse: (F64, F64)? = none

// What lies over the canvas.
var covers = List<Rect>()

// When the browser resets its graphics, it gives the canvas back blank, and the painter's sheets
// too.
var is_wiped = false

live next_mark = mark_for_first_leg()

live target = if @mouse is some((x, y)) and not visit.is_moving and not is_on_mark(x, y) {
  pointing.target_at(x, y)
} else {
  none
}

pub view Halls() {
  <canvas
    id="halls"
    role="img"
    tabindex="-1"
    aria-label="The halls of the museum"
    aria-description={@next_mark.map(describe)}
    style.min-width="{least_side}px"
    style.min-height="{least_side}px"
    class.dragging={@pointers.count() > 0}
    on.mount={await animate(element)}
    on.pointerdown={if event.button == 0 { @pointers.press(event) }}
    on.pointermove={move_pointer(event)}
    on.pointerup={if @pointers.lift(event) { pointing.click(event, is_on_mark(event.x, event.y)) }}
    on.pointercancel={@pointers.cancel(event)}
    on.pointerleave={@mouse = none}
    on.wheel.prevent={turn_wheel(event)}
  ></canvas>
}

fn mark_for_first_leg() -> Mark? {
  (to, leg) = (try wayfinding.destination, try wayfinding.legs_to_go.first())
  if visit.levels.mark != some(leg.zoom()) { return none }

  // A run of steps can draw the camera back until there's no gap for the name.
  has_gaps = visit.camera.level() == leg.zoom()
    or (leg.at == level.frame and visit.stage.scale(visit.camera.zoom) >= 1.0)
  if not has_gaps { return none }
  Mark(to, leg.at, leg.stop_name(to), Surroundings {
    camera: visit.camera,
    stage: visit.stage,
    covers: @covers,
    pin: if leg.at == level.frame { none } else { pin_rect(visit.pin.0, visit.pin.1) },
  })
}

fn describe(shown: Mark) -> Text {
  if shown.arrow is none { "{shown.name} is marked." } else { "An arrow points to {shown.name}." }
}

fn is_on_mark(x: F64, y: F64) -> Bool { @next_mark is some(shown) and shown.has(x, y) }

fn move_pointer(event: PointerEvent) {
  if @pointers.move(event) is some(motion) { pointing.follow(motion) }
  pointing.hover(event.x, event.y)
  @mouse = if event.touch or @pointers.count() > 0 { none } else { (event.x, event.y) }
}

// There are forty levels of districts, so the wheel goes faster among them.
fn turn_wheel(event: PointerEvent) {
  var motion = gestures.wheel(event, always_zooms: true)
  if visit.camera.level() > level.wing + 1 { motion.scale = motion.scale.powi(3) }
  pointing.follow_wheel(motion)
}

fn animate(canvas: HTMLCanvasElement) {
  ResizeObserver(_ => measure(canvas)).observe(canvas)
  measure(canvas)
  canvas.on_contextrestored(_ => @is_wiped = true)
  pen = canvas.get_context("2d") else return
  var painter = Painter(pen)
  var last_frame = await Window.next_frame()
  loop {
    if @is_wiped {
      painter = Painter(pen)
      @is_wiped = false
    }

    // The caption's size changes with its words, as well as with the window.
    if @next_mark is not none { @covers = find_covers(canvas) }
    painter.show(Scene {
      camera: visit.camera,
      cast: visit.cast,
      target: @target,
      mark: @next_mark,
      is_flying: visit.is_flying,
      warp: visit.warp,
      stage: visit.stage,
      pixel_ratio: window.device_pixel_ratio,
    })

    now = await Window.next_frame()

    // A hidden tab gets no frames, so a long gap counts as a short one.
    visit.advance(min(now - last_frame, 250.0) / 1000.0)
    last_frame = now
  }
}

fn measure(canvas: HTMLCanvasElement) {
  visit.resize(F64(canvas.client_width), F64(canvas.client_height))
}

// In a very low window, the canvas goes on behind the guide's bar.
fn find_covers(canvas: HTMLCanvasElement) -> List<Rect> {
  origin = canvas.get_bounding_client_rect()
  [".caption", ".zoom-bar", ".guide-bar"].filter_map(selector => {
    box = try page.rect(selector)
    Rect { x: box.x - origin.x, y: box.y - origin.y, width: box.width, height: box.height }
  })
}
