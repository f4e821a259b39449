// Follows the pointers on the canvas, and tells a click from a drag or a pinch.
import extra/gestures
import ./clicking
import ./marking { is_on_mark }
import ./steering
import ./visit

var pointers = gestures.Pointers.new()

// Where the mouse is, while it's over the canvas and isn't dragging.
var mouse: (F64, F64)? = none

pub live is_pressed = @pointers.count() > 0

// The place that has the pointer's tag.
pub live target = if @mouse is some((x, y)) and not visit.is_moving and not is_on_mark(x, y) {
  clicking.target_at(x, y)
} else {
  none
}

pub fn press(event: PointerEvent) {
  if event.button == 0 { @pointers.press(event) }
}

pub fn move(event: PointerEvent) {
  if @pointers.move(event) is some(motion) { steering.follow(motion) }
  steering.end_spin_if_moved(event.x, event.y)
  @mouse = if event.touch or @is_pressed { none } else { (event.x, event.y) }
}

pub fn lift(event: PointerEvent) {
  if @pointers.lift(event) { clicking.click(event) }
}

pub fn cancel(event: PointerEvent) { @pointers.cancel(event) }

pub fn leave() { @mouse = none }
