// What a click, a drag, a pinch and the wheel do in the halls.
import extra/gestures { Motion }
import ./rules/address { Address }
import ./rules/level
import ./space/camera { Camera }
import ./space/point { Point, middle_of }
import ./space/target { Target }
import ./visit
import ./wayfinding

// These are in pixels. A mouse or a finger that has moved no further than its tremble is in the
// same spot.
const pin_reach = 40.0
const mouse_tremble = 8.0
const finger_tremble = 24.0

// gestures.Taps allows less time than this.
const double_click_ms = 500.0

// Its spot is in the window, since a click can scroll the page. `frame` is the one that it was on.
data Click { x: F64, y: F64, time: F64, frame: Address? }

// The second click of a double one doesn't replace it.
var last_click: Click? = none

// A point of the museum that a gesture holds on to, and the pixel where it was taken.
data Grip { point: Point, x: F64, y: F64 }

// The wheel's turns since the pointer came to rest at `x` and `y`. They left the view at `camera`.
data Spin { x: F64, y: F64, grip: Grip, camera: Camera, has_gone_out: Bool = false }

var spin: Spin? = none

// Where a click on this pixel would take the visitor. It's none outside the museum, and while she
// can't pick.
pub fn target_at(x: F64, y: F64) -> Target? {
  part = level.part_shown(try visit.levels.pointer)
  under = visit.camera.point_at(x, y, visit.stage).address()
  place = visit.camera.rect_of(under, max(part, level.room), visit.stage)
  if not place.has(x, y) { return none }
  Target(visit.here.moved_into(part, under), part, visit.ranking)
}

pub fn click(event: PointerEvent, is_on_mark: Bool) {
  // The first click has set the view moving, so what's under the second isn't what she pointed at.
  if @last_click is some(first) and first.is_doubled_by(event) {
    if first.frame == some(visit.here) { visit.go_to(visit.here, level.frame) }
    return
  }

  // She can't see what she'd be picking among the streaks.
  target = if visit.warp > 0.0 { none } else { target_at(event.x, event.y) }
  frame = if target?.at == some(level.frame) { target?.address } else { none }
  @last_click = Click { x: event.client_x, y: event.client_y, time: event.time_stamp, frame }
  if is_on_mark { return wayfinding.walk_first_leg() }
  if target is some(picked) { pick(picked) }
}

fn Click.is_doubled_by(self, event: PointerEvent) -> Bool {
  tremble = if event.touch or event.pen { finger_tremble } else { mouse_tremble }
  event.time_stamp - @time <= double_click_ms
    and (event.client_x - @x).hypot(event.client_y - @y) <= tremble
}

// A click goes into a district or a room, and up to a frame. One on her own frame goes closer, or
// steps back.
fn pick(target: Target) {
  shown = visit.levels.caption
  if target.at != level.frame {
    visit.go_to(target.address, target.at)
  } else if target.address == visit.here {
    visit.go_to(target.address, if shown == level.room { level.frame } else { level.room })
  } else {
    visit.go_to(target.address, shown)
  }
}

// Follows a drag or a pinch.
pub fn follow(motion: Motion) {
  if visit.is_flying { return }
  grip = grip_at(motion.x - motion.dx, motion.y - motion.dy)
  pull(grip, motion)
  bring_visitor_along(motion, grip.point)
}

pub fn follow_wheel(motion: Motion) {
  if visit.is_flying { return }
  hover(motion.x, motion.y)
  var turns = spin_in_her_room()
    else Spin { x: motion.x, y: motion.y, grip: grip_at(motion.x, motion.y), camera: visit.camera }

  pull(turns.grip, motion)
  turns.camera = visit.camera
  if motion.scale < 1.0 { turns.has_gone_out = true }

  // Coming back in isn't a way of going anywhere, even if it leaves her out of sight.
  if not turns.has_gone_out { bring_visitor_along(motion, turns.grip.point) }
  @spin = turns
}

pub fn hover(x: F64, y: F64) {
  if @spin is some(turns) and (turns.x - x).hypot(turns.y - y) > mouse_tremble { @spin = none }
}

// Far out, the camera stops at the outer wall, and her room slides from under the pointer. So the
// wheel keeps its grip on her room until the pointer moves, or something else moves the view.
fn spin_in_her_room() -> Spin? {
  turns = try @spin
  is_in_her_room = turns.grip.point.address().shares(level.room, visit.here)
  if is_in_her_room and turns.camera == visit.camera { turns } else { none }
}

// Near the visitor's pin it's the pin, or else zooming in on her from far away would miss by
// light-years.
fn grip_at(x: F64, y: F64) -> Grip {
  distance = (visit.pin.0 - x).hypot(visit.pin.1 - y)
  point = if visit.camera.level() > level.room and distance < pin_reach {
    middle_of(visit.here, level.frame)
  } else {
    visit.camera.point_at(x, y, visit.stage)
  }

  pixel = visit.camera.pixel_of(point, visit.stage)
  Grip { point, x: pixel.0, y: pixel.1 }
}

fn pull(grip: Grip, motion: Motion) {
  (x, y) = (grip.x + motion.dx, grip.y + motion.dy)
  visit.steer(visit.camera.holding(grip.point, x, y, motion.scale, visit.stage))
}

// Up close, she strolls with a drag. A zoom moves her only if it has left her out of sight.
fn bring_visitor_along(motion: Motion, grip: Point) {
  if visit.camera.level() > level.room { return }
  if motion.pointer_count == 1 {
    if not visit.in_view.shares(visit.camera.level(), visit.here) { visit.stand_at(visit.in_view) }
  } else if visit.is_off_stage {
    visit.stand_at(grip.address())
  }
}
