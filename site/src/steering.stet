// How a drag, a pinch and the wheel move the camera, and when the visitor comes along.
import extra/gestures { Motion }
import ./rules/level
import ./space/camera { Camera }
import ./space/point { Point, middle_of }
import ./space/tremble
import ./visit

// It's in pixels.
const pin_reach = 40.0

// A point of the museum that a gesture holds on to, and the pixel where it was taken.
data Grip { point: Point, x: F64, y: F64 }

// The wheel's turns since the pointer came to rest at `x` and `y`. They left the view at `camera`.
data Spin { x: F64, y: F64, grip: Grip, camera: Camera, has_gone_out: Bool = false }

var spin: Spin? = none

// Follows a drag or a pinch.
pub fn follow(motion: Motion) {
  if visit.is_flying { return }
  grip = grip_at(motion.x - motion.dx, motion.y - motion.dy)
  pull(grip, motion)
  bring_visitor_along(motion, grip.point)
}

pub fn turn_wheel(event: PointerEvent) {
  if visit.is_flying { return }
  motion = wheel_motion(event)
  end_spin_if_moved(motion.x, motion.y)
  var turns = spin_in_her_room()
    else Spin { x: motion.x, y: motion.y, grip: grip_at(motion.x, motion.y), camera: visit.camera }

  pull(turns.grip, motion)
  turns.camera = visit.camera
  if motion.scale < 1.0 { turns.has_gone_out = true }

  // Coming back in isn't a way of going anywhere, even if it leaves her out of sight.
  if not turns.has_gone_out { bring_visitor_along(motion, turns.grip.point) }
  @spin = turns
}

// There are forty levels of districts, so the wheel goes faster among them.
fn wheel_motion(event: PointerEvent) -> Motion {
  var motion = gestures.wheel(event, always_zooms: true)
  if visit.camera.level() > level.wing + 1 { motion.scale = motion.scale.powi(3) }
  motion
}

pub fn end_spin_if_moved(x: F64, y: F64) {
  if @spin is some(turns) and (turns.x - x).hypot(turns.y - y) > tremble.mouse { @spin = none }
}

// Far out, the camera stops at the outer wall, and her room slides from under the pointer. So the
// wheel keeps its grip on her room until the pointer moves, or something else moves the view.
fn spin_in_her_room() -> Spin? {
  turns = try @spin
  is_in_her_room = turns.grip.point.address().shares(level.room, visit.here)
  if is_in_her_room and turns.camera == visit.camera { turns } else { none }
}

// Near the visitor's pin it's the pin, or else zooming in on her from far away would miss by
// light-years.
fn grip_at(x: F64, y: F64) -> Grip {
  distance = (visit.pin.0 - x).hypot(visit.pin.1 - y)
  point = if visit.camera.level() > level.room and distance < pin_reach {
    middle_of(visit.here, level.frame)
  } else {
    visit.camera.point_at(x, y, visit.stage)
  }

  pixel = visit.camera.pixel_of(point, visit.stage)
  Grip { point, x: pixel.0, y: pixel.1 }
}

fn pull(grip: Grip, motion: Motion) {
  (x, y) = (grip.x + motion.dx, grip.y + motion.dy)
  visit.steer(visit.camera.holding(grip.point, x, y, motion.scale, visit.stage))
}

// Up close, she strolls with a drag. A zoom moves her only if it has left her out of sight.
fn bring_visitor_along(motion: Motion, grip: Point) {
  if visit.camera.level() > level.room { return }
  if motion.pointer_count == 1 {
    if not visit.in_view.shares(visit.camera.level(), visit.here) { visit.stand_at(visit.in_view) }
  } else if visit.is_off_stage {
    visit.stand_at(grip.address())
  }
}
