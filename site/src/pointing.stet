// What a click, a drag, a pinch and the wheel do in the halls.
import extra/gestures { Motion }
import ./rules/address { Address }
import ./rules/level
import ./space/point { Point, middle_of }
import ./visit

const pin_reach = 40.0  // It's in pixels.

// Where a click on this pixel would take the visitor. It's none outside the museum.
pub fn target_at(x: F64, y: F64) -> Address? {
  under = visit.camera.point_at(x, y, visit.stage).address()
  place = visit.camera.rect_of(under, max(visit.part_shown, level.room), visit.stage)
  if place.has(x, y) { visit.here.moved_into(visit.part_shown, under) } else { none }
}

// A click goes into a district or a room, and up to a frame. A second click on that frame goes
// closer, or steps back.
pub fn click(x: F64, y: F64) {
  // While there are streaks, she can't see what she'd be picking.
  if visit.is_on_trip or visit.warp > 0.0 { return }
  target = target_at(x, y) else return
  at = visit.camera.level()
  if at > level.room {
    visit.go_to(target, visit.part_shown)
  } else if target == visit.here {
    visit.go_to(target, if at == level.room { level.frame } else { level.room })
  } else {
    visit.go_to(target, at)
  }
}

pub fn follow(motion: Motion) {
  if visit.is_on_trip { return }
  grip = grip_at(motion.x - motion.dx, motion.y - motion.dy)
  (x, y) = visit.camera.pixel_of(grip, visit.stage)
  visit.steer(visit.camera.holding(grip, x + motion.dx, y + motion.dy, motion.scale, visit.stage))
  if visit.camera.level() <= level.room { bring_visitor_along(motion, grip) }
}

// The point that a gesture holds on to. Near the visitor's pin it's the pin, or else zooming in on
// her from far away would miss by light-years.
fn grip_at(x: F64, y: F64) -> Point {
  distance = (visit.pin.0 - x).hypot(visit.pin.1 - y)
  if visit.camera.level() > level.room and distance < pin_reach {
    middle_of(visit.here, level.frame)
  } else {
    visit.camera.point_at(x, y, visit.stage)
  }
}

// Up close, she strolls with a drag. A zoom moves her only if it has left her out of sight.
fn bring_visitor_along(motion: Motion, grip: Point) {
  if motion.pointer_count == 1 {
    if not visit.in_view.shares(visit.camera.level(), visit.here) { visit.stand_at(visit.in_view) }
  } else if visit.is_off_stage {
    visit.stand_at(grip.address())
  }
}
