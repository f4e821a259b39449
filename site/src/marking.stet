// When the green mark shows, and on which place. space/mark.stet works out where its parts go.
import ./paint/tags { pin_rect }
import ./rules/directions { Leg }
import ./rules/level
import ./space/camera { Rect }
import ./space/mark { Mark, Surroundings }
import ./visit
import ./wayfinding

// What lies over the canvas.
var covers = List<Rect>()

pub live shown = mark_for_first_leg()

pub fn keep_clear_of(covers: List<Rect>) { @covers = covers }

pub fn is_on_mark(x: F64, y: F64) -> Bool { @shown is some(shown) and shown.has(x, y) }

fn mark_for_first_leg() -> Mark? {
  (to, leg) = (try wayfinding.destination, try wayfinding.legs_to_go.first())
  if visit.levels.mark != some(leg.zoom()) or not has_gap_for_name(leg) { return none }
  Mark(to, leg.at, leg.stop_name(to), Surroundings {
    camera: visit.camera,
    stage: visit.stage,
    covers: @covers,
    pin: if leg.at == level.frame { none } else { pin_rect(visit.pin.0, visit.pin.1) },
  })
}

// A run of steps can draw the camera back until there's no gap for the name.
fn has_gap_for_name(leg: Leg) -> Bool {
  visit.camera.level() == leg.zoom()
    or (leg.at == level.frame and visit.stage.scale(visit.camera.zoom) >= 1.0)
}
