// What a click or a tap in the halls does, and a double one.
import ./marking
import ./rules/address { Address }
import ./rules/level
import ./space/target { Target }
import ./space/tremble
import ./visit
import ./wayfinding

// gestures.Taps allows less time than this.
const double_click_ms = 500.0

// Its spot is in the window, since a click can scroll the page. `frame` is the one that it was on.
data Click { x: F64, y: F64, time: F64, frame: Address? }

// The second click of a double one doesn't replace it.
var last_click: Click? = none

// Where a click on this pixel would take the visitor. It's none outside the museum, and while she
// can't pick.
pub fn target_at(x: F64, y: F64) -> Target? {
  part = level.part_shown(try visit.levels.pointer)
  under = visit.camera.point_at(x, y, visit.stage).address()
  place = visit.camera.rect_of(under, max(part, level.room), visit.stage)
  if not place.has(x, y) { return none }
  Target(visit.here.moved_into(part, under), part, visit.ranking)
}

pub fn click(event: PointerEvent) {
  // The first click has set the view moving, so what's under the second isn't what she pointed at.
  if @last_click is some(first) and first.is_doubled_by(event) {
    if first.frame == some(visit.here) { visit.go_to(visit.here, level.frame) }
    return
  }

  // She can't see what she'd be picking among the streaks.
  target = if visit.warp > 0.0 { none } else { target_at(event.x, event.y) }
  frame = if target?.at == some(level.frame) { target?.address } else { none }
  @last_click = Click { x: event.client_x, y: event.client_y, time: event.time_stamp, frame }
  if marking.is_on_mark(event.x, event.y) { return wayfinding.walk_first_leg() }
  if target is some(picked) { pick(picked) }
}

fn Click.is_doubled_by(self, event: PointerEvent) -> Bool {
  reach = if event.touch or event.pen { tremble.finger } else { tremble.mouse }
  event.time_stamp - @time <= double_click_ms
    and (event.client_x - @x).hypot(event.client_y - @y) <= reach
}

// A click goes into a district or a room, and up to a frame. One on her own frame goes closer, or
// steps back.
fn pick(target: Target) {
  shown = visit.levels.caption
  if target.at != level.frame {
    visit.go_to(target.address, target.at)
  } else if target.address == visit.here {
    visit.go_to(target.address, if shown == level.room { level.frame } else { level.room })
  } else {
    visit.go_to(target.address, shown)
  }
}
