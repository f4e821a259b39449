// The visitor's destination, and the way there from where she stands.
import storage
import ./last_flight
import ./rules/address { Address }
import ./rules/directions { Leg, legs }
import ./rules/level
import ./rules/notation
import ./views/panel
import ./visit

// The way that the directions list and measure.
pub data Way { from: Address, to: Address, lines: List<Leg>, origin: Origin }

// What a way begins at.
pub table Origin | words: Str {
  visitor        | "you"
  take_off       | "where you set out"
}

// How she stands toward the destination.
pub type Standing = flying_there | flying_back | arrived | wandered_off | at_start | on_the_way

live saved = storage.slot("destination", "", area: :tab)

pub var destination = notation.read(@saved.value)

// It's empty if she has arrived, or has nowhere to go.
pub live legs_to_go = if @destination is some(to) { legs(visit.here, to) } else { List<Leg>() }

pub live way = @destination.map(to => way_to(to))

// From taking off for the destination until she next moves, it's the way that she was flown.
fn way_to(to: Address) -> Way {
  match last_flight.take_off_for(to) {
    some(from) => Way { from, to, lines: legs(from, to), origin: :take_off }
    none => Way { from: visit.here, to, lines: @legs_to_go, origin: :visitor }
  }
}

pub fn standing_toward(to: Address) -> Standing {
  if visit.here == to {
    return if visit.is_flying { :flying_there } else { :arrived }
  }

  if visit.is_flying { return :flying_back }
  if last_flight.went_to(to) { return :wandered_off }
  if last_flight.start == some(visit.here) { :at_start } else { :on_the_way }
}

pub fn head_for(address: Address) {
  @destination = address
  @saved.set(notation.write(address))
}

pub fn forget() {
  @destination = none
  @saved.set("")
}

pub fn ask_the_way(address: Address) {
  // Asking for directions never moves her.
  claim visit.stand_at never called

  head_for(address)
  panel.show(:directions)
  show_the_way()
}

pub fn show_the_way() {
  claim visit.stand_at never called

  panel.show_halls()
  zoom_to_first_leg()
}

fn zoom_to_first_leg() {
  visit.show_her_place(@legs_to_go.first()?.zoom() else level.room)
}

// She's there at once, and the camera catches up, so each of several quick presses counts.
pub fn walk_first_leg() {
  to = @destination else return
  leg = @legs_to_go.first() else return
  visit.stand_at(visit.here.moved_into(leg.at, to))
  zoom_to_first_leg()

  // The focus stays where it is, so that Enter can press Next again.
  Window.scroll_into_view("halls")
}
