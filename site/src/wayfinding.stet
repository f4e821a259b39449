// The visitor's destination, and the way there from where she stands.
import storage
import ./rules/address { Address }
import ./rules/directions { Leg, legs }
import ./rules/level
import ./rules/notation
import ./views/panel
import ./visit

live saved = storage.slot("destination", "", area: :tab)

pub var destination = notation.read(@saved.value)

// It's empty if she has arrived, or has nowhere to go.
pub live legs_to_go = if @destination is some(to) { legs(visit.here, to) } else { List<Leg>() }

// Where she took off, if she has been flown to the destination and hasn't moved since.
pub live flown_from = if @destination == some(visit.here) { visit.flown_from } else { none }

pub fn head_for(address: Address) {
  @destination = address
  @saved.set(notation.write(address))
}

pub fn forget() {
  @destination = none
  @saved.set("")
}

pub fn ask_the_way(address: Address) {
  // Asking for directions never moves her.
  claim visit.stand_at never called

  head_for(address)
  panel.show(:directions)
  show_the_way()
}

pub fn show_the_way() {
  claim visit.stand_at never called

  panel.show_halls()
  zoom_to_first_leg()
}

fn zoom_to_first_leg() {
  visit.show_her_place(@legs_to_go.first()?.zoom() else level.room)
}

// She's there at once, and the camera catches up, so each of several quick presses counts.
pub fn walk_first_leg() {
  to = @destination else return
  leg = @legs_to_go.first() else return
  visit.stand_at(visit.here.moved_into(leg.at, to))
  zoom_to_first_leg()

  // The focus stays where it is, so that Enter can press Next again.
  Window.scroll_into_view("halls")
}
