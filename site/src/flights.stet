// Being flown to a picture, with directions.
import router
import storage
import widgets/toasts
import ./links
import ./rules/address { Address }
import ./rules/hanging { address_of }
import ./rules/notation
import ./rules/picture { Picture }
import ./views/panel
import ./visit
import ./wayfinding

// Back's history outlasts a reload, so this has to as well. The destination reports any failure.
live saved_start = storage.slot("flight_start", "", area: :tab, shows_notice: false)

// Where the last flight began, not counting a return there.
pub var start = notation.read(@saved_start.value)

// Where the last flight ended, even if it was a return.
pub var last_stop: Address? = none

pub fn fly_to(address: Address) {
  if address == visit.here {
    panel.show_halls()
    return visit.return_to_room()
  }

  @start = visit.here
  @saved_start.set(notation.write(visit.here))
  wayfinding.head_for(address)
  set_off(address)
}

pub fn return_to_start() {
  if @start is some(start) { set_off(start) }
}

fn set_off(address: Address) {
  @last_stop = address
  panel.show(:directions)
  panel.show_halls()
  links.note_flight(address)
  visit.take_off(address)
}

pub fn fly_anywhere() {
  fly_to(address_of(Picture.from((_, _) => Random.below(2) == 1)))
}

// Back, Forward and a link that's pasted in all change the address from outside.
task follow_links {
  restart on router.url

  match links.linked_address() {
    some(address) => if address != visit.here { await follow_link(address) }
    none => {
      toasts.show("That link isn't the address of a picture.", kind: :warning)
      links.note_stroll(visit.here)
    }
  }
}

fn follow_link(address: Address) {
  // Going back to where she set out keeps the destination, so that she can walk there.
  if @start == some(address) { set_off(address) } else { fly_to(address) }

  // Back puts the page's scroll where it was, which on a phone is down at the desk.
  _ = await Window.next_frame()
  Window.scroll_into_view("halls")
}
