// Being flown to a picture, with directions.
import router
import widgets/toasts
import ./last_flight
import ./links
import ./rules/address { Address }
import ./rules/hanging { address_of }
import ./rules/picture { Picture }
import ./views/panel
import ./visit
import ./wayfinding

pub fn fly_to(address: Address) {
  if address == visit.here {
    panel.show_halls()
    return visit.return_to_room()
  }

  last_flight.note_start(visit.here)
  wayfinding.head_for(address)
  set_off(address)
}

pub fn return_to_start() {
  if last_flight.start is some(start) { set_off(start) }
}

fn set_off(address: Address) {
  last_flight.note_take_off(visit.here, address)
  panel.show(:directions)
  panel.show_halls()
  links.note_flight(address)
  visit.take_off(address)
}

pub fn fly_anywhere() {
  fly_to(address_of(Picture.from((_, _) => Random.below(2) == 1)))
}

// Back, Forward and a link that's pasted in all change the address from outside.
task follow_links {
  restart on router.url

  match links.linked_address() {
    some(address) => if address != visit.here { await follow_link(address) }
    none => {
      toasts.show("That link isn't the address of a picture.", kind: :warning)
      links.note_stroll(visit.here)
    }
  }
}

fn follow_link(address: Address) {
  // Going back to where she set out keeps the destination, so that she can walk there.
  if last_flight.start == some(address) { set_off(address) } else { fly_to(address) }

  // Back puts the page's scroll where it was, which on a phone is down at the desk.
  _ = await Window.next_frame()
  Window.scroll_into_view("halls")
}
