// Being flown to a picture, with directions.
import ./rules/address { Address }
import ./rules/hanging { address_of }
import ./rules/picture { Picture }
import ./views/panel
import ./visit

pub data Trip { from: Address, to: Address }

pub var latest: Trip? = none

pub fn fly_to(address: Address) {
  if address == visit.here { return visit.return_to_room() }
  @latest = Trip { from: visit.here, to: address }
  panel.show(:directions)
  Window.scroll_into_view("halls")
  Window.focus("halls")
  visit.take_off(address)
}

pub fn fly_anywhere() {
  fly_to(address_of(Picture.from((_, _) => Random.below(2) == 1)))
}
