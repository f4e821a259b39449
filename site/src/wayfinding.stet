// The visitor's destination, and the way there from where she stands.
import storage
import ./rules/address { Address }
import ./rules/directions { Leg, legs }
import ./rules/notation
import ./visit

live saved = storage.slot("destination", "", area: :tab)

pub var destination = notation.read(@saved.value)

// It's empty if she has arrived, or has nowhere to go.
pub live legs_to_go = if @destination is some(to) { legs(visit.here, to) } else { List<Leg>() }

// Where she took off, if she has been flown to the destination and hasn't moved since.
pub live flown_from = if @destination == some(visit.here) { visit.flown_from } else { none }

pub fn head_for(address: Address) {
  @destination = address
  @saved.set(notation.write(address))
}

pub fn forget() {
  @destination = none
  @saved.set("")
}
