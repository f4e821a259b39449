// All that's remembered of the last flight.
//
// A return is a flight back to `start`. It leaves `start` alone, but is the latest flight in every
// other way.
import storage
import ./rules/address { Address }
import ./rules/notation

data Flight { from: Address, to: Address, has_moved_since: Bool = false }

// Back's history outlasts a reload, so this has to as well. The destination reports any failure.
live saved_start = storage.slot("flight_start", "", area: :tab, shows_notice: false)

// Where the last flight began, not counting a return there.
pub var start = notation.read(@saved_start.value)

// A reload forgets this.
var latest: Flight? = none

pub fn note_start(address: Address) {
  @start = address
  @saved_start.set(notation.write(address))
}

pub fn note_take_off(from: Address, to: Address) { @latest = Flight { from, to } }

pub fn note_visitor_at(address: Address) {
  if edit @latest is some(flight) and address != flight.to { flight.has_moved_since = true }
}

pub fn went_to(address: Address) -> Bool { @latest?.to == some(address) }

// Where she took off, if she was flown to this address and hasn't moved since.
pub fn take_off_for(address: Address) -> Address? {
  flight = try @latest
  if flight.to == address and not flight.has_moved_since { flight.from } else { none }
}
