import ../rules/address { Address, Heading }
import ../rules/count { Count, bit_count }
import ../rules/level { Level }
import ./plan

test "the middle of a frame has that frame's address" (address: Address) {
  expect middle_of(address, level.frame).address() == address
}

test "the middle of any place is in that place" (address: Address, at: Level) {
  expect middle_of(address, at).address().shares(at, address)
}

test "a step goes the way that it says, however far out it's taken" (
  from: Address,
  heading: Heading,
) {
  to = from.step(heading) else return
  (across, up) = middle_of(from, level.frame).way_to(middle_of(to, level.frame))

  // The longer steps go through a doorway or a ceiling.
  expect match heading {
    :left => up == 0.0 and (across == -26.0 or across == -74.0)
    :right => up == 0.0 and (across == 26.0 or across == 74.0)
    :up => across == 0.0 and (up == 22.0 or up == 62.0)
    :down => across == 0.0 and (up == -22.0 or up == -62.0)
  }
}

test "a move of a whole galaxy, and back, loses nothing" {
  start = middle_of(Address {}, level.frame)
  galaxy = plan.width_of(24)
  expect start.moved(galaxy, galaxy).moved(-galaxy, -galaxy) == start
}

test "moves stop at the outer walls" {
  last = Count { bits: [true; bit_count] }
  expect Point {}.moved(-1.0, -1.0e300) == Point {}
  expect Point {}.moved(1.0e300, 1.0e300).address() == Address { across: last, up: last }
}

test "the next room is eight frames along, and there's none beyond the outer wall" {
  var eighth = Address {}
  for _ in 0..8 {
    eighth = eighth.step(:right) else panic("the museum is larger than that")
  }

  expect next_place(Address {}, level.room, :right) == some(eighth)
  expect next_place(eighth, level.room, :left) == some(Address {})
  expect next_place(eighth, each(1, 3, 43), :down) is none
}
