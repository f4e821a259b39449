import ../rules/address { Address, Heading }
import ../rules/count { Count, bit_count }
import ../rules/level { Level }
import ./plan

test "the middle of a frame has that frame's address" (address: Address) {
  expect middle_of(address, level.frame).address() == address
}

test "the middle of any place is in that place" (address: Address, at: Level) {
  expect middle_of(address, at).address().shares(at, address)
}

test "a step goes the way that it says, however far out it's taken" (
  from: Address,
  heading: Heading,
) {
  to = from.step(heading) else return
  (across, up) = middle_of(from, level.frame).way_to(middle_of(to, level.frame))

  // The longer steps go through a doorway or a ceiling.
  expect match heading {
    :left => up == 0.0 and (across == -26.0 or across == -74.0)
    :right => up == 0.0 and (across == 26.0 or across == 74.0)
    :up => across == 0.0 and (up == 22.0 or up == 62.0)
    :down => across == 0.0 and (up == -22.0 or up == -62.0)
  }
}

test "a move of a whole galaxy, and back, loses nothing" {
  start = middle_of(Address {}, level.frame)
  galaxy = plan.width_of(24)
  expect start.moved(galaxy, galaxy).moved(-galaxy, -galaxy) == start
}

test "moves stop at the outer walls" {
  last = Count { bits: [true; bit_count] }
  expect Point {}.moved(-1.0, -1.0e300) == Point {}
  expect Point {}.moved(1.0e300, 1.0e300).address() == Address { across: last, up: last }
}

// What `next_place` should be, going by where things are drawn.
fn one_place_along_the_plan(address: Address, at: Level, heading: Heading) -> Address? {
  (width, height) = (plan.width_of(at), plan.height_of(at))
  (across, up) = match heading {
    :left => (-width, 0.0)
    :right => (width, 0.0)
    :up => (0.0, height)
    :down => (0.0, -height)
  }

  next = middle_of(address, level.frame).moved(across, up).address()
  if next.shares(at, address) { none } else { next }
}

test "the next place is drawn right beside this one" (address: Address) {
  for at in level.room..=level.museum {
    for heading in Heading.all {
      expect address.next_place(at, heading) == one_place_along_the_plan(address, at, heading)
    }
  }
}

test "in the corners, and where every bit carries, the next place is drawn right beside this one" {
  last = Count { bits: [true; bit_count] }
  var before_the_middle = last
  before_the_middle.bits[bit_count - 1] = false
  count = each(Count {}, before_the_middle, last)
  address = Address { across: count, up: count }
  for at in level.room..=level.museum {
    for heading in Heading.all {
      expect address.next_place(at, heading) == one_place_along_the_plan(address, at, heading)
    }
  }
}

// A room is 16 meters wide and 8 high. Its frames are 26 sixteenths of a meter apart, and 22
// upward.
fn meters_along(count: Count, bits_in_a_room: Int, frame_meters: F64, room_meters: F64) -> F64 {
  var meters = 0.0
  for index, bit in count.bits {
    if not bit { continue }
    meters += if index < bits_in_a_room {
      frame_meters.ldexp(index)
    } else {
      room_meters.ldexp(index - bits_in_a_room)
    }
  }

  meters
}

test "a distance adds up the rooms and frames on the way" (address: Address) {
  across = meters_along(address.across, 3, 26.0 / 16.0, 16.0)
  up = meters_along(address.up, 2, 22.0 / 16.0, 8.0)
  meters = across.hypot(up)
  expect meters_between(Address {}, address).is_near(meters, 1.0e-12 * meters)
  expect meters_between(address, Address {}) == meters_between(Address {}, address)
}
