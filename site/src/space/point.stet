// Positions in the museum. A float alone couldn't tell one galaxy from the next, so a position is
// an exact number of wings and a small offset. Only the distances between positions are floats.
import ../rules/address { Address, Spot }
import ../rules/count { Count, bit_count }
import ../rules/level { Level }
import ./plan { room_height, room_width, wing_side }

const bits_in_a_wing = 5
const last_wing = (i128(1) << (bit_count - bits_in_a_wing)) - 1

// The offset is in the plan's units, and is less than a wing.
pub data Coordinate { wing: i128 = 0, offset: F64 = 0.0 }

// It's measured from the museum's bottom left, so y goes up.
pub data Point { x: Coordinate = Coordinate {}, y: Coordinate = Coordinate {} }

// A move that would leave the museum stops at its outer wall.
pub fn Point.moved(self, across: F64, up: F64) -> Point {
  Point { x: @x.moved(across), y: @y.moved(up) }
}

// How far across and up it is from here to another point.
pub fn Point.way_to(self, other: Point) -> (F64, F64) { (other.x.minus(@x), other.y.minus(@y)) }

fn Coordinate.minus(self, other: Coordinate) -> F64 {
  F64(@wing - other.wing) * wing_side + (@offset - other.offset)
}

fn Coordinate.moved(self, distance: F64) -> Coordinate {
  longest = plan.width_of(level.museum)
  limited = distance.clamp(-longest, longest)
  whole_wings = (limited / wing_side).trunc()
  offset = @offset + (limited - whole_wings * wing_side)
  carry = (offset / wing_side).floor()
  wing = @wing + whole_number(whole_wings) + whole_number(carry)
  if wing < 0 { return Coordinate {} }
  if wing > last_wing {
    return Coordinate { wing: last_wing, offset: wing_side - 1.0 }
  }

  Coordinate { wing, offset: offset - carry * wing_side }
}

// Converts a float that has no fraction, and that may be too large for an Int.
fn whole_number(number: F64) -> i128 {
  (_, exponent) = number.frexp()
  shift = max(exponent - 53, 0)
  i128(number.ldexp(-shift).to_int() else panic("a distance is finite")) * (i128(1) << shift)
}

// The middle of the place of this level that an address is in.
pub fn middle_of(address: Address, at: Level) -> Point {
  if at == level.frame {
    (x, y) = plan.frame_middle(address.spot(level.frame))
    return corner_of(address, level.room).moved(x, room_height - y)
  }

  corner_of(address, at).moved(plan.width_of(at) / 2.0, plan.height_of(at) / 2.0)
}

fn corner_of(address: Address, at: Level) -> Point {
  room = if at <= level.room { address.spot(level.room).column } else { 0 }
  floor = if at <= level.floor { address.spot(level.floor).row } else { 0 }
  loose = level.bits_across(at)
  Point {
    x: Coordinate { wing: first_wing(address.across, loose), offset: F64(room) * room_width },
    y: Coordinate { wing: first_wing(address.up, loose), offset: F64(floor) * room_height },
  }
}

// The number of the wing that a count is in, if its lowest `loose` bits are taken to be zero.
fn first_wing(count: Count, loose: Int) -> i128 {
  var wing: i128 = 0
  for index in reverse bits_in_a_wing..bit_count {
    wing = 2 * wing + (if index >= loose and count.bits[index] { 1 } else { 0 })
  }

  wing
}

// The address of the nearest frame in the room that this point is in.
pub fn Point.address(self) -> Address {
  room = (@x.offset / room_width).to_int_clamped(0, 3)
  floor = (@y.offset / room_height).to_int_clamped(0, 7)
  frame =
    plan.nearest_frame(@x.offset - F64(room) * room_width, F64(floor + 1) * room_height - @y.offset)

  Address { across: start_of_wing(@x.wing), up: start_of_wing(@y.wing) }
    .with_spot(level.floor, Spot { column: 0, row: floor })
    .with_spot(level.room, Spot { column: room, row: 0 })
    .with_spot(level.frame, frame)
}

fn start_of_wing(wing: i128) -> Count {
  var count = Count {}
  for index in bits_in_a_wing..bit_count {
    count.bits[index] = (wing >> (index - bits_in_a_wing)) & 1 == 1
  }

  count
}

// It's in a straight line, from the middle of one frame to that of the other.
pub fn meters_between(from: Address, to: Address) -> F64 {
  (across, up) = middle_of(from, level.frame).way_to(middle_of(to, level.frame))
  across.hypot(up) / plan.units_per_meter
}
