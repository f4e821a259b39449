// The museum is one great wall, 2¹²⁸ frames wide and 2¹²⁸ high, which is divided into rooms. An
// address counts frames from its bottom left corner.
import ./count { Count, Digit, value }
import ./level { Level, bits_across, bits_up }

pub data Address { across: Count = Count {}, up: Count = Count {} }

pub type Heading = left | right | up | down

// Whether `to` is the very next frame after `from`, in that direction. A doorway or a ceiling may
// be between them.
pub spec fn is_next_to(from: Address, heading: Heading, to: Address) -> Bool {
  across = value(to.across.bits) - value(from.across.bits)
  up = value(to.up.bits) - value(from.up.bits)
  match heading {
    :left => across == -1 and to.up == from.up
    :right => across == 1 and to.up == from.up
    :up => up == 1 and to.across == from.across
    :down => up == -1 and to.across == from.across
  }
}

// It's none at the museum's outer wall.
pub fn Address.step(self, heading: Heading) -> Address? {
  claim if result is some(next) { is_next_to(self, heading, next) }
  claim (result is none) == match heading {
    :left => @across.is_first()
    :right => @across.is_last()
    :up => @up.is_last()
    :down => @up.is_first()
  }

  match heading {
    :left => Address { ..self, across: try @across.previous() }
    :right => Address { ..self, across: try @across.next() }
    :up => Address { ..self, up: try @up.next() }
    :down => Address { ..self, up: try @up.previous() }
  }
}

// Where a place is within the next larger one, counted from the bottom left.
pub data Spot { column: Digit, row: Digit }

// Every spot that a place of this level can have, from the top left, as a page is read.
pub fn spots(at: Level) -> List<Spot> {
  require at < level.museum

  (columns, rows) = (level.columns(at), level.rows(at))
  List.filled_by(columns * rows, i => Spot { column: i % columns, row: rows - 1 - i / columns })
}

// The spot of the frame, room, floor or district that this address is in.
pub fn Address.spot(self, at: Level) -> Spot {
  require at < level.museum

  Spot {
    column: @across.digit(bits_across(at), bits_across(at + 1)),
    row: @up.digit(bits_up(at), bits_up(at + 1)),
  }
}

// The address that has another spot at one level, and is otherwise the same.
pub fn Address.with_spot(self, at: Level, spot: Spot) -> Address {
  require at < level.museum

  Address {
    across: @across.with_digit(bits_across(at), bits_across(at + 1), spot.column),
    up: @up.with_digit(bits_up(at), bits_up(at + 1), spot.row),
  }
}

// Whether two addresses are in the same room, say, or the same galaxy.
pub fn Address.shares(self, at: Level, other: Address) -> Bool {
  @across.agrees_above(bits_across(at), other.across) and @up.agrees_above(bits_up(at), other.up)
}

// The address that's as far into `other`'s place of this level as this one is into its own.
pub fn Address.moved_into(self, at: Level, other: Address) -> Address {
  var moved = other
  for inner in level.frame..at { moved = moved.with_spot(inner, @spot(inner)) }
  moved
}
