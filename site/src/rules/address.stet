// The museum is one great wall, 2¹²⁸ frames wide and 2¹²⁸ high, which is divided into rooms. An
// address counts frames from its bottom left corner.
import ./count { Count, Digit, value }
import ./level { Level, bits_across, bits_up, frames_high, frames_wide }

part proofs/address

pub data Address { across: Count = Count {}, up: Count = Count {} }

pub table Heading | across: Int | upward: Int {
  left            | -1          | 0
  right           | 1           | 0
  up              | 0           | 1
  down            | 0           | -1
}

// Whether `to` is the very next frame after `from`, in that direction. A doorway or a ceiling may
// be between them.
pub spec fn is_next_to(from: Address, heading: Heading, to: Address) -> Bool {
  across = value(to.across.bits) - value(from.across.bits)
  up = value(to.up.bits) - value(from.up.bits)
  match heading {
    :left => across == -1 and to.up == from.up
    :right => across == 1 and to.up == from.up
    :up => up == 1 and to.across == from.across
    :down => up == -1 and to.across == from.across
  }
}

// It's none at the museum's outer wall.
pub fn Address.step(self, heading: Heading) -> Address? {
  claim if result is some(next) { is_next_to(self, heading, next) }
  claim (result is none) == match heading {
    :left => @across.is_first(0)
    :right => @across.is_last(0)
    :up => @up.is_last(0)
    :down => @up.is_first(0)
  }

  @next_place(level.frame, heading)
}

// How many places of this level are to the left of this address's own, and how many are below it.
pub spec fn Address.places_across(self, at: Level) -> Int { @across.blocks(bits_across(at)) }
pub spec fn Address.places_up(self, at: Level) -> Int { @up.blocks(bits_up(at)) }

// Whether `to` is that many whole places of this level from `from`, and at the same spot in its
// own.
pub spec fn is_places_away(from: Address, at: Level, across: Int, up: Int, to: Address) -> Bool {
  to.places_across(at) == from.places_across(at) + across
    and to.places_up(at) == from.places_up(at) + up
    and to.is_as_far_into(at, from)
}

pub spec fn Address.is_as_far_into(self, at: Level, other: Address) -> Bool {
  @across.agrees_below(bits_across(at), other.across) and @up.agrees_below(bits_up(at), other.up)
}

// Whether this address's place is the last of its level in that direction.
pub spec fn Address.is_at_outer_wall(self, at: Level, heading: Heading) -> Bool {
  match heading {
    :left => @across.is_first(bits_across(at))
    :right => @across.is_last(bits_across(at))
    :up => @up.is_last(bits_up(at))
    :down => @up.is_first(bits_up(at))
  }
}

// The same spot in the next place of this level. It's none at the museum's outer wall.
pub fn Address.next_place(self, at: Level, heading: Heading) -> Address? {
  claim if result is some(next) {
    is_places_away(self, at, heading.across, heading.upward, next)
  }

  claim if result is some(next) {
    if heading.upward == 0 { next.up == @up } else { next.across == @across }
  }

  claim (result is none) == @is_at_outer_wall(at, heading)

  match heading {
    :left => Address { ..self, across: try @across.previous(bits_across(at)) }
    :right => Address { ..self, across: try @across.next(bits_across(at)) }
    :up => Address { ..self, up: try @up.next(bits_up(at)) }
    :down => Address { ..self, up: try @up.previous(bits_up(at)) }
  }
}

pub proof fn a_step_is_as_long_as_its_place(from: Address, at: Level, heading: Heading) {
  claim if from.next_place(at, heading) is some(to) {
    value(to.across.bits) - value(from.across.bits) == heading.across * frames_wide(at)
      and value(to.up.bits) - value(from.up.bits) == heading.upward * frames_high(at)
  }

  level.the_bits_give_the_sizes(at)
  if from.next_place(at, heading) is some(to) {
    count.blocks_measure_a_move(from.across, to.across, bits_across(at))
    count.blocks_measure_a_move(from.up, to.up, bits_up(at))
  }
}

// Where a place is within the next larger one, counted from the bottom left.
pub data Spot { column: Digit, row: Digit }

// Every spot that a place of this level can have, from the top left, as a page is read.
pub fn spots(at: Level) -> List<Spot> {
  require at < level.museum

  (columns, rows) = (level.columns(at), level.rows(at))
  List.filled_by(columns * rows, i => Spot { column: i % columns, row: rows - 1 - i / columns })
}

// The spot of the frame, room, floor or district that this address is in.
pub fn Address.spot(self, at: Level) -> Spot {
  require at < level.museum

  Spot {
    column: @across.digit(bits_across(at), bits_across(at + 1)),
    row: @up.digit(bits_up(at), bits_up(at + 1)),
  }
}

// The address that has another spot at one level, and is otherwise the same.
pub fn Address.with_spot(self, at: Level, spot: Spot) -> Address {
  require at < level.museum

  Address {
    across: @across.with_digit(bits_across(at), bits_across(at + 1), spot.column),
    up: @up.with_digit(bits_up(at), bits_up(at + 1), spot.row),
  }
}

// Whether two addresses are in the same room, say, or the same galaxy.
pub fn Address.shares(self, at: Level, other: Address) -> Bool {
  @across.agrees_above(bits_across(at), other.across) and @up.agrees_above(bits_up(at), other.up)
}

// So a room is a block of 8 by 4 frames on the wall, and likewise for each larger place.
pub proof fn places_tile_the_wall(a: Address, b: Address, at: Level) {
  claim a.shares(at, b)
    == (value(a.across.bits) / frames_wide(at) == value(b.across.bits) / frames_wide(at)
      and value(a.up.bits) / frames_high(at) == value(b.up.bits) / frames_high(at))

  level.the_bits_give_the_sizes(at)
  count.blocks_tell_counts_apart(a.across, b.across, bits_across(at))
  count.blocks_are_a_quotient(a.across, bits_across(at))
  count.blocks_are_a_quotient(b.across, bits_across(at))

  // The same goes for the count up.
  count.blocks_tell_counts_apart(a.up, b.up, bits_up(at))
  count.blocks_are_a_quotient(a.up, bits_up(at))
  count.blocks_are_a_quotient(b.up, bits_up(at))
}

// The address that's as far into `other`'s place of this level as this one is into its own.
pub fn Address.moved_into(self, at: Level, other: Address) -> Address {
  claim result.shares(at, other) and result.is_as_far_into(at, self)

  var moved = other
  for inner in level.frame..at { moved = moved.with_spot(inner, @spot(inner)) }
  moved
}
