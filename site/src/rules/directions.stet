// How to get from one frame to another.
import ./address { Address, Heading, is_next_to, is_places_away }
import ./count
import ./level { Level, bits_across, bits_up }

part proofs/directions

// A move by whole places of one level, which keeps your spot within them. It's to the right and up
// where the numbers are positive.
pub data Leg { at: Level, across: Int, up: Int }

// Where an arrow key takes the visitor while a place of level `shown` fills the stage. She goes by
// frames in a room, and by larger steps when more is showing. It's none at the outer wall.
pub fn after_arrow(here: Address, shown: Level, heading: Heading) -> Address? {
  claim never panics
  claim terminates

  // Up close, a key never skips a picture.
  claim if shown <= level.room and result is some(next) { is_next_to(here, heading, next) }

  // Further out it goes by one room, and in a district by one of its parts.
  claim if shown > level.room and result is some(next) {
    stride = if shown <= level.wing { level.room } else { shown - 1 }
    is_places_away(here, stride, heading.across, heading.upward, next)
  }

  // It's refused only in the outermost places, so it never sticks, and never wraps round.
  claim (result is none) == here.is_at_outer_wall(level.part_shown(shown), heading)

  here.next_place(level.part_shown(shown), heading)
}

// Where she is after pressing it some number of times. It's none if she ran into the outer wall.
pub spec fn after_arrows(start: Address, shown: Level, heading: Heading, times: Int) -> Address? {
  if times <= 0 { return start }
  after_arrow(try after_arrows(start, shown, heading, times - 1), shown, heading)
}

// She zooms until the leg's places are the parts on the stage, and goes across and then up.
pub spec fn after_leg(start: Address, leg: Leg) -> Address? {
  shown = try Level.of(leg.at + 1)
  turn =
    try after_arrows(start, shown, if leg.across < 0 { :left } else { :right }, leg.across.abs())
  after_arrows(turn, shown, if leg.up < 0 { :down } else { :up }, leg.up.abs())
}

pub spec fn after_legs(start: Address, route: [Leg]) -> Address? {
  last = route.last() else return start
  after_leg(try after_legs(start, route[..route.size - 1]), last)
}

// The longest moves come first, and a level that needs no move is left out. No leg leaves the
// place of the next level up, so none can run into the outer wall.
pub fn legs(from: Address, to: Address) -> List<Leg> {
  claim never panics
  claim terminates

  // Following them with the arrow keys gets there.
  claim after_legs(from, result) == some(to)

  // Each ends in the destination's own place of that level, which is the one that the page names.
  claim every i, leg in result {
    after_legs(from, result[..i + 1]) is some(stop) and stop.shares(leg.at, to)
  }

  claim every i in 1..result.size { result[i - 1].at > result[i].at }
  claim every leg in result { 0 < max(leg.across.abs(), leg.up.abs()) < 8 }

  var found = List<Leg>()
  for at in reverse level.frame..level.museum {
    // She's in the right place of this level, and as far into it as when she set out.
    invariant after_legs(from, found) == some(from.moved_into(at, to))

    (start, end) = (from.spot(at), to.spot(at))
    proof a_leg_settles_its_level(from, to, at)
    if start != end {
      found.push(Leg { at, across: end.column - start.column, up: end.row - start.row })
    }
  }

  found
}

pub fn Leg.in_words(self) -> Text {
  across = "{@across.abs()} {if @across < 0 { "left" } else { "right" }}"
  up = "{@up.abs()} {if @up < 0 { "down" } else { "up" }}"
  if @up == 0 { across } else if @across == 0 { up } else { "{across}, {up}" }
}
