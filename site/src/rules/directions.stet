// How to get from one frame to another.
import ./address { Address }
import ./level { Level }

// A move by whole places of one level, which keeps your spot within them. It's to the right and up
// where the numbers are positive.
pub data Leg { at: Level, across: Int, up: Int }

// The longest moves come first, and a level that needs no move is left out. No leg leaves the
// place of the next level up, so none can run into the outer wall.
pub fn legs(from: Address, to: Address) -> List<Leg> {
  var found = List<Leg>()
  for at in reverse level.frame..level.museum {
    (start, end) = (from.spot(at), to.spot(at))
    if start != end {
      found.push(Leg { at, across: end.column - start.column, up: end.row - start.row })
    }
  }

  found
}

pub fn Leg.in_words(self) -> Text {
  across = "{@across.abs()} {if @across < 0 { "left" } else { "right" }}"
  up = "{@up.abs()} {if @up < 0 { "down" } else { "up" }}"
  if @up == 0 { across } else if @across == 0 { up } else { "{across}, {up}" }
}
