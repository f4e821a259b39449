// The kinds of move that the camera makes, and the level that each part of the page goes by while
// one is under way.
import ../rules/level { Level }
import ./glide { Glide }

pub type MoveKind =
  // It follows her along one level. The camera draws back on its way, but that isn't a zoom.
  | step
  // It goes to another level, or catches up with her from far away.
  | zoom
  // It takes her to a picture. The pointer can't break it off halfway, in the middle of nowhere.
  | flight

pub data Move { kind: MoveKind, glide: Glide }

// At rest these are all the camera's own level. Painting and the gestures always go by that one.
pub data Levels {
  // Where the move ends. The keys go on from here, so that quick presses add up.
  aimed: Level,
  caption: Level,
  zoom_bar: Level,
  // The pointer picks among this level's parts. It's none if she can't pick.
  pointer: Level?,
  // The green mark shows only for a line that's walked at this level.
  mark: Level?,
}

pub fn Levels.at_rest(at: Level) -> Levels {
  Levels { aimed: at, caption: at, zoom_bar: at, pointer: at, mark: at }
}

// The camera is at the level `passing`, on its way to `aimed`.
pub fn Levels.during(kind: MoveKind, passing: Level, aimed: Level) -> Levels {
  match kind {
    :step => {
      // A floor's view is as wide as a wing's, and a run of steps draws the camera back a level.
      // Any further out, the step began in a long zoom, and she can't yet see what she'd pick.
      is_near = passing <= max(aimed, level.wing) + 1
      Levels { ..Levels.at_rest(aimed), pointer: if is_near { aimed } else { none } }
    }
    :zoom => {
      // The mark would flash at a level that the zoom only passes through.
      mark = if passing == aimed { some(aimed) } else { none }
      Levels { aimed, caption: passing, zoom_bar: aimed, pointer: passing, mark }
    }
    :flight => Levels { aimed, caption: passing, zoom_bar: passing, pointer: none, mark: none }
  }
}
