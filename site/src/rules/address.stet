// The museum is one great wall, 2¹²⁸ frames wide and 2¹²⁸ high, which is divided into rooms. An
// address counts frames from its bottom left corner.
import ./count { Count, value }

pub data Address { across: Count = Count {}, up: Count = Count {} }

pub type Heading = left | right | up | down

// Whether `to` is the very next frame after `from`, in that direction. A doorway or a ceiling may
// be between them.
pub spec fn is_next_to(from: Address, heading: Heading, to: Address) -> Bool {
  across = value(to.across.bits) - value(from.across.bits)
  up = value(to.up.bits) - value(from.up.bits)
  match heading {
    :left => across == -1 and to.up == from.up
    :right => across == 1 and to.up == from.up
    :up => up == 1 and to.across == from.across
    :down => up == -1 and to.across == from.across
  }
}

// It's none at the museum's outer wall.
pub fn Address.step(self, heading: Heading) -> Address? {
  claim if result is some(next) { is_next_to(self, heading, next) }
  claim (result is none) == match heading {
    :left => @across.is_first()
    :right => @across.is_last()
    :up => @up.is_last()
    :down => @up.is_first()
  }

  match heading {
    :left => Address { ..self, across: try @across.previous() }
    :right => Address { ..self, across: try @across.next() }
    :up => Address { ..self, up: try @up.next() }
    :down => Address { ..self, up: try @up.previous() }
  }
}
