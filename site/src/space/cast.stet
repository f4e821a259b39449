// Where the visitor and the guide are on the floor of their room.
import ../rules/address { Address }
import ../rules/level
import ./plan
import ./point { middle_of }
import ./walker { Walker }

// She's this far left of her frame's middle, so that her head is clear of the column's letter.
const step_aside = 5.5

// She stands under `here`, and he stands beside `favorite`.
pub type Cast {
  pub readonly here: Address,
  pub readonly favorite: Address,
  pub readonly visitor: Walker,
  pub readonly guide: Walker,
}

pub fn Cast.new(here: Address, favorite: Address) -> Cast {
  Cast {
    here,
    favorite,
    visitor: Walker.standing_at(across_room(here) - step_aside),
    guide: Walker.standing_at(across_room(favorite) + F64(plan.patch_width) / 2.0),
  }
}

fn across_room(address: Address) -> F64 { plan.frame_middle(address.spot(level.frame)).0 }

// They walk if it's in this room or through one of its doors, and otherwise they just appear.
pub fn Cast.move_to(edit self, here: Address, favorite: Address) {
  (across, up) = middle_of(@here, level.room).way_to(middle_of(here, level.room))
  var next = Cast(here, favorite)
  if up == 0.0 and across.abs() <= plan.room_width {
    next.visitor.x = @visitor.x - across
    next.guide.x = @guide.x - across
  }

  self = next
}

pub fn Cast.is_moving(self) -> Bool { @visitor.x != @visitor.goal or @guide.x != @guide.goal }

pub fn Cast.advance(edit self, seconds: F64) {
  @visitor.advance(seconds)
  @guide.advance(seconds)
}
