// Why the directions get there.
part of directions

// Once she's in the right place of the level above, one leg takes her to the right one of this.
proof fn a_leg_settles_its_level(from: Address, to: Address, at: Level) {
  require at < level.museum

  spec start = from.spot(at)
  spec end = to.spot(at)
  claim after_leg(from.moved_into(at + 1, to), Leg {
    at,
    across: end.column - start.column,
    up: end.row - start.row,
  }) == some(from.moved_into(at, to))

  here = from.moved_into(at + 1, to)
  goal = from.moved_into(at, to)
  turn = Address { ..here, across: goal.across }
  (across, up) = (end.column - start.column, end.row - start.row)
  count.blocks_differ_by_digits(here.across, goal.across, bits_across(at), bits_across(at + 1))

  // The same goes for the count up.
  count.blocks_differ_by_digits(here.up, goal.up, bits_up(at), bits_up(at + 1))
  arrows_get_there(here, at, if across < 0 { :left } else { :right }, across.abs(), turn)
  arrows_get_there(turn, at, if up < 0 { :down } else { :up }, up.abs(), goal)
}

// She can't meet the outer wall on the way to a place that's inside it.
proof fn arrows_get_there(start: Address, at: Level, heading: Heading, times: Int, goal: Address) {
  require at < level.museum and times >= 0

  // A wing shows its rooms. A step up from one is a floor, and floors are never side by side.
  require at != level.floor or heading.across == 0 or times == 0
  require is_places_away(start, at, heading.across * times, heading.upward * times, goal)
  claim after_arrows(start, at + 1, heading, times) == some(goal)
  decreases times

  if times == 0 {
    address.a_place_and_a_spot_settle_an_address(start, goal, at)
  } else {
    back = opposite(heading)
    address.a_step_toward_a_place_succeeds(goal, at, back, start)
    if goal.next_place(at, back) is some(before) {
      arrows_get_there(start, at, heading, times - 1, before)
      address.a_step_toward_a_place_succeeds(before, at, heading, goal)
      if before.next_place(at, heading) is some(next) {
        address.a_place_and_a_spot_settle_an_address(next, goal, at)
        prove after_arrow(before, at + 1, heading) == some(next)
      }
    }
  }
}

spec fn opposite(heading: Heading) -> Heading {
  match heading {
    :left => :right
    :right => :left
    :up => :down
    :down => :up
  }
}
