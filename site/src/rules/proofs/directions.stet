// Why the directions get there.
part of directions

// She can't meet the outer wall on the way to a place that's inside it.
proof fn arrows_get_there(start: Address, at: Level, heading: Heading, times: Int, goal: Address) {
  require at < level.museum and times >= 0

  // A wing shows its rooms. A step up from one is a floor, and floors are never side by side.
  require at != level.floor or heading.across == 0 or times == 0
  require is_places_away(start, at, heading.across * times, heading.upward * times, goal)
  claim after_arrows(start, at + 1, heading, times) == some(goal)
  decreases times

  if times == 0 {
    address.a_place_and_a_spot_settle_an_address(start, goal, at)
  } else {
    back = opposite(heading)
    address.a_step_toward_a_place_succeeds(goal, at, back, start)
    if goal.next_place(at, back) is some(before) {
      arrows_get_there(start, at, heading, times - 1, before)
      address.a_step_toward_a_place_succeeds(before, at, heading, goal)
      if before.next_place(at, heading) is some(next) {
        address.a_place_and_a_spot_settle_an_address(next, goal, at)
        prove after_arrow(before, at + 1, heading) == some(next)
      }
    }
  }
}

spec fn opposite(heading: Heading) -> Heading {
  match heading {
    :left => :right
    :right => :left
    :up => :down
    :down => :up
  }
}
