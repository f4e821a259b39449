// Why the directions get there, and are the shortest.
part of directions

spec fn are_best_onward(from: Address, onward: [List<Leg>], to: Address) -> Bool {
  onward.size <= level.museum
    and every at in 0..onward.size { is_best_way(from.moved_into(at, to), onward[at], to, at) }
}

// Only from another place of that level is there no way. A room's leg reaches all of its wing.
spec fn has_no_way(from: Address, to: Address, above: Level) -> Bool {
  not from.shares(if above == level.floor { level.wing } else { above }, to)
    and every route: [Leg] { not is_way(from, route, to, above) }
}

proof fn the_ways_onward_stay_best(from: Address, onward: [List<Leg>], to: Address, above: Level) {
  require onward.size == above and are_best_onward(from, onward, to)
  claim are_best_onward(from.moved_into(above, to), onward, to)

  // A larger leg leaves no trace once a smaller one has been walked.
  prove every at in 0..above {
    from.moved_into(above, to).moved_into(at, to) == from.moved_into(at, to)
  }
}

proof fn a_level_is_tried_first(from: Address, to: Address, at: Level, rest: [Leg]) {
  require at < level.museum and has_no_way(from, to, at)
  require is_best_way(from.moved_into(at, to), rest, to, at)
  claim if leg_into(from, at, to) is some(leg) {
    is_best_way(from, [leg] + rest, to, at + 1)
  } else {
    has_no_way(from, to, at + 1)
  }

  a_level_adds_one_rival(from, to, at, rest)
}

proof fn a_level_is_weighed(from: Address, to: Address, at: Level, best: [Leg], rest: [Leg]) {
  require at < level.museum and is_best_way(from, best, to, at)
  require is_best_way(from.moved_into(at, to), rest, to, at)
  claim if leg_into(from, at, to) is some(leg) and not is_shorter(best, [leg] + rest) {
    is_best_way(from, [leg] + rest, to, at + 1)
  } else {
    is_best_way(from, best, to, at + 1)
  }

  a_level_adds_one_rival(from, to, at, rest)
}

spec fn is_shorter(route: [Leg], other: [Leg]) -> Bool {
  effort(route) < effort(other) or (effort(route) == effort(other) and route.size < other.size)
}

// Of the ways that begin at this level, the best is its one leg and then the best way onward.
proof fn a_level_adds_one_rival(from: Address, to: Address, at: Level, rest: [Leg]) {
  require at < level.museum and is_best_way(from.moved_into(at, to), rest, to, at)
  claim if leg_into(from, at, to) is some(leg) {
    leg.at == at and is_way(from, [leg] + rest, to, at + 1)
  }

  claim every other: [Leg] {
    if is_way(from, other, to, at + 1) and not is_way(from, other, to, at) {
      leg_into(from, at, to) is some(leg) and is_as_good([leg] + rest, other)
    }
  } by {
    the_rival_is_as_good(from, to, at, rest, other)
  }

  a_leg_that_is_found_is_a_line(from, to, at)
}

proof fn the_rival_is_as_good(from: Address, to: Address, at: Level, rest: [Leg], other: [Leg]) {
  require at < level.museum and is_best_way(from.moved_into(at, to), rest, to, at)
  claim if is_way(from, other, to, at + 1) and not is_way(from, other, to, at) {
    leg_into(from, at, to) is some(leg) and is_as_good([leg] + rest, other)
  }

  if is_way(from, other, to, at + 1) and not is_way(from, other, to, at) {
    a_line_is_found(from, other[0], to)
    prove is_as_good(rest, other[1..])
  }
}

proof fn a_leg_that_is_found_is_a_line(from: Address, to: Address, at: Level) {
  require at < level.museum
  claim if leg_into(from, at, to) is some(leg) {
    leg.at == at and after_line(from, leg, to) == some(from.moved_into(at, to))
  }

  stop = from.moved_into(at, to)
  if leg_into(from, at, to) is some(leg) { a_leg_gets_there(from, leg, stop) }
}

proof fn a_line_is_found(from: Address, leg: Leg, to: Address) {
  claim if after_line(from, leg, to) is some(stop) {
    leg_into(from, leg.at, to) == some(leg) and stop == from.moved_into(leg.at, to)
  }

  if after_line(from, leg, to) is some(stop) { a_line_goes_as_far_as_it_says(from, leg, to) }
}

proof fn a_way_keeps_the_promises(from: Address, route: [Leg], to: Address, above: Level) {
  require is_way(from, route, to, above)
  claim after_legs(from, route) == some(to)
  claim every i in 0..route.size { keeps_the_promises(from, route, to, i) }

  if route.first() is some(first) and after_line(from, first, to) is some(stop) {
    a_way_keeps_the_promises(stop, route[1..], to, first.at)
  }
}

spec fn keeps_the_promises(from: Address, route: [Leg], to: Address, i: Int) -> Bool {
  leg = route.get(i) else return false
  stop = after_legs(from, route[..i + 1]) else return false
  stop.shares(leg.at, to)
    and (i == 0 or route[i - 1].at > leg.at)
    and leg.at != level.floor
    and 0 < max(leg.across.abs(), leg.up.abs())
}

// What's left of a route once one of its first leg's presses has been made.
spec fn after_press(route: [Leg], heading: Heading) -> [Leg] {
  require route.size > 0 and route[0].asks_for(heading)

  rest = route[0].less(heading)
  if rest.across == 0 and rest.up == 0 { route[1..] } else { [rest] + route[1..] }
}

spec fn Leg.less(self, heading: Heading) -> Leg {
  require @asks_for(heading)

  Leg { at: @at, across: @across - heading.across, up: @up - heading.upward }
}

proof fn a_press_leaves_a_way(from: Address, route: [Leg], to: Address, heading: Heading) {
  require is_way(from, route, to, level.museum) and route.size > 0 and route[0].asks_for(heading)
  claim after_arrow(from, route[0].zoom(), heading) is some(next)
    and is_way(next, after_press(route, heading), to, level.museum)
  claim effort(after_press(route, heading)) < effort(route)

  a_press_leaves_a_line(from, route[0], to, heading)
}

proof fn a_press_leaves_a_line(from: Address, leg: Leg, to: Address, heading: Heading) {
  require leg.at < level.museum and after_line(from, leg, to) is not none and leg.asks_for(heading)

  spec rest = leg.less(heading)
  claim after_arrow(from, leg.zoom(), heading) is some(next)
    and after_line(from, leg, to)
      == if rest.across == 0 and rest.up == 0 { some(next) } else { after_line(next, rest, to) }

  a_line_goes_as_far_as_it_says(from, leg, to)
  if after_line(from, leg, to) is some(stop) {
    address.a_step_toward_a_place_succeeds(from, leg.at, heading, stop)
    if from.next_place(leg.at, heading) is some(next) { a_leg_gets_there(next, rest, stop) }
  }
}

proof fn a_line_goes_as_far_as_it_says(from: Address, leg: Leg, to: Address) {
  claim if after_line(from, leg, to) is some(stop) {
    after_leg(from, leg) == some(stop)
      and stop.shares(leg.at, to)
      and leg.at != level.floor
      and 0 < max(leg.across.abs(), leg.up.abs())
  }

  claim if after_line(from, leg, to) is some(stop) {
    is_places_away(from, leg.at, leg.across, leg.up, stop)
  }

  if after_line(from, leg, to) is not none {
    sideways: Heading = if leg.across < 0 { :left } else { :right }
    arrows_add_up(from, leg.zoom(), sideways, leg.across.abs())
    if after_arrows(from, leg.zoom(), sideways, leg.across.abs()) is some(turn) {
      arrows_add_up(turn, leg.zoom(), if leg.up < 0 { :down } else { :up }, leg.up.abs())
    }
  }
}

proof fn arrows_add_up(start: Address, shown: Level, heading: Heading, times: Int) {
  require times >= 0

  spec at = level.part_shown(shown)
  claim if after_arrows(start, shown, heading, times) is some(end) {
    is_places_away(start, at, heading.across * times, heading.upward * times, end)
  }

  if times > 0 { arrows_add_up(start, shown, heading, times - 1) }
}

proof fn a_leg_gets_there(from: Address, leg: Leg, goal: Address) {
  require leg.at < level.museum and leg.at != level.floor
  require is_places_away(from, leg.at, leg.across, leg.up, goal)
  claim after_leg(from, leg) == some(goal)

  turn = Address { ..from, across: goal.across }
  sideways: Heading = if leg.across < 0 { :left } else { :right }
  arrows_get_there(from, leg.zoom(), sideways, leg.across.abs(), turn)
  arrows_get_there(turn, leg.zoom(), if leg.up < 0 { :down } else { :up }, leg.up.abs(), goal)
}

// She can't meet the outer wall on the way to a place that's inside it.
proof fn arrows_get_there(
  start: Address,
  shown: Level,
  heading: Heading,
  times: Int,
  goal: Address,
) {
  spec at = level.part_shown(shown)

  require times >= 0
  require is_places_away(start, at, heading.across * times, heading.upward * times, goal)

  claim after_arrows(start, shown, heading, times) == some(goal)

  decreases times

  if times == 0 {
    address.a_place_and_a_spot_settle_an_address(start, goal, at)
  } else {
    back = opposite(heading)
    address.a_step_toward_a_place_succeeds(goal, at, back, start)
    if goal.next_place(at, back) is some(before) {
      arrows_get_there(start, shown, heading, times - 1, before)
      address.a_step_toward_a_place_succeeds(before, at, heading, goal)
      if before.next_place(at, heading) is some(next) {
        address.a_place_and_a_spot_settle_an_address(next, goal, at)
      }
    }
  }
}

spec fn opposite(heading: Heading) -> Heading {
  match heading {
    :left => :right
    :right => :left
    :up => :down
    :down => :up
  }
}
