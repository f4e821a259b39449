// How to get from one frame to another.
import ./address { Address, Heading, is_next_to, is_places_away }
import ./count
import ./level { Level, bits_across, bits_up }
import ./notation { place_name }

part proofs/directions

// A move by whole places of one level, which keeps your spot within them. It's to the right and up
// where the numbers are positive.
pub data Leg { at: Level, across: Places, up: Places }

pub type Places = Int where -8 < it < 8

// Where an arrow key takes the visitor while a place of level `shown` fills the stage. She goes by
// frames in a room, and by larger steps when more is showing. It's none at the outer wall.
pub fn after_arrow(here: Address, shown: Level, heading: Heading) -> Address? {
  claim never panics
  claim terminates

  // Up close, a key never skips a picture.
  claim if shown <= level.room and result is some(next) { is_next_to(here, heading, next) }

  // Further out it goes by one room, and in a district by one of its parts.
  claim if shown > level.room and result is some(next) {
    stride = if shown <= level.wing { level.room } else { shown - 1 }
    is_places_away(here, stride, heading.across, heading.upward, next)
  }

  // It's refused only in the outermost places, so it never sticks, and never wraps round.
  claim (result is none) == here.is_at_outer_wall(level.part_shown(shown), heading)

  here.next_place(level.part_shown(shown), heading)
}

// Where she is after pressing it some number of times. It's none if she ran into the outer wall.
pub spec fn after_arrows(start: Address, shown: Level, heading: Heading, times: Int) -> Address? {
  if times <= 0 { return start }
  after_arrow(try after_arrows(start, shown, heading, times - 1), shown, heading)
}

// She zooms until the leg's places are the parts on the stage, and goes across and then up.
pub spec fn after_leg(start: Address, leg: Leg) -> Address? {
  if leg.at == level.museum { return none }
  shown = leg.zoom()
  turn =
    try after_arrows(start, shown, if leg.across < 0 { :left } else { :right }, leg.across.abs())
  after_arrows(turn, shown, if leg.up < 0 { :down } else { :up }, leg.up.abs())
}

pub spec fn after_legs(start: Address, route: [Leg]) -> Address? {
  first = route.first() else return start
  after_legs(try after_leg(start, first), route[1..])
}

// Whether a route gets there and keeps the promises, by places that are smaller than `above`.
spec fn is_way(from: Address, route: [Leg], to: Address, above: Level) -> Bool {
  first = route.first() else return from == to
  stop = after_line(from, first, to) else return false
  first.at < above and is_way(stop, route[1..], to, first.at)
}

// Where a leg ends, if it may be a line of the directions to `to`.
spec fn after_line(from: Address, leg: Leg, to: Address) -> Address? {
  opaque

  stop = try after_leg(from, leg)
  is_allowed = leg.at != level.floor and 0 < max(leg.across.abs(), leg.up.abs()) < 8
  if is_allowed and stop.shares(leg.at, to) { stop } else { none }
}

spec fn effort(route: [Leg]) -> Int { route.sum(leg => leg.across.abs() + leg.up.abs()) }

// Fewer presses win, then fewer legs, and then larger places sooner.
spec fn is_as_good(route: [Leg], other: [Leg]) -> Bool {
  if effort(route) != effort(other) { return effort(route) < effort(other) }
  if route.size != other.size { return route.size < other.size }
  if route.is_empty() { return true }
  if route[0].at != other[0].at { return route[0].at > other[0].at }
  is_as_good(route[1..], other[1..])
}

spec fn is_best_way(from: Address, route: [Leg], to: Address, above: Level) -> Bool {
  is_way(from, route, to, above) and every other: [Leg] {
    if is_way(from, other, to, above) { is_as_good(route, other) }
  }
}

// The shortest directions. A leg may cross into a neighboring room or district.
pub fn legs(from: Address, to: Address) -> List<Leg> {
  claim never panics
  claim terminates

  // Following them with the arrow keys gets there.
  claim after_legs(from, result) == some(to)

  // Each ends in the destination's own place of that level, which is the one that the page names.
  claim every i, leg in result {
    after_legs(from, result[..i + 1]) is some(stop) and stop.shares(leg.at, to)
  }

  claim every i in 1..result.size { result[i - 1].at > result[i].at }
  claim every leg in result { 0 < max(leg.across.abs(), leg.up.abs()) < 8 }
  claim every leg in result { leg.at != level.floor }

  // No other list that keeps those promises is better.
  claim is_best_way(from, result, to, level.museum)

  // Where a leg leaves her depends only on its level, and not on the legs before it. So this has
  // the best way onward after a leg of each level, from the smallest up.
  var onward = List<List<Leg>>()
  for at in level.frame..level.museum {
    invariant onward.size == at and are_best_onward(from, onward, to)

    proof the_ways_onward_stay_best(from, onward, to, at)
    onward.push(best_way(from.moved_into(at, to), to, onward))
  }

  route = best_way(from, to, onward)
  proof a_way_keeps_the_promises(from, route, to, level.museum)
  route
}

// Any press that the first leg asks for, across or up, can be made, and leaves fewer to go.
pub proof fn each_press_helps(from: Address, to: Address, heading: Heading) {
  claim if legs(from, to).first() is some(first) and first.asks_for(heading) {
    after_arrow(from, first.zoom(), heading) is some(next)
      and effort(legs(next, to)) < effort(legs(from, to))
  }

  route = legs(from, to)
  if route.first() is some(first) and first.asks_for(heading) {
    // The same route, less that press, is a way from there, and the best is no longer than that.
    a_press_leaves_a_way(from, route, to, heading)
  }
}

spec fn Leg.asks_for(self, heading: Heading) -> Bool {
  match heading {
    :left => @across < 0
    :right => @across > 0
    :up => @up > 0
    :down => @up < 0
  }
}

// Tries a first leg of each level that there's a way onward from.
fn best_way(from: Address, to: Address, onward: [List<Leg>]) -> List<Leg> {
  require onward.size <= level.museum
  proved require from.shares(onward.size, to) and are_best_onward(from, onward, to)
  claim is_best_way(from, result, to, onward.size)

  var best: List<Leg>? = if from == to { List<Leg>() } else { none }
  for at, rest in onward {
    invariant if best is some(found) {
      is_best_way(from, found, to, at)
    } else {
      has_no_way(from, to, at)
    }

    proof if best is some(found) {
      a_level_is_weighed(from, to, at, found, rest)
    } else {
      a_level_is_tried_first(from, to, at, rest)
    }

    leg = leg_into(from, at, to) else continue
    route = [leg] + rest

    // In a tie, the larger place wins, since it's tried later.
    if best is some(found) and (presses(found), found.size) < (presses(route), route.size) {
      continue
    }

    best = route
  }

  best else panic("a leg within the place above is never too long")
}

// The leg that ends in the destination's place of this level, if one is needed and allowed.
fn leg_into(from: Address, at: Level, to: Address) -> Leg? {
  if at == level.floor { return none }
  across = try from.across.blocks_to(bits_across(at), to.across)
  up = try from.up.blocks_to(bits_up(at), to.up)
  if across == 0 and up == 0 { none } else { Leg { at, across, up } }
}

pub fn presses(route: [Leg]) -> Int {
  claim result == effort(route)

  route.sum(leg => leg.across.abs() + leg.up.abs())
}

// The level that's shown while she walks it.
pub fn Leg.zoom(self) -> Level {
  require @at < level.museum

  if @at == level.room { level.wing } else { @at + 1 }
}

// The name of the place that it ends in.
pub fn Leg.stop_name(self, destination: Address) -> Text {
  name = place_name(destination, @at)
  if @at == level.room { "{name}, {place_name(destination, level.floor)}" } else { name }
}

pub fn Leg.in_words(self) -> Text {
  across = "{@across.abs()} {if @across < 0 { "left" } else { "right" }}"
  up = "{@up.abs()} {if @up < 0 { "down" } else { "up" }}"
  if @up == 0 { across } else if @across == 0 { up } else { "{across}, {up}" }
}
