import ./address { Address, Heading, Spot }
import ./level

// Follows one leg a place at a time, as a visitor would with the arrow keys.
fn followed(start: Address, leg: Leg) -> Address {
  var here = start
  for (count, heading) in [
    (leg.across, Heading.right),
    (-leg.across, Heading.left),
    (leg.up, Heading.up),
    (-leg.up, Heading.down),
  ] {
    for _ in 0..count {
      here = here.next_place(leg.at, heading) else panic("it ran into the outer wall")
    }
  }

  here
}

test "following the directions gets there" (from: Address, to: Address) {
  var here = from
  for leg in legs(from, to) { here = followed(here, leg) }
  expect here == to
}

test "the directions begin with the longest move, and skip the levels that are already right" {
  from = Address {}.with_spot(level.frame, Spot { column: 5, row: 3 })
  to = Address {}
    .with_spot(24, Spot { column: 2, row: 7 })
    .with_spot(level.floor, Spot { column: 0, row: 4 })
    .with_spot(level.frame, Spot { column: 1, row: 3 })
  expect legs(from, to).map(leg => (Int(leg.at), leg.in_words()))
    == [(24, "2 right, 7 up"), (2, "4 up"), (0, "4 left")]
  expect legs(to, from)[0].in_words() == "2 left, 7 down"
  expect legs(to, to).is_empty()
}

test "a leg's words say its moves and no others" {
  for across in -7..=7 {
    for up in -7..=7 {
      var moves = List<Text>()
      for (count, word) in [(-across, "left"), (across, "right"), (-up, "down"), (up, "up")] {
        if count > 0 { moves.push("{count} {word}") }
      }

      if not moves.is_empty() {
        expect Leg { at: 5, across, up }.in_words() == moves.join(", ")
      }
    }
  }
}
