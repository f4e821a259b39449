import ./address { Address, Heading, Spot }
import ./count { Count, bit_count }
import ./hanging { address_of }
import ./level
import ./notation
import ./postcards { Postcard }

// Follows one leg a place at a time, as a visitor would with the arrow keys.
fn followed(start: Address, leg: Leg) -> Address {
  var here = start
  for (count, heading) in [
    (leg.across, Heading.right),
    (-leg.across, Heading.left),
    (leg.up, Heading.up),
    (-leg.up, Heading.down),
  ] {
    for _ in 0..count {
      here = here.next_place(leg.at, heading) else panic("it ran into the outer wall")
    }
  }

  here
}

test "following the directions gets there" (from: Address, to: Address) {
  var here = from
  for leg in legs(from, to) { here = followed(here, leg) }
  expect here == to
}

test "the directions begin with the longest move, and skip the levels that are already right" {
  from = Address {}.with_spot(level.frame, Spot { column: 5, row: 3 })
  to = Address {}
    .with_spot(24, Spot { column: 2, row: 7 })
    .with_spot(level.floor, Spot { column: 0, row: 4 })
    .with_spot(level.frame, Spot { column: 1, row: 3 })
  expect legs(from, to).map(leg => (Int(leg.at), leg.in_words()))
    == [(24, "2 right, 7 up"), (1, "4 up"), (0, "4 left")]
  expect legs(to, from)[0].in_words() == "2 left, 7 down"
  expect legs(to, to).is_empty()
}

test "a leg's words say its moves and no others" {
  for across in -7..=7 {
    for up in -7..=7 {
      var moves = List<Text>()
      for (count, word) in [(-across, "left"), (across, "right"), (-up, "down"), (up, "up")] {
        if count > 0 { moves.push("{count} {word}") }
      }

      if not moves.is_empty() {
        expect Leg { at: 5, across, up }.in_words() == moves.join(", ")
      }
    }
  }
}

fn lines(from: Address, to: Address) -> List<Text> {
  legs(from, to).map(leg => "{leg.in_words()} to {leg.stop_name(to)}")
}

fn written(text: Str) -> Address { notation.read(text) else panic("it's an address") }

test "from the cat to the heart is 38 lines and 222 presses" {
  (cat, heart) = (address_of(Postcard.cat.picture()), address_of(Postcard.heart.picture()))
  expect presses(legs(cat, heart)) == 222
  expect lines(cat, heart)[0] == "1 left, 1 down to Aeon C3"
  expect lines(cat, heart)[35..]
    == ["4 left, 3 up to Wing A8", "2 left, 2 up to Room A, Floor 8", "7 left to Frame A4"]
}

test "a line goes through a doorway, until going by a whole room is shorter" {
  heart = address_of(Postcard.heart.picture())
  (across, expected) = each(
    (-1, "1 right to Frame A4"),
    (-4, "4 right to Frame A4"),
    (-5, "1 right to Room A, Floor 8; 3 left to Frame A4"),
  )
  expect lines(followed(heart, Leg { at: level.frame, across, up: 0 }), heart).join("; ")
    == expected
}

test "one line crosses the middle of the museum both ways" {
  expect lines(written("D4{"H8".repeat(40)}D8H4"), written("E5{"A1".repeat(42)}"))
    == ["1 right, 1 up to Frame A1"]
}

test "from corner to corner is 43 lines and 594 presses, clear of the outer wall" {
  var here = written("{"H8".repeat(41)}D8H4")
  route = legs(here, Address {})
  expect presses(route) == 594 and lines(here, Address {})[0] == "7 left, 7 down to Annex A1"
  expect lines(here, Address {})[41..]
    == ["3 left, 7 down to Room A, Floor 1", "7 left, 3 down to Frame A1"]
  for leg in route { here = followed(here, leg) }
  expect here == Address {}
}

// Each is a level, and its places' width and height in frames.
const sizes = [
  (6, 16_384, 16_384), (5, 2048, 2048), (4, 256, 256), (3, 32, 32), (1, 8, 4), (0, 1, 1),
]

// A slow model for one corner of the museum, in plain numbers. It tries every choice of levels,
// beginning with those that have larger places sooner.
fn best_by_trial(from: (Int, Int), to: (Int, Int)) -> List<Leg> {
  var ways = List<(Int, List<Leg>)>()
  for skipped in 0..64 {
    var x = from.0, y = from.1, count = 0, route = List<Leg>()
    for i, (at, width, height) in sizes {
      (across, up) = (to.0 / width - x / width, to.1 / height - y / height)
      if (skipped >> (5 - i)) & 1 == 0 and 0 < max(across.abs(), up.abs()) <= 7 {
        route.push(Leg { at, across, up })
        x += across * width
        y += up * height
        count += across.abs() + up.abs()
      }
    }

    if (x, y) == to { ways.push((count, route)) }
  }

  ways.sorted_by(way => (way.0, way.1.size))[0].1
}

fn count_of(frames: Int) -> Count {
  var count = Count {}
  for bit in 0..17 { count.bits[bit] = (frames >> bit) & 1 == 1 }
  count
}

fn check_against_trial(from: (Int, Int), to: (Int, Int)) {
  expect legs(
    Address { across: count_of(from.0), up: count_of(from.1) },
    Address { across: count_of(to.0), up: count_of(to.1) },
  ) == best_by_trial(from, to)
}

test "the directions are the best of all the lists that could be given" (
  from: (u16, u16),
  to: (u16, u16),
) {
  check_against_trial((Int(from.0), Int(from.1)), (Int(to.0), Int(to.1)))
}

// Short cuts and ties are common here.
test "the directions are the best where four cities meet" (from: (i8, i8), to: (i8, i8)) {
  check_against_trial(
    (2048 + Int(from.0) / 2, 2048 + Int(from.1) / 4),
    (2048 + Int(to.0) / 8, 2048 + Int(to.1) / 16),
  )
}
