import ./address { Address, Spot }
import ./hanging { address_of }
import ./level
import ./picture { Picture }

test "in the room of a blank picture with a speck in the middle, the blank one comes first" {
  speck = Picture.from((x, y) => (x, y) == (8, 8))
  ranked = ranking(address_of(speck))
  expect ranked[0].picture == Picture {}

  // A speck costs 2 × 480 + 4 × 256 = 1,984 points, and the room has five pictures with one. A
  // block of four is symmetric, but its outline costs 8 × 256 = 2,048.
  expect ranked[1..6].all(exhibit => exhibit.picture.differences(Picture {}).size == 1)
  expect ranked[6].picture == Picture.from((x, y) => 7 <= x <= 8 and 7 <= y <= 8)
}

test "the guide ignores a better picture in the next room" {
  speck = Picture.from((x, y) => (x, y) == (6, 7))
  expect not address_of(speck).shares(level.room, address_of(Picture {}))
  expect ranking(address_of(speck)).all(exhibit => exhibit.picture.is_black(6, 7))
}

test "pictures that tie share a number" {
  ranked = ranking(address_of(Picture {}))
  numbers = ranked.map(exhibit => number_for(ranked, exhibit.order))
  expect numbers[..7] == [1, 2, 2, 2, 2, 2, 7]
}

test "the ranking is the same from anywhere in a room" (here: Address, spot: Spot) {
  expect ranking(here.with_spot(level.frame, spot)) == ranking(here)
}
