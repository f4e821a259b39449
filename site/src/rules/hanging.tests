import ./address { Address, Heading }
import ./count { Count, bit_count }
import ./level { Level }
import ./notation
import ./picture { Picture, Square, square_count }

const all_black = Picture { squares: [true; square_count] }

test "the black picture hangs in the first corner, and its neighbors lighten a middle square" {
  corner = Address {}
  expect picture_at(corner) == all_black
  expect corner.step(:left) is none and corner.step(:down) is none

  // Squares 119 and 120 are the eighth and ninth of the eighth row.
  expect corner.step(:right).map(next => picture_at(next).differences(all_black)) == some([119])
  expect corner.step(:up).map(next => picture_at(next).differences(all_black)) == some([120])
}

test "there's nothing beyond the far corner" {
  last = Count { bits: [true; bit_count] }
  corner = Address { across: last, up: last }
  expect corner.step(:right) is none and corner.step(:up) is none
}

test "a picture comes back from its address" (picture: Picture) {
  expect picture_at(address_of(picture)) == picture
}

test "a step changes one square" (from: Address, heading: Heading) {
  to = from.step(heading) else return
  expect picture_at(from).differences(picture_at(to)).size == 1
}

test "a step across the very middle changes one square, though every bit of the count changes" {
  var count = Count { bits: [true; bit_count] }
  count.bits[bit_count - 1] = false
  from = Address { across: count }
  to = from.step(:right) else panic("the middle isn't an edge")

  // Square 240 is the bottom left corner.
  expect picture_at(from).differences(picture_at(to)) == [240]
}

test "a place leaves as many squares unsettled as it takes to tell its pictures apart" {
  for at in level.frame..=level.museum {
    squares = List.filled_by(square_count, square => square)
    expect squares.count(square => not is_settled(square, at)) == level.loose_squares(at)
  }
}

test "changing a square leaves a place unless that square is unsettled there" (
  picture: Picture,
  square: Square,
  at: Level,
) {
  var changed = picture
  changed.squares[square] = not picture.squares[square]
  expect address_of(picture).shares(at, address_of(changed)) == not is_settled(square, at)
}

// People have shared links, so these must never change. They were worked out from README.md, apart
// from the page's code. In the nth picture, a square is black if its number has bit n set. No two
// squares are alike in all eight, so moving any square changes one of these addresses.
const stripes_addresses = [
  "E2E7F1A3C8D2F1C1A6E7B5C1E2E7H3B4A6A3H3B4A6E7A6E7E2E7E2E7A6C1H3A3A6E7F1A3E2D2E2A3E2C7A3",
  "F1C1C8C1C8B4B5C1G4F8E2B4A6E7F1A3B5C1C8B4F1E7B5G5D7H6A6A3H3C1A6A3B5C1C8B4C8B4A6E7A6A3A3",
  "F1C1F1C1F1C1E2E7C8F8B5B4A6E7C8C1E2E7C8A3F1A3E2E7B5C1A6E7C8A3C8B4A6A3A6A3A6A3A6A3A6A3A3",
  "F1C1F1C1F1C1F1C1F1C1F1C1F1C1F1C1F1C1F1C1F1C1F1C1F1C1F1C1F1C1F1C1F1C1F1C1F1C1F1C1F1B1C1",
  "D4B2G7E5D4D4A1C3C3H8E5H8D4B2B2G7C3H8B2E5D4D4A1G7D4F6E5G7E5B2B2F6H8B2G7G7H8D4B2A1D4A2E1",
  "D4F6E5G7D4B2E5C3B2E5F6G7D4B2G7F6H8F6E5G7D4B2B2E5E5G7B2A1G7B2D4F6H8F6E5H8B2B2E5G7G7D8E1",
  "D4F6G7G7B2A1E5G7A1G7E5G7D4B2E5H8D4B2E5H8D4F6E5G7B2A1E5G7D4D4E5G7C3H8D4F6A1C3B2A1G7D8E1",
  "D4F6G7G7B2A1E5C3A1C3E5H8D4F6G7H8D4F6G7H8G7F6E5C3A1C3E5C3B2B2G7H8D4F6G7H8F6A1E5C3D4C6G3",
]

test "every square keeps its part of the address, so that an old link opens at the same picture" {
  for bit, written in stripes_addresses {
    stripes = Picture.from((x, y) => ((16 * y + x) >> bit) & 1 == 1)
    expect notation.write(address_of(stripes)) == written
    expect notation.read(written).map(address => picture_at(address)) == some(stripes)
  }
}
