import ./address { Address, Heading }
import ./count { Count, bit_count }
import ./level { Level }
import ./picture { Picture, Square, square_count }

const all_black = Picture { squares: [true; square_count] }

test "the black picture hangs in the first corner, and its neighbors lighten a middle square" {
  corner = Address {}
  expect picture_at(corner) == all_black
  expect corner.step(:left) is none and corner.step(:down) is none

  // Squares 119 and 120 are the eighth and ninth of the eighth row.
  expect corner.step(:right).map(next => picture_at(next).differences(all_black)) == some([119])
  expect corner.step(:up).map(next => picture_at(next).differences(all_black)) == some([120])
}

test "there's nothing beyond the far corner" {
  last = Count { bits: [true; bit_count] }
  corner = Address { across: last, up: last }
  expect corner.step(:right) is none and corner.step(:up) is none
}

test "a picture comes back from its address" (picture: Picture) {
  expect picture_at(address_of(picture)) == picture
}

test "a step changes one square" (from: Address, heading: Heading) {
  to = from.step(heading) else return
  expect picture_at(from).differences(picture_at(to)).size == 1
}

test "so does the step across the very middle, where every bit of the count changes" {
  var count = Count { bits: [true; bit_count] }
  count.bits[bit_count - 1] = false
  from = Address { across: count }
  to = from.step(:right) else panic("the middle isn't an edge")

  // Square 240 is the bottom left corner.
  expect picture_at(from).differences(picture_at(to)) == [240]
}

test "a place leaves as many squares unsettled as it takes to tell its pictures apart" {
  for at in level.frame..=level.museum {
    squares = List.filled_by(square_count, square => square)
    expect squares.count(square => not is_settled(square, at)) == level.loose_squares(at)
  }
}

test "changing a square leaves a place unless that square is unsettled there" (
  picture: Picture,
  square: Square,
  at: Level,
) {
  var changed = picture
  changed.squares[square] = not picture.squares[square]
  expect address_of(picture).shares(at, address_of(changed)) == not is_settled(square, at)
}
