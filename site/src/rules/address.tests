import ./level

fn walk(heading: Heading, steps: Int) -> Address {
  var address = Address {}
  for _ in 0..steps {
    address = address.step(heading) else panic("the museum is larger than that")
  }

  address
}

test "43 frames across is frame 3 of room 1, in the second wing" {
  address = walk(:right, 32 + 8 + 3)
  expect address.spot(level.frame) == Spot { column: 3, row: 0 }
  expect address.spot(level.room) == Spot { column: 1, row: 0 }
  expect address.spot(level.floor) == Spot { column: 0, row: 0 }
  expect address.spot(level.wing) == Spot { column: 1, row: 0 }
}

test "86 frames up is row 2 of floor 5, in the third wing" {
  address = walk(:up, 64 + 20 + 2)
  expect address.spot(level.frame) == Spot { column: 0, row: 2 }
  expect address.spot(level.room) == Spot { column: 0, row: 0 }
  expect address.spot(level.floor) == Spot { column: 0, row: 5 }
  expect address.spot(level.wing) == Spot { column: 0, row: 2 }
}

test "a room ends after eight frames, and its floor goes on" {
  expect walk(:right, 7).shares(level.room, Address {})
  expect not walk(:right, 8).shares(level.room, Address {})
  expect walk(:right, 8).shares(level.floor, Address {})
  expect not walk(:up, 4).shares(level.floor, Address {})
}

test "an address is no more than its spots" (address: Address) {
  var rebuilt = Address {}
  for at in level.frame..level.museum { rebuilt = rebuilt.with_spot(at, address.spot(at)) }
  expect rebuilt == address
}

test "the next room is eight frames along, and there's none beyond the outer wall" {
  var eighth = Address {}
  for _ in 0..8 {
    eighth = eighth.step(:right) else panic("the museum is larger than that")
  }

  expect Address {}.next_place(level.room, :right) == some(eighth)
  expect eighth.next_place(level.room, :left) == some(Address {})
  expect eighth.next_place(each(1, 3, 43), :down) is none
}
