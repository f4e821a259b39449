// The guide's ranking of the pictures in one room.
import ./address { Address, Spot }
import ./hanging { picture_at }
import ./level
import ./order { Order, order_of, smoothness_of, symmetry_of }
import ./picture { Picture }

pub const frames_in_a_room = 32

pub data Exhibit { address: Address, picture: Picture, order: Order }

pub fn exhibit_at(address: Address) -> Exhibit {
  claim result.address == address and result.picture == picture_at(address)
  claim result.order == order_of(picture_at(address))

  picture = picture_at(address)
  Exhibit { address, picture, order: order_of(picture) }
}

// The pictures of the room that `here` is in, with the most orderly first. Those that tie stay in
// reading order.
pub fn ranking(here: Address) -> List<Exhibit> {
  claim never panics
  claim terminates

  // It has every picture in this room, and none from any other.
  claim result.size == frames_in_a_room
  claim every exhibit in result { exhibit.address.shares(level.room, here) }
  claim every address: Address {
    if address.shares(level.room, here) { result.has(exhibit_at(address)) }
  }

  // Each is judged by the picture that really hangs there.
  claim every exhibit in result { exhibit == exhibit_at(exhibit.address) }

  claim every later in 0..result.size {
    every earlier in 0..later { result[earlier].order.score() >= result[later].order.score() }
  }

  claim every later in 0..result.size {
    every earlier in 0..later {
      if result[earlier].order.score() == result[later].order.score() {
        reading_index(result[earlier].address) < reading_index(result[later].address)
      }
    }
  }

  var exhibits = List.filled_by(frames_in_a_room, i => exhibit_at(frame_in_room(here, i)))
  prove every address: Address {
    if address.shares(level.room, here) { exhibits.has(exhibit_at(address)) }
  } by {
    every_frame_has_an_index(here, address)
  }

  exhibits.sort_by(exhibit => -exhibit.order.score())
  exhibits
}

// The guide is never shown up by another picture in the room.
pub proof fn nothing_in_the_room_beats_the_first(here: Address, other: Address) {
  require other.shares(level.room, here)
  claim ranking(here)[0].order.score() >= order_of(picture_at(other)).score()
}

// A picture that's better in one way, and no worse in the other, is never ranked behind.
pub proof fn more_order_never_ranks_lower(here: Address, earlier: Int, later: Int) {
  require 0 <= earlier < later < frames_in_a_room
  claim not outdoes(
    picture_at(ranking(here)[later].address),
    picture_at(ranking(here)[earlier].address),
  )
}

spec fn outdoes(a: Picture, b: Picture) -> Bool {
  symmetry_of(a) >= symmetry_of(b)
    and smoothness_of(a) >= smoothness_of(b)
    and (symmetry_of(a) > symmetry_of(b) or smoothness_of(a) > smoothness_of(b))
}

// A frame's index counts from 0, as a page is read.
fn frame_in_room(here: Address, index: Int) -> Address {
  require 0 <= index < frames_in_a_room
  claim result.shares(level.room, here) and reading_index(result) == index

  here.with_spot(level.frame, Spot { column: index % 8, row: 3 - index / 8 })
}

spec fn reading_index(address: Address) -> Int {
  spot = address.spot(level.frame)
  (3 - spot.row) * 8 + spot.column
}

proof fn every_frame_has_an_index(here: Address, address: Address) {
  require address.shares(level.room, here)
  claim 0 <= reading_index(address) < frames_in_a_room
  claim frame_in_room(here, reading_index(address)) == address
}

// The guide's number for a picture with this order, counted from 1. Pictures that tie share one.
pub fn number_for(ranking: [Exhibit], order: Order) -> Int {
  claim (result == 1) == every other in ranking { other.order.score() <= order.score() }

  1 + ranking.count(other => other.order.score() > order.score())
}

// His number for the picture at an address. It's none if the ranking is another room's.
pub fn number_at(ranking: [Exhibit], address: Address) -> Int? {
  exhibit = try ranking.first_where(other => other.address == address)
  number_for(ranking, exhibit.order)
}

// The number that's seen from `here` is the one that the label gives at `there`.
pub proof fn a_step_never_belies_a_number(here: Address, there: Address) {
  claim if number_at(ranking(here), there) is some(number) {
    number == number_for(ranking(there), exhibit_at(there).order)
  }

  if there.shares(level.room, here) { a_room_has_one_ranking(here, there) }
}

proof fn a_room_has_one_ranking(here: Address, there: Address) {
  require there.shares(level.room, here)
  claim ranking(here) == ranking(there)

  prove every i in 0..frames_in_a_room { frame_in_room(here, i) == frame_in_room(there, i) }
}

pub proof fn just_her_room_has_numbers(here: Address, there: Address) {
  claim (number_at(ranking(here), there) is not none) == there.shares(level.room, here)
}
