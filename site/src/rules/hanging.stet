// Which picture hangs where.
//
// An address has 256 bits and a picture has 256 squares, so each bit is given a square. The bits
// are those of each count's Gray code, which is why one step changes one square. The bits that
// change most often get the squares in the middle, so near relatives have the same surroundings.
import ./address { Address, Heading, is_next_to }
import ./count { Count, bit_count }
import ./level { Level }
import ./picture { Picture, Square, differ_by_one_square, side, square_count }

// A square's rank is its place in order of distance from the middle. Even ranks show the bits of
// the count across, from the lowest, and odd ranks those of the count up.
type Rank = Int where 0 <= it < square_count

const square_of_rank: [Square; square_count] = squares_from_the_middle()
const rank_of_square: [Rank; square_count] = ranks_of_squares()

fn squares_from_the_middle() -> [Square; square_count] {
  var squares: [Square; square_count] = [0; square_count]
  for square in 0..square_count { squares[square] = square }
  squares.sort_by(square => off_middle(square % side).pow(2) + off_middle(square / side).pow(2))
  squares
}

// It's in half squares, since the middle is between two of them.
fn off_middle(position: Int) -> Int { 2 * position + 1 - side }

fn ranks_of_squares() -> [Rank; square_count] {
  var ranks: [Rank; square_count] = [0; square_count]
  for rank, square in square_of_rank { ranks[square] = rank }
  ranks
}

proof fn ranks_and_squares_pair_off() {
  claim every square in 0..square_count { square_of_rank[rank_of_square[square]] == square }
  claim every rank in 0..square_count { rank_of_square[square_of_rank[rank]] == rank }
}

// Whether `a` is nearer the middle than `b`, or is as near and comes first as a page is read.
spec fn comes_before(a: Square, b: Square) -> Bool {
  remoteness(a) < remoteness(b) or (remoteness(a) == remoteness(b) and a < b)
}

// It grows as the square of the distance from the middle, which is at column and row 7½.
spec fn remoteness(square: Square) -> Int {
  (column, row) = (square % 16, square / 16)
  column * (column - 15) + row * (row - 15)
}

// Only one order of the squares is like this. Links that people have shared depend on it.
pub proof fn ranks_go_from_the_middle_outward() {
  claim every rank in 1..square_count {
    comes_before(square_of_rank[rank - 1], square_of_rank[rank])
  }
}

// A set bit is white. That puts drawings, which are mostly white, well inside the museum, and
// leaves its first corner to the picture that's all black.
fn is_black(address: Address, rank: Rank) -> Bool {
  not (if rank % 2 == 0 {
    address.across.gray_bit(rank / 2)
  } else {
    address.up.gray_bit(rank / 2)
  })
}

pub fn picture_at(address: Address) -> Picture {
  claim never panics
  claim terminates
  claim every square in 0..square_count {
    result.squares[square] == is_black(address, rank_of_square[square])
  }

  var picture = Picture {}
  for square, rank in rank_of_square { picture.squares[square] = is_black(address, rank) }
  picture
}

pub fn address_of(picture: Picture) -> Address {
  claim never panics
  claim terminates

  // Every picture hangs somewhere, and it's where this says.
  claim picture_at(result) == picture

  proof ranks_and_squares_pair_off()
  Address { across: count_shown(picture, 0), up: count_shown(picture, 1) }
}

fn count_shown(picture: Picture, first_rank: Int) -> Count {
  require 0 <= first_rank <= 1

  Count.from_gray(
    List.filled_by(bit_count, index => not picture.squares[square_of_rank[first_rank + 2 * index]])
  )
}

pub proof fn no_picture_hangs_twice(a: Address, b: Address) {
  require picture_at(a) == picture_at(b)
  claim a == b

  ranks_and_squares_pair_off()
  prove every rank in 0..square_count { is_black(a, rank) == is_black(b, rank) }

  prove every i in 0..bit_count { a.across.gray_bit(i) == b.across.gray_bit(i) } by {
    prove is_black(a, 2 * i) == is_black(b, 2 * i)
  }

  prove every i in 0..bit_count { a.up.gray_bit(i) == b.up.gray_bit(i) } by {
    prove is_black(a, 2 * i + 1) == is_black(b, 2 * i + 1)
  }

  count.gray_codes_are_unique(a.across, b.across)
  count.gray_codes_are_unique(a.up, b.up)
}

pub proof fn an_address_comes_back_from_its_picture(address: Address) {
  claim address_of(picture_at(address)) == address

  no_picture_hangs_twice(address_of(picture_at(address)), address)
}

pub proof fn neighbors_differ_by_one_square(from: Address, heading: Heading, to: Address) {
  require is_next_to(from, heading, to)
  claim differ_by_one_square(picture_at(from), picture_at(to))

  match heading {
    :left => one_rank_changes_across(to, from)
    :right => one_rank_changes_across(from, to)
    :up => one_rank_changes_up(from, to)
    :down => one_rank_changes_up(to, from)
  }
}

proof fn one_rank_changes_across(left: Address, right: Address) {
  require is_next_to(left, :right, right)
  claim differ_by_one_square(picture_at(left), picture_at(right))
  claim differ_by_one_square(picture_at(right), picture_at(left))

  count.adding_one_carries(left.across.bits, right.across.bits)
  one_rank_is_one_square(left, right, 2 * count.carry_end(left.across.bits))
}

proof fn one_rank_changes_up(lower: Address, upper: Address) {
  require is_next_to(lower, :up, upper)
  claim differ_by_one_square(picture_at(lower), picture_at(upper))
  claim differ_by_one_square(picture_at(upper), picture_at(lower))

  count.adding_one_carries(lower.up.bits, upper.up.bits)
  one_rank_is_one_square(lower, upper, 2 * count.carry_end(lower.up.bits) + 1)
}

proof fn one_rank_is_one_square(a: Address, b: Address, changed: Rank) {
  require every rank in 0..square_count {
    (is_black(a, rank) != is_black(b, rank)) == (rank == changed)
  }

  claim differ_by_one_square(picture_at(a), picture_at(b))
  claim differ_by_one_square(picture_at(b), picture_at(a))

  ranks_and_squares_pair_off()
  prove every square in 0..square_count {
    (picture_at(a).squares[square] != picture_at(b).squares[square])
      == (square == square_of_rank[changed])
  }
}

// Whether a square is the same in all the pictures of any one place of this level.
pub fn is_settled(square: Square, at: Level) -> Bool {
  rank = rank_of_square[square]
  rank / 2 >= (if rank % 2 == 0 { level.bits_across(at) } else { level.bits_up(at) })
}

// So a place can have a sign that shows its settled squares, taken from any of its pictures.
pub proof fn a_place_shares_its_settled_squares(a: Address, b: Address, at: Level, square: Square) {
  require a.shares(at, b) and is_settled(square, at)
  claim picture_at(a).squares[square] == picture_at(b).squares[square]
}

// A sign is gray only where its pictures really vary.
pub proof fn a_place_varies_in_its_other_squares(a: Address, at: Level, square: Square) {
  require not is_settled(square, at)
  claim any b: Address {
    a.shares(at, b) and picture_at(a).squares[square] != picture_at(b).squares[square]
  }

  // Changing one bit of a count changes that bit of its Gray code.
  rank = rank_of_square[square]
  index = rank / 2
  b = if rank % 2 == 0 {
    Address { ..a, across: a.across.with_digit(index, index + 1, Int(not a.across.bits[index])) }
  } else {
    Address { ..a, up: a.up.with_digit(index, index + 1, Int(not a.up.bits[index])) }
  }

  prove a.shares(at, b) and picture_at(a).squares[square] != picture_at(b).squares[square]
}
