// How orderly a picture is, by its symmetry and its smoothness.
import ./picture { Picture, side }

part proofs/order

const half = side / 2
const mirror_pairs = 2 * side * half
const touching_pairs = 2 * side * (side - 1)

type Pairs = Int where 0 <= it <= touching_pairs

// Each is a number of pairs of squares that have the same color. Symmetry counts the pairs that
// meet when the picture is folded in half, either way, and smoothness the pairs that share an edge.
pub data Order { symmetry: Pairs, smoothness: Pairs }

// Of the 128 pairs that meet when the picture is folded left over right, and the 128 that meet when
// it's folded top over bottom, how many match.
pub spec fn symmetry_of(picture: Picture) -> Int {
  range_list(0, 16).sum(line => folded_matches(picture, line))
}

// Of the 240 pairs that are side by side, and the 240 that are one above the other, how many match.
pub spec fn smoothness_of(picture: Picture) -> Int {
  range_list(0, 16).sum(line => touching_matches(picture, line))
}

// Each of these counts the pairs in one row, and in the column that has the same number.
spec fn folded_matches(picture: Picture, line: Int) -> Int {
  range_list(0, 8).count(x => is_alike(picture, x, line, 15 - x, line))
    + range_list(0, 8).count(y => is_alike(picture, line, y, line, 15 - y))
}

spec fn touching_matches(picture: Picture, line: Int) -> Int {
  range_list(0, 15).count(x => is_alike(picture, x, line, x + 1, line))
    + range_list(0, 15).count(y => is_alike(picture, line, y, line, y + 1))
}

spec fn is_alike(picture: Picture, x: Int, y: Int, other_x: Int, other_y: Int) -> Bool {
  picture.squares.get(16 * y + x) == picture.squares.get(16 * other_y + other_x)
}

pub fn order_of(picture: Picture) -> Order {
  claim never panics
  claim terminates
  claim result.symmetry == symmetry_of(picture)
  claim result.smoothness == smoothness_of(picture)

  Order {
    symmetry: matching_pairs(picture, half, position => side - 1 - position),
    smoothness: matching_pairs(picture, side - 1, position => position + 1),
  }
}

// Pairs each of the first `count` squares of every row and column with its partner in that line.
fn matching_pairs(picture: Picture, count: Int, partner: fn(Int) -> Int) -> Int {
  require 0 <= count < side
  claim result == range_list(0, side).sum(line => matches_in(picture, line, count, partner))

  var matches = 0
  for line in 0..side {
    invariant matches == range_list(0, line).sum(done => matches_in(picture, done, count, partner))

    spec earlier = matches
    for position in 0..count {
      invariant matches == earlier + matches_in(picture, line, position, partner)

      other = partner(position)
      if picture.is_black(position, line) == picture.is_black(other, line) { matches += 1 }
      if picture.is_black(line, position) == picture.is_black(line, other) { matches += 1 }
    }
  }

  matches
}

spec fn matches_in(picture: Picture, line: Int, count: Int, partner: fn(Int) -> Int) -> Int {
  range_list(0, count).count(x => is_alike(picture, x, line, partner(x), line))
    + range_list(0, count).count(y => is_alike(picture, line, y, line, partner(y)))
}

// Symmetry and smoothness count equally. The score is a whole number, so that ties are exact.
pub fn Order.score(self) -> Int {
  // It's the share of the 256 mirror pairs plus that of the 480 touching pairs, times 256 × 480.
  claim result == 480 * @symmetry + 256 * @smoothness

  @symmetry * touching_pairs + @smoothness * mirror_pairs
}

pub fn Order.symmetry_percent(self) -> F64 { 100.0 * F64(@symmetry) / F64(mirror_pairs) }
pub fn Order.smoothness_percent(self) -> F64 { 100.0 * F64(@smoothness) / F64(touching_pairs) }
pub fn Order.percent(self) -> F64 { (@symmetry_percent() + @smoothness_percent()) / 2.0 }
