// How orderly a picture is, by its symmetry and its smoothness.
import ./picture { Picture, side }

const half = side / 2
const mirror_pairs = 2 * side * half
const touching_pairs = 2 * side * (side - 1)

type Pairs = Int where 0 <= it <= touching_pairs

// Each is a number of pairs of squares that have the same color. Symmetry counts the pairs that
// meet when the picture is folded in half, either way, and smoothness the pairs that share an edge.
pub data Order { symmetry: Pairs, smoothness: Pairs }

pub fn order_of(picture: Picture) -> Order {
  Order {
    symmetry: matching_pairs(picture, half, position => side - 1 - position),
    smoothness: matching_pairs(picture, side - 1, position => position + 1),
  }
}

// Pairs each of the first `count` squares of every row and column with its partner in that line.
fn matching_pairs(picture: Picture, count: Int, partner: fn(Int) -> Int) -> Int {
  var matches = 0
  for line in 0..side {
    for position in 0..count {
      other = partner(position)
      if picture.is_black(position, line) == picture.is_black(other, line) { matches += 1 }
      if picture.is_black(line, position) == picture.is_black(line, other) { matches += 1 }
    }
  }

  matches
}

// Symmetry and smoothness count equally. The score is a whole number, so that ties are exact.
pub fn Order.score(self) -> Int { @symmetry * touching_pairs + @smoothness * mirror_pairs }

pub fn Order.symmetry_percent(self) -> F64 { 100.0 * F64(@symmetry) / F64(mirror_pairs) }
pub fn Order.smoothness_percent(self) -> F64 { 100.0 * F64(@smoothness) / F64(touching_pairs) }
pub fn Order.percent(self) -> F64 { (@symmetry_percent() + @smoothness_percent()) / 2.0 }
