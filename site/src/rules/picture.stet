// A black-and-white picture on a sixteen-by-sixteen grid.

pub const side = 16
pub const square_count = side * side

// Squares are numbered as a page is read, from the top left.
pub type Square = Int where 0 <= it < square_count

// A square is true if it's black.
pub data Picture { squares: [Bool; square_count] = [false; square_count] }

pub fn Picture.from(is_black: fn(Int, Int) -> Bool) -> Picture {
  var picture = Picture {}
  for square in 0..square_count {
    picture.squares[square] = is_black(square % side, square / side)
  }

  picture
}

pub fn Picture.is_black(self, column: Int, row: Int) -> Bool { @squares[row * side + column] }

pub fn Picture.differences(self, other: Picture) -> List<Square> {
  claim every square in 0..square_count {
    result.has(square) == (@squares[square] != other.squares[square])
  }

  var found = List<Square>()
  for square in 0..square_count {
    if @squares[square] != other.squares[square] { found.push(square) }
  }

  found
}

pub spec fn differ_by_one_square(a: Picture, b: Picture) -> Bool {
  any changed in 0..square_count {
    every square in 0..square_count {
      (a.squares[square] != b.squares[square]) == (square == changed)
    }
  }
}
