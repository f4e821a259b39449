// The ways to change a drawing at the front desk.
import ./picture { Picture, side }

// A square of the pad, or a place off its edge where a stroke has strayed.
pub data Cell { column: Int, row: Int }

pub fn Cell.is_on_pad(self) -> Bool { 0 <= @column < side and 0 <= @row < side }

// With `is_mirrored`, it also paints the same squares on the other half.
pub data Brush { is_black: Bool, is_mirrored: Bool }

// A quick stroke skips squares between one event and the next, so this paints all the way.
pub fn paint_line(edit picture: Picture, from: Cell, to: Cell, brush: Brush) {
  (across, down) = (to.column - from.column, to.row - from.row)
  steps = max(max(across.abs(), down.abs()), 1)
  for step in 0..=steps {
    cell = Cell {
      column: from.column + share(across, step, steps),
      row: from.row + share(down, step, steps),
    }

    if not cell.is_on_pad() { continue }
    picture.squares[cell.row * side + cell.column] = brush.is_black
    if brush.is_mirrored {
      picture.squares[cell.row * side + side - 1 - cell.column] = brush.is_black
    }
  }
}

// It's rounded to the nearest.
fn share(whole: Int, step: Int, steps: Int) -> Int {
  (2 * whole * step + steps).floor_div(2 * steps)
}

pub fn inverted(picture: Picture) -> Picture {
  Picture.from((column, row) => not picture.is_black(column, row))
}

fn line(from: Cell, to: Cell, is_mirrored: Bool) -> Picture {
  var picture = Picture {}
  paint_line(edit picture, from, to, Brush { is_black: true, is_mirrored })
  picture
}

test "a stroke from corner to corner leaves no gaps" {
  expect line(Cell { column: 15, row: 15 }, Cell { column: 0, row: 0 }, false)
    == Picture.from((x, y) => x == y)
}

test "a stroke that runs off the pad doesn't wrap round or smear its edge" {
  expect line(Cell { column: 14, row: 2 }, Cell { column: 30, row: 2 }, false)
    == Picture.from((x, y) => x >= 14 and y == 2)
  expect line(Cell { column: -1, row: 0 }, Cell { column: -1, row: 15 }, true) == Picture {}
}

test "a mirrored brush paints both halves" {
  expect line(Cell { column: 2, row: 1 }, Cell { column: 2, row: 1 }, true).differences(Picture {})
    == [18, 29]
}
