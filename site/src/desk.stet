// The drawing at the front desk.
import storage
import extra/undo
import ./rules/hanging { address_of, picture_at }
import ./rules/notation
import ./rules/picture { Picture }
import ./rules/sketch { Brush, Cell, paint_line }

// `before` is the drawing as it was, and `pointer` is the finger or the mouse that's drawing.
data Stroke { pointer: Int, brush: Brush, last: Cell, before: Picture }

// A drawing is kept as its address, which loses nothing. Each tab keeps its own for a reload, and a
// new tab starts with the one that was changed last. One notice of a failure is enough.
live saved_in_tab = storage.slot("drawing", "", area: :tab, shows_notice: false)
live changed_last = storage.slot("latest_drawing", "")

pub var drawing = saved_drawing()
pub var is_mirrored = false
pub var history = undo.History<Picture>.new()
var stroke: Stroke? = none

fn saved_drawing() -> Picture {
  address = notation.read(@saved_in_tab.value)
    else notation.read(@changed_last.value)
    else return Picture {}
  picture_at(address)
}

task save_drawing {
  restart on @drawing

  written = notation.write(address_of(@drawing))

  // This also runs as the page opens, which isn't a change.
  if @drawing != saved_drawing() { @changed_last.set(written) }
  @saved_in_tab.set(written)
}

pub fn toggle_mirror() { @is_mirrored = not @is_mirrored }

// A stroke that begins on a black square rubs out.
pub fn begin_stroke(pointer: Int, cell: Cell) {
  end_any_stroke()
  if not cell.is_on_pad() { return }
  brush = Brush {
    is_black: not @drawing.is_black(cell.column, cell.row),
    is_mirrored: @is_mirrored,
  }

  @stroke = Stroke { pointer, brush, last: cell, before: @drawing }
  continue_stroke(pointer, cell)
}

pub fn continue_stroke(pointer: Int, cell: Cell) {
  if edit @stroke is some(stroke) and stroke.pointer == pointer {
    paint_line(edit @drawing, stroke.last, cell, stroke.brush)
    stroke.last = cell
  }
}

pub fn end_stroke(pointer: Int) {
  if @stroke?.pointer == some(pointer) { end_any_stroke() }
}

pub fn end_any_stroke() {
  if @stroke.take() is some(ended) { @history.record(ended.before) }
}

// It's a stroke of one square, for the keyboard.
pub fn flip(cell: Cell) {
  begin_stroke(0, cell)
  end_any_stroke()
}

pub fn replace_with(picture: Picture) {
  end_any_stroke()
  if picture != @drawing { @history.record(replace(edit @drawing, picture)) }
}

pub fn undo_change() {
  end_any_stroke()
  @history.undo(edit @drawing)
}

pub fn redo_change() {
  end_any_stroke()
  @history.redo(edit @drawing)
}
