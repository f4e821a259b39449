// What's pointed out on the visitor's wall. It's painted in the plan's units, from the room's top
// left.
import browser
import math { tau }
import ../rules/address { Address, Heading, spots }
import ../rules/hanging { picture_at }
import ../rules/level
import ../rules/notation { column_letter }
import ../rules/picture { side }
import ../space/plan
import ./colors { coral, gold }
import ./pen { Pen, disc, polygon }

// Outlines the visitor's frame, and rings the square that's different in each of its neighbors.
pub fn outline_visitors_frame(pen: Pen, here: Address) {
  (x, y) = plan.frame_middle(here.spot(level.frame))
  pen.stroke_style = coral
  pen.line_width = 1.25
  pen.stroke_rect(x - 9.875, y - 9.875, 19.75, 19.75)
  for heading in Heading.all {
    if here.step(heading) is some(next) and next.shares(level.room, here) {
      ring_difference(pen, here, next)
    }
  }
}

fn ring_difference(pen: Pen, here: Address, next: Address) {
  (x, y) = plan.frame_middle(next.spot(level.frame))

  // The ring runs between squares, so that it hides none of them.
  pen.line_width = 0.4
  for square in picture_at(next).differences(picture_at(here)) {
    pen.begin_path()
    pen.round_rect(x + F64(square % side) - 9.0, y + F64(square / side) - 9.0, 3.0, 3.0, 0.3)
    pen.stroke()
  }
}

pub fn paint_lettering(pen: Pen) {
  pen.font = "3.6px Georgia, serif"
  pen.text_align = :center
  pen.fill_style = "#e8d3a2"
  for symbol in lettering() { pen.fill_text(symbol.text, symbol.x, symbol.y) }
}

data Symbol { text: Text, x: F64, y: F64 }

// The columns' letters go on the paneling, and the rows' numbers on the wall, as on a chessboard.
fn lettering() -> List<Symbol> {
  var symbols = List<Symbol>()
  for spot in spots(level.frame) {
    (x, y) = plan.frame_middle(spot)
    if spot.row == 0 {
      symbols.push(Symbol { text: column_letter(spot.column), x, y: 104.0 })
    }

    if spot.column == 0 {
      symbols.push(Symbol { text: "{spot.row + 1}", x: x - 14.0, y: y + 1.2 })
    }
  }

  symbols
}

// A prize ribbon, such as a show would give, for the frame whose middle is here. It runs round the
// molding, and its rosette is on the top right corner, just clear of the picture.
pub fn paint_prize(pen: Pen, x: F64, y: F64) {
  pen.stroke_style = "#3f6fd8"
  pen.line_width = 1
  pen.stroke_rect(x - 8.75, y - 8.75, 17.5, 17.5)
  paint_rosette(pen, x + 9.5, y - 9.5)
}

fn paint_rosette(pen: Pen, x: F64, y: F64) {
  for lean in [-1.0, 1.0] {
    tail = [
      (x, y),
      (x + 0.2 * lean, y + 5.6),
      (x + 0.8 * lean, y + 4.6),
      (x + 1.5 * lean, y + 5.2),
      (x + 0.9 * lean, y),
    ]
    polygon(pen, "#5b8cf0", tail)
  }

  for petal in 0..10 {
    angle = tau * F64(petal) / 10.0
    disc(pen, "#5b8cf0", x + 1.4 * angle.cos(), y + 1.4 * angle.sin(), 0.7)
  }

  disc(pen, gold, x, y, 1.1)
}
