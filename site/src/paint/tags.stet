// The visitor's pin and the pointer's tag, which keep their size at any zoom. They're in pixels.
import browser
import ../space/camera { Rect }
import ../space/stage { Stage }
import ./colors { coral, night, paper }
import ./pen { Pen, disc, polygon }

// A map pin, whose point is at this pixel.
pub fn paint_pin(pen: Pen, label: Str, x: F64, y: F64) {
  disc(pen, night, x, y - 20.0, 12.0)
  polygon(pen, night, [(x - 10.5, y - 14.0), (x, y + 3.0), (x + 10.5, y - 14.0)])
  disc(pen, coral, x, y - 20.0, 10.0)
  polygon(pen, coral, [(x - 8.6, y - 15.0), (x, y), (x + 8.6, y - 15.0)])
  disc(pen, night, x, y - 20.0, 3.5)
  paint_tag(pen, label, coral, x, y - 47.0)
}

// About as much as that pin and its label cover.
pub fn pin_rect(x: F64, y: F64) -> Rect {
  Rect { x: x - 52.0, y: y - 57.0, width: 104.0, height: 57.0 }
}

// Outlines and names the place that a click would go to. If it's given a stage, the name stays
// between its sides.
pub fn paint_target(pen: Pen, rect: Rect, name: Str, kept_on: Stage?) {
  paint_outline(pen, paper, rect)
  paint_tag(pen, name, paper, rect.middle().0, rect.y + rect.height + 12.0, kept_on: kept_on)
}

pub fn paint_outline(pen: Pen, color: Str, rect: Rect, thickness: F64 = 2.0) {
  pen.stroke_style = color
  pen.line_width = thickness
  pen.stroke_rect(rect.x, rect.y, rect.width, rect.height)
}

fn paint_tag(pen: Pen, text: Str, color: Str, middle: F64, y: F64, kept_on: Stage? = none) {
  pen.font = "600 12px system-ui, sans-serif"
  pen.text_align = :center
  width = pen.measure_text(text).width + 16.0
  x = if kept_on is some(stage) {
    middle.clamp(width / 2.0, stage.width - width / 2.0)
  } else {
    middle
  }

  paint_pill(pen, color, Rect { x: x - width / 2.0, y: y - 10.0, width, height: 20.0 })
  pen.fill_style = night
  pen.fill_text(text, x, y + 4.0)
}

pub fn paint_pill(pen: Pen, color: Str, rect: Rect) {
  pen.fill_style = color
  pen.begin_path()
  pen.round_rect(rect.x, rect.y, rect.width, rect.height, rect.height / 2.0)
  pen.fill()
}
