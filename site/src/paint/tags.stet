// What's drawn over the museum at the same size whatever the zoom. It's in pixels.
import browser
import ../space/camera { Rect }
import ./pen { Pen, coral, disc, night, polygon }

// A map pin, whose point is at this pixel.
pub fn paint_pin(pen: Pen, label: Str, x: F64, y: F64) {
  disc(pen, night, x, y - 20.0, 12.0)
  polygon(pen, night, [(x - 10.5, y - 14.0), (x, y + 3.0), (x + 10.5, y - 14.0)])
  disc(pen, coral, x, y - 20.0, 10.0)
  polygon(pen, coral, [(x - 8.6, y - 15.0), (x, y), (x + 8.6, y - 15.0)])
  disc(pen, night, x, y - 20.0, 3.5)
  paint_tag(pen, label, coral, x, y - 47.0)
}

// Outlines and names the place that a click would go to.
pub fn paint_target(pen: Pen, rect: Rect, name: Str) {
  paint_outline(pen, "#faf6ec", rect)
  paint_tag(pen, name, "#faf6ec", rect.middle().0, rect.y + rect.height + 12.0)
}

pub fn paint_outline(pen: Pen, color: Str, rect: Rect) {
  pen.stroke_style = color
  pen.line_width = 2
  pen.stroke_rect(rect.x, rect.y, rect.width, rect.height)
}

fn paint_tag(pen: Pen, text: Str, color: Str, x: F64, y: F64) {
  pen.font = "600 12px system-ui, sans-serif"
  pen.text_align = :center
  width = pen.measure_text(text).width + 16.0
  pen.fill_style = color
  pen.begin_path()
  pen.round_rect(x - width / 2.0, y - 10.0, width, 20.0, 10.0)
  pen.fill()
  pen.fill_style = night
  pen.fill_text(text, x, y + 4.0)
}
