// The green mark, which outlines and names the next place of the directions. It's in pixels.
import browser
import ../space/mark { Arrow, Mark, font_size }
import ./colors { mint, night }
import ./pen { Pen, line, polygon }
import ./tags { paint_outline, paint_pill }

pub fn paint_mark(pen: Pen, mark: Mark) {
  paint_outline(pen, mint, mark.place, thickness: mark.thickness)
  paint_pill(pen, mint, mark.tag)
  var words = mark.tag
  if mark.arrow is some(arrow) {
    paint_arrow(pen, arrow, mark.tag.height / 2.0)
    words.width -= words.height
    if arrow.x < words.middle().0 { words.x += words.height }
  }

  size = font_size(words.height)
  (x, y) = words.middle()
  pen.font = "600 {size}px system-ui, sans-serif"
  pen.text_align = :center
  pen.fill_style = night
  pen.fill_text(mark.name, x, y + size / 3.0, words.width - size)
}

fn paint_arrow(pen: Pen, arrow: Arrow, radius: F64) {
  pen.save()
  pen.translate(arrow.x, arrow.y)
  pen.rotate(arrow.angle)
  pen.scale(radius, radius)
  line(pen, night, 0.3, [(-0.65, 0.0), (0.0, 0.0)])
  polygon(pen, night, [(0.0, -0.6), (0.8, 0.0), (0.0, 0.6)])
  pen.restore()
}
