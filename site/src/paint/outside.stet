// What's around the whole museum: its roof, its columns and steps, and the night sky. It's in the
// same units as a district.
import browser
import ./colors { paper_pixel, translucent }
import ./district { district_side }
import ./pen { Pen, block, disc, polygon }

const stone = "#cdbf9f"
const starlight = translucent(paper_pixel, 0.55)
const middle = district_side / 2.0

pub fn paint_outside(pen: Pen) {
  paint_stars(pen)
  paint_roof(pen)
  for left in [-13.0, district_side + 3.0] { paint_column(pen, left) }
  for step in 0..3 {
    reach = 16.0 + 6.0 * F64(step)
    top = district_side + 1.0 + 4.0 * F64(step)
    block(pen, stone, -reach, top, district_side + 2.0 * reach, 3.3)
  }
}

// Squaring a star's number scatters it well enough.
fn paint_stars(pen: Pen) {
  for star in 0..500 {
    x = middle + F64(star * star * 37 % 797) - 398.0
    y = middle + F64(star * star * star * 11 % 499) - 249.0
    disc(pen, starlight, x, y, 0.2 + 0.1 * F64(star % 4))
  }
}

fn paint_roof(pen: Pen) {
  polygon(pen, stone, [(-20.0, -12.0), (middle, -32.0), (district_side + 20.0, -12.0)])
  polygon(pen, "#8f8268", [(14.0, -14.5), (middle, -28.5), (district_side - 14.0, -14.5)])
  block(pen, stone, -16.0, -11.0, district_side + 32.0, 10.0)
  pen.fill_style = "#3a3020"
  pen.font = "bold 7px Georgia, serif"
  pen.text_align = :center
  pen.fill_text("M U S E U M   O F   E V E R Y   P I C T U R E", middle, -3.5, district_side)
}

fn paint_column(pen: Pen, left: F64) {
  block(pen, stone, left, 0.0, 10.0, district_side)
  for flute in 0..3 {
    block(pen, "#a89a7c", left + 1.8 + 2.7 * F64(flute), 2.0, 1.0, district_side - 4.0)
  }
}
