// Small drawing helpers that the painters share.
import browser
import math { tau }
import ../rules/address { Address }
import ../space/camera { Rect }

pub type Pen = CanvasRenderingContext2D

pub fn block(pen: Pen, color: Str, x: F64, y: F64, width: F64, height: F64) {
  pen.fill_style = color
  pen.fill_rect(x, y, width, height)
}

pub fn disc(pen: Pen, color: Str, x: F64, y: F64, radius: F64) {
  oval(pen, color, x, y, radius, radius)
}

pub fn oval(pen: Pen, color: Str, x: F64, y: F64, radius_x: F64, radius_y: F64) {
  pen.fill_style = color
  pen.begin_path()
  pen.ellipse(x, y, radius_x, radius_y, 0, 0, tau)
  pen.fill()
}

pub fn polygon(pen: Pen, color: Str, corners: [(F64, F64)]) {
  pen.fill_style = color
  trace_through(pen, corners)
  pen.fill()
}

pub fn line(pen: Pen, color: Str, width: F64, points: [(F64, F64)]) {
  pen.stroke_style = color
  pen.line_width = width
  pen.line_cap = :round
  pen.line_join = :round
  trace_through(pen, points)
  pen.stroke()
}

fn trace_through(pen: Pen, points: [(F64, F64)]) {
  pen.begin_path()
  for (x, y) in points { pen.line_to(x, y) }
}

// Runs `paint` with the origin at the rect's top left, and `units` across its width. The origin is
// on a whole pixel, which keeps pictures sharp.
pub fn within(pen: Pen, rect: Rect, units: F64, paint: fn()) {
  pen.save()
  pen.translate(rect.x.round(), rect.y.round())
  pen.scale(rect.width / units, rect.width / units)
  paint()
  pen.restore()
}

// It's 0 while `value` is at `from` or short of it, and rises to 1 at `to`.
pub fn ramp(value: F64, from: F64, to: F64) -> F64 {
  ((value - from) / (to - from)).clamp(0.0, 1.0)
}

// A number that looks random, and is always the same for one address. It chooses the decor.
pub fn seed_of(address: Address) -> Int {
  var seed = 1
  for index, bit in address.across.bits {
    digit = (if bit { 1 } else { 0 }) + (if address.up.bits[index] { 2 } else { 0 })
    seed = (seed * 48_271 + digit) % 2_147_483_647
  }

  seed * 16_807 % 2_147_483_647 * 69_621 % 2_147_483_647
}

// It's 0 or 1, with no pattern that the eye can see.
pub fn coin_toss(seed: Int) -> Int {
  mixed = u32.wrap(seed) *% 0x9e37_79b1
  Int(((mixed ^ (mixed >> 15)) *% 0x85eb_ca6b) >> 31)
}
