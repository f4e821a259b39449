// One room, seen as in a doll's house. It's painted in the plan's units, from its top left.
import browser
import ../rules/address { Spot, spots }
import ../rules/level
import ../space/plan { room_width }
import ./colors { highlight_gold, lip_gold, molding_gold }
import ./pen { Pen, block, disc, line, oval, polygon }

// The edges of the back wall, and of the open front.
const wall_left = 18.0
const wall_right = room_width - wall_left
const wall_top = 5.0
const wall_bottom = 107.0
const front_left = 2.0
const front_top = 1.5
const front_bottom = 124.5

const rail = 98.5

// Each is a hue and a saturation.
const wallpapers = [(352, 42), (158, 30), (212, 40), (288, 20), (188, 38), (18, 44), (232, 26)]

// What's the same in every room, made once.
pub type Fittings {
  shadows: Path2D,
  moldings: Path2D,
  highlights: Path2D,
  lips: Path2D,
  light: CanvasGradient,
}

pub fn Fittings.new(pen: Pen) -> Fittings {
  light = pen.create_radial_gradient(128, 30, 20, 128, 50, 150)
  light.add_color_stop(0, "rgb(255 226 170 / 0.20)")
  light.add_color_stop(0.6, "rgb(255 226 170 / 0.04)")
  light.add_color_stop(1, "rgb(0 0 0 / 0.25)")
  Fittings {
    shadows: squares_round_frames(9.9, 0.8),
    moldings: squares_round_frames(9.75, 0.0),
    highlights: squares_round_frames(9.25, 0.0),
    lips: squares_round_frames(8.5, 0.0),
    light,
  }
}

fn squares_round_frames(reach: F64, drop: F64) -> Path2D {
  path = Path2D()
  for spot in spots(level.frame) {
    (x, y) = plan.frame_middle(spot)
    path.rect(x - reach, y - reach + drop, 2.0 * reach, 2.0 * reach)
  }

  path
}

// From far away, the details would only cost time.
pub fn paint_room(
  pen: Pen,
  fittings: Fittings,
  seed: Int,
  pictures: OffscreenCanvas?,
  is_near: Bool,
) {
  paint_shell(pen, seed)
  if is_near {
    paint_woodwork(pen)
    paint_furniture(pen, seed)
    pen.fill_style = fittings.light
    pen.fill_rect(front_left, front_top, room_width - 2.0 * front_left, front_bottom - front_top)
  }

  paint_frames(pen, fittings, is_near)
  if pictures is some(sheet) { pen.draw_image(sheet, plan.frames_left, plan.frames_top) }
}

fn paint_shell(pen: Pen, seed: Int) {
  (hue, saturation) = wallpapers[seed % wallpapers.size]
  front_right = room_width - front_left
  block(
    pen,
    "hsl({hue} {saturation}% 17%)",
    front_left,
    front_top,
    front_right - front_left,
    front_bottom - front_top,
  )
  block(
    pen,
    "hsl({hue} {saturation}% 26%)",
    wall_left,
    wall_top,
    wall_right - wall_left,
    rail - wall_top,
  )
  block(pen, "#4a3226", wall_left, rail, wall_right - wall_left, wall_bottom - rail)
  polygon(pen, "#9a6d45", [
    (wall_left, wall_bottom),
    (wall_right, wall_bottom),
    (front_right, front_bottom),
    (front_left, front_bottom),
  ])
}

fn paint_woodwork(pen: Pen) {
  polygon(pen, "#cdbf9f", [
    (front_left, front_top),
    (room_width - front_left, front_top),
    (wall_right, wall_top),
    (wall_left, wall_top),
  ])
  block(pen, "#6d4b36", wall_left, rail - 0.5, wall_right - wall_left, 1.0)
  for column in 0..8 {
    (x, _) = plan.frame_middle(Spot { column, row: 0 })
    block(pen, "#3c281e", x - 10.0, rail + 1.8, 20.0, 5.0)
  }

  for board in 1..20 {
    share = F64(board) / 20.0
    back = wall_left + share * (wall_right - wall_left)
    front = front_left + share * (room_width - 2.0 * front_left)
    line(pen, "#855b38", 0.3, [(back, wall_bottom), (front, front_bottom)])
  }

  paint_doorway(pen, x => x)
  paint_doorway(pen, x => room_width - x)
}

// `across` turns a distance from the room's side into a position.
fn paint_doorway(pen: Pen, across: fn(F64) -> F64) {
  polygon(pen, "#4a3226", [
    (across(4.0), 74.0), (across(15.0), 72.0), (across(15.0), 110.3), (across(4.0), 122.3),
  ])
  polygon(pen, "#f0cf8e", [
    (across(5.2), 76.0), (across(14.0), 74.2), (across(14.0), 111.4), (across(5.2), 121.0),
  ])
  polygon(pen, "rgb(255 222 150 / 0.2)", [
    (across(14.0), 111.4), (across(34.0), 112.5), (across(30.0), 122.5), (across(5.2), 121.0),
  ])
}

fn paint_furniture(pen: Pen, seed: Int) {
  paint_bench(pen, 76.0 + 52.0 * F64(seed / 7 % 3))
  if seed / 21 % 3 != 0 { paint_palm(pen, wall_left + 5.0) }
  if seed / 63 % 3 != 0 { paint_palm(pen, wall_right - 5.0) }
}

fn paint_bench(pen: Pen, x: F64) {
  oval(pen, "rgb(0 0 0 / 0.22)", x, 114.5, 17.0, 1.5)
  block(pen, "#2e1f18", x - 13.0, 109.0, 1.5, 5.5)
  block(pen, "#2e1f18", x + 11.5, 109.0, 1.5, 5.5)
  line(pen, "#23505a", 3.2, [(x - 14.0, 109.0), (x + 14.0, 109.0)])
}

fn paint_palm(pen: Pen, x: F64) {
  for leaf in -2..=2 {
    lean = F64(leaf)
    line(pen, "#4f8f5c", 1.3, [
      (x, 106.0),
      (x + 1.1 * lean, 100.0 + 0.6 * lean.abs()),
      (x + 2.4 * lean, 96.5 + 1.8 * lean.abs()),
    ])
  }

  polygon(pen, "#c07a52", [(x - 2.8, 105.5), (x + 2.8, 105.5), (x + 2.0, 111.0), (x - 2.0, 111.0)])
}

fn paint_frames(pen: Pen, fittings: Fittings, is_near: Bool) {
  layers = if is_near {
    [
      ("rgb(0 0 0 / 0.35)", fittings.shadows),
      (molding_gold, fittings.moldings),
      (highlight_gold, fittings.highlights),
      (lip_gold, fittings.lips),
    ].list()
  } else {
    [("#c49c4c", fittings.moldings)].list()
  }

  for (color, path) in layers {
    pen.fill_style = color
    pen.fill(path)
  }
}
