// A district, seen as its 8 by 8 parts. Each part is shut, and shows only its sign. It's painted
// in squares of a sign, from the district's top left.
import browser
import math { tau }
import ../rules/level { Level }
import ../space/plan { plot_side }
import ./pen { Pen, block }

pub const district_side = 8.0 * F64(plot_side)

// What a sign is mounted on. It changes as the districts outgrow a city, and then the stars.
type Mount = temple | globe | starburst

const tint_count = 3

fn mount_for(part: Level) -> Mount {
  if part < 9 { :temple } else if part < 24 { :globe } else { :starburst }
}

// For each mount, the 64 plots are shared out among a few paths, which get different tints.
pub type Mounts { paths: List<List<Path2D>> }

pub fn Mounts.new() -> Mounts {
  Mounts { paths: Mount.all.map(mount => List.filled_by(tint_count, tint => path_of(mount, tint))) }
}

fn path_of(mount: Mount, tint: Int) -> Path2D {
  path = Path2D()
  for plot in 0..64 {
    if (plot * plot * 7 + plot / 3 * 11) % 31 % tint_count != tint { continue }
    (x, y) = (F64(plot % 8 * plot_side), F64(plot / 8 * plot_side))
    match mount {
      :temple => add_temple(path, x, y)
      :globe => add_star(path, x, y, 48, 11.7)
      :starburst => add_star(path, x, y, 16, 10.0)
    }
  }

  path
}

fn add_temple(path: Path2D, x: F64, y: F64) {
  path.move_to(x + 1.0, y + 3.4)
  path.line_to(x + 12.0, y + 0.2)
  path.line_to(x + 23.0, y + 3.4)
  path.close_path()
  path.rect(x + 1.9, y + 3.9, 1.5, 16.2)
  path.rect(x + 20.6, y + 3.9, 1.5, 16.2)
  path.rect(x + 1.6, y + 20.5, 20.8, 0.8)
  path.rect(x + 0.9, y + 21.6, 22.2, 0.8)
}

// With its notches as far out as its points, a star is a circle.
fn add_star(path: Path2D, x: F64, y: F64, points: Int, notch_radius: F64) {
  path.move_to(x + 12.0 + 11.7, y + 12.0)
  for corner in 1..2 * points {
    radius = if corner % 2 == 0 { 11.7 } else { notch_radius }
    angle = tau * F64(corner) / F64(2 * points)
    path.line_to(x + 12.0 + radius * angle.cos(), y + 12.0 + radius * angle.sin())
  }

  path.close_path()
}

// The hue changes with each level, so that a zoom doesn't seem to stand still.
const hues = [280, 340, 30, 170, 14, 205, 245]

pub fn paint_district(pen: Pen, mounts: Mounts, at: Level, signs: OffscreenCanvas?) {
  hue = hues[at % hues.size]
  block(pen, "hsl({hue} 30% 13%)", 0.0, 0.0, district_side, district_side)
  for tint, path in mounts.paths[Int(mount_for(at - 1))] {
    pen.fill_style = "hsl({hue + 10 * (tint - 1)} 42% {40 + 7 * tint}%)"
    pen.fill(path)
  }

  if signs is some(sheet) { pen.draw_image(sheet, 0, 0) }
}
