// The part of the window that shows the museum, and how large things are drawn in it.
import ../rules/level { Level }
import ./plan

// A zoom is a level that may be between two whole ones. At a whole level, one place of that level
// fills the stage.
pub const farthest_zoom = F64(level.museum)

// It's in CSS pixels.
pub data Stage { width: F64 = 900.0, height: F64 = 600.0 }

// The scales below only shrink from one level to the next on a stage that has some size. A window
// that has less room cuts the stage off.
pub const least_side = 200.0

pub fn Stage.new(width: F64, height: F64) -> Stage {
  Stage { width: max(width, least_side), height: max(height, least_side) }
}

pub fn Stage.short_side(self) -> F64 { min(@width, @height) }

// How much of its top the caption may cover. That's one line in a low window, as signposts.css
// says.
pub fn Stage.headroom(self) -> F64 {
  if @height > 480.0 { 100.0 } else { 40.0 }
}

pub fn Stage.has(self, x: F64, y: F64) -> Bool { 0.0 <= x <= @width and 0.0 <= y <= @height }

// The number of pixels to a unit of the plan.
pub fn Stage.scale(self, zoom: F64) -> F64 {
  below = zoom.to_int_clamped(level.frame, level.museum - 1)
  near = @scale_for(below)
  near * (@scale_for(below + 1) / near).pow(zoom - F64(below))
}

// The zoom that has this scale, or the closest to it.
pub fn Stage.zoom(self, scale: F64) -> F64 {
  for below in level.frame..level.museum {
    (near, far) = (@scale_for(below), @scale_for(below + 1))
    if scale >= far {
      return F64(below) + max((scale / near).ln() / (far / near).ln(), 0.0)
    }
  }

  farthest_zoom
}

// Up close, a square is a whole number of pixels, so that pictures are sharp. A room is cut off at
// the sides sooner than have its pictures too small to see.
fn Stage.scale_for(self, at: Level) -> F64 {
  match at {
    0 => (@short_side() / 36.0).floor()
    1 => min(max(@width / 226.0, 3.0), @height / 132.0).floor()
    2 => min(@width / 1090.0, @height / 400.0)
    44 => @short_side() / (1.6 * plan.width_of(at))
    else => @short_side() / (1.22 * plan.width_of(at))
  }
}
