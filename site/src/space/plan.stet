// The building's measurements. The unit is one square of a picture.
import ../rules/address { Spot }
import ../rules/level { Level }
import ../rules/picture { side }

pub const units_per_meter = 16.0

pub const room_width = 256.0
pub const room_height = 128.0
pub const wing_side = 1024.0

// Each frame is in the middle of its own patch of wall. These are measured from a room's top left.
pub const patch_width = 26
pub const patch_height = 22
pub const frames_left = 24.0
pub const frames_top = 8.0
pub const pictures_top = frames_top + F64(patch_height - side) / 2.0

// Each sign is in the middle of a plot that's this many squares across.
pub const plot_side = 24

pub fn width_of(at: Level) -> F64 {
  match at {
    0 => F64(patch_width)
    1 => room_width
    2 => wing_side
    else => district_side(at)
  }
}

pub fn height_of(at: Level) -> F64 {
  match at {
    0 => F64(patch_height)
    1 | 2 => room_height
    else => district_side(at)
  }
}

fn district_side(at: Level) -> F64 { wing_side.ldexp(3 * (at - level.wing)) }

// The middle of a frame, from its room's top left.
pub fn frame_middle(spot: Spot) -> (F64, F64) {
  (
    frames_left + (F64(spot.column) + 0.5) * F64(patch_width),
    frames_top + (3.5 - F64(spot.row)) * F64(patch_height),
  )
}

pub fn nearest_frame(x: F64, y: F64) -> Spot {
  Spot {
    column: ((x - frames_left) / F64(patch_width)).to_int_clamped(0, 7),
    row: 3 - ((y - frames_top) / F64(patch_height)).to_int_clamped(0, 3),
  }
}

expect frame_middle(Spot { column: 0, row: 3 }) == (37.0, 19.0)
expect nearest_frame(0.0, 127.0) == Spot { column: 0, row: 0 }
expect nearest_frame(231.0, 31.0) == Spot { column: 7, row: 2 }
