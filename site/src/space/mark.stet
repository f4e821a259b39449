// Where the mark on the next place of the directions goes on the stage. It's in pixels.
//
// It mustn't hide a square of any picture or sign. So its outline runs along the place's border,
// and its name lies in a lane, which is a gap between two rows that runs right across the stage.
import ../rules/address { Address }
import ../rules/level { Level }
import ../rules/picture { side }
import ./camera { Camera, Rect }
import ./plan
import ./stage { Stage }

const tallest_tag = 20.0
const thickest_outline = 3.0

// Pictures are painted from a whole pixel, so they may be a little off their true place.
const clearance = 0.75

pub data Mark { place: Rect, thickness: F64, name: Text, tag: Rect }

// `covers` are the parts of the page that lie over the stage, and `pin` is the visitor's, with its
// label.
pub data Surroundings { camera: Camera, stage: Stage, covers: List<Rect>, pin: Rect? }

pub fn Mark.new(address: Address, at: Level, name: Str, around: Surroundings) -> Mark {
  place = around.camera.rect_of(address, at, around.stage)
  (x, y) = place.middle()
  scale = around.stage.scale(around.camera.zoom)
  height = min(lane_height(at) * scale - 2.0 * clearance, tallest_tag)
  width = font_size(height) * (0.62 * F64(name.size) + 1.0)
  left = (x - width / 2.0).clamp(0.0, around.stage.width - width)
  tags = lanes(at, around).map(middle => Rect { x: left, y: middle - height / 2.0, width, height })

  // It's below the place, unless something is in the way there.
  beside = [tags.first_where(tag => tag.y > y), tags.last_where(tag => tag.y < y)]
  tag = beside.filter_map(tag => tag).min_by(tag => (around.hides(tag), around.has_pin_on(tag)))
    else panic("the lanes go on past the stage")

  Mark { place, thickness: min(margin(at) * scale, thickest_outline), name, tag }
}

pub fn font_size(tag_height: F64) -> F64 { min(0.9 * tag_height, 12.0) }

// Whether a click on this pixel is meant for it.
pub fn Mark.has(self, x: F64, y: F64) -> Bool { @place.has(x, y) or @tag.has(x, y) }

fn Surroundings.hides(self, rect: Rect) -> Bool {
  rect.y < 0.0 or rect.y + rect.height > @stage.height or @covers.any(cover => cover.overlaps(rect))
}

fn Surroundings.has_pin_on(self, rect: Rect) -> Bool { @pin is some(pin) and pin.overlaps(rect) }

// From a place's border to its nearest square, in the plan's units.
fn margin(at: Level) -> F64 {
  if at == level.room { plan.pictures_top } else { lane_height(at) / 2.0 }
}

// Among rooms, a lane is all that's between one floor's pictures and the next's.
fn lane_height(at: Level) -> F64 {
  match at {
    0 => F64(plan.patch_height - side)
    1 => plan.room_height - F64(3 * plan.patch_height + side)
    else => plan.height_of(at) * F64(plan.plot_side - side) / F64(plan.plot_side)
  }
}

// How far the middle of each lane is below the top of a room or a district, in the plan's units.
fn lane_depths(at: Level) -> List<F64> {
  match at {
    0 => List.filled_by(6, row => plan.frames_top + F64(row * plan.patch_height))
    1 => [plan.room_height + plan.pictures_top - lane_height(at) / 2.0]
    else => [0.0]
  }
}

// The middle of each lane, from a little above the stage to a little below it.
fn lanes(at: Level, around: Surroundings) -> List<F64> {
  Surroundings { camera, stage, .. } = around
  central = camera.rect_of(camera.middle.address(), max(at, level.room), stage)
  reach = (stage.height / 2.0 / central.height).to_int_clamped() + 2
  var middles = List<F64>()
  for row in -reach..=reach {
    for depth in lane_depths(at) {
      middles.push(central.y + F64(row) * central.height + depth * stage.scale(camera.zoom))
    }
  }

  middles
}
