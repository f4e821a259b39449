// Where the mark on the next place of the directions goes on the stage. It's in pixels.
//
// It mustn't hide a square of any picture or sign. So its outline runs along the place's border,
// and its name lies in a lane, which is a gap between two rows that runs right across the stage.
import ../rules/address { Address }
import ../rules/level { Level }
import ../rules/picture { side }
import ./camera { Camera, Rect }
import ./plan
import ./stage { Stage }

const tallest_tag = 20.0
const fingertip = 32.0
const thickest_outline = 3.0

// Pictures are painted from a whole pixel, so they may be a little off their true place.
const clearance = 0.75

// If the place is out of sight or covered, the tag is at the edge of what's clear, with an arrow.
pub data Mark { place: Rect, thickness: F64, name: Text, tag: Rect, arrow: Arrow? = none }

// It's in the middle of one end of the tag. The angle is clockwise from the right.
pub data Arrow { x: F64, y: F64, angle: F64 }

// `covers` are the parts of the page that lie over the stage, and `pin` is the visitor's, with its
// label.
pub data Surroundings { camera: Camera, stage: Stage, covers: List<Rect>, pin: Rect? }

pub fn Mark.new(address: Address, at: Level, name: Str, around: Surroundings) -> Mark {
  place = outline_of(address, at, around)
  (x, y) = place.middle()
  scale = around.stage.scale(around.camera.zoom)
  lane = lane_height(at) * scale - 2.0 * clearance
  height = min(lane, tallest_tag)
  width = font_size(height) * (0.62 * F64(name.size) + 1.0)
  thickness = min(margin(at) * scale, thickest_outline)
  if around.shows(x, y) {
    // The name is below the place, unless something is in the way there.
    tags = tags_in_lanes(x, width, height, at, around)
    beside = [tags.first_where(tag => tag.y > y), tags.last_where(tag => tag.y < y)]
    clear = beside.filter_map(tag => tag).filter(tag => not around.hides(tag))
    if clear.min_by(tag => around.has_pin_on(tag)) is some(tag) {
      return Mark { place, thickness, name, tag }
    }
  }

  edge = nearest_to(y, tags_in_lanes(x, width + height, height, at, around), lane - height, around)
  Mark { place, thickness, name, tag: edge, arrow: arrow_toward(x, y, edge) }
}

// A frame's is square, since its whole patch of wall would reach the rows' numbers.
fn outline_of(address: Address, at: Level, around: Surroundings) -> Rect {
  rect = around.camera.rect_of(address, at, around.stage)
  if at != level.frame { return rect }
  Rect { ..rect, x: rect.middle().0 - rect.height / 2.0, width: rect.height }
}

// The clear tag that's nearest to this height, or the lower of two. On a small stage it may have to
// leave the middle of its lane, which has `spare` pixels more than it needs.
fn nearest_to(y: F64, tags: [Rect], spare: F64, around: Surroundings) -> Rect {
  goal = y.clamp(0.0, around.stage.height) + 1.0
  choices = [0.0, -0.5, 0.5].flat_map(shift => {
    tags
      .map(tag => Rect { ..tag, y: tag.y + shift * spare })
      .sorted_by(tag => (tag.middle().1 - goal).abs())
  })

  choices.min_by(tag => around.hides(tag)) else panic("the lanes go on past the stage")
}

// A tag in each lane, from the top down, as near to `x` as the stage's sides allow.
fn tags_in_lanes(x: F64, width: F64, height: F64, at: Level, around: Surroundings) -> List<Rect> {
  left = (x - width / 2.0).clamp(0.0, around.stage.width - width)
  lanes(at, around).map(middle => Rect { x: left, y: middle - height / 2.0, width, height })
}

fn arrow_toward(to_x: F64, to_y: F64, tag: Rect) -> Arrow {
  (middle, y) = tag.middle()
  x = if to_x > middle + 1.0 {
    tag.x + tag.width - tag.height / 2.0
  } else {
    tag.x + tag.height / 2.0
  }

  Arrow { x, y, angle: (to_y - y).atan2(to_x - x) }
}

pub fn font_size(tag_height: F64) -> F64 { min(0.9 * tag_height, 12.0) }

// Whether a click on this pixel is meant for it.
pub fn Mark.has(self, x: F64, y: F64) -> Bool {
  height = if @arrow is none { @tag.height } else { fingertip }
  @place.has(x, y) or Rect { ..@tag, y: @tag.middle().1 - height / 2.0, height }.has(x, y)
}

fn Surroundings.shows(self, x: F64, y: F64) -> Bool {
  @stage.has(x, y) and not @covers.any(cover => cover.has(x, y))
}

fn Surroundings.hides(self, rect: Rect) -> Bool {
  rect.y < 0.0 or rect.y + rect.height > @stage.height or @covers.any(cover => cover.overlaps(rect))
}

fn Surroundings.has_pin_on(self, rect: Rect) -> Bool { @pin is some(pin) and pin.overlaps(rect) }

// From a place's border to its nearest square, in the plan's units.
fn margin(at: Level) -> F64 {
  if at == level.room { plan.pictures_top } else { lane_height(at) / 2.0 }
}

// Among rooms, a lane is all that's between one floor's pictures and the next's.
fn lane_height(at: Level) -> F64 {
  match at {
    0 => F64(plan.patch_height - side)
    1 => plan.room_height - F64(3 * plan.patch_height + side)
    else => plan.height_of(at) * F64(plan.plot_side - side) / F64(plan.plot_side)
  }
}

// How far the middle of each lane is below the top of a room or a district, in the plan's units.
fn lane_depths(at: Level) -> List<F64> {
  match at {
    0 => List.filled_by(6, row => plan.frames_top + F64(row * plan.patch_height))
    1 => [plan.room_height + plan.pictures_top - lane_height(at) / 2.0]
    else => [0.0]
  }
}

// The middle of each lane, from a little above the stage to a little below it.
fn lanes(at: Level, around: Surroundings) -> List<F64> {
  Surroundings { camera, stage, .. } = around
  central = camera.rect_of(camera.middle.address(), max(at, level.room), stage)
  reach = (stage.height / 2.0 / central.height).to_int_clamped() + 2
  var middles = List<F64>()
  for row in -reach..=reach {
    for depth in lane_depths(at) {
      middles.push(central.y + F64(row) * central.height + depth * stage.scale(camera.zoom))
    }
  }

  middles
}
