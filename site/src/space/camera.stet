// What part of the museum is on the stage.
import ../rules/address { Address }
import ../rules/level { Level }
import ./plan
import ./point { Point, middle_of }
import ./stage { Stage }

// `middle` is what's in the middle of the stage.
pub data Camera { middle: Point, zoom: F64 }

// A rectangle on the stage, in pixels from its top left.
pub data Rect { x: F64, y: F64, width: F64, height: F64 }

// Shows the place of this level that an address is in.
pub fn Camera.framing(address: Address, at: Level, stage: Stage) -> Camera {
  zoom = F64(at)
  middle = middle_of(address, at)
  if at != level.room { return Camera { middle, zoom } }

  // If the room's frames don't all fit, it leans toward the one at this address.
  slack = max(plan.room_width - 2.0 * plan.frames_left - stage.width / stage.scale(zoom), -16.0)
      / 2.0
    + 8.0
  (across, _) = middle.way_to(middle_of(address, level.frame))

  // If the top row of pictures would be under the caption, it looks up, and loses some of the
  // floor.
  clear_above = (stage.height / 2.0 - stage.headroom()) / stage.scale(zoom)
  up = max(plan.room_height / 2.0 - plan.pictures_top - clear_above, 0.0)
  Camera { middle: middle.moved(across.clamp(-slack, slack), up), zoom }
}

// The level whose parts can be seen, which is the next one up soon after a zoom leaves a level.
pub fn Camera.level(self) -> Level { (@zoom + 0.75).to_int_clamped(level.frame, level.museum) }

pub fn Camera.pixel_of(self, point: Point, stage: Stage) -> (F64, F64) {
  scale = stage.scale(@zoom)
  (across, up) = @middle.way_to(point)
  (stage.width / 2.0 + across * scale, stage.height / 2.0 - up * scale)
}

// Outside the museum, it's the nearest point inside.
pub fn Camera.point_at(self, x: F64, y: F64, stage: Stage) -> Point {
  scale = stage.scale(@zoom)
  @middle.moved((x - stage.width / 2.0) / scale, (stage.height / 2.0 - y) / scale)
}

// The camera that shows `point` at this pixel, with everything `growth` times as large as now.
pub fn Camera.holding(self, point: Point, x: F64, y: F64, growth: F64, stage: Stage) -> Camera {
  zoom = if growth == 1.0 { @zoom } else { stage.zoom(stage.scale(@zoom) * growth) }
  scale = stage.scale(zoom)
  Camera {
    middle: point.moved((stage.width / 2.0 - x) / scale, (y - stage.height / 2.0) / scale),
    zoom,
  }
}

// Where the place of this level that an address is in appears.
pub fn Camera.rect_of(self, address: Address, at: Level, stage: Stage) -> Rect {
  scale = stage.scale(@zoom)
  (width, height) = (plan.width_of(at) * scale, plan.height_of(at) * scale)
  (x, y) = @pixel_of(middle_of(address, at), stage)
  Rect { x: x - width / 2.0, y: y - height / 2.0, width, height }
}

pub fn Rect.is_on(self, stage: Stage) -> Bool {
  @x < stage.width and @y < stage.height and @x + @width > 0.0 and @y + @height > 0.0
}

pub fn Rect.has(self, x: F64, y: F64) -> Bool { @x <= x <= @x + @width and @y <= y <= @y + @height }

pub fn Rect.overlaps(self, other: Rect) -> Bool {
  @x < other.x + other.width
    and other.x < @x + @width
    and @y < other.y + other.height
    and other.y < @y + @height
}

pub fn Rect.middle(self) -> (F64, F64) { (@x + @width / 2.0, @y + @height / 2.0) }

// One cell of a grid that fills the rect. Rows are counted from the bottom, as spots are.
pub fn Rect.part(self, column: Int, columns: Int, row: Int, rows: Int) -> Rect {
  (width, height) = (@width / F64(columns), @height / F64(rows))
  Rect { x: @x + F64(column) * width, y: @y + F64(rows - 1 - row) * height, width, height }
}

// A place that can be seen. Its address is always that of the same frame, so it can be a key.
pub data Sight { address: Address, rect: Rect }

// The wings or the districts of this level that are on the stage.
pub fn Camera.sights(self, at: Level, stage: Stage) -> List<Sight> {
  require at >= level.wing

  side = plan.width_of(at)
  first = middle_of(@point_at(0.0, stage.height, stage).address(), at)
  last = middle_of(@point_at(stage.width, 0.0, stage).address(), at)
  (across, up) = first.way_to(last)
  var sights = List<Sight>()
  for row in 0..=(up / side).round().to_int_clamped() {
    for column in 0..=(across / side).round().to_int_clamped() {
      address = first.moved(F64(column) * side, F64(row) * side).address()
      sights.push(Sight { address, rect: @rect_of(address, at, stage) })
    }
  }

  sights
}
