// Paints all that's on the stage.
import browser
import ../rules/address { Address, spots }
import ../rules/level { Level }
import ../space/camera { Camera, Rect, Sight }
import ../space/cast { Cast }
import ../space/mark { Mark }
import ../space/plan
import ../space/point { middle_of }
import ../space/stage { Stage }
import ../space/target { Target }
import ./colors { coral, night, night_pixel, translucent }
import ./district { Mounts, district_side, paint_district }
import ./green_mark { paint_mark }
import ./outside { paint_outside }
import ./pen { Pen, block, ramp, seed_of, within }
import ./people { paint_guide, paint_passers_by, paint_visitor }
import ./room { Fittings, paint_room }
import ./sheets { Sheets }
import ./tags { paint_outline, paint_pin, paint_target }
import ./wall { outline_visitors_frame, paint_lettering, paint_prize }
import ./warp { paint_warp }

// Everything that the picture depends on, so it needs painting only when this changes. `target` is
// what the pointer is over, and `warp` is how far a fast glide has hidden the museum, from 0 to 1.
pub data Scene {
  camera: Camera,
  cast: Cast,
  target: Target?,
  mark: Mark?,
  is_flying: Bool,
  warp: F64,
  stage: Stage,
  pixel_ratio: F64,
}

pub type Painter {
  pen: Pen,
  fittings: Fittings,
  mounts: Mounts,
  sheets: Sheets,
  painted: Scene? = none,
}

pub fn Painter.new(pen: Pen) -> Painter {
  Painter { pen, fittings: Fittings(pen), mounts: Mounts(), sheets: Sheets() }
}

pub fn Painter.show(edit self, scene: Scene) {
  if @painted == some(scene) and not @sheets.is_behind() { return }
  @painted = scene
  @sheets.begin_frame()
  fit_canvas(@pen, scene)
  if scene.warp < 1.0 { @paint_museum(scene) }
  if scene.warp > 0.0 {
    @pen.global_alpha = scene.warp
    paint_warp(@pen, scene.camera, scene.stage)
    @pen.global_alpha = 1
  }
}

fn Painter.paint_museum(edit self, scene: Scene) {
  block(@pen, night, 0.0, 0.0, scene.stage.width, scene.stage.height)

  // Just past each level, its places shut, and the next level's signs fade in over them.
  zoom = scene.camera.zoom
  inner = max((zoom + 0.6).to_int_clamped(level.frame, level.museum), level.wing)
  @paint_level(inner, scene)
  @pen.global_alpha = ramp(zoom - F64(inner), 0.1, 0.4)
  if @pen.global_alpha > 0.0 { @paint_level(inner + 1, scene) }
  @pen.global_alpha = 1
  paint_tags(@pen, scene)
  if scene.mark is some(mark) { paint_mark(@pen, mark) }
}

fn fit_canvas(pen: Pen, scene: Scene) {
  width = (scene.stage.width * scene.pixel_ratio).round().to_int_clamped()
  height = (scene.stage.height * scene.pixel_ratio).round().to_int_clamped()
  if pen.canvas.width != width { pen.canvas.width = width }
  if pen.canvas.height != height { pen.canvas.height = height }
  pen.set_transform(scene.pixel_ratio, 0, 0, scene.pixel_ratio, 0, 0)
}

fn Painter.paint_level(edit self, at: Level, scene: Scene) {
  for sight in scene.camera.sights(at, scene.stage) {
    if at == level.wing { @paint_wing(sight, scene) } else { @paint_signs(sight, at, scene) }
    if at < level.museum { set_apart(@pen, sight.rect, scene) }
  }

  if at == level.wing { paint_cast(@pen, scene) }
}

fn Painter.paint_signs(edit self, district: Sight, at: Level, scene: Scene) {
  signs = @sheets.get(district.address, at)
  smooth_if_small(@pen, district.rect.width / district_side, scene)
  within(@pen, district.rect, district_side, () => {
    if at == level.museum { paint_outside(@pen) }
    paint_district(@pen, @mounts, at, signs)
  })
}

// Squares have hard edges, until they're so small that some would be lost.
fn smooth_if_small(pen: Pen, pixels_to_a_square: F64, scene: Scene) {
  pen.image_smoothing_enabled = pixels_to_a_square * scene.pixel_ratio < 1.5
}

// Gives a wing or a district a border, and shades it if it's off to the side.
fn set_apart(pen: Pen, rect: Rect, scene: Scene) {
  (x, y) = rect.middle()
  off_middle = max((x - scene.stage.width / 2.0).abs(), (y - scene.stage.height / 2.0).abs())
  shade = 0.6 * ramp(off_middle / rect.width, 0.55, 1.0)
  if shade > 0.0 {
    block(pen, translucent(night_pixel, shade), rect.x, rect.y, rect.width, rect.height)
  }

  pen.stroke_style = night
  pen.line_width = min(rect.width / 150.0, 8.0)
  pen.stroke_rect(rect.x, rect.y, rect.width, rect.height)
}

fn Painter.paint_wing(edit self, wing: Sight, scene: Scene) {
  block(@pen, "#2a2431", wing.rect.x, wing.rect.y, wing.rect.width, wing.rect.height)
  smooth_if_small(@pen, wing.rect.width / plan.wing_side, scene)
  for floor in spots(level.floor) {
    for room in spots(level.room) {
      rect = wing.rect.part(room.column, 4, floor.row, 8)
      if not rect.is_on(scene.stage) { continue }
      address = wing.address.with_spot(level.floor, floor).with_spot(level.room, room)
      @paint_room_at(address, rect, scene)
    }
  }
}

fn Painter.paint_room_at(edit self, address: Address, rect: Rect, scene: Scene) {
  pictures = @sheets.get(address, level.room)
  is_near = rect.width > 180.0
  seed = seed_of(address)
  shade = dimming(address, scene)
  within(@pen, rect, plan.room_width, () => {
    paint_room(@pen, @fittings, seed, pictures, is_near)
    if is_near and not address.shares(level.room, scene.cast.here) { paint_passers_by(@pen, seed) }
    if shade > 0.0 {
      block(@pen, translucent(night_pixel, shade), 0.0, 0.0, plan.room_width, plan.room_height)
    }
  })
}

// Up close, the lights are low outside the visitor's room, and further out, outside her floor.
fn dimming(room: Address, scene: Scene) -> F64 {
  if room.shares(level.room, scene.cast.here) { return 0.0 }
  lit_from = if room.shares(level.floor, scene.cast.here) { level.floor } else { level.wing }
  0.55 * ramp(scene.camera.zoom, F64(lit_from), F64(lit_from - 1))
}

fn paint_cast(pen: Pen, scene: Scene) {
  cast = scene.cast
  room = scene.camera.rect_of(cast.here, level.room, scene.stage)
  if not room.is_on(scene.stage) { return }
  (x, y) = plan.frame_middle(cast.favorite.spot(level.frame))
  within(pen, room, plan.room_width, () => {
    outline_visitors_frame(pen, cast.here)
    paint_prize(pen, x, y)
    paint_guide(pen, cast.guide, (x + 10.5, y - 3.0))
    paint_visitor(pen, cast.visitor)

    // It's last, so that they don't hide a letter even as they walk past it.
    paint_lettering(pen)
  })
}

// The outline and the name of the place that a click would go to, with a frame's number.
pub fn Scene.target_tag(self) -> (Rect, Text)? {
  target = try @target
  (@camera.rect_of(target.address, target.at, @stage), target.in_words())
}

fn paint_tags(pen: Pen, scene: Scene) {
  if scene.target_tag() is some((rect, name)) {
    // If the stage's side cut a frame's tag off, "No. 14" could read as "No. 1".
    is_frame = scene.target?.at == some(level.frame)
    paint_target(pen, rect, name, if is_frame { scene.stage } else { none })
  }

  (x, y) = scene.camera.pixel_of(middle_of(scene.cast.here, level.frame), scene.stage)
  if scene.camera.zoom < 1.8 or not scene.stage.has(x, y) { return }
  part = level.part_shown(scene.camera.level())
  paint_outline(pen, coral, scene.camera.rect_of(scene.cast.here, part, scene.stage))
  paint_pin(pen, if scene.is_flying { "We're going here" } else { "You are here" }, x, y)
}
