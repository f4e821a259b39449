// Paints all that's on the stage.
import browser
import ../rules/address { Address, spots }
import ../rules/level
import ../space/camera { Camera, Rect, Sight }
import ../space/cast { Cast }
import ../space/plan
import ../space/stage { Stage }
import ./marks { mark_visitors_frame, paint_rosette }
import ./pen { Pen, block, night, ramp, seed_of, within }
import ./people { paint_guide, paint_passers_by, paint_visitor }
import ./room { Fittings, paint_room }
import ./sheets { Sheets }

// Everything that the picture depends on, so it needs painting only when this changes.
pub data Scene { camera: Camera, cast: Cast, stage: Stage, pixel_ratio: F64 }

pub type Painter { pen: Pen, fittings: Fittings, sheets: Sheets, painted: Scene? = none }

pub fn Painter.new(pen: Pen) -> Painter {
  Painter { pen, fittings: Fittings(pen), sheets: Sheets() }
}

pub fn Painter.show(edit self, scene: Scene) {
  if @painted == some(scene) and not @sheets.is_behind() { return }
  @painted = scene
  @sheets.begin_frame()
  fit_canvas(@pen, scene)
  block(@pen, night, 0.0, 0.0, scene.stage.width, scene.stage.height)
  for wing in scene.camera.sights(level.wing, scene.stage) { @paint_wing(wing, scene) }
  own_room = scene.camera.rect_of(scene.cast.here, level.room, scene.stage)
  if own_room.is_on(scene.stage) {
    within(@pen, own_room, plan.room_width, () => paint_cast(@pen, scene.cast))
  }
}

fn fit_canvas(pen: Pen, scene: Scene) {
  width = (scene.stage.width * scene.pixel_ratio).round().to_int_clamped()
  height = (scene.stage.height * scene.pixel_ratio).round().to_int_clamped()
  if pen.canvas.width != width { pen.canvas.width = width }
  if pen.canvas.height != height { pen.canvas.height = height }
  pen.set_transform(scene.pixel_ratio, 0, 0, scene.pixel_ratio, 0, 0)
}

fn Painter.paint_wing(edit self, wing: Sight, scene: Scene) {
  scale = wing.rect.width / plan.wing_side
  block(@pen, "#2a2431", wing.rect.x, wing.rect.y, wing.rect.width, wing.rect.height)
  @pen.image_smoothing_enabled = scale * scene.pixel_ratio < 1.5
  for floor in spots(level.floor) {
    for room in spots(level.room) {
      rect = wing.rect.part(room.column, 4, floor.row, 8)
      if not rect.is_on(scene.stage) { continue }
      address = wing.address.with_spot(level.floor, floor).with_spot(level.room, room)
      @paint_room_at(address, rect, scene)
    }
  }
}

fn Painter.paint_room_at(edit self, address: Address, rect: Rect, scene: Scene) {
  pictures = @sheets.get(address, level.room)
  is_near = rect.width > 180.0
  seed = seed_of(address)
  within(@pen, rect, plan.room_width, () => {
    paint_room(@pen, @fittings, seed, pictures, is_near)
    if is_near and not address.shares(level.room, scene.cast.here) { paint_passers_by(@pen, seed) }
    shade = dimming(address, scene)
    if shade > 0.0 {
      block(@pen, "rgb(19 17 26 / {shade})", 0.0, 0.0, plan.room_width, plan.room_height)
    }
  })
}

// Up close, the lights are low outside the visitor's room, and further out, outside her floor.
fn dimming(room: Address, scene: Scene) -> F64 {
  if room.shares(level.room, scene.cast.here) { return 0.0 }
  lit_from = if room.shares(level.floor, scene.cast.here) { level.floor } else { level.wing }
  0.55 * ramp(scene.camera.zoom, F64(lit_from), F64(lit_from - 1))
}

fn paint_cast(pen: Pen, cast: Cast) {
  (x, y) = plan.frame_middle(cast.favorite.spot(level.frame))
  mark_visitors_frame(pen, cast.here)
  paint_rosette(pen, x + 11.0, y + 1.0)
  paint_guide(pen, cast.guide, (x + 11.5, y + 5.0))
  paint_visitor(pen, cast.visitor)
}
