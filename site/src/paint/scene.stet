// Paints all that's on the stage.
import browser
import ../rules/address { Address, spots }
import ../rules/level
import ../space/camera { Camera, Rect, Sight }
import ../space/plan
import ../space/stage { Stage }
import ./pen { Pen, block, night, within }
import ./room { Fittings, paint_room }
import ./sheets { Sheets }

// Everything that the picture depends on, so it needs painting only when this changes.
pub data Scene { camera: Camera, stage: Stage, pixel_ratio: F64 }

pub type Painter { pen: Pen, fittings: Fittings, sheets: Sheets, painted: Scene? = none }

pub fn Painter.new(pen: Pen) -> Painter {
  Painter { pen, fittings: Fittings(pen), sheets: Sheets() }
}

pub fn Painter.show(edit self, scene: Scene) {
  if @painted == some(scene) and not @sheets.is_behind() { return }
  @painted = scene
  @sheets.begin_frame()
  fit_canvas(@pen, scene)
  block(@pen, night, 0.0, 0.0, scene.stage.width, scene.stage.height)
  for wing in scene.camera.sights(level.wing, scene.stage) { @paint_wing(wing, scene) }
}

fn fit_canvas(pen: Pen, scene: Scene) {
  width = (scene.stage.width * scene.pixel_ratio).round().to_int_clamped()
  height = (scene.stage.height * scene.pixel_ratio).round().to_int_clamped()
  if pen.canvas.width != width { pen.canvas.width = width }
  if pen.canvas.height != height { pen.canvas.height = height }
  pen.set_transform(scene.pixel_ratio, 0, 0, scene.pixel_ratio, 0, 0)
}

fn Painter.paint_wing(edit self, wing: Sight, scene: Scene) {
  scale = wing.rect.width / plan.wing_side
  block(@pen, "#2a2431", wing.rect.x, wing.rect.y, wing.rect.width, wing.rect.height)
  @pen.image_smoothing_enabled = scale * scene.pixel_ratio < 1.5
  for floor in spots(level.floor) {
    for room in spots(level.room) {
      rect = wing.rect.part(room.column, 4, floor.row, 8)
      if not rect.is_on(scene.stage) { continue }
      address = wing.address.with_spot(level.floor, floor).with_spot(level.room, room)
      pictures = @sheets.get(address, level.room)
      within(
        @pen,
        rect,
        plan.room_width,
        () => paint_room(@pen, @fittings, address, pictures, scale > 0.7),
      )
    }
  }
}
