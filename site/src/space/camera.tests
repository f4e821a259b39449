import ../rules/address { Address }
import ../rules/hanging { address_of }
import ../rules/level { Level }
import ../rules/picture { Picture }
import ./point { middle_of }
import ./stage { Stage }

fn stage_of(width: u16, height: u16) -> Stage { Stage.new(F64(width), F64(height)) }

test "on any stage, each level is drawn smaller than the last" (width: u16, height: u16) {
  stage = stage_of(width, height)
  for at in level.frame..level.museum { expect stage.scale(F64(at + 1)) < stage.scale(F64(at)) }
}

test "a zoom comes back from its scale" {
  zoom = each(0.0, 0.3, 1.0, 2.5, 30.75, 44.0)
  expect Stage {}.zoom(Stage {}.scale(zoom)).is_near(zoom, 1.0e-9)
}

test "a framed address is on the stage" (address: Address, at: Level, width: u16, height: u16) {
  stage = stage_of(width, height)
  camera = Camera.framing(address, at, stage)
  (x, y) = camera.pixel_of(middle_of(address, level.frame), stage)
  expect 0.0 < x < stage.width and 0.0 < y < stage.height
}

test "zooming out to the whole museum and back on one frame returns to it" (address: Address) {
  stage = Stage {}
  frame = middle_of(address, level.frame)
  far = Camera.framing(address, level.room, stage).holding(frame, 450.0, 300.0, 1.0e-60, stage)
  expect far.level() == level.museum
  near = far.holding(frame, 450.0, 300.0, 1.0e60, stage)
  expect near.level() == level.frame and near.middle.address() == address
}

test "a framed district has its eight neighbors in sight, unless it's in a corner" {
  at = each(3, 4, 20, 42)
  inside = address_of(Picture {})
  expect Camera.framing(inside, at, Stage {}).sights(at, Stage {}).size == 9
  expect Camera.framing(Address {}, at, Stage {}).sights(at, Stage {}).size == 4
}

test "a room fits the height of a phone that's on its side" {
  stage = Stage.new(500.0, 250.0)
  room = Camera.framing(Address {}, level.room, stage).rect_of(Address {}, level.room, stage)
  expect room.y >= 0.0 and room.y + room.height <= stage.height
}
