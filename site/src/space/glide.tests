import ../rules/address { Address }
import ../rules/count { Count, bit_count }
import ../rules/hanging { address_of }
import ../rules/level { Level }
import ../rules/postcards { Postcard }
import ./camera { Camera }
import ./stage { Stage }

// The camera at each of sixty frames a second, from the first to the last.
fn film(from: Address, from_level: Level, to: Address, to_level: Level) -> List<Camera> {
  start = Camera.framing(from, from_level, Stage {})
  var glide = Glide(start, Camera.framing(to, to_level, Stage {}), Stage {}, 1.0)
  var frames: List<Camera> = [start]
  while not glide.is_over() {
    expect frames.size < 15 * 60
    glide.advance(1.0 / 60.0)
    frames.push(glide.camera())
  }

  frames
}

// No frame zooms by half a level, or pans by half the stage.
fn is_smooth(frames: [Camera]) -> Bool {
  for i in 1..frames.size {
    (before, after) = (frames[i - 1], frames[i])
    (across, up) = before.middle.way_to(after.middle)
    pixels = across.hypot(up) * Stage {}.scale(max(before.zoom, after.zoom))
    if not ((after.zoom - before.zoom).abs() < 0.5 and pixels < 300.0) { return false }
  }

  true
}

test "a glide between far corners shows the whole museum, and lands exactly" {
  last = Count { bits: [true; bit_count] }
  far_corner = Address { across: last, up: last }
  frames = film(Address {}, level.room, far_corner, level.room)
  expect is_smooth(frames)
  expect frames.any(camera => camera.level() == level.museum)
  expect frames.last() == some(Camera.framing(far_corner, level.room, Stage {}))
}

test "a move to the next room takes under a second, and doesn't zoom out" {
  cat = address_of(Postcard.cat.picture())
  frames = film(cat, level.room, cat.step(:right) else panic("the cat is well inside"), level.room)
  expect frames.size < 60 and frames.all(camera => camera.zoom < 2.0)
}

test "a glide to where the camera is has nothing to do" {
  expect film(Address {}, level.room, Address {}, level.room).size <= 2
}

test "every glide is smooth" (from: Address, from_level: Level, to: Address, to_level: Level) {
  expect is_smooth(film(from, from_level, to, to_level))
}

test "a glide straight in or out is smooth" (address: Address, from_level: Level, to_level: Level) {
  expect is_smooth(film(address, from_level, address, to_level))
}
