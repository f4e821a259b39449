import test_tabs { BoundingBox, BrowserTab, css, wait }
import ../helpers { canvas_of, caption, open_museum }
import ../rules/address { Address, Spot }
import ../rules/level
import ../space/camera { Camera }
import ../space/point { middle_of }
import ../space/stage { Stage }

with test_tabs

test "each zoom out names the next level, and says how large it is" {
  tab = open_museum()
  expect caption(tab)[..2] == ["Room C", "32 pictures, 16 meters across"]
  expect caption(tab)[2].starts_with("They're alike in all but 5 squares. Click a frame")
  tab.click("Zoom out")
  wait(2s)
  expect caption(tab)[..2] == ["Floor 6", "128 pictures, 64 meters across"]
  tab.click("Zoom out")
  tab.click("Zoom out")
  wait(3s)
  expect caption(tab)[1] == "65,536 pictures, 512 meters across"
  expect caption(tab)[2].starts_with("They're alike in all but 16 squares. Each wing's sign")
}

test "the zoom goes from one frame to the whole museum, and no further" {
  tab = open_museum()
  tab.type("Zoom", "44")
  wait(4s)
  expect caption(tab)[..2]
    == ["The whole museum", "116 quattuorvigintillion pictures, 72 sextillion light-years across"]
  expect tab.is_disabled("Zoom out")
  tab.type("Zoom", "0")
  wait(4s)
  expect caption(tab)[..2] == ["Frame H4", "1 picture, 1 meter across"]
  expect tab.is_disabled("Zoom in")
}

// A wing has 2¹⁰ pictures, and each level above it has 2⁶ times as many as the last.
test "the caption counts the squares that vary, at every level of district" {
  at = each(3..44)
  expect likeness_in(at).starts_with("They're alike in all but {10 + 6 * (at - 3)} squares.")
}

// Where the top of the highest pictures and the bottom of the lowest are, in the window.
fn extent_of_pictures(tab: BrowserTab) -> (F64, F64) {
  canvas = canvas_of(tab)
  stage = Stage.new(canvas.width, canvas.height)
  camera = Camera.framing(Address {}, level.room, stage)
  top_left = Address {}.with_spot(level.frame, Spot { column: 0, row: 3 })
  (_, highest) = camera.pixel_of(middle_of(top_left, level.frame), stage)
  (_, lowest) = camera.pixel_of(middle_of(Address {}, level.frame), stage)
  half = 8.0 * stage.scale(camera.zoom)
  (canvas.y + highest - half, canvas.y + lowest + half)
}

fn bottom_of(box: BoundingBox) -> F64 { box.y + box.height }

test "on a small laptop, the caption doesn't darken the top row of pictures" {
  tab = open_museum()
  tab.resize(1280, 600)
  expect bottom_of(tab.bounding_box(css(".caption"))) <= extent_of_pictures(tab).0
}

// The heights are just those at which the pictures grow or the caption does, and so are tightest.
test "in any window, a room's pictures are clear of the caption and the zoom bar" {
  set_time_limit(120s)
  width = each(360, 740, 1024, 1920)
  tab = open_museum()
  for height in [264, 328, 460, 497, 544, 545, 592, 697, 724, 856] {
    tab.resize(width, height)
    (top, bottom) = extent_of_pictures(tab)
    expect bottom_of(tab.bounding_box(css(".caption"))) <= top
    expect bottom <= tab.bounding_box(css(".zoom-bar")).y
  }
}
