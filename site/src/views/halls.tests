import test_tabs { BrowserTab, css, wait }
import ../helpers { canvas_of, click_at, open_museum, picture_on_wall }
import ../rules/address { Spot }
import ../rules/hanging { address_of }
import ../rules/level
import ../rules/postcards { Postcard }
import ../space/camera { Camera }
import ../space/point { middle_of }
import ../space/stage { Stage }

with test_tabs

// There are 156 pixels for the canvas here.
test "a very low window doesn't squeeze the canvas, so a frame is where it's painted" {
  tab = open_museum()
  tab.resize(844, 220)
  wait(1s)
  click_at(tab, painted_middle(tab, "H2"))
  wait(2s)
  expect tab.address().ends_with("H2")
}

// The pointer's pixels are taken for the stage's, which is right only if nothing is stretched.
test "in any window, the canvas has just the pixels that its box does" {
  set_time_limit(120s)
  tab = open_museum()
  for width in [180, 390, 740, 1280] {
    for (height, pixel_ratio) in [(120, 1.0), (250, 2.0), (390, 1.5), (800, 1.0)] {
      tab.resize(width, height, pixel_ratio: pixel_ratio)
      wait(300ms)
      (box, pixels) = (canvas_of(tab), pixels_of_canvas(tab))
      expect pixels.width.is_near(box.width * pixel_ratio, pixel_ratio)
      expect pixels.height.is_near(box.height * pixel_ratio, pixel_ratio)
    }
  }
}

fn pixels_of_canvas(tab: BrowserTab) -> Stage {
  size = ["width", "height"].map(name => {
    tab.attribute(css("#halls"), name)?.to_float() else panic("the canvas has a size")
  })

  Stage { width: size[0], height: size[1] }
}

// Where a frame of the cat's room appears, going by the canvas's own pixels and how they're
// stretched to its box.
fn painted_middle(tab: BrowserTab, frame: Str) -> (F64, F64) {
  stage = pixels_of_canvas(tab)
  cat = address_of(Postcard.cat.picture())
  spot = Spot { column: Int(frame[0] - 'A'), row: Int(frame[1] - '1') }
  (x, y) = Camera.framing(cat, level.room, stage)
    .pixel_of(middle_of(cat.with_spot(level.frame, spot), level.frame), stage)
  box = canvas_of(tab)
  (x * box.width / stage.width, y * box.height / stage.height)
}

test "a screen with finer pixels shows the same picture in the same place" {
  tab = open_museum()
  tab.resize(1280, 800, pixel_ratio: 2.0)
  wait(1s)
  expect picture_on_wall(tab, "H4") == Postcard.cat.picture()
}
