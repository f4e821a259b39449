import test_tabs { BrowserTab, TestColor, css, wait }
import ../helpers {
  canvas_of, caption, click_at, frame_pixel, open_museum, open_still_museum, outlined_frames,
  plot_pixel, plot_size, point_at, point_at_frame, press_all, wing_pixel,
}
import ../rules/address { Address, Spot }
import ../rules/guide { Exhibit, ranking }
import ../rules/hanging { address_of }
import ../rules/level { Level }
import ../rules/postcards { Postcard }
import ../space/camera { Camera }
import ../space/cast { Cast }
import ../space/stage { Stage }
import ../space/target { Target }
import ./scene { Scene }

fn pointing_at(address: Address, here: Address, shown: Level, ranked: [Exhibit]) -> Scene {
  Scene {
    camera: Camera.framing(here, shown, Stage {}),
    cast: Cast(here, here),
    target: Target(address, level.part_shown(shown), ranked),
    mark: none,
    is_flying: false,
    warp: 0.0,
    stage: Stage {},
    pixel_ratio: 1.0,
  }
}

test "the tag outlines and names the target, at the size of place that can be picked" {
  (shown, part, name) = each(
    (0, 0, "Frame C2"),
    (1, 0, "Frame C2"),
    (2, 1, "Room D"),
    (3, 1, "Room D"),
    (4, 3, "Wing B3"),
  )
  here = Address {}
  var target = here.with_spot(level.frame, Spot { column: 2, row: 1 })
  if shown >= level.floor {
    target = target.with_spot(level.room, Spot { column: 3, row: 0 })
  }

  if shown > level.wing {
    target = target.with_spot(level.wing, Spot { column: 1, row: 2 })
  }

  scene = pointing_at(target, here, shown, [])
  expect scene.target_tag() == some((scene.camera.rect_of(target, part, Stage {}), name))
  expect Scene { ..scene, target: none }.target_tag() is none
}

test "a frame's tag has the guide's number after its name, and a room's has none" {
  (postcard, shown, column, row, words) = each(
    (Postcard.cat, level.room, 5, 1, "Frame F2, No. 1"),
    (Postcard.cat, level.room, 1, 0, "Frame B1, No. 32"),
    (Postcard.cat, level.room, 2, 1, "Frame C2, No. 2"),
    (Postcard.cat, level.room, 7, 3, "Frame H4, No. 2"),
    (Postcard.cat, level.frame, 7, 3, "Frame H4, No. 2"),
    (Postcard.cat, level.floor, 7, 3, "Room C"),
    (Postcard.cat, level.wing, 7, 3, "Room C"),
    (Postcard.heart, level.room, 1, 0, "Frame B1, No. 18"),
  )
  here = address_of(postcard.picture())
  target = here.with_spot(level.frame, Spot { column, row })
  scene = pointing_at(target, here, shown, ranking(here))
  expect scene.target_tag().map(tag => tag.1) == some(words)
}

// Points at the middle of a place, and reads the pixels of the tag that appears under it, where its
// letter and its digit are. That's `offset` from the middle. They depend on the font, so tags are
// only compared.
fn tag_under(tab: BrowserTab, middle: (F64, F64), height: F64, offset: F64 = 8.0) -> List<Int> {
  point_at(tab, middle)
  wait(1s)
  (left, top) = (middle.0 + offset, middle.1 + height / 2.0 + 7.0)
  reds = List.filled_by(20 * 10, i => {
    tab.color_at(css("#halls"), left + F64(i % 20), top + F64(i / 20)).r
  })

  // It's dark lettering on a pale tag.
  expect reds.count(red => red == 250) > 50 and reds.any(red => red < 100)
  reds
}

test "each frame has its own tag, which is the same once a click has gone there" with test_tabs {
  tab = open_museum()
  (b3, c3) = (frame_pixel(canvas_of(tab), "B3"), frame_pixel(canvas_of(tab), "C3"))
  other = tag_under(tab, c3, 88.0, offset: -18.0)
  from_afar = tag_under(tab, b3, 88.0, offset: -18.0)
  expect from_afar != other
  click_at(tab, b3)
  wait(1s)
  expect outlined_frames(tab) == ["B3"]
  expect tag_under(tab, b3, 88.0, offset: -18.0) == from_afar
}

test "a district's tag is the same once a click has gone there" with test_tabs {
  tab = open_still_museum()
  tab.type("Zoom", "25")
  (b3, plot) = (plot_pixel(canvas_of(tab), "B3"), plot_size(canvas_of(tab)))
  from_afar = tag_under(tab, b3, plot)
  click_at(tab, b3)
  wait(1s)
  expect caption(tab)[0] == "Galaxy B3"
  tab.type("Zoom", "25")
  expect tag_under(tab, b3, plot) == from_afar
}

// The ends of a frame's tag, found from a pixel that's just inside its top.
fn span_of_tag(tab: BrowserTab, x: F64, y: F64) -> (F64, F64) {
  var left = x, right = x
  while left > 0.0 and tab.color_at(css("#halls"), left - 1.0, y).r == 250 { left -= 1.0 }
  while tab.color_at(css("#halls"), right + 1.0, y).r == 250 { right += 1.0 }
  (left, right)
}

// Reads three rows of the right end of the tag under a frame, without moving the pointer.
fn number_under(tab: BrowserTab, frame: Str) -> List<Int> {
  wait(1s)
  (x, y) = frame_pixel(canvas_of(tab), frame)
  (left, right) = span_of_tag(tab, x, y + 48.0)
  expect right - left > 80.0
  List.filled_by(3 * 16, i => {
    tab.color_at(css("#halls"), right - F64(i % 16), y + 52.0 + 3.0 * F64(i / 16)).r
  })
}

test "pointing at frames for their numbers never moves her" with test_tabs {
  tab = open_museum()
  for frame in ["F2", "B1", "C2", "H4"] {
    point_at_frame(tab, frame)
    wait(1s)
    (x, y) = frame_pixel(canvas_of(tab), frame)

    // Only a tag that has a number reaches this far.
    expect tab.color_at(css("#halls"), x + 42.0, y + 49.0).r == 250
  }

  expect tab.address() == "/" and outlined_frames(tab) == ["H4"]
}

// Frame C2 is No. 2 in the cat's room, and No. 1 through the door.
test "under a pointer that's still, the number follows her into another room" with test_tabs {
  set_time_limit(120s)
  tab = open_still_museum()
  point_at_frame(tab, "C2")
  at_the_cat = number_under(tab, "C2")
  tab.press("left")
  expect number_under(tab, "C2") == at_the_cat
  press_all(tab, "right right")
  expect number_under(tab, "C2") != at_the_cat
  tab.press("left")
  expect number_under(tab, "C2") == at_the_cat
}

test "a frame in another room has only its name, until she's in that room" with test_tabs {
  tab = open_still_museum()
  tab.resize(1280, 1000)
  wait(1s)

  // A room is 512 pixels high, so this is Frame A4 of the one below.
  (x, top_row) = frame_pixel(canvas_of(tab), "A4")
  point_at(tab, (x, top_row + 512.0))
  wait(1s)
  (left, right) = span_of_tag(tab, x, top_row + 512.0 + 48.0)
  click_at(tab, (x, top_row + 512.0))
  wait(1s)
  point_at_frame(tab, "A4")
  wait(1s)
  (new_left, new_right) = span_of_tag(tab, x, top_row + 48.0)
  expect right - left > 40.0 and new_right - new_left > right - left + 25.0
}

// In this window a square is three pixels, and the camera leans toward her end of the room.
test "a frame's tag is whole at either side of the stage" with test_tabs {
  (keys, x) = each(("", 10.0), ("left left left left left left left", 545.0))
  tab = open_still_museum()
  tab.resize(900, 700)
  press_all(tab, keys)
  point_at(tab, (x, 310.0))
  wait(1s)
  (left, right) = span_of_tag(tab, x, 352.0)
  expect left > 0.0 and right < canvas_of(tab).width - 1.0 and right - left > 80.0
}

test "the pin stands on the visitor's frame" with test_tabs {
  tab = open_still_museum()
  tab.type("Zoom", "3")
  wait(1s)

  // The cat is 219 units across room C, and 19 down from the ceiling of floor 6.
  (x, y) = wing_pixel(canvas_of(tab), 512.0 + 219.0, 256.0 + 19.0)
  for (across, up) in [(-7.0, 20.0), (7.0, 20.0), (0.0, 27.0), (0.0, 7.0)] {
    expect tab.color_at(css("#halls"), x + across, y - up)
      == TestColor { r: 255, g: 106, b: 85, a: 255 }
  }
}
