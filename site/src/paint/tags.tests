import test_tabs { BrowserTab, css, wait }
import ../helpers { canvas_of, caption, frame_pixel, open_museum, outlined_frames }
import ../rules/address { Address, Spot }
import ../rules/level
import ../space/camera { Camera }
import ../space/cast { Cast }
import ../space/stage { Stage }
import ./scene { Scene }

test "the tag outlines and names the target, at the size of place that can be picked" {
  (shown, part, name) = each(
    (0, 0, "Frame C2"),
    (1, 0, "Frame C2"),
    (2, 1, "Room D"),
    (3, 1, "Room D"),
    (4, 3, "Wing B3"),
  )
  here = Address {}
  var target = here.with_spot(level.frame, Spot { column: 2, row: 1 })
  if shown >= level.floor {
    target = target.with_spot(level.room, Spot { column: 3, row: 0 })
  }

  if shown > level.wing {
    target = target.with_spot(level.wing, Spot { column: 1, row: 2 })
  }

  scene = Scene {
    camera: Camera.framing(here, shown, Stage {}),
    cast: Cast(here, here),
    target,
    mark: none,
    is_on_trip: false,
    warp: 0.0,
    stage: Stage {},
    pixel_ratio: 1.0,
  }

  expect scene.target_tag() == some((scene.camera.rect_of(target, part, Stage {}), name))
  expect Scene { ..scene, target: none }.target_tag() is none
}

// Points at the middle of a place, and reads the pixels at the end of the tag that appears under
// it, where its letter and its digit are. They depend on the font, so tags are only compared.
fn tag_under(tab: BrowserTab, middle: (F64, F64), height: F64) -> List<Int> {
  tab.point_at(css("#halls"), middle.0, middle.1)
  wait(1s)
  (left, top) = (middle.0 + 8.0, middle.1 + height / 2.0 + 7.0)
  reds = List.filled_by(20 * 10, i => {
    tab.color_at(css("#halls"), left + F64(i % 20), top + F64(i / 20)).r
  })

  // It's dark lettering on a pale tag.
  expect reds.count(red => red == 250) > 50 and reds.any(red => red < 100)
  reds
}

fn click(tab: BrowserTab) {
  tab.pointer_down()
  tab.pointer_up()
  wait(1s)
}

test "each frame has its own tag, which is the same once a click has gone there" with test_tabs {
  tab = open_museum()
  (b3, c3) = (frame_pixel(canvas_of(tab), "B3"), frame_pixel(canvas_of(tab), "C3"))
  other = tag_under(tab, c3, 88.0)
  from_afar = tag_under(tab, b3, 88.0)
  expect from_afar != other
  click(tab)
  expect outlined_frames(tab) == ["B3"]
  expect tag_under(tab, b3, 88.0) == from_afar
}

test "a district's tag is also the same once a click has gone there" with test_tabs {
  tab = open_museum()
  tab.set_reduced_motion(true)
  tab.type("Zoom", "25")
  canvas = canvas_of(tab)
  plot = canvas.height / 1.22 / 8.0
  b3 = (canvas.width / 2.0 - 2.5 * plot, canvas.height / 2.0 + 1.5 * plot)
  from_afar = tag_under(tab, b3, plot)
  click(tab)
  expect caption(tab)[0] == "Galaxy B3"
  tab.type("Zoom", "25")
  expect tag_under(tab, b3, plot) == from_afar
}
