import test_tabs { BrowserTab, TestColor, css, wait }
import ../helpers { canvas_of, frame_pixel, open_museum, press_all }
import ../rules/notation { place_name }

test "the letter below a frame and the number beside it are its name" {
  for spot in spots(level.frame) {
    (x, y) = plan.frame_middle(spot)
    below = lettering().filter(symbol => (symbol.x - x).abs() < 8.0 and symbol.y > y)
    beside = lettering().filter(symbol => (symbol.y - y).abs() < 8.0 and symbol.x < x)
    name = (below + beside).map(symbol => symbol.text).join("")
    expect "Frame {name}" == place_name(Address {}.with_spot(level.frame, spot), level.frame)
  }
}

// The red of each pixel in and around a column's letter.
fn letter_pixels(tab: BrowserTab, column: Str) -> List<Int> {
  (x, y) = frame_pixel(canvas_of(tab), "{column}1")
  List.filled_by(
    12 * 12,
    i => tab.color_at(css("#halls"), x + F64(i % 12 - 6), y + F64(i / 12 + 65)).r,
  )
}

// The guide is beside column F.
test "a column's letter looks the same with the visitor at it as without" with test_tabs {
  set_time_limit(120s)
  tab = open_museum()
  (own, guides) = (letter_pixels(tab, "H"), letter_pixels(tab, "F"))
  for letter in [own, guides] {
    expect letter.any(red => red > 180) and letter.count(red => red < 100) > 72
  }

  press_all(tab, "left left")
  wait(2s)
  expect letter_pixels(tab, "H") == own and letter_pixels(tab, "F") == guides
}

test "the guide's ribbon is on all four sides of its own frame, and off the picture"
    with test_tabs {
  tab = open_museum()
  (x, y) = frame_pixel(canvas_of(tab), "F2")
  for (across, down) in [(-35.0, 0.0), (35.0, 0.0), (0.0, -35.0), (0.0, 35.0)] {
    expect tab.color_at(css("#halls"), x + across, y + down)
      == TestColor { r: 63, g: 111, b: 216, a: 255 }
  }

  // Its picture's right edge is the same as that of the one on its left.
  for down in -32..32 {
    expect tab.color_at(css("#halls"), x + 31.5, y + F64(down))
      == tab.color_at(css("#halls"), x + 31.5 - 104.0, y + F64(down))
  }
}
