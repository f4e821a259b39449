import test_tabs { BrowserTab, TestColor, css, wait }
import ../helpers {
  canvas_of, frame_pixel, open_museum, outlined_frames, picture_on_wall, press_all, prize_frames,
}
import ../rules/address { Address }
import ../rules/level
import ../rules/notation { place_name }
import ../rules/postcards { Postcard }

test "the letter below a frame and the number beside it are its name" {
  for spot in spots(level.frame) {
    (x, y) = plan.frame_middle(spot)
    below = lettering().filter(symbol => (symbol.x - x).abs() < 8.0 and symbol.y > y)
    beside = lettering().filter(symbol => (symbol.y - y).abs() < 8.0 and symbol.x < x)
    name = (below + beside).map(symbol => symbol.text).join("")
    expect "Frame {name}" == place_name(Address {}.with_spot(level.frame, spot), level.frame)
  }
}

// The red of each pixel in and around a column's letter.
fn letter_pixels(tab: BrowserTab, column: Str) -> List<Int> {
  (x, y) = frame_pixel(canvas_of(tab), "{column}1")
  List.filled_by(
    12 * 12,
    i => tab.color_at(css("#halls"), x + F64(i % 12 - 6), y + F64(i / 12 + 65)).r,
  )
}

// The guide is beside column F.
test "a column's letter looks the same with the visitor at it as without" with test_tabs {
  set_time_limit(120s)
  tab = open_museum()
  (own, guides) = (letter_pixels(tab, "H"), letter_pixels(tab, "F"))
  for letter in [own, guides] {
    expect letter.any(red => red > 180) and letter.count(red => red < 100) > 72
  }

  press_all(tab, "left left")
  wait(2s)
  expect letter_pixels(tab, "H") == own and letter_pixels(tab, "F") == guides
}

test "the guide's ribbon is on all four sides of its own frame, and off the picture"
    with test_tabs {
  tab = open_museum()
  (x, y) = frame_pixel(canvas_of(tab), "F2")
  for (across, down) in [(-35.0, 0.0), (35.0, 0.0), (0.0, -35.0), (0.0, 35.0)] {
    expect tab.color_at(css("#halls"), x + across, y + down)
      == TestColor { r: 63, g: 111, b: 216, a: 255 }
  }

  // Its picture's right edge is the same as that of the one on its left.
  for down in -32..32 {
    expect tab.color_at(css("#halls"), x + 31.5, y + F64(down))
      == tab.color_at(css("#halls"), x + 31.5 - 104.0, y + F64(down))
  }
}

// With the middle four squares white, the cat's nose is as symmetric as ever, and has less outline.
test "the guide pins his rosette on the cat with the shortest nose, and G goes to it"
    with test_tabs {
  tab = open_museum()
  expect prize_frames(tab) == ["F2"]
  expect picture_on_wall(tab, "F2").differences(Postcard.cat.picture()) == [119, 120, 135, 136]
  tab.press("g")
  wait(1s)
  expect outlined_frames(tab) == ["F2"]
}

// The frame below the cat differs in the ninth square of the eighth row.
test "the ring on a neighbor is round the square that differs" with test_tabs {
  tab = open_museum()
  (x, y) = frame_pixel(canvas_of(tab), "H3")
  for (across, down) in [(2.0, -8.0), (8.0, -2.0), (2.0, 4.0), (-4.0, -2.0)] {
    color = tab.color_at(css("#halls"), x + across, y + down)
    expect color.r > 180 and color.b < 150
  }
}

test "in the middle of a wall, all four neighbors are ringed where they differ" with test_tabs {
  set_time_limit(120s)
  tab = open_museum()
  tab.press("g")
  wait(1s)
  own = picture_on_wall(tab, "F2")
  for frame in ["E2", "G2", "F1", "F3"] {
    [square] = picture_on_wall(tab, frame).differences(own) else panic("one square differs")
    (x, y) = frame_pixel(canvas_of(tab), frame)
    (across, down) = (4.0 * F64(square % 16) - 30.0, 4.0 * F64(square / 16) - 30.0)
    for (aside, below) in [(0.0, -6.0), (6.0, 0.0), (0.0, 6.0), (-6.0, 0.0)] {
      color = tab.color_at(css("#halls"), x + across + aside, y + down + below)
      expect color.r > 180 and color.b < 150
    }
  }
}
