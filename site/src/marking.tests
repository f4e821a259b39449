import test_tabs { BrowserTab, TestColor, css, wait }
import ./helpers {
  arrived, at_the_heart, canvas_of, caption, click_at, frame_pixel, lines, on_the_way_to_the_heart,
  picture_on_wall, plot_pixel, plot_size, press_all, to_go, wing_pixel,
}
import ./rules/postcards { Postcard }

with test_tabs

// The name that the mark is painted with, or a sentence about it if there's an arrow.
fn marked(tab: BrowserTab) -> Text {
  description = tab.attribute(css("#halls"), "aria-description") else return ""
  description.replace(" is marked.", "")
}

fn is_green(tab: BrowserTab, x: F64, y: F64) -> Bool {
  tab.color_at(css("#halls"), x, y) == TestColor { r: 77, g: 255, b: 166, a: 255 }
}

// The plots of the district that fills the stage whose left and right sides are green.
fn green_plots(tab: BrowserTab) -> List<Text> {
  wait(300ms)
  canvas = canvas_of(tab)
  half = plot_size(canvas) / 2.0
  List.filled_by(64, i => "{Char(u8(65 + i % 8))}{1 + i / 8}").filter(plot => {
    (x, y) = plot_pixel(canvas, plot)
    is_green(tab, x - half, y) and is_green(tab, x + half, y)
  })
}

test "the first line's place is marked while its level is showing, until it's forgotten" {
  set_time_limit(120s)
  tab = on_the_way_to_the_heart()
  expect marked(tab) == "Aeon C3" and green_plots(tab) == ["C3"]
  press_all(tab, "left down")
  expect marked(tab) == "" and green_plots(tab).is_empty()
  tab.click("Show the way")
  expect marked(tab) == "Reverie F6" and green_plots(tab) == ["F6"]
  tab.click("Forget it")
  expect marked(tab) == "" and green_plots(tab).is_empty()
}

test "a click on the mark and 37 quick presses of N end at the heart, where there's no mark" {
  set_time_limit(120s)
  tab = on_the_way_to_the_heart()
  tab.set_reduced_motion(false)
  click_at(tab, plot_pixel(canvas_of(tab), "C3"))
  wait(2s)
  expect to_go(tab) == "37 lines, 220 presses to go" and marked(tab) == "Reverie F6"
  for _ in 0..37 { tab.press("n") }
  wait(4s)
  expect tab.is_visible(arrived) and marked(tab) == ""
  expect caption(tab)[0] == "Room A" and picture_on_wall(tab, "A4") == Postcard.heart.picture()
}

// Any other click on a wing would show that wing.
test "a click on the mark shows the way for the next line, though that skips a level" {
  tab = at_the_heart()
  press_all(tab, "down - - - right")
  click_at(tab, plot_pixel(canvas_of(tab), "A8"))
  wait(2s)
  expect lines(tab) == ["1 up to Frame A4"] and caption(tab)[0] == "Room A"
  (x, y) = frame_pixel(canvas_of(tab), "A4")
  expect marked(tab) == "Frame A4" and is_green(tab, x - 44.0, y) and is_green(tab, x + 44.0, y)
}

test "a room is marked when its wing is showing" {
  tab = at_the_heart()
  press_all(tab, "- right down")
  expect marked(tab) == ""
  tab.press("-")
  wait(1s)
  (x, y) = wing_pixel(canvas_of(tab), 256.0, 64.0)
  expect marked(tab) == "Room A, Floor 8" and is_green(tab, x, y)
}

test "there's no mark in a flight, even one that stays at the first line's level" {
  tab = at_the_heart()
  tab.press("right")
  tab.click("Take me back")
  tab.set_reduced_motion(false)
  tab.back()
  expect to_go(tab) == "1 line, 1 press to go" and marked(tab) == ""
  tab.press("escape")
  expect marked(tab) == "Frame A4"
}

test "a frame's mark stays while she steps through a doorway" {
  tab = at_the_heart()
  press_all(tab, "down left")
  tab.set_reduced_motion(false)
  always(
    () => marked(tab).contains("Frame A4"),
    () => {
      tab.press("right")
      wait(2s)
    },
  )

  expect marked(tab) == "Frame A4"
}

test "a frame through the doorway has an arrow at the right edge, and a click on that walks there" {
  tab = at_the_heart()
  tab.press("left")
  wait(1s)
  expect marked(tab) == "An arrow points to Frame A4."

  // It's in the gap below the top row.
  canvas = canvas_of(tab)
  y = frame_pixel(canvas, "H4").1 + 44.0
  expect is_green(tab, canvas.width - 22.0, y)

  // Its head is on the right, and is wider than its tail.
  expect tab.color_at(css("#halls"), canvas.width - 8.5, y - 2.5).g < 100
  expect is_green(tab, canvas.width - 13.5, y - 3.5)
  click_at(tab, (canvas.width - 10.0, y))
  wait(2s)
  expect tab.is_visible(arrived) and marked(tab) == ""
}

// She makes a room just outside the heart's wing her destination, and steps back into that wing.
test "a room has an arrow if it's under the caption or the zoom bar, but not beside the bar" {
  (keys, expected) = each(
    ("up", "An arrow points to Room A, Floor 1."),
    ("down ".repeat(8), "An arrow points to Room A, Floor 8."),
    ("left {"down ".repeat(8)}", "Room D, Floor 8"),
  )
  tab = at_the_heart()
  press_all(tab, "- - {keys}")
  for button in ["This picture", "Redraw it", "Walk me there"] { tab.click(button) }
  press_all(tab, if keys == "up" { "- - down" } else { "- - up" })
  if keys.starts_with("left") { tab.press("right") }
  wait(300ms)
  expect caption(tab)[0] == "Wing A8" and marked(tab) == expected
}
