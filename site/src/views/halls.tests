import test_tabs { BrowserTab, TestColor, css, wait }
import ../helpers {
  arrived, at_the_heart, canvas_of, caption, click_at, click_frame, drag, frame_pixel, lines,
  museum_margin, on_the_way_to_the_heart, open_museum, open_still_museum, outlined_frames,
  picture_on_wall, plot_pixel, plot_size, press_all, to_go, wing_pixel,
}
import ../rules/address { Spot }
import ../rules/hanging { address_of }
import ../rules/level
import ../rules/postcards { Postcard }
import ../space/camera { Camera }
import ../space/point { middle_of }
import ../space/stage { Stage }

with test_tabs

test "a click goes to a frame, and a second click goes up close" {
  tab = open_museum()
  click_frame(tab, "B2")
  wait(2s)
  expect outlined_frames(tab) == ["B2"]
  click_frame(tab, "B2")
  wait(2s)
  expect caption(tab)[0] == "Frame B2"
}

test "a click on a sign goes into that district, and one outside the museum does nothing" {
  tab = open_still_museum()
  tab.type("Zoom", "44")
  canvas = canvas_of(tab)
  click_at(tab, (20.0, canvas.height / 2.0))
  wait(2s)
  expect caption(tab)[0] == "The whole museum"
  click_at(tab, plot_pixel(canvas, "B3", margin: museum_margin))
  wait(2s)
  expect caption(tab)[0] == "Annex B3"
}

test "a click on a room goes to the same frame in that room" {
  tab = open_still_museum()
  tab.type("Zoom", "3")

  // A room is 256 units by 128, so this is near the left of room B, on floor 2.
  click_at(tab, wing_pixel(canvas_of(tab), 290.0, 850.0))
  wait(2s)
  expect caption(tab)[0] == "Room B" and tab.address().ends_with("E5B2H4")
}

test "the pin stands on the visitor's frame" {
  tab = open_still_museum()
  tab.type("Zoom", "3")
  wait(1s)

  // The cat is 219 units across room C, and 19 down from the ceiling of floor 6.
  (x, y) = wing_pixel(canvas_of(tab), 512.0 + 219.0, 256.0 + 19.0)
  for (across, up) in [(-7.0, 20.0), (7.0, 20.0), (0.0, 27.0), (0.0, 7.0)] {
    expect tab.color_at(css("#halls"), x + across, y - up)
      == TestColor { r: 255, g: 106, b: 85, a: 255 }
  }
}

test "dragging strolls to the next room, and the visitor comes along" {
  tab = open_museum()
  drag(tab, (800.0, 300.0), (100.0, 300.0))
  wait(1s)
  expect caption(tab)[0] == "Room D"
  tab.click("My room")
  wait(2s)
  expect caption(tab)[0] == "Room D"
}

test "dragging the map leaves the visitor in her room" {
  tab = open_still_museum()
  tab.type("Zoom", "3")
  drag(tab, (800.0, 300.0), (100.0, 300.0))
  wait(1s)
  expect caption(tab)[0] == "Wing F5"
  tab.click("My room")
  tab.type("Zoom", "3")
  expect caption(tab)[0] == "Wing E5"
}

test "wheeling in from the whole museum, with the pointer near the pin, finds the same frame" {
  set_time_limit(120s)
  tab = open_still_museum()
  tab.resize(800, 300)
  tab.type("Zoom", "44")

  // The cat is in annex F6. This brings it near the middle, where a test turns the wheel.
  drag(tab, (200.0, 120.0), (170.0, 150.0))
  while tab.value("Zoom") != "0" { tab.scroll_by(css("#halls"), 0.0, -1000.0) }
  tab.resize(1280, 800)
  tab.click("My room")
  wait(1s)
  expect outlined_frames(tab) == ["H4"]
  expect picture_on_wall(tab, "H4") == Postcard.cat.picture()
}

test "a pinch zooms, and one that's interrupted leaves no finger down" {
  tab = open_museum()
  tab.finger_down(css("#halls"), 100.0, 300.0, finger: 1)
  tab.finger_down(css("#halls"), 800.0, 300.0, finger: 2)
  tab.finger_move(css("#halls"), 300.0, 300.0, finger: 2)
  expect caption(tab)[0].starts_with("Floor")
  tab.cancel_touch()
  tab.click("My room")
  wait(2s)
  click_frame(tab, "C1")
  wait(2s)
  expect outlined_frames(tab) == ["C1"]
}

test "zooming in after dragging the map goes to what's in the middle, and not back to the visitor" {
  tab = open_still_museum()
  tab.type("Zoom", "3")
  drag(tab, (800.0, 300.0), (100.0, 300.0))
  wait(1s)
  tab.click("Zoom in")
  tab.click("Zoom out")
  expect caption(tab)[0] == "Wing F5"
}

// The cat is at its room's right end, so here the middle of the stage is in another room.
test "pinching in on the visitor at the side of the stage leaves her where she is" {
  set_time_limit(120s)
  tab = open_still_museum()
  tab.type("Zoom", "2")
  drag(tab, (400.0, 300.0), (180.0, 300.0))
  wait(1s)
  drag(tab, (700.0, 300.0), (400.0, 300.0))
  wait(1s)
  tab.finger_down(css("#halls"), 120.0, 330.0, finger: 1)
  tab.finger_down(css("#halls"), 160.0, 330.0, finger: 2)
  for spread in 25..=80 by 5 {
    tab.finger_move(css("#halls"), 140.0 - F64(spread), 330.0, finger: 1)
    tab.finger_move(css("#halls"), 140.0 + F64(spread), 330.0, finger: 2)
  }

  expect caption(tab)[0] == "Room D" and tab.address() == "/"
}

// There are 156 pixels for the canvas here.
test "in a very low window, a click goes to the frame that's painted under it" {
  tab = open_museum()
  tab.resize(844, 220)
  wait(1s)
  click_at(tab, painted_middle(tab, "H2"))
  wait(2s)
  expect tab.address().ends_with("H2")
}

// The pointer's pixels are taken for the stage's, which is right only if nothing is stretched.
test "in any window, the canvas has just the pixels that its box does" {
  set_time_limit(120s)
  tab = open_museum()
  for width in [180, 390, 740, 1280] {
    for (height, pixel_ratio) in [(120, 1.0), (250, 2.0), (390, 1.5), (800, 1.0)] {
      tab.resize(width, height, pixel_ratio: pixel_ratio)
      wait(300ms)
      (box, pixels) = (canvas_of(tab), pixels_of_canvas(tab))
      expect pixels.width.is_near(box.width * pixel_ratio, pixel_ratio)
      expect pixels.height.is_near(box.height * pixel_ratio, pixel_ratio)
    }
  }
}

fn pixels_of_canvas(tab: BrowserTab) -> Stage {
  size = ["width", "height"].map(name => {
    tab.attribute(css("#halls"), name)?.to_float() else panic("the canvas has a size")
  })

  Stage { width: size[0], height: size[1] }
}

// Where a frame of the cat's room appears, going by the canvas's own pixels and how they're
// stretched to its box.
fn painted_middle(tab: BrowserTab, frame: Str) -> (F64, F64) {
  stage = pixels_of_canvas(tab)
  cat = address_of(Postcard.cat.picture())
  spot = Spot { column: Int(frame[0] - 'A'), row: Int(frame[1] - '1') }
  (x, y) = Camera.framing(cat, level.room, stage)
    .pixel_of(middle_of(cat.with_spot(level.frame, spot), level.frame), stage)
  box = canvas_of(tab)
  (x * box.width / stage.width, y * box.height / stage.height)
}

test "a click among the streaks, on the way back to her room, doesn't take her elsewhere" {
  tab = open_museum()
  tab.type("Zoom", "44")
  wait(4s)
  tab.click("My room")
  wait(600ms)
  click_at(tab, (200.0, 200.0))
  wait(2s)
  expect tab.address() == "/" and caption(tab)[0] == "Room C"
}

test "Escape skips a long zoom back to her room" {
  tab = open_museum()
  tab.type("Zoom", "44")
  wait(4s)
  tab.click("My room")
  tab.press("escape")
  expect caption(tab)[0] == "Room C"
}

table LongMove | first_zoom: Str | end: Str {
  to_her_room  | "44"            | "Room C"
  to_his_pick  | "44"            | "Room C"
  zooming_in   | "44"            | "Frame H4"
  zooming_out  | "1"             | "The whole museum"
  to_a_drawing | "1"             | "Room B"
}

test "however a long move began, a click leaves it on course, and Escape lands it" {
  move = each(LongMove.all)
  tab = open_museum()
  tab.type("Zoom", move.first_zoom)
  wait(4s)
  match move {
    :to_her_room => tab.press("0")
    :to_his_pick => tab.click("Show me")
    :zooming_in => tab.type("Zoom", "0")
    :zooming_out => tab.type("Zoom", "44")
    :to_a_drawing => {
      tab.click("The teacup")
      tab.click("Fly me to it")
    }
  }

  wait(400ms)
  destination = tab.address()
  click_at(tab, (200.0, 200.0))
  expect tab.address() == destination and caption(tab)[0] != move.end
  tab.press("escape")
  expect tab.address() == destination and caption(tab)[0] == move.end
}

// The name that the mark is painted with, or a sentence about it if there's an arrow.
fn marked(tab: BrowserTab) -> Text {
  description = tab.attribute(css("#halls"), "aria-description") else return ""
  description.replace(" is marked.", "")
}

fn is_green(tab: BrowserTab, x: F64, y: F64) -> Bool {
  tab.color_at(css("#halls"), x, y) == TestColor { r: 77, g: 255, b: 166, a: 255 }
}

// The plots of the district that fills the stage whose left and right sides are green.
fn green_plots(tab: BrowserTab) -> List<Text> {
  wait(300ms)
  canvas = canvas_of(tab)
  half = plot_size(canvas) / 2.0
  List.filled_by(64, i => "{Char(u8(65 + i % 8))}{1 + i / 8}").filter(plot => {
    (x, y) = plot_pixel(canvas, plot)
    is_green(tab, x - half, y) and is_green(tab, x + half, y)
  })
}

test "the first line's place is marked while its level is showing, until it's forgotten" {
  set_time_limit(120s)
  tab = on_the_way_to_the_heart()
  expect marked(tab) == "Aeon C3" and green_plots(tab) == ["C3"]
  press_all(tab, "left down")
  expect marked(tab) == "" and green_plots(tab).is_empty()
  tab.click("Show the way")
  expect marked(tab) == "Reverie F6" and green_plots(tab) == ["F6"]
  tab.click("Forget it")
  expect marked(tab) == "" and green_plots(tab).is_empty()
}

test "a click on the mark and 37 quick presses of N end at the heart, where there's no mark" {
  set_time_limit(120s)
  tab = on_the_way_to_the_heart()
  tab.set_reduced_motion(false)
  click_at(tab, plot_pixel(canvas_of(tab), "C3"))
  wait(2s)
  expect to_go(tab) == "37 lines, 220 presses to go" and marked(tab) == "Reverie F6"
  for _ in 0..37 { tab.press("n") }
  wait(4s)
  expect tab.is_visible(arrived) and marked(tab) == ""
  expect caption(tab)[0] == "Room A" and picture_on_wall(tab, "A4") == Postcard.heart.picture()
}

// Any other click on a wing would show that wing.
test "a click on the mark shows the way for the next line, though that skips a level" {
  tab = at_the_heart()
  press_all(tab, "down - - - right")
  click_at(tab, plot_pixel(canvas_of(tab), "A8"))
  wait(2s)
  expect lines(tab) == ["1 up to Frame A4"] and caption(tab)[0] == "Room A"
  (x, y) = frame_pixel(canvas_of(tab), "A4")
  expect marked(tab) == "Frame A4" and is_green(tab, x - 44.0, y) and is_green(tab, x + 44.0, y)
}

test "a room is marked when its wing is showing" {
  tab = at_the_heart()
  press_all(tab, "- right down")
  expect marked(tab) == ""
  tab.press("-")
  wait(1s)
  (x, y) = wing_pixel(canvas_of(tab), 256.0, 64.0)
  expect marked(tab) == "Room A, Floor 8" and is_green(tab, x, y)
}

test "there's no mark in a flight, even one that stays at the first line's level" {
  tab = at_the_heart()
  tab.press("right")
  tab.click("Take me back")
  tab.set_reduced_motion(false)
  tab.back()
  expect to_go(tab) == "1 line, 1 press to go" and marked(tab) == ""
  tab.press("escape")
  expect marked(tab) == "Frame A4"
}

test "a frame through the doorway has an arrow at the right edge, and a click on that walks there" {
  tab = at_the_heart()
  tab.press("left")
  wait(1s)
  expect marked(tab) == "An arrow points to Frame A4."

  // It's in the gap below the top row.
  canvas = canvas_of(tab)
  y = frame_pixel(canvas, "H4").1 + 44.0
  expect is_green(tab, canvas.width - 22.0, y)

  // Its head is on the right, and is wider than its tail.
  expect tab.color_at(css("#halls"), canvas.width - 8.5, y - 2.5).g < 100
  expect is_green(tab, canvas.width - 13.5, y - 3.5)
  click_at(tab, (canvas.width - 10.0, y))
  wait(2s)
  expect tab.is_visible(arrived) and marked(tab) == ""
}

test "a frame's mark stays while she steps through a doorway" {
  tab = at_the_heart()
  press_all(tab, "down left")
  tab.set_reduced_motion(false)
  always(
    () => marked(tab).contains("Frame A4"),
    () => {
      tab.press("right")
      wait(2s)
    },
  )

  expect marked(tab) == "Frame A4"
}

// She makes a room just outside the heart's wing her destination, and steps back into that wing.
test "so does a room that's under the caption or the zoom bar, but not one that's beside the bar" {
  (keys, expected) = each(
    ("up", "An arrow points to Room A, Floor 1."),
    ("down ".repeat(8), "An arrow points to Room A, Floor 8."),
    ("left {"down ".repeat(8)}", "Room D, Floor 8"),
  )
  tab = at_the_heart()
  press_all(tab, "- - {keys}")
  for button in ["This picture", "Redraw it", "Walk me there"] { tab.click(button) }
  press_all(tab, if keys == "up" { "- - down" } else { "- - up" })
  if keys.starts_with("left") { tab.press("right") }
  wait(300ms)
  expect caption(tab)[0] == "Wing A8" and marked(tab) == expected
}
