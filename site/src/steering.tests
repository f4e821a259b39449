import test_tabs { css, wait }
import ./helpers {
  caption, click_frame, drag, open_museum, open_still_museum, outlined_frames, picture_on_wall,
}
import ./rules/postcards { Postcard }

with test_tabs

test "dragging strolls to the next room, and the visitor comes along" {
  tab = open_museum()
  drag(tab, (800.0, 300.0), (100.0, 300.0))
  wait(1s)
  expect caption(tab)[0] == "Room D"
  tab.click("My room")
  wait(2s)
  expect caption(tab)[0] == "Room D"
}

test "dragging the map leaves the visitor in her room" {
  tab = open_still_museum()
  tab.type("Zoom", "3")
  drag(tab, (800.0, 300.0), (100.0, 300.0))
  wait(1s)
  expect caption(tab)[0] == "Wing F5"
  tab.click("My room")
  tab.type("Zoom", "3")
  expect caption(tab)[0] == "Wing E5"
}

test "zooming in after dragging the map goes to what's in the middle, and not back to the visitor" {
  tab = open_still_museum()
  tab.type("Zoom", "3")
  drag(tab, (800.0, 300.0), (100.0, 300.0))
  wait(1s)
  tab.click("Zoom in")
  tab.click("Zoom out")
  expect caption(tab)[0] == "Wing F5"
}

test "a pinch zooms, and one that's interrupted leaves no finger down" {
  tab = open_museum()
  tab.finger_down(css("#halls"), 100.0, 300.0, finger: 1)
  tab.finger_down(css("#halls"), 800.0, 300.0, finger: 2)
  tab.finger_move(css("#halls"), 300.0, 300.0, finger: 2)
  expect caption(tab)[0].starts_with("Floor")
  tab.cancel_touch()
  tab.click("My room")
  wait(2s)
  click_frame(tab, "C1")
  wait(2s)
  expect outlined_frames(tab) == ["C1"]
}

// The cat is at its room's right end, so here the middle of the stage is in another room.
test "pinching in on the visitor at the side of the stage leaves her where she is" {
  set_time_limit(120s)
  tab = open_still_museum()
  tab.type("Zoom", "2")
  drag(tab, (400.0, 300.0), (180.0, 300.0))
  wait(1s)
  drag(tab, (700.0, 300.0), (400.0, 300.0))
  wait(1s)
  tab.finger_down(css("#halls"), 120.0, 330.0, finger: 1)
  tab.finger_down(css("#halls"), 160.0, 330.0, finger: 2)
  for spread in 25..=80 by 5 {
    tab.finger_move(css("#halls"), 140.0 - F64(spread), 330.0, finger: 1)
    tab.finger_move(css("#halls"), 140.0 + F64(spread), 330.0, finger: 2)
  }

  expect caption(tab)[0] == "Room D" and tab.address() == "/"
}

test "wheeling in from the whole museum, with the pointer near the pin, finds the same frame" {
  set_time_limit(120s)
  tab = open_still_museum()
  tab.resize(800, 300)
  tab.type("Zoom", "44")

  // The cat is in annex F6. This brings it near the middle, where a test turns the wheel.
  drag(tab, (200.0, 120.0), (170.0, 150.0))
  while tab.value("Zoom") != "0" { tab.scroll_by(css("#halls"), 0.0, -1000.0) }
  tab.resize(1280, 800)
  tab.click("My room")
  wait(1s)
  expect outlined_frames(tab) == ["H4"]
  expect picture_on_wall(tab, "H4") == Postcard.cat.picture()
}

test "the wheel goes faster among the districts, and shows the whole museum after 106 notches" {
  set_time_limit(120s)
  tab = open_still_museum()
  var first_seen = Map<Text, Int>()
  for notch in 1..=106 {
    tab.scroll_by(css("#halls"), 0.0, 100.0)
    _ = first_seen.get_or_insert(caption(tab)[0], notch)
  }

  names = ["Floor 6", "Wing E5", "Quarter C3", "City D4", "County C3", "The whole museum"]
  expect names.filter_map(name => first_seen.get(name)) == [2, 6, 9, 16, 18, 106]
  expect tab.address() == "/"
}
