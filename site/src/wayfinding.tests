import test_tabs { wait }
import ./helpers {
  arrived, at_the_heart, caption, drag, has_no_directions, lines, on_the_way_to_the_heart,
  open_still_museum, outlined_frames, press_all, press_line, printed, to_go,
}
import ./rules/postcards { Postcard }

with test_tabs

test "the list is the way that she was flown until she moves, and then it follows her" {
  set_time_limit(120s)
  tab = at_the_heart()

  // Zooming isn't moving.
  press_all(tab, "- 0")
  expect lines(tab).size == 38 and lines(tab)[0] == "1 left, 1 down to Aeon C3"
  expect to_go(tab) == "" and tab.is_visible(arrived)
  tab.press("left")
  expect lines(tab) == ["1 right to Frame A4"] and to_go(tab) == "1 line, 1 press to go"
  expect tab.is_visible("It's 5 meters from you, or 3 seconds on foot.")
  press_all(tab, "left left left")
  expect lines(tab) == ["4 right to Frame A4"]
  tab.press("left")
  expect lines(tab) == ["1 right to Room A, Floor 8", "3 left to Frame A4"]
  expect to_go(tab) == "2 lines, 4 presses to go"

  // Coming back on foot doesn't bring back the flight's list.
  press_all(tab, "right right right right right")
  expect lines(tab).is_empty() and to_go(tab) == "" and tab.is_visible(arrived)
}

test "the destination outlasts the drawing and a reload, in its own tab, until it's forgotten" {
  set_time_limit(120s)
  tab = at_the_heart()
  press_all(tab, "- - left left up up up")
  expect lines(tab) == ["2 right, 3 down to Room A, Floor 8"]
  tab.click("Front desk")
  tab.click("Clear")
  tab.reload()
  tab.click("Directions")
  expect lines(tab) == ["2 right, 3 down to Room A, Floor 8"]

  other = open_still_museum(tab.address())
  other.click("Directions")
  expect has_no_directions(other)

  tab.click("Forget it")
  expect has_no_directions(tab)
  tab.reload()
  tab.click("Directions")
  expect has_no_directions(tab)
}

test "a step each way across the middle of the museum leaves one line" {
  tab = open_still_museum()
  tab.type("Address", "E5{"A1".repeat(42)}")
  tab.click("Go")
  press_all(tab, "left down")
  expect tab.address() == "/#D4{"H8".repeat(40)}D8H4"
  expect lines(tab) == ["1 right, 1 up to Frame A1"]
}

test "there are directions even if they can't be saved" {
  tab = open_still_museum()
  tab.set_storage_full(true)
  tab.click("The heart")
  tab.click("Fly me to it")
  tab.back()
  expect to_go(tab) == "38 lines, 222 presses to go"
}

test "Walk me there shows the way without moving her, and the keys then walk it at that zoom" {
  set_time_limit(120s)
  tab = on_the_way_to_the_heart()
  expect tab.address() == "/" and caption(tab)[0] == "Eternity F6"
  expect to_go(tab) == "38 lines, 222 presses to go"
    and lines(tab)[0] == "1 left, 1 down to Aeon C3"
  expect lines(tab)[35..]
    == ["4 left, 3 up to Wing A8", "2 left, 2 up to Room A, Floor 8", "7 left to Frame A4"]
  tab.press("right")
  expect to_go(tab) == "38 lines, 223 presses to go"
    and lines(tab)[0] == "2 left, 1 down to Aeon C3"
  press_all(tab, "left left down")
  expect to_go(tab) == "37 lines, 220 presses to go"
    and lines(tab)[0] == "3 right, 3 up to Reverie F6"
  expect caption(tab)[0] == "Eternity F6"
  tab.click("Show the way")
  expect caption(tab)[0] == "Aeon C3"
  tab.press("up")
  expect lines(tab)[0] == "3 right, 2 up to Reverie F6"
}

test "Show the way brings the camera back to her, however far it has been dragged" {
  (keys, shown) = each(("down", "Room A"), ("- down", "Wing A8"), ("- - - down", "Quarter A8"))
  tab = at_the_heart()
  press_all(tab, keys)
  address = tab.address()
  tab.type("Zoom", "6")
  drag(tab, (900.0, 300.0), (20.0, 300.0))
  tab.click("Show the way")
  expect tab.address() == address and caption(tab)[0] == shown
}

test "Walk me there leaves the flight's start and Back's history alone" {
  tab = at_the_heart()
  heart = tab.address()
  for postcard in ["The cat", "The boat"] {
    tab.click("Front desk")
    tab.click(postcard)
    tab.click("Walk me there")
  }

  expect tab.address() == heart
  tab.back()
  expect tab.address() == "/" and printed(tab, ".summary") == Postcard.boat.picture()

  direct = open_still_museum()
  direct.click("The boat")
  direct.click("Walk me there")
  expect to_go(tab) != "" and (to_go(tab), lines(tab)) == (to_go(direct), lines(direct))
}

test "the keys still walk after Forget it has taken its own button away" {
  tab = at_the_heart()
  tab.click("Forget it")
  tab.press("down")
  expect tab.address().ends_with("A8A3")
}

test "the arrow keys walk from one corner of the museum to the other, a press at a time" {
  set_time_limit(10m)
  tab = open_still_museum()
  tab.resize(800, 300)
  tab.type("Address", "{"H8".repeat(41)}D8H4")
  tab.click("Go")
  tab.click("Front desk")
  tab.click("Invert")
  tab.click("Walk me there")
  listed = lines(tab)
  expect to_go(tab) == "43 lines, 594 presses to go" and listed[0] == "7 left, 7 down to Annex A1"
  expect listed[41..] == ["3 left, 7 down to Room A, Floor 1", "7 left, 3 down to Frame A1"]
  for i, line in listed {
    expect lines(tab) == listed[i..]
    tab.click("Show the way")
    press_line(tab, line)
    expect not tab.is_visible("That's the museum's outer wall. There are no more pictures.")
  }

  expect tab.is_visible(arrived)
}

test "quick presses of N each walk a line, at any zoom, and the last shows her room" {
  set_time_limit(120s)
  tab = on_the_way_to_the_heart()
  tab.press("0")
  tab.set_reduced_motion(false)
  for _ in 0..37 { tab.press("n") }
  expect lines(tab) == ["7 left to Frame A4"]
  tab.press("n")
  wait(5s)
  expect tab.is_visible(arrived) and caption(tab)[0] == "Room A" and outlined_frames(tab) == ["A4"]

  // Another doesn't even zoom.
  heart = tab.address()
  press_all(tab, "- n")
  expect tab.address() == heart and tab.value("Zoom") == "2"
}

test "after Next, Enter presses it again and the arrow keys walk, and Back undoes none of it" {
  tab = at_the_heart()
  tab.click("Front desk")
  tab.click("The boat")
  tab.click("Walk me there")
  listed = lines(tab)
  tab.click("Next")
  tab.press("enter")
  press_line(tab, listed[2])
  expect lines(tab) == listed[3..]
  tab.back()
  expect tab.address() == "/"
}
