import test_tabs { BrowserTab, css, wait }
import ./helpers { at_the_heart, lines, open_still_museum, press_all, printed, to_go }
import ./rules/postcards { Postcard }

with test_tabs

const arrived = "Here it is. It has always hung here."

test "the list is the way that she was flown until she moves, and then it follows her" {
  set_time_limit(120s)
  tab = at_the_heart()

  // Zooming isn't moving.
  press_all(tab, "- 0")
  expect lines(tab).size == 38 and lines(tab)[0] == "1 left, 1 down to Aeon C3"
  expect to_go(tab) == "" and tab.is_visible(arrived)
  tab.press("left")
  expect lines(tab) == ["1 right to Frame A4"] and to_go(tab) == "1 line, 1 press to go"
  expect tab.is_visible("It's 5 meters from you, or 3 seconds on foot.")
  press_all(tab, "left left left")
  expect lines(tab) == ["4 right to Frame A4"]
  tab.press("left")
  expect lines(tab) == ["1 right to Room A, Floor 8", "3 left to Frame A4"]
  expect to_go(tab) == "2 lines, 4 presses to go"

  // Coming back on foot doesn't bring back the flight's list.
  press_all(tab, "right right right right right")
  expect lines(tab).is_empty() and to_go(tab) == "" and tab.is_visible(arrived)
}

test "the destination outlasts the drawing and a reload, in its own tab, until it's forgotten" {
  set_time_limit(120s)
  tab = at_the_heart()
  press_all(tab, "- - left left up up up")
  expect lines(tab) == ["2 right, 3 down to Room A, Floor 8"]
  tab.click("Front desk")
  tab.click("Clear")
  tab.reload()
  tab.click("Directions")
  expect lines(tab) == ["2 right, 3 down to Room A, Floor 8"]

  other = open_still_museum(tab.address())
  other.click("Directions")
  expect has_no_directions(other)

  tab.click("Forget it")
  expect has_no_directions(tab)
  tab.reload()
  tab.click("Directions")
  expect has_no_directions(tab)
}

fn has_no_directions(tab: BrowserTab) -> Bool {
  lines(tab).is_empty() and tab.is_visible(css(".empty"))
}

test "a step each way across the middle of the museum leaves one line" {
  tab = open_still_museum()
  tab.type("Address", "E5{"A1".repeat(42)}")
  tab.click("Go")
  press_all(tab, "left down")
  expect tab.address() == "/#D4{"H8".repeat(40)}D8H4"
  expect lines(tab) == ["1 right, 1 up to Frame A1"]
}

test "Back to the flight's start keeps the destination, even after a reload" {
  tab = at_the_heart()
  tab.reload()
  tab.back()
  tab.click("Directions")
  expect printed(tab, ".summary") == Postcard.heart.picture()
  expect to_go(tab) == "38 lines, 222 presses to go"
}

test "nor does it set one that has been forgotten" {
  tab = at_the_heart()
  tab.click("Forget it")
  tab.back()
  expect tab.address() == "/" and has_no_directions(tab)
}

test "there are directions even if they can't be saved" {
  tab = open_still_museum()
  tab.set_storage_full(true)
  tab.click("The heart")
  tab.click("Fly me to it")
  tab.back()
  expect to_go(tab) == "38 lines, 222 presses to go"
}
