import test_tabs { css }
import ../helpers {
  arrived, canvas_of, lines, news, on_the_way_to_the_heart, open_still_museum, to_go,
}

with test_tabs

test "the directions say whether she's on the way, has wandered off or is back at the start" {
  tab = on_the_way_to_the_heart()
  expect news(tab) == "This is the way. Fly me there"
  tab.click("Fly me there")
  tab.press("left")
  expect news(tab) == "You've wandered off. Take me back"
  tab.click("Go to the start")
  expect news(tab) == "You set out from here. Fly me there"
  expect to_go(tab) == "38 lines, 222 presses to go"
}

test "there's no distance once she has walked there, until she steps away" {
  set_time_limit(120s)
  tab = on_the_way_to_the_heart()
  for _ in 0..38 { tab.press("n") }
  expect tab.is_visible(arrived) and tab.texts(css(".length")).join("") == ""
  tab.press("left")
  expect tab.texts(css(".length")) == ["It's 5 meters from you, or 3 seconds on foot."]
}

test "on a phone, 38 taps on one spot get there, with the halls and the first line in sight" {
  set_time_limit(120s)
  (width, height) = each((390, 800), (667, 375))
  tab = open_still_museum()
  tab.resize(width, height)
  tab.click("The heart")
  tab.click("Walk me there")
  (listed, button) = (lines(tab), tab.bounding_box("Next"))
  expect listed.size == 38 and button.y + button.height <= F64(height)
  for line in listed {
    (halls, bar) = (canvas_of(tab), tab.bounding_box(css(".next")))

    // A browser scrolls by whole pixels.
    expect halls.y > -1.0 and halls.y + halls.height <= bar.y
    expect tab.texts(css(".next p")) == [line] and tab.bounding_box("Next") == button
    tab.tap("Next")
  }

  expect tab.is_visible(arrived)
}

test "on the lowest phones too, the halls, Next and the first line are in sight together" {
  (width, height, first_line) = each((568, 320, ".next p"), (740, 340, ".legs li:first-child"))
  tab = on_the_way_to_the_heart()
  tab.resize(width, height)
  tab.tap("Next")
  for box in [canvas_of(tab), tab.bounding_box("Next"), tab.bounding_box(css(first_line))] {
    expect box.y > -1.0 and box.y + box.height <= F64(height)
  }

  expect not canvas_of(tab).overlaps(tab.bounding_box(css(".next")))
}
