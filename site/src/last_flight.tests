import test_tabs { css, wait }
import ./helpers { arrived, at_the_heart, lines, news, open_museum, press_all, printed, to_go }
import ./rules/postcards { Postcard }

with test_tabs

test "Back to the flight's start keeps the destination, even after a reload" {
  tab = at_the_heart()
  tab.reload()
  tab.back()
  tab.click("Directions")
  expect printed(tab, ".summary") == Postcard.heart.picture()
  expect to_go(tab) == "38 lines, 222 presses to go"
}

test "a reload keeps the last flight's start, but not that she has wandered off from its end" {
  tab = at_the_heart()
  tab.press("left")
  tab.reload()
  tab.click("Directions")
  expect news(tab) == "This is the way. Fly me there" and lines(tab) == ["1 right to Frame A4"]
  expect tab.is_visible("Go to the start")
}

test "a flight that's asked for in midair sets out from the earlier one's end" {
  tab = open_museum()
  tab.click("The heart")
  tab.click("Fly me to it")
  wait(1s)
  for button in ["Front desk", "The boat", "Fly me to it"] { tab.click(button) }
  tab.press("escape")
  expect lines(tab).size == 40 and lines(tab)[0] == "2 down to Annex F4"
  tab.click("Go to the start")
  tab.press("escape")
  expect to_go(tab) == "40 lines, 197 presses to go"
  tab.click("This picture")
  expect printed(tab, ".framed") == Postcard.heart.picture()
}

test "a return that ends at the destination lists the way that she was flown" {
  tab = at_the_heart()
  tab.click("Front desk")
  tab.click("The cat")
  tab.click("Walk me there")
  before = lines(tab)
  tab.back()
  expect tab.is_visible(arrived) and to_go(tab) == "" and lines(tab) == before
}

test "Go to the start stays when a step away and back takes the flight's distance away" {
  tab = at_the_heart()
  expect tab.has_text(css(".length"), "from where you set out")
    and tab.is_visible("Go to the start")
  press_all(tab, "left right")
  expect tab.texts(css(".length")) == ["Go to the start"]
}
