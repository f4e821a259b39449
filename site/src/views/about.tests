import test_tabs { css }
import ../helpers { open_museum }

with test_tabs

test "the leaflet opens, keeps the keys to itself, and closes" {
  tab = open_museum()
  tab.click("How it works")
  expect tab.is_visible("See the guide's pick")
  tab.press("left")
  tab.click("Back to the halls")
  expect tab.count(css("dialog")) == 0 and tab.address() == "/"
}
