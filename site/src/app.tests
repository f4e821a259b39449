import test_tabs { css }
import ./helpers { open_museum, picture_on_wall }
import ./rules/postcards { Postcard }

with test_tabs

test "the museum opens at the cat, whose neighbors on the wall differ from it by one square" {
  tab = open_museum()
  cat = Postcard.cat.picture()
  expect picture_on_wall(tab, "H4") == cat
  expect picture_on_wall(tab, "G4").differences(cat).size == 1
  expect picture_on_wall(tab, "H3").differences(cat).size == 1
}

test "each tab fits a phone" {
  tab = open_museum()
  tab.resize(360, 740)
  tab.click("Take me anywhere")
  for name in ["Front desk", "This picture", "Directions"] {
    tab.click(name)
    expect not tab.overflows_horizontally(css("html"))
  }
}

test "nothing that's done at random breaks the page" {
  set_time_limit(120s)
  tab = open_museum()
  tab.resize(800, 500)
  tab.run_random_steps(60)
}
