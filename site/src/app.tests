import test_tabs { css }
import ./helpers {
  arrived, caption, lines, news, open_museum, open_still_museum, picture_on_wall, press_all, to_go,
}
import ./rules/postcards { Postcard }

with test_tabs

test "the museum opens at the cat, whose neighbors on the wall differ from it by one square" {
  tab = open_museum()
  cat = Postcard.cat.picture()
  expect picture_on_wall(tab, "H4") == cat
  expect picture_on_wall(tab, "G4").differences(cat).size == 1
  expect picture_on_wall(tab, "H3").differences(cat).size == 1
}

test "the example in README.md goes as it says" {
  tab = open_still_museum()
  expect caption(tab)[0] == "Room C"
  tab.click("The heart")
  tab.click("Walk me there")
  expect news(tab) == "This is the way. Fly me there"
  expect to_go(tab) == "38 lines, 222 presses to go"
  expect lines(tab)[0] == "1 left, 1 down to Aeon C3"
  press_all(tab, "left down")
  expect to_go(tab) == "37 lines, 220 presses to go"
  tab.click("Fly me there")
  expect news(tab) == arrived
}

test "each tab fits a phone" {
  tab = open_museum()
  tab.resize(360, 740)
  tab.click("Take me anywhere")
  for name in ["Front desk", "This picture", "Directions"] {
    tab.click(name)
    expect not tab.overflows_horizontally(css("html"))
  }
}

test "nothing that's done at random breaks the page" {
  set_time_limit(120s)
  tab = open_museum()
  tab.resize(800, 500)
  tab.run_random_steps(60)
}
