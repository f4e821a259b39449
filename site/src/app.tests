import test_tabs
import ./helpers { open_museum, picture_on_wall }
import ./rules/postcards { Postcard }

with test_tabs

test "the museum opens at the cat, whose neighbors on the wall differ from it by one square" {
  tab = open_museum()
  cat = Postcard.cat.picture()
  expect picture_on_wall(tab, "H4") == cat
  expect picture_on_wall(tab, "G4").differences(cat).size == 1
  expect picture_on_wall(tab, "H3").differences(cat).size == 1
}
