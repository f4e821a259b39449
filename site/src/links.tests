import test_tabs { wait }
import ./helpers { open_museum, open_still_museum, picture_on_wall, printed, shown_address }
import ./rules/picture { Picture }
import ./rules/postcards { Postcard }

with test_tabs

test "a copied link opens at the same picture" {
  tab = open_museum()
  tab.click("Take me anywhere")
  tab.press("left")
  tab.click("This picture")
  tab.click("Copy link")
  expect tab.address() == "/#{shown_address(tab)}"
  link = tab.copied() else ""
  expect link.starts_with("http") and link.ends_with(tab.address())
  friend = open_museum(tab.address())
  friend.click("This picture")
  expect printed(friend, ".framed") == printed(tab, ".framed")
}

// This address was worked out from README.md, apart from the page's code, and must never change.
test "a link that was shared long ago still opens at its picture" {
  tab = open_museum(
    "/#E2E7F1A3C8D2F1C1A6E7B5C1E2E7H3B4A6A3H3B4A6E7A6E7E2E7E2E7A6C1H3A3A6E7F1A3E2D2E2A3E2C7A3"
  )
  expect picture_on_wall(tab, "A3") == Picture.from((x, _) => x % 2 == 1)
}

test "Back undoes a flight, and goes to the frame that it left from" {
  tab = open_still_museum()
  tab.press("left")
  tab.press("down")
  tab.click("The heart")
  tab.click("Fly me to it")
  tab.back()
  tab.click("This picture")
  expect shown_address(tab).ends_with("E5C6G3")
  tab.forward()
  tab.click("This picture")
  expect printed(tab, ".framed") == Postcard.heart.picture()
}

test "a broken link opens at the entrance, and says why" {
  tab = open_museum("/#F6C3F6")
  expect tab.is_visible("That link isn't the address of a picture.")
  tab.click("This picture")
  expect printed(tab, ".framed") == Postcard.cat.picture()
}

test "the address keeps up with a key that's held down, and that isn't taken for a link" {
  set_time_limit(120s)
  tab = open_museum()
  tab.resize(800, 300)
  tab.key_down("right")
  for _ in 0..127 { tab.key_repeat("right") }
  tab.key_up("right")
  expect tab.is_visible("Fly me to it")

  // That's four wings along from E5, and so into the next quarter.
  wait(3s)
  expect tab.address().ends_with("D3A5C6H4")
}
