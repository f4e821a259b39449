import test_tabs { BrowserTab, css, role, wait }
import ../helpers { open_museum, open_still_museum }

with test_tabs

// Whether all of an element is in the window, and hasn't been scrolled up behind the panel's tabs.
fn is_in_sight(museum: BrowserTab, selector: Str, window_height: Int) -> Bool {
  box = museum.bounding_box(css(selector))
  is_in_panel = museum.count(css(".page {selector}")) > 0
  top = if is_in_panel { max(museum.bounding_box(role(:tabpanel)).y, 0.0) } else { 0.0 }

  // A browser scrolls by whole pixels.
  box.y > top - 1.0 and box.y + box.height < F64(window_height) + 1.0
}

test "the directions open at their top, though the desk had been scrolled" {
  museum = open_museum()
  museum.resize(1280, 600)
  museum.click("Take me anywhere")
  expect is_in_sight(museum, ".summary", 600)
}

test "on a phone, asking for the picture that she's at scrolls up to it" {
  museum = open_museum()
  museum.resize(390, 700)
  museum.click("The cat")
  museum.click("Fly me to it")
  expect is_in_sight(museum, "#halls", 700)
}

type Request = new_picture | own_picture | redraw | undo

test "in any small window, what she asks for comes into sight" {
  (width, height) = each((1280, 600), (844, 390), (390, 700), (667, 375))
  museum = open_still_museum()
  museum.resize(width, height)
  for request in Request.all {
    museum.click("Front desk")
    museum.click("The cat")
    shown = match request {
      :new_picture => {
        museum.click("Take me anywhere")

        // On a phone the panel is below the halls, which matter more.
        expect width < 736 or is_in_sight(museum, ".summary", height)
        expect is_in_sight(museum, "#halls", height)
        museum.back()
        wait(1s)
        "#halls"
      }
      :own_picture => {
        museum.click("Fly me to it")
        "#halls"
      }
      :redraw => {
        museum.click("This picture")
        museum.click("Redraw it")
        "#pad"
      }
      :undo => {
        museum.press_in("Take me anywhere", "ctrl+z")
        "#pad"
      }
    }

    expect (request, is_in_sight(museum, shown, height)) == (request, true)
  }
}
