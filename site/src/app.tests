import test_tabs { BoundingBox, BrowserTab, css, wait }
import ./helpers {
  arrived, canvas_of, caption, frame_pixel, on_the_way_to_the_heart, open_museum, open_still_museum,
  outlined_frames, picture_on_wall, press_all, prize_frames, to_go,
}
import ./rules/postcards { Postcard }

with test_tabs

test "the museum opens at the cat, whose neighbors on the wall differ from it by one square" {
  tab = open_museum()
  cat = Postcard.cat.picture()
  expect picture_on_wall(tab, "H4") == cat
  expect picture_on_wall(tab, "G4").differences(cat).size == 1
  expect picture_on_wall(tab, "H3").differences(cat).size == 1
}

// With the middle four squares white, the cat's nose is as symmetric as ever, and has less outline.
test "the guide pins his rosette on the cat with the shortest nose, and G goes to it" {
  tab = open_museum()
  expect prize_frames(tab) == ["F2"]
  expect picture_on_wall(tab, "F2").differences(Postcard.cat.picture()) == [119, 120, 135, 136]
  tab.press("g")
  wait(1s)
  expect outlined_frames(tab) == ["F2"]
}

test "the leaflet opens, keeps the keys to itself, and closes" {
  tab = open_museum()
  tab.click("How it works")
  expect tab.is_visible("See the guide's pick")
  tab.press("left")
  tab.click("Back to the halls")
  expect tab.count(css("dialog")) == 0 and tab.address() == "/"
}

test "the arrow keys work the tabs and the zoom bar, and don't also walk" {
  tab = open_museum()
  tab.press_in("Front desk", "right")
  expect tab.is_visible("Copy link")
  tab.press_in("Zoom", "right")
  expect tab.value("Zoom") == "2" and tab.address() == "/"
}

test "after a click on a tab, the arrow keys walk" {
  tab = open_still_museum()
  tab.click("The cat")
  press_all(tab, "left left down")
  for button in ["Walk me there", "This picture", "Directions"] { tab.click(button) }
  press_all(tab, "right right up")
  expect tab.is_visible(arrived)
}

test "after a click on the slider, they walk too" {
  tab = on_the_way_to_the_heart()
  tab.click("Zoom")
  press_all(tab, "n right right right up up up")
  expect caption(tab)[0] == "Aeon C3" and to_go(tab) == "36 lines, 214 presses to go"
}

// Whether each arrow key moves her, and leaves the zoom and the panel as they were.
fn do_the_arrows_walk(tab: BrowserTab) -> Bool {
  settings = (tab.value("Zoom"), tab.texts(css("[aria-selected=true]")))
  ["left", "down", "right", "up"].all(key => {
    before = tab.address()
    tab.press(key)
    tab.address() != before
      and (tab.value("Zoom"), tab.texts(css("[aria-selected=true]"))) == settings
  })
}

type Press = click | tap | drag_off

fn press_box(tab: BrowserTab, box: BoundingBox, how: Press) {
  (x, y) = (box.x + box.width / 2.0, box.y + box.height / 2.0)
  if how == :tap {
    tab.finger_down(css("main"), x, y)
    return tab.finger_up()
  }

  tab.point_at(css("main"), x, y)
  tab.pointer_down()
  if how == :drag_off { tab.point_at(css("main"), x - 40.0, y - 60.0) }
  tab.pointer_up()
}

test "however a control outside the panel's page is pressed, the arrow keys then walk" {
  set_time_limit(120s)
  how = each(Press.all)
  tab = open_still_museum()
  for box in tab.bounding_boxes(css(".halls :is(button, input), [role=tab]")) {
    press_box(tab, box, how)
    expect (box, do_the_arrows_walk(tab)) == (box, true)
  }
}

// The pad and the address box keep their keys, and Redraw it leads to the pad.
test "so they do after a click on the controls of each page of the panel" {
  set_time_limit(120s)
  page = each("Front desk", "This picture", "Directions")
  controls = css(".page :is(a, button, input, select):not(form *, .row :last-child)")
  tab = on_the_way_to_the_heart()
  tab.click(page)

  // Some of them take others away, and some open another page.
  var pressed = 0
  while pressed < tab.count(controls) {
    box = tab.bounding_boxes(controls)[pressed]
    press_box(tab, box, :click)
    expect (box, do_the_arrows_walk(tab)) == (box, true)
    pressed += 1
    tab.click(page)
  }
}

fn reach_by_tab_key(tab: BrowserTab, control: Str) {
  for _ in 0..40 {
    tab.press("tab")
    if tab.is_focused(control) { return }
  }

  panic("the Tab key reaches every control")
}

test "whoever reaches the tabs or the slider by the Tab key works them, even after a click" {
  tab = open_still_museum()
  if each(false, true) { tab.click("Front desk") }
  reach_by_tab_key(tab, "Front desk")
  tab.press("right")
  expect tab.is_visible("Copy link")

  // Enter clicks the tab, but not with a pointer.
  press_all(tab, "enter left")
  expect tab.is_visible("Fly me to it")
  reach_by_tab_key(tab, "Zoom")
  tab.press("right")
  expect caption(tab)[0] == "Floor 6" and tab.address() == "/"
}

test "+ zooms in, on a keyboard where it takes Shift" {
  tab = open_museum()
  tab.key_down("shift")
  tab.press("+")
  expect tab.value("Zoom") == "0"
}

test "each tab fits a phone" {
  tab = open_museum()
  tab.resize(360, 740)
  tab.click("Take me anywhere")
  for name in ["Front desk", "This picture", "Directions"] {
    tab.click(name)
    expect not tab.overflows_horizontally(css("html"))
  }
}

test "the whole pad is in sight on a phone that's on its side" {
  tab = open_museum()
  tab.resize(844, 390)
  pad = tab.bounding_box(css("#pad"))
  expect pad.y + pad.height <= 390.0
}

test "nothing that's done at random breaks the page" {
  set_time_limit(120s)
  tab = open_museum()
  tab.resize(800, 500)
  tab.run_random_steps(60)
}

// The frame below the cat differs in the ninth square of the eighth row.
test "the ring on a neighbor is round the square that differs" {
  tab = open_museum()
  (x, y) = frame_pixel(canvas_of(tab), "H3")
  for (across, down) in [(2.0, -8.0), (8.0, -2.0), (2.0, 4.0), (-4.0, -2.0)] {
    color = tab.color_at(css("#halls"), x + across, y + down)
    expect color.r > 180 and color.b < 150
  }
}

test "in the middle of a wall, all four neighbors are ringed where they differ" {
  set_time_limit(120s)
  tab = open_museum()
  tab.press("g")
  wait(1s)
  own = picture_on_wall(tab, "F2")
  for frame in ["E2", "G2", "F1", "F3"] {
    [square] = picture_on_wall(tab, frame).differences(own) else panic("one square differs")
    (x, y) = frame_pixel(canvas_of(tab), frame)
    (across, down) = (4.0 * F64(square % 16) - 30.0, 4.0 * F64(square / 16) - 30.0)
    for (aside, below) in [(0.0, -6.0), (6.0, 0.0), (0.0, 6.0), (-6.0, 0.0)] {
      color = tab.color_at(css("#halls"), x + across + aside, y + down + below)
      expect color.r > 180 and color.b < 150
    }
  }
}
