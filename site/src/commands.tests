import test_tabs { BoundingBox, BrowserTab, css }
import widgets/shortcuts
import ./helpers {
  arrived, caption, on_the_way_to_the_heart, open_museum, open_still_museum, press_all, to_go,
}

fn request_for(key: KeyEvent) -> Request? {
  keys = try shortcuts.keys_of(key)
  commands.first_where(command => command.keys == keys)?.id
}

// Which signs and digits take Shift depends on the keyboard's country.
test "a sign or a digit does the same thing with Shift as without" {
  for byte in 33..127 {
    key = "{Char(u8(byte))}"
    if key.lower_ascii() == key.upper_ascii() {
      expect (key, request_for(KeyEvent { key, shift: true }))
        == (key, request_for(KeyEvent { key }))
    }
  }

  expect request_for(KeyEvent { key: "+" }) == some(:zoom(-1))
}

test "+ zooms in, on a keyboard where it takes Shift" with test_tabs {
  tab = open_museum()
  tab.key_down("shift")
  tab.press("+")
  expect tab.value("Zoom") == "0"
}

test "the arrow keys work the tabs and the zoom bar, and don't also walk" with test_tabs {
  tab = open_museum()
  tab.press_in("Front desk", "right")
  expect tab.is_visible("Copy link")
  tab.press_in("Zoom", "right")
  expect tab.value("Zoom") == "2" and tab.address() == "/"
}

test "after a click on a tab, the arrow keys walk" with test_tabs {
  tab = open_still_museum()
  tab.click("The cat")
  press_all(tab, "left left down")
  for button in ["Walk me there", "This picture", "Directions"] { tab.click(button) }
  press_all(tab, "right right up")
  expect tab.is_visible(arrived)
}

test "after a click on the slider, the arrow keys walk" with test_tabs {
  tab = on_the_way_to_the_heart()
  tab.click("Zoom")
  press_all(tab, "n right right right up up up")
  expect caption(tab)[0] == "Aeon C3" and to_go(tab) == "36 lines, 214 presses to go"
}

// Whether each arrow key moves her, and leaves the zoom and the panel as they were.
fn do_the_arrows_walk(tab: BrowserTab) -> Bool {
  settings = (tab.value("Zoom"), tab.texts(css("[aria-selected=true]")))
  ["left", "down", "right", "up"].all(key => {
    before = tab.address()
    tab.press(key)
    tab.address() != before
      and (tab.value("Zoom"), tab.texts(css("[aria-selected=true]"))) == settings
  })
}

type Press = click | tap | drag_off

fn press_box(tab: BrowserTab, box: BoundingBox, how: Press) {
  (x, y) = (box.x + box.width / 2.0, box.y + box.height / 2.0)
  if how == :tap {
    tab.finger_down(css("main"), x, y)
    return tab.finger_up()
  }

  tab.point_at(css("main"), x, y)
  tab.pointer_down()
  if how == :drag_off { tab.point_at(css("main"), x - 40.0, y - 60.0) }
  tab.pointer_up()
}

test "however a control outside the panel's page is pressed, the arrow keys then walk"
    with test_tabs {
  set_time_limit(120s)
  how = each(Press.all)
  tab = open_still_museum()
  for box in tab.bounding_boxes(css(".halls :is(button, input), [role=tab]")) {
    press_box(tab, box, how)
    expect (box, do_the_arrows_walk(tab)) == (box, true)
  }
}

// The pad and the address box keep their keys, and Redraw it leads to the pad.
test "the arrow keys walk after a click on the controls of each page of the panel" with test_tabs {
  set_time_limit(120s)
  page = each("Front desk", "This picture", "Directions")
  controls = css(".page :is(a, button, input, select):not(form *, .row :last-child)")
  tab = on_the_way_to_the_heart()
  tab.click(page)

  // Some of them take others away, and some open another page.
  var pressed = 0
  while pressed < tab.count(controls) {
    box = tab.bounding_boxes(controls)[pressed]
    press_box(tab, box, :click)
    expect (box, do_the_arrows_walk(tab)) == (box, true)
    pressed += 1
    tab.click(page)
  }
}

fn reach_by_tab_key(tab: BrowserTab, control: Str) {
  for _ in 0..40 {
    tab.press("tab")
    if tab.is_focused(control) { return }
  }

  panic("the Tab key reaches every control")
}

test "whoever reaches the tabs or the slider by the Tab key works them, even after a click"
    with test_tabs {
  tab = open_still_museum()
  if each(false, true) { tab.click("Front desk") }
  reach_by_tab_key(tab, "Front desk")
  tab.press("right")
  expect tab.is_visible("Copy link")

  // Enter clicks the tab, but not with a pointer.
  press_all(tab, "enter left")
  expect tab.is_visible("Fly me to it")
  reach_by_tab_key(tab, "Zoom")
  tab.press("right")
  expect caption(tab)[0] == "Floor 6" and tab.address() == "/"
}
