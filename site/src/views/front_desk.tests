import test_tabs { BrowserTab, css, role }
import ../helpers {
  draw_line, open_museum, open_still_museum, point_at_square, printed, shown_address,
}
import ../rules/picture { Picture, square_count }
import ../rules/postcards { Postcard }

with test_tabs

fn black_squares(tab: BrowserTab) -> List<Int> {
  printed(tab, "#pad").differences(Picture {}).map(it => Int(it))
}

test "a stroke draws, one from a black square rubs out, and each is one step to undo" {
  tab = open_museum()
  expect tab.is_disabled("Undo")
  draw_line(tab, (2, 1), (6, 1))
  expect black_squares(tab) == [18, 19, 20, 21, 22]
  draw_line(tab, (5, 1), (9, 1))
  expect black_squares(tab) == [18, 19, 20]
  tab.click("Undo")
  expect black_squares(tab) == [18, 19, 20, 21, 22]
  tab.click("This picture")
  tab.press("ctrl+z")
  expect black_squares(tab) == [] and tab.is_disabled("Undo")
  tab.click("Redo")
  expect black_squares(tab) == [18, 19, 20, 21, 22]
}

test "a postcard, Invert and Clear can each be undone" {
  tab = open_museum()
  tab.click("Mirror")
  draw_line(tab, (0, 0), (1, 0))
  tab.click("The heart")
  expect printed(tab, "#pad") == Postcard.heart.picture()
  tab.click("Invert")
  expect printed(tab, "#pad").differences(Postcard.heart.picture()).size == 256
  tab.click("Clear")
  tab.click("Clear")
  expect black_squares(tab) == []
  for _ in 0..3 { tab.click("Undo") }
  expect black_squares(tab) == [0, 1, 14, 15]
}

test "undoing in the middle of a stroke ends it" {
  tab = open_museum()
  point_at_square(tab, 0, 0)
  tab.pointer_down()
  tab.press("ctrl+z")
  point_at_square(tab, 5, 0)
  tab.pointer_up()
  expect black_squares(tab) == []
}

test "a second finger isn't joined to the first, and an interrupted stroke is kept" {
  tab = open_museum()
  tab.finger_down(css("#pad"), 0.5, 0.5, finger: 1)
  tab.finger_down(css("#pad"), 0.5, 2.5, finger: 2)
  tab.finger_move(css("#pad"), 5.5, 0.5, finger: 1)
  tab.cancel_touch()
  point_at_square(tab, 9, 9)
  expect black_squares(tab) == [0, 32]
  tab.click("Undo")
  expect black_squares(tab) == [0]
}

test "the keyboard draws on the pad, without walking the visitor" {
  tab = open_museum()
  for key in ["right", "space", "down", "enter"] { tab.press_in(css("#pad"), key) }
  expect black_squares(tab) == [120, 136]
  tab.click("This picture")
  expect shown_address(tab).ends_with("C6H4")
}

test "the keyboard's square stops at the pad's edges, and a key redoes what was undone" {
  set_time_limit(120s)
  tab = open_museum()
  for key in ["left", "up"] {
    for _ in 0..8 { tab.press_in(css("#pad"), key) }
  }

  tab.press_in(css("#pad"), "space")
  expect black_squares(tab) == [0]
  tab.press("ctrl+z")
  expect black_squares(tab) == []
  tab.press("ctrl+shift+z")
  expect black_squares(tab) == [0]
}

test "a drawing is still on the pad after its tab has been closed" {
  tab = open_museum()
  draw_line(tab, (2, 1), (4, 1))
  tab.close()
  reopened = open_museum()
  expect black_squares(reopened) == [18, 19, 20]

  // It's now this tab's own, whatever is drawn in another.
  open_museum().click("Clear")
  reopened.reload()
  expect black_squares(reopened) == [18, 19, 20]
}

test "if the browser won't keep a drawing, she's told, and can still draw" {
  tab = open_museum()
  tab.set_storage_full(true)
  tab.reload()
  expect tab.texts(role(:alert)) == []
  draw_line(tab, (2, 1), (4, 1))
  expect tab.texts(role(:alert)).size == 1 and black_squares(tab) == [18, 19, 20]
}

type Change = stroke | key | postcard | invert | clear | undo | redraw

fn make(tab: BrowserTab, change: Change) {
  match change {
    :stroke => draw_line(tab, (2, 1), (4, 1))
    :key => tab.press_in(css("#pad"), "space")
    :postcard => tab.click("The heart")
    :invert => tab.click("Invert")
    :clear => tab.click("Clear")
    :undo => tab.click("Undo")
    :redraw => {
      tab.click("This picture")
      tab.click("Redraw it")
    }
  }
}

test "after any change, each tab reloads its own drawing, and a new tab has the latest" {
  set_time_limit(120s)
  change = each(Change.all)
  (tab, other) = (open_museum(), open_museum())
  tab.click("The boat")
  tab.click("The teacup")
  other.click("The invader")
  make(tab, change)
  latest = printed(tab, "#pad")
  expect latest != Postcard.teacup.picture()

  tab.reload()
  other.reload()
  expect printed(tab, "#pad") == latest and printed(other, "#pad") == Postcard.invader.picture()
  tab.close()
  other.close()
  expect printed(open_museum(), "#pad") == latest
}

test "a half-typed address is still there after a look at another tab of the panel" {
  tab = open_museum()
  tab.type("Address", "F6 C3 F6")
  tab.click("This picture")
  tab.click("Front desk")
  expect tab.value("Address") == "F6 C3 F6"

  // Once it has been used, the field is free for the next.
  tab.type("Address", "F6".repeat(41) + "A1A1")
  tab.click("Go")
  tab.click("Front desk")
  expect tab.value("Address") == ""
}

type Errand = other_tab | flight | leaflet

// It compares all that the desk shows, so it covers whatever is added there.
test "the desk is as she left it when she comes back" {
  errand = each(Errand.all)
  tab = open_still_museum()
  tab.click("Mirror")
  draw_line(tab, (2, 1), (4, 1))
  tab.click("Invert")
  tab.click("Undo")
  tab.type("Address", "F6 C3 F6")
  tab.click("Go")
  left = (tab.screen(), printed(tab, "#pad"))
  match errand {
    :other_tab => tab.click("This picture")
    :flight => {
      tab.click("Take me anywhere")
      tab.back()
    }
    :leaflet => {
      tab.click("How it works")
      tab.click("Back to the halls")
    }
  }

  tab.click("Front desk")
  expect (tab.screen(), printed(tab, "#pad")) == left
}

test "a stroke that Back cut short doesn't go on under a mouse with no button down" {
  tab = open_museum()
  tab.click("Take me anywhere")
  tab.click("Front desk")
  point_at_square(tab, 0, 0)
  tab.pointer_down()
  tab.back()
  tab.pointer_up()
  tab.click("Front desk")
  point_at_square(tab, 9, 9)
  expect black_squares(tab) == [0]
}

test "wherever she goes in mid-stroke, it ends with the button, and is one step to undo" {
  errand = each(Errand.all)
  tab = open_museum()
  point_at_square(tab, 0, 0)
  tab.pointer_down()
  point_at_square(tab, 2, 0)
  match errand {
    :other_tab => tab.press_in("Front desk", "right")
    :flight => tab.press_in("Take me anywhere", "enter")
    :leaflet => tab.press_in("How it works", "enter")
  }

  tab.pointer_up()
  tab.press("escape")
  tab.click("Front desk")
  point_at_square(tab, 9, 9)
  expect black_squares(tab) == [0, 1, 2]
  tab.click("Undo")
  expect black_squares(tab) == [] and tab.is_disabled("Undo")
}

test "the whole pad is in sight on a phone that's on its side" {
  tab = open_museum()
  tab.resize(844, 390)
  pad = tab.bounding_box(css("#pad"))
  expect pad.y + pad.height <= 390.0
}

test "a typed address is refused until it's whole, and the first one is all black" {
  tab = open_museum()
  tab.type("Address", "a1 ".repeat(42))
  tab.click("Go")
  expect tab.has_text(css("form p"), "No picture has that address.")
  tab.type("Address", "a1 ".repeat(43))
  expect tab.count(css("form p")) == 0
  tab.click("Go")
  tab.click("This picture")
  expect printed(tab, ".framed") == Picture { squares: [true; square_count] }
  expect tab.texts(css(".outer-wall")) == ["Outer wall", "Outer wall"]
  tab.press("escape")
  tab.press_in(css("#halls"), "left")
  expect tab.is_visible("That's the museum's outer wall. There are no more pictures.")
}
