import test_tabs { BrowserTab, wait }
import ./helpers {
  caption, click_at, drag, land_at_zoom, open_museum, open_still_museum, outlined_frames,
  picture_on_wall, press_all,
}
import ./rules/level { Level }
import ./rules/picture { Picture }

with test_tabs

test "the arrow keys go along the wall, and through the door to the next room" {
  set_time_limit(120s)
  tab = open_museum()
  expect outlined_frames(tab) == ["H4"]
  tab.press("down")
  tab.press("left")
  wait(1s)
  expect outlined_frames(tab) == ["G3"]
  last_in_room = picture_on_wall(tab, "H3")
  tab.press("right")
  tab.press("right")
  wait(2s)
  expect outlined_frames(tab) == ["A3"]
  tab.press("up")
  tab.press("up")
  tab.press("down")
  tab.press("right")
  wait(2s)
  expect outlined_frames(tab) == ["B4"]
  expect picture_on_wall(tab, "A3").differences(last_in_room).size == 1
}

test "further out, an arrow key goes by whole rooms, and then by whole wings" {
  tab = open_still_museum()
  tab.press("-")
  tab.press("up")
  expect caption(tab)[0] == "Floor 7" and tab.address().ends_with("E5C7H4")
  tab.press("-")
  tab.press("-")
  tab.press("left")
  expect tab.address().ends_with("D5C7H4")
}

// The last count's Gray code has only its top bit set, and those bits color the bottom corners.
test "the last frame of all has its picture, and the outer wall stops her there" {
  tab = open_museum("/#{"H8".repeat(41)}D8H4")
  expect picture_on_wall(tab, "H4") == Picture.from((x, y) => not (y == 15 and x is 0 | 15))
  tab.press("-")
  tab.press("up")
  expect tab.is_visible("That's the museum's outer wall. There are no more pictures.")
  tab.press("0")
  wait(2s)
  expect outlined_frames(tab) == ["H4"] and tab.address().ends_with("H8D8H4")
}

test "through a doorway, the caption names only the two rooms" {
  tab = open_museum()
  always(
    () => caption(tab)[0] is "Room C" | "Room D",
    () => {
      tab.press("right")
      wait(2s)
    },
  )

  expect caption(tab)[0] == "Room D"
}

// Left and Down both lead out of every place that she's in here, up to her annex.
fn at_the_middle_of_the_museum() -> BrowserTab { open_museum("/#E5{"A1".repeat(42)}") }

fn names_level(tab: BrowserTab, at: Level) -> Bool { caption(tab)[0].starts_with(level.name(at)) }

test "at any level, steps keep the caption to it, and a click picks what it does at rest" {
  set_time_limit(120s)
  (shown, after_click) = each((0, "0"), (1, "1"), (2, "1"), (3, "1"), (4, "3"), (30, "29"))
  for keys in ["left", "left down", "down ".repeat(17)] {
    tab = at_the_middle_of_the_museum()
    land_at_zoom(tab, shown)
    wait(300ms)
    always(
      () => names_level(tab, shown),
      () => {
        press_all(tab, keys)
        wait(600ms)
      },
    )

    click_at(tab, (900.0, 200.0))
    expect (keys, tab.value("Zoom")) == (keys, after_click)
    tab.close()
  }
}

type Step = by_neighbor | by_click | by_key_and_click

test "a step through a doorway keeps to the room however it's taken" {
  how = each(Step.all)
  tab = open_museum()
  tab.click("This picture")

  // This brings the next room's first frames into sight.
  drag(tab, (700.0, 300.0), (450.0, 300.0))
  always(
    () => names_level(tab, level.room),
    () => {
      match how {
        :by_neighbor => tab.click("Step right")
        :by_click => click_at(tab, (880.0, 188.0))
        :by_key_and_click => {
          tab.press("right")
          wait(400ms)
          click_at(tab, (880.0, 300.0))
        }
      }

      wait(2s)
    },
  )

  expect caption(tab)[0] == "Room D"
}

test "a step in the middle of a long zoom names her room, and a click can't pick a frame yet" {
  tab = open_museum()
  land_at_zoom(tab, 6)
  press_all(tab, "0 left")
  wait(100ms)
  click_at(tab, (200.0, 200.0))
  expect names_level(tab, level.room) and tab.address().ends_with("E5C6G4")
}

test "Escape skips a long zoom back to her room" {
  tab = open_museum()
  tab.type("Zoom", "44")
  wait(4s)
  tab.click("My room")
  tab.press("escape")
  expect caption(tab)[0] == "Room C"
}

table LongMove | first_zoom: Str | end: Str {
  to_her_room  | "44"            | "Room C"
  to_his_pick  | "44"            | "Room C"
  zooming_in   | "44"            | "Frame H4"
  zooming_out  | "1"             | "The whole museum"
  to_a_drawing | "1"             | "Room B"
}

test "however a long move began, a click leaves it on course, and Escape lands it" {
  how = each(LongMove.all)
  tab = open_museum()
  tab.type("Zoom", how.first_zoom)
  wait(4s)
  match how {
    :to_her_room => tab.press("0")
    :to_his_pick => tab.click("Show me")
    :zooming_in => tab.type("Zoom", "0")
    :zooming_out => tab.type("Zoom", "44")
    :to_a_drawing => {
      tab.click("The teacup")
      tab.click("Fly me to it")
    }
  }

  wait(400ms)
  destination = tab.address()
  click_at(tab, (200.0, 200.0))
  expect tab.address() == destination and caption(tab)[0] != how.end
  tab.press("escape")
  expect tab.address() == destination and caption(tab)[0] == how.end
}
