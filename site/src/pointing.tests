import random
import test_tabs { BrowserTab, css, wait }
import ./helpers {
  arrived, canvas_of, caption, click_at, click_frame, drag, expected_sign, frame_pixel,
  on_the_way_to_the_heart, open_museum, open_still_museum, outlined_frames, press_all, sign_at,
  to_go,
}
import ./rules/address { Spot }
import ./rules/hanging { address_of }
import ./rules/level { Level }
import ./rules/postcards { Postcard }
import ./space/camera { Camera }
import ./space/glide { Glide }
import ./space/point { middle_of }
import ./space/stage { Stage }

with test_tabs

// The camera moves between the clicks, as it does for most people.
fn double_click_at(tab: BrowserTab, pixel: (F64, F64), gap: Duration) {
  tab.set_reduced_motion(false)
  click_at(tab, pixel)
  wait(gap)
  click_at(tab, pixel)
  wait(2s)
}

test "a double click on the mark's name walks one line" {
  tab = on_the_way_to_the_heart()
  double_click_at(tab, (355.0, 520.0), each(100ms, 250ms, 400ms))
  expect caption(tab)[0] == "Aeon C3" and to_go(tab) == "37 lines, 220 presses to go"
}

test "a double click on a sign's lower edge opens that sign's district" {
  tab = on_the_way_to_the_heart()
  tab.click("Forget it")
  double_click_at(tab, (355.0, 505.0), each(100ms, 250ms, 400ms))
  expect caption(tab)[0] == "Aeon C3"
}

test "a double click on the last line's name ends at her picture" {
  tab = open_still_museum()
  tab.click("The cat")
  press_all(tab, "left left down")
  tab.click("Walk me there")
  double_click_at(tab, (832.0, 234.0), 250ms)
  expect tab.is_visible(arrived) and outlined_frames(tab) == ["H4"]
}

test "a double click on a frame goes up close to it" {
  tab = open_museum()
  double_click_at(tab, frame_pixel(canvas_of(tab), "D2"), 250ms)
  expect caption(tab)[0] == "Frame D2" and tab.address().ends_with("E5C6D2")
}

fn tap_at(tab: BrowserTab, pixel: (F64, F64)) {
  tab.finger_down(css("#halls"), pixel.0, pixel.1)
  tab.finger_up()
}

// It's clear of the zoom bar.
fn some_pixel(edit rng: random.Rng) -> (F64, F64) {
  (F64(20 + rng.below(896)), F64(20 + rng.below(640)))
}

fn land_at_zoom(tab: BrowserTab, zoom: Int) {
  tab.type("Zoom", "{zoom}")
  tab.press_in(css("#halls"), "escape")
}

test "at any zoom and spot, a second click or tap moves her no further, and goes close to a frame" {
  set_time_limit(120s)
  is_finger = each(false, true)
  var rng = random.new(if is_finger { 1 } else { 2 })
  tab = on_the_way_to_the_heart()
  tab.set_reduced_motion(false)
  for zoom in [41, 0, 0, 1, 1, 1, 2, 2, 3, 4, 4, 20, 43, 44] {
    land_at_zoom(tab, zoom)
    (x, y) = some_pixel(edit rng)
    if is_finger { tap_at(tab, (x, y)) } else { click_at(tab, (x, y)) }
    expected = (tab.address(), if zoom <= 1 { "0" } else { tab.value("Zoom") })
    wait(Duration.from_ms(rng.below(500)))

    // A finger comes down less exactly than a mouse stays.
    if is_finger { tap_at(tab, (x + 12.0, y - 12.0)) } else { click_at(tab, (x - 2.0, y + 2.0)) }
    expect (zoom, (tab.address(), tab.value("Zoom"))) == (zoom, expected)
    tab.press("escape")
    wait(600ms)
  }
}

test "a click counts if it's elsewhere, or over half a second after the last that did" {
  tab = open_still_museum()
  for frame in ["B2", "C2"] { click_frame(tab, frame) }
  expect caption(tab)[0] == "Room C" and tab.address().ends_with("C2")

  // Of these, the first and the third count.
  land_at_zoom(tab, 20)
  for _ in 0..4 {
    click_at(tab, (400.0, 300.0))
    wait(260ms)
  }

  expect tab.value("Zoom") == "18"
}

test "quick clicks on Next and on a neighbor each count" {
  tab = on_the_way_to_the_heart()
  tab.set_reduced_motion(false)
  tab.double_click("Next")
  expect to_go(tab) == "36 lines, 214 presses to go"
  tab.click("This picture")
  tab.double_click(css(".to-left"))
  expect tab.address().ends_with("F4")
}

test "through a doorway, the caption names only the two rooms" {
  tab = open_museum()
  always(
    () => caption(tab)[0] is "Room C" | "Room D",
    () => {
      tab.press("right")
      wait(2s)
    },
  )

  expect caption(tab)[0] == "Room D"
}

test "a click just after a doorway goes to the frame that's shown under it" {
  tab = open_museum()
  tab.press("right")
  wait(600ms)

  // This works out where the frame should be by now, and the canvas confirms it.
  stage = Stage.new(canvas_of(tab).width, canvas_of(tab).height)
  cat = address_of(Postcard.cat.picture())
  frame = cat
    .with_spot(level.room, Spot { column: 3, row: 0 })
    .with_spot(level.frame, Spot { column: 3, row: 1 })
  var step = Glide(
    Camera.framing(cat, level.room, stage),
    Camera.framing(frame, level.room, stage),
    stage,
    1.0,
  )
  step.advance(0.6)
  (x, y) = step.camera().pixel_of(middle_of(frame, level.frame), stage)
  square = stage.scale(step.camera().zoom)
  expect sign_at(tab, x - 8.0 * square, y - 8.0 * square, square)
    == expected_sign(frame, [false; 256])

  click_at(tab, (x, y))
  wait(2s)
  expect tab.address().ends_with("E5D6D2") and outlined_frames(tab) == ["D2"]
}

// Left and Down both lead out of every place that she's in here, up to her annex.
fn at_the_middle_of_the_museum() -> BrowserTab { open_museum("/#E5{"A1".repeat(42)}") }

fn names_level(tab: BrowserTab, at: Level) -> Bool { caption(tab)[0].starts_with(level.name(at)) }

test "at any level, steps keep the caption to it, and a click picks what it does at rest" {
  set_time_limit(120s)
  (shown, after_click) = each((0, "0"), (1, "1"), (2, "1"), (3, "1"), (4, "3"), (30, "29"))
  for keys in ["left", "left down", "down ".repeat(17)] {
    tab = at_the_middle_of_the_museum()
    land_at_zoom(tab, shown)
    wait(300ms)
    always(
      () => names_level(tab, shown),
      () => {
        press_all(tab, keys)
        wait(600ms)
      },
    )

    click_at(tab, (900.0, 200.0))
    expect (keys, tab.value("Zoom")) == (keys, after_click)
    tab.close()
  }
}

type Step = by_neighbor | by_click | by_key_and_click

test "a step through a doorway keeps to the room however it's taken" {
  how = each(Step.all)
  tab = open_museum()
  tab.click("This picture")

  // This brings the next room's first frames into sight.
  drag(tab, (700.0, 300.0), (450.0, 300.0))
  always(
    () => names_level(tab, level.room),
    () => {
      match how {
        :by_neighbor => tab.click("Step right")
        :by_click => click_at(tab, (880.0, 188.0))
        :by_key_and_click => {
          tab.press("right")
          wait(400ms)
          click_at(tab, (880.0, 300.0))
        }
      }

      wait(2s)
    },
  )

  expect caption(tab)[0] == "Room D"
}

test "a step in the middle of a long zoom names her room, and a click can't pick a frame yet" {
  tab = open_museum()
  land_at_zoom(tab, 6)
  press_all(tab, "0 left")
  wait(100ms)
  click_at(tab, (200.0, 200.0))
  expect names_level(tab, level.room) and tab.address().ends_with("E5C6G4")
}

test "up close, a click on her own frame steps back, and a double click ends up close again" {
  tab = open_still_museum()
  always(
    () => tab.address() == "/",
    () => {
      tab.press("+")
      expect caption(tab)[0] == "Frame H4"
      click_at(tab, (468.0, 370.0))
      expect caption(tab)[0] == "Room C"
      wait(1s)
      tab.press("+")
      click_at(tab, (468.0, 370.0))
      wait(200ms)
      click_at(tab, (468.0, 370.0))
      expect caption(tab)[0] == "Frame H4"
    },
  )
}

test "a second click that's 6 pixels off is part of a double one, and one that's 12 off counts" {
  (x, shown) = each((406.0, "Gulf D5"), (412.0, "Cloud D5"))
  tab = open_still_museum()
  tab.type("Zoom", "20")
  expect caption(tab)[0] == "Constellation C3"
  click_at(tab, (400.0, 300.0))
  wait(200ms)
  click_at(tab, (x, 300.0))
  expect caption(tab)[0] == shown
}

test "the wheel goes faster among the districts, and shows the whole museum after 106 notches" {
  set_time_limit(120s)
  tab = open_still_museum()
  var first_seen = Map<Text, Int>()
  for notch in 1..=106 {
    tab.scroll_by(css("#halls"), 0.0, 100.0)
    _ = first_seen.get_or_insert(caption(tab)[0], notch)
  }

  names = ["Floor 6", "Wing E5", "Quarter C3", "City D4", "County C3", "The whole museum"]
  expect names.filter_map(name => first_seen.get(name)) == [2, 6, 9, 16, 18, 106]
  expect tab.address() == "/"
}
