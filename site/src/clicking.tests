import random
import test_tabs { BrowserTab, css, wait }
import ./helpers {
  arrived, canvas_of, caption, click_at, click_frame, expected_sign, frame_pixel, land_at_zoom,
  museum_margin, on_the_way_to_the_heart, open_museum, open_still_museum, outlined_frames,
  plot_pixel, press_all, sign_at, to_go, wing_pixel,
}
import ./rules/address { Spot }
import ./rules/hanging { address_of }
import ./rules/level
import ./rules/postcards { Postcard }
import ./space/camera { Camera }
import ./space/glide { Glide }
import ./space/point { middle_of }
import ./space/stage { Stage }

with test_tabs

test "a click goes to a frame, and a second click goes up close" {
  tab = open_museum()
  click_frame(tab, "B2")
  wait(2s)
  expect outlined_frames(tab) == ["B2"]
  click_frame(tab, "B2")
  wait(2s)
  expect caption(tab)[0] == "Frame B2"
}

test "a click on a sign goes into that district, and one outside the museum does nothing" {
  tab = open_still_museum()
  tab.type("Zoom", "44")
  canvas = canvas_of(tab)
  click_at(tab, (20.0, canvas.height / 2.0))
  wait(2s)
  expect caption(tab)[0] == "The whole museum"
  click_at(tab, plot_pixel(canvas, "B3", margin: museum_margin))
  wait(2s)
  expect caption(tab)[0] == "Annex B3"
}

test "a click on a room goes to the same frame in that room" {
  tab = open_still_museum()
  tab.type("Zoom", "3")

  // A room is 256 units by 128, so this is near the left of room B, on floor 2.
  click_at(tab, wing_pixel(canvas_of(tab), 290.0, 850.0))
  wait(2s)
  expect caption(tab)[0] == "Room B" and tab.address().ends_with("E5B2H4")
}

test "a click just after a doorway goes to the frame that's shown under it" {
  tab = open_museum()
  tab.press("right")
  wait(600ms)

  // This works out where the frame should be by now, and the canvas confirms it.
  stage = Stage.new(canvas_of(tab).width, canvas_of(tab).height)
  cat = address_of(Postcard.cat.picture())
  frame = cat
    .with_spot(level.room, Spot { column: 3, row: 0 })
    .with_spot(level.frame, Spot { column: 3, row: 1 })
  var step = Glide(
    Camera.framing(cat, level.room, stage),
    Camera.framing(frame, level.room, stage),
    stage,
    1.0,
  )
  step.advance(0.6)
  (x, y) = step.camera().pixel_of(middle_of(frame, level.frame), stage)
  square = stage.scale(step.camera().zoom)
  expect sign_at(tab, x - 8.0 * square, y - 8.0 * square, square)
    == expected_sign(frame, [false; 256])

  click_at(tab, (x, y))
  wait(2s)
  expect tab.address().ends_with("E5D6D2") and outlined_frames(tab) == ["D2"]
}

test "a click among the streaks, on the way back to her room, doesn't take her elsewhere" {
  tab = open_museum()
  tab.type("Zoom", "44")
  wait(4s)
  tab.click("My room")
  wait(600ms)
  click_at(tab, (200.0, 200.0))
  wait(2s)
  expect tab.address() == "/" and caption(tab)[0] == "Room C"
}

// The camera moves between the clicks, as it does for most people.
fn double_click_at(tab: BrowserTab, pixel: (F64, F64), gap: Duration) {
  tab.set_reduced_motion(false)
  click_at(tab, pixel)
  wait(gap)
  click_at(tab, pixel)
  wait(2s)
}

test "a double click on the mark's name walks one line" {
  tab = on_the_way_to_the_heart()
  double_click_at(tab, (355.0, 520.0), each(100ms, 250ms, 400ms))
  expect caption(tab)[0] == "Aeon C3" and to_go(tab) == "37 lines, 220 presses to go"
}

test "a double click on a sign's lower edge opens that sign's district" {
  tab = on_the_way_to_the_heart()
  tab.click("Forget it")
  double_click_at(tab, (355.0, 505.0), each(100ms, 250ms, 400ms))
  expect caption(tab)[0] == "Aeon C3"
}

test "a double click on the last line's name ends at her picture" {
  tab = open_still_museum()
  tab.click("The cat")
  press_all(tab, "left left down")
  tab.click("Walk me there")
  double_click_at(tab, (832.0, 234.0), 250ms)
  expect tab.is_visible(arrived) and outlined_frames(tab) == ["H4"]
}

test "a double click on a frame goes up close to it" {
  tab = open_museum()
  double_click_at(tab, frame_pixel(canvas_of(tab), "D2"), 250ms)
  expect caption(tab)[0] == "Frame D2" and tab.address().ends_with("E5C6D2")
}

test "up close, a click on her own frame steps back, and a double click ends up close again" {
  tab = open_still_museum()
  always(
    () => tab.address() == "/",
    () => {
      tab.press("+")
      expect caption(tab)[0] == "Frame H4"
      click_at(tab, (468.0, 370.0))
      expect caption(tab)[0] == "Room C"
      wait(1s)
      tab.press("+")
      click_at(tab, (468.0, 370.0))
      wait(200ms)
      click_at(tab, (468.0, 370.0))
      expect caption(tab)[0] == "Frame H4"
    },
  )
}

fn tap_at(tab: BrowserTab, pixel: (F64, F64)) {
  tab.finger_down(css("#halls"), pixel.0, pixel.1)
  tab.finger_up()
}

// It's clear of the zoom bar.
fn some_pixel(edit rng: random.Rng) -> (F64, F64) {
  (F64(20 + rng.below(896)), F64(20 + rng.below(640)))
}

test "at any zoom and spot, a second click or tap moves her no further, and goes close to a frame" {
  set_time_limit(120s)
  is_finger = each(false, true)
  var rng = random.new(if is_finger { 1 } else { 2 })
  tab = on_the_way_to_the_heart()
  tab.set_reduced_motion(false)
  for zoom in [41, 0, 0, 1, 1, 1, 2, 2, 3, 4, 4, 20, 43, 44] {
    land_at_zoom(tab, zoom)
    (x, y) = some_pixel(edit rng)
    if is_finger { tap_at(tab, (x, y)) } else { click_at(tab, (x, y)) }
    expected = (tab.address(), if zoom <= 1 { "0" } else { tab.value("Zoom") })
    wait(Duration.from_ms(rng.below(500)))

    // A finger comes down less exactly than a mouse stays.
    if is_finger { tap_at(tab, (x + 12.0, y - 12.0)) } else { click_at(tab, (x - 2.0, y + 2.0)) }
    expect (zoom, (tab.address(), tab.value("Zoom"))) == (zoom, expected)
    tab.press("escape")
    wait(600ms)
  }
}

test "a click counts if it's elsewhere, or over half a second after the last that did" {
  tab = open_still_museum()
  for frame in ["B2", "C2"] { click_frame(tab, frame) }
  expect caption(tab)[0] == "Room C" and tab.address().ends_with("C2")

  // Of these, the first and the third count.
  land_at_zoom(tab, 20)
  for _ in 0..4 {
    click_at(tab, (400.0, 300.0))
    wait(260ms)
  }

  expect tab.value("Zoom") == "18"
}

test "a second click that's 6 pixels off is part of a double one, and one that's 12 off counts" {
  (x, shown) = each((406.0, "Gulf D5"), (412.0, "Cloud D5"))
  tab = open_still_museum()
  tab.type("Zoom", "20")
  expect caption(tab)[0] == "Constellation C3"
  click_at(tab, (400.0, 300.0))
  wait(200ms)
  click_at(tab, (x, 300.0))
  expect caption(tab)[0] == shown
}

test "quick clicks on Next and on a neighbor each count" {
  tab = on_the_way_to_the_heart()
  tab.set_reduced_motion(false)
  tab.double_click("Next")
  expect to_go(tab) == "36 lines, 214 presses to go"
  tab.click("This picture")
  tab.double_click(css(".to-left"))
  expect tab.address().ends_with("F4")
}
