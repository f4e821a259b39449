import test_tabs { BrowserTab, css, wait }
import ./helpers {
  canvas_of, caption, frame_pixel, on_the_way_to_the_heart, open_museum, open_still_museum,
  outlined_frames, press_all, to_go,
}

with test_tabs

fn click_at(tab: BrowserTab, pixel: (F64, F64)) {
  tab.point_at(css("#halls"), pixel.0, pixel.1)
  tab.pointer_down()
  tab.pointer_up()
}

// The camera moves between the clicks, as it does for most people.
fn double_click_at(tab: BrowserTab, pixel: (F64, F64), gap: Duration) {
  tab.set_reduced_motion(false)
  click_at(tab, pixel)
  wait(gap)
  click_at(tab, pixel)
  wait(2s)
}

test "a double click on the mark's name walks one line" {
  tab = on_the_way_to_the_heart()
  double_click_at(tab, (355.0, 520.0), each(100ms, 250ms, 400ms))
  expect caption(tab)[0] == "Aeon C3" and to_go(tab) == "37 lines, 220 presses to go"
}

test "a double click on a sign's lower edge opens that sign's district" {
  tab = on_the_way_to_the_heart()
  tab.click("Forget it")
  double_click_at(tab, (355.0, 505.0), each(100ms, 250ms, 400ms))
  expect caption(tab)[0] == "Aeon C3"
}

test "a double click on the last line's name ends at her picture" {
  tab = open_still_museum()
  tab.click("The cat")
  press_all(tab, "left left down")
  tab.click("Walk me there")
  double_click_at(tab, (832.0, 234.0), 250ms)
  expect tab.is_visible("Here it is. It has always hung here.") and outlined_frames(tab) == ["H4"]
}

test "a double click on a frame goes up close to it" {
  tab = open_museum()
  double_click_at(tab, frame_pixel(canvas_of(tab), "D2"), 250ms)
  expect caption(tab)[0] == "Frame D2" and tab.address().ends_with("E5C6D2")
}
