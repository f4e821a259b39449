import test_tabs { BrowserTab, css, open_blank_tab, wait }
import ./rules/picture { Picture }

// In a window of this size, a square of a picture is four pixels when a room fills the stage.
pub fn open_museum(address: Str = "/") -> BrowserTab {
  tab = open_blank_tab()
  tab.resize(1280, 800)
  tab.set_frame_rate(10)
  tab.visit(address)
  wait(1s)
  tab
}

// Where the middle of a frame is on the canvas, when its room fills the stage. The frame is named
// as the page names it, such as "C2".
pub fn frame_pixel(tab: BrowserTab, frame: Str) -> (F64, F64) {
  canvas = tab.bounding_box(css("#halls"))
  (column, row) = (F64(frame[0] - 'A'), F64(frame[1] - '1'))
  (canvas.width / 2.0 + 104.0 * (column - 3.5), canvas.height / 2.0 + 84.0 - 88.0 * row)
}

pub fn is_black_on_wall(tab: BrowserTab, frame: Str, column: Int, row: Int) -> Bool {
  (x, y) = frame_pixel(tab, frame)
  tab.color_at(css("#halls"), x + 4.0 * F64(column) - 30.0, y + 4.0 * F64(row) - 30.0).r < 128
}

pub fn picture_on_wall(tab: BrowserTab, frame: Str) -> Picture {
  Picture.from((column, row) => is_black_on_wall(tab, frame, column, row))
}
