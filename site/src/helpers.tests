import test_tabs { BoundingBox, BrowserTab, TestColor, css, open_blank_tab, wait }
import ./rules/address { Address }
import ./rules/hanging { address_of, picture_at }
import ./rules/level { Level }
import ./rules/picture { Picture, square_count }

pub const arrived = "Here it is. It has always hung here."

// In a window of this size, a square of a picture is four pixels when a room fills the stage.
pub fn open_museum(address: Str = "/") -> BrowserTab {
  tab = open_blank_tab()
  tab.resize(1280, 800)
  tab.set_frame_rate(10)
  tab.visit(address)
  wait(1s)
  tab
}

// The camera jumps, so there's no flight to wait for.
pub fn open_still_museum(address: Str = "/") -> BrowserTab {
  tab = open_museum(address)
  tab.set_reduced_motion(true)
  tab
}

pub fn at_the_heart() -> BrowserTab {
  tab = open_still_museum()
  tab.click("The heart")
  tab.click("Fly me to it")
  tab
}

pub fn on_the_way_to_the_heart() -> BrowserTab {
  tab = open_still_museum()
  tab.click("The heart")
  tab.click("Walk me there")
  tab
}

pub fn land_at_zoom(tab: BrowserTab, zoom: Int) {
  tab.type("Zoom", "{zoom}")
  tab.press_in(css("#halls"), "escape")
}

// The keys have spaces between them.
pub fn press_all(tab: BrowserTab, keys: Str) {
  for key in keys.words() { tab.press(key) }
}

// Walks a line of the directions by the arrow keys.
pub fn press_line(tab: BrowserTab, line: Str) {
  for move in line.cut_text(" to ").0.split_text(", ") {
    (count, key) = move.cut(' ')
    for _ in 0..(count.to_int() else 0) { tab.press(key else "") }
  }
}

pub fn lines(tab: BrowserTab) -> List<Text> { tab.texts(css(".legs li")) }

pub fn has_no_directions(tab: BrowserTab) -> Bool {
  lines(tab).is_empty() and tab.is_visible(css(".empty"))
}

// What the directions say of how she stands.
pub fn news(tab: BrowserTab) -> Text { tab.texts(css(".news")).join("") }

// It's empty if no count is shown.
pub fn to_go(tab: BrowserTab) -> Text { tab.texts(css(".count")).join("") }

// Where the middle of a frame is on the canvas, when its room fills the stage. The frame is named
// as the page names it, such as "C2".
pub fn frame_pixel(canvas: BoundingBox, frame: Str) -> (F64, F64) {
  (column, row) = (F64(frame[0] - 'A'), F64(frame[1] - '1'))
  (canvas.width / 2.0 + 104.0 * (column - 3.5), canvas.height / 2.0 + 84.0 - 88.0 * row)
}

pub fn canvas_of(tab: BrowserTab) -> BoundingBox { tab.bounding_box(css("#halls")) }

// The canvas is this many times as high as a district that fills the stage. These and the other
// measurements here aren't taken from space/, so that a slip there can't move the tests with it.
pub const district_margin = 1.22
pub const museum_margin = 1.6

// A district has eight plots to a side.
pub fn plot_size(canvas: BoundingBox, margin: F64 = district_margin) -> F64 {
  canvas.height / margin / 8.0
}

// Where the middle of a plot, such as "C2", is on the canvas when its district fills the stage. The
// next district's plots go on from there, so its first column is "I".
pub fn plot_pixel(canvas: BoundingBox, plot: Str, margin: F64 = district_margin) -> (F64, F64) {
  (column, row) = (F64(plot[0] - 'A'), F64(plot[1] - '1'))
  size = plot_size(canvas, margin: margin)
  (canvas.width / 2.0 + size * (column - 3.5), canvas.height / 2.0 + size * (3.5 - row))
}

// Where a point of a wing is on the canvas while that wing fills the stage. A wing is 1,024 units
// each way, and they're counted from its top left.
pub fn wing_pixel(canvas: BoundingBox, x: F64, y: F64) -> (F64, F64) {
  unit = canvas.height / district_margin / 1024.0
  (canvas.width / 2.0 + unit * (x - 512.0), canvas.height / 2.0 + unit * (y - 512.0))
}

// None of these gestures waits, so a test says itself how long the camera gets.
pub fn point_at(tab: BrowserTab, pixel: (F64, F64)) {
  tab.point_at(css("#halls"), pixel.0, pixel.1)
}

pub fn click_at(tab: BrowserTab, pixel: (F64, F64)) {
  point_at(tab, pixel)
  tab.pointer_down()
  tab.pointer_up()
}

pub fn drag(tab: BrowserTab, from: (F64, F64), to: (F64, F64)) {
  point_at(tab, from)
  tab.pointer_down()
  point_at(tab, to)
  tab.pointer_up()
}

pub fn point_at_frame(tab: BrowserTab, frame: Str) {
  point_at(tab, frame_pixel(canvas_of(tab), frame))
}

pub fn click_frame(tab: BrowserTab, frame: Str) {
  click_at(tab, frame_pixel(canvas_of(tab), frame))
}

pub fn picture_on_wall(tab: BrowserTab, frame: Str) -> Picture {
  (x, y) = frame_pixel(canvas_of(tab), frame)
  Picture.from((column, row) => {
    tab.color_at(css("#halls"), x + 4.0 * F64(column) - 30.0, y + 4.0 * F64(row) - 30.0).r < 128
  })
}

// The frames that have the visitor's coral outline.
pub fn outlined_frames(tab: BrowserTab) -> List<Text> {
  frames_where(tab, -39.5, 0.0, TestColor { r: 255, g: 106, b: 85, a: 255 })
}

// The frames that have the guide's rosette, whose gold middle is on their top right corner.
pub fn prize_frames(tab: BrowserTab) -> List<Text> {
  frames_where(tab, 38.0, -38.0, TestColor { r: 227, g: 182, b: 84, a: 255 })
}

fn frames_where(tab: BrowserTab, across: F64, down: F64, color: TestColor) -> List<Text> {
  canvas = canvas_of(tab)
  frames = List.filled_by(32, i => "{Char(u8(65 + i % 8))}{1 + i / 8}")
  frames.filter(frame => {
    (x, y) = frame_pixel(canvas, frame)
    tab.color_at(css("#halls"), x + across, y + down) == color
  })
}

pub fn caption(tab: BrowserTab) -> List<Text> { tab.texts(css(".caption > *")) }

// The address on the label of the picture that the visitor is at.
pub fn shown_address(tab: BrowserTab) -> Text {
  tab.texts(css(".address")).join("").replace(" ", "")
}

// Reads a picture back from the SVG path that's inside an element.
pub fn printed(tab: BrowserTab, selector: Str) -> Picture {
  path = tab.attribute(css("{selector} path"), "d") else ""
  Picture.from((column, row) => path.contains("M{column} {row}h1v1h-1z"))
}

// Moves the mouse to the middle of a square of the pad.
pub fn point_at_square(tab: BrowserTab, column: Int, row: Int) {
  tab.point_at(css("#pad"), F64(column) + 0.5, F64(row) + 0.5)
}

pub fn draw_line(tab: BrowserTab, from: (Int, Int), to: (Int, Int)) {
  point_at_square(tab, from.0, from.1)
  tab.pointer_down()
  point_at_square(tab, to.0, to.1)
  tab.pointer_up()
}

// The squares that can change without leaving a place of this level, found by trying each.
pub fn varying_squares(at: Level) -> List<Bool> {
  blank = address_of(Picture {})
  List.filled_by(square_count, square => {
    address_of(Picture.from((x, y) => 16 * y + x == square)).shares(at, blank)
  })
}

// What the sign of an address's place should show, with "#" for black and "?" for gray.
pub fn expected_sign(address: Address, varying: [Bool]) -> Text {
  var symbols = ""
  for square, is_black in picture_at(address).squares {
    symbols.push(if varying[square] { '?' } else if is_black { '#' } else { '.' })
  }

  symbols
}

pub fn symbol_for(red: Int) -> u8 {
  if red < 50 { '#' } else if red > 200 { '.' } else { '?' }
}

// Reads a sign from the canvas, given its top left corner and the size of a square. `shade` is
// how far it has been dimmed toward the night's color, from 0 to 1.
pub fn sign_at(tab: BrowserTab, left: F64, top: F64, square_size: F64, shade: F64 = 0.0) -> Text {
  var symbols = ""
  for square in 0..square_count {
    (x, y) = (F64(square % 16) + 0.5, F64(square / 16) + 0.5)
    color = tab.color_at(css("#halls"), left + square_size * x, top + square_size * y)
    symbols.push(symbol_for(((F64(color.r) - 19.0 * shade) / (1.0 - shade)).to_int_clamped()))
  }

  symbols
}
