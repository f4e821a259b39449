import test_tabs { BrowserTab, wait }
import ../helpers {
  canvas_of, district_margin, drag, expected_sign, frame_pixel, museum_margin, open_museum,
  open_still_museum, plot_pixel, plot_size, sign_at, varying_squares,
}
import ../rules/address { Address, Heading, Spot }
import ../rules/count { Count, bit_count }
import ../rules/hanging { address_of }
import ../rules/level
import ../rules/notation
import ../rules/postcards { Postcard }

with test_tabs

fn cat() -> Address { address_of(Postcard.cat.picture()) }

// Reads the sign in one plot of the district that fills the stage, or of the next, which is shaded.
// A plot is 24 squares across.
fn sign_in_plot(tab: BrowserTab, plot: Str, margin: F64 = district_margin) -> Text {
  canvas = canvas_of(tab)
  (x, y) = plot_pixel(canvas, plot, margin: margin)
  square = plot_size(canvas, margin: margin) / 24.0
  shade = if plot[0] <= 'H' { 0.0 } else { 0.6 }
  sign_at(tab, x - 8.0 * square, y - 8.0 * square, square, shade: shade)
}

test "the next wing's sign is the cat with one square changed, and ten that vary there" {
  tab = open_museum()
  for _ in 0..3 { tab.press("-") }
  wait(3s)

  // The cat is in wing E5, whose own sign has the visitor's pin over it.
  symbols = sign_in_plot(tab, "E4")
  expect symbols.bytes.count(symbol => symbol == '?') == 10
  var changed = 0
  for square, is_black in Postcard.cat.picture().squares {
    if symbols[square] == (if is_black { '.' } else { '#' }) { changed += 1 }
  }

  expect changed == 1
}

test "further out, a sign shows just the squares that all its pictures share" {
  set_time_limit(120s)
  tab = open_still_museum()

  // The visitor's pin is nowhere near plot B3 at these levels.
  for part in [4, 5, 24, 42, 43] {
    tab.type("Zoom", "{part + 1}")
    wait(1s)
    expect sign_in_plot(tab, "B3", margin: if part == 43 { museum_margin } else { district_margin })
      == expected_sign(cat().with_spot(part, Spot { column: 1, row: 2 }), varying_squares(part))
  }
}

test "the district next door has its own signs" {
  tab = open_still_museum()
  tab.type("Zoom", "25")
  wait(1s)
  next_door = cat().next_place(25, :right) else panic("the cat is well inside")
  expect sign_in_plot(tab, "I3")
    == expected_sign(next_door.with_spot(24, Spot { column: 0, row: 2 }), varying_squares(24))
}

fn beside(address: Address, heading: Heading) -> Address {
  address.step(heading) else panic("it's well inside the museum")
}

fn expected_picture(address: Address) -> Text { expected_sign(address, [false; 256]) }

// `here` is the top right frame of a room. The page is dragged until the corner where four rooms
// meet is in sight, which isn't far enough to bring the visitor along.
fn check_the_four_rooms_around(here: Address) {
  tab = open_museum("/#{notation.write(here)}")
  drag(tab, (700.0, 200.0), (300.0, 400.0))
  wait(1s)

  // A room is 1,024 pixels by 512, and the lights are low in all but hers.
  for (address, frame, across, up, shade) in [
    (here, "H4", 0.0, 0.0, 0.0),
    (beside(here, :right), "A4", 1024.0, 0.0, 0.55),
    (beside(here, :up), "H1", 0.0, 512.0, 0.55),
    (beside(beside(here, :up), :right), "A1", 1024.0, 512.0, 0.55),
  ] {
    (x, y) = frame_pixel(canvas_of(tab), frame)
    expect sign_at(tab, x - 400.0 + across - 32.0, y + 200.0 - up - 32.0, 4.0, shade: shade)
      == expected_picture(address)
  }
}

test "the frames through a doorway and a ceiling are the very next ones" {
  set_time_limit(120s)
  check_the_four_rooms_around(cat())
}

test "where four annexes meet, the frames through a doorway and a ceiling are the very next ones" {
  set_time_limit(120s)
  var count = Count { bits: [true; bit_count] }
  count.bits[bit_count - 1] = false
  check_the_four_rooms_around(Address { across: count, up: count })
}

// More rooms come into sight here than get their pictures in one frame.
test "from further out, rooms on other floors have their own pictures too" {
  set_time_limit(120s)
  tab = open_still_museum()
  tab.resize(2600, 1800)
  tab.type("Zoom", "2")
  wait(1s)

  // Floor 6 of the cat's wing is in the middle, and a floor is 1,024 units by 128.
  canvas = canvas_of(tab)
  unit = canvas.width / 1090.0
  for (room, floor) in [(0, 7), (3, 2)] {
    left = canvas.width / 2.0 + unit * F64(256 * room - 512)
    top = canvas.height / 2.0 - unit * F64(128 * (floor - 5) + 64)
    address = cat()
      .with_spot(level.floor, Spot { column: 0, row: floor })
      .with_spot(level.room, Spot { column: room, row: 0 })
      .with_spot(level.frame, Spot { column: 0, row: 3 })
    expect sign_at(tab, left.round() + 29.0 * unit, top.round() + 11.0 * unit, unit, shade: 0.55)
      == expected_picture(address)
  }
}
