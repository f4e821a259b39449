import test_tabs { BrowserTab, wait }
import ../helpers { canvas_of, expected_sign, open_museum, sign_at, varying_squares }
import ../rules/address { Address, Spot }
import ../rules/hanging { address_of }
import ../rules/postcards { Postcard }

with test_tabs

fn cat() -> Address { address_of(Postcard.cat.picture()) }

// Reads the sign in one plot of the district that fills the stage. The plots of the districts
// around it go on from its own, and are shaded.
fn sign_in_plot(tab: BrowserTab, column: Int, row: Int, margin: F64 = 1.22) -> Text {
  canvas = canvas_of(tab)
  square = canvas.height / margin / 192.0
  left = canvas.width / 2.0 + square * F64(24 * column - 96 + 4)
  top = canvas.height / 2.0 + square * F64(72 - 24 * row + 4)
  sign_at(tab, left, top, square, shade: if 0 <= column < 8 { 0.0 } else { 0.6 })
}

test "the next wing's sign is the cat with one square changed, and ten that vary there" {
  tab = open_museum()
  for _ in 0..3 { tab.press("-") }
  wait(3s)

  // The cat is in wing E5, whose own sign has the visitor's pin over it. This is E4.
  symbols = sign_in_plot(tab, 4, 3)
  expect symbols.bytes.count(symbol => symbol == '?') == 10
  var changed = 0
  for square, is_black in Postcard.cat.picture().squares {
    if symbols[square] == (if is_black { '.' } else { '#' }) { changed += 1 }
  }

  expect changed == 1
}

test "further out, a sign shows just the squares that all its pictures share" {
  set_time_limit(120s)
  tab = open_museum()
  tab.set_reduced_motion(true)

  // The visitor's pin is nowhere near plot B3 at these levels.
  for part in [4, 5, 24, 42, 43] {
    tab.type("Zoom", "{part + 1}")
    wait(1s)
    expect sign_in_plot(tab, 1, 2, margin: if part == 43 { 1.6 } else { 1.22 })
      == expected_sign(cat().with_spot(part, Spot { column: 1, row: 2 }), varying_squares(part))
  }
}

test "the district next door has its own signs" {
  tab = open_museum()
  tab.set_reduced_motion(true)
  tab.type("Zoom", "25")
  wait(1s)
  next_door = cat().next_place(25, :right) else panic("the cat is well inside")
  expect sign_in_plot(tab, 8, 2)
    == expected_sign(next_door.with_spot(24, Spot { column: 0, row: 2 }), varying_squares(24))
}
