import test_tabs { BrowserTab, css, wait }
import ../helpers { open_museum }
import ../rules/postcards { Postcard }

with test_tabs

// Reads the sign in one plot of the district that fills the stage, with "?" for a gray square.
fn sign_rows(tab: BrowserTab, column: Int, row: Int) -> List<Text> {
  canvas = tab.bounding_box(css("#halls"))
  square = canvas.height / 1.22 / 192.0
  left = canvas.width / 2.0 + square * F64(24 * column - 96 + 4)
  top = canvas.height / 2.0 + square * F64(72 - 24 * row + 4)
  List.filled_by(16, y => {
    List
      .filled_by(16, x => {
        red = tab.color_at(
          css("#halls"),
          left + square * (F64(x) + 0.5),
          top + square * (F64(y) + 0.5),
        ).r
        Text(if red < 50 { "#" } else if red > 200 { "." } else { "?" })
      })
      .join("")
  })
}

test "the next wing's sign is the cat with one square changed, and ten that vary there" {
  tab = open_museum()
  for _ in 0..3 { tab.press("-") }
  wait(3s)

  // The cat is in wing E5, whose own sign has the visitor's pin over it. This is E4.
  symbols = sign_rows(tab, 4, 3).join("")
  expect symbols.bytes.count(symbol => symbol == '?') == 10
  var changed = 0
  for square, is_black in Postcard.cat.picture().squares {
    if symbols[square] == (if is_black { '.' } else { '#' }) { changed += 1 }
  }

  expect changed == 1
}
