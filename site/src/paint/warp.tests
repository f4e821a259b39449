import test_tabs { becomes_true, css }
import ../helpers { canvas_of, expected_sign, open_museum, sign_at, varying_squares }
import ../rules/hanging { address_of }
import ../rules/postcards { Postcard }

with test_tabs

test "in mid-flight, the picture on show has the destination's edges and is still gray inside" {
  tab = open_museum()
  tab.click("The invader")
  tab.click("Fly me to it")
  expect becomes_true(12s, () => tab.count(css(".legs .ahead")) < 25)

  // A square is a fortieth of the canvas's height, and the invader's top left corner is black.
  canvas = canvas_of(tab)
  (x, y, square) = (canvas.width / 2.0, canvas.height / 2.0, (canvas.height / 40.0).floor())
  expect tab.color_at(css("#halls"), x - 7.5 * square, y - 7.5 * square).r < 50
  expect 100 < tab.color_at(css("#halls"), x + 2.0, y + 2.0).r < 150

  // It's the sign of the destination's district, at the level that the camera has come down to.
  at = tab.value("Zoom").to_int() else panic("the zoom is a level")
  expect sign_at(tab, x - 8.0 * square, y - 8.0 * square, square)
    == expected_sign(address_of(Postcard.invader.picture()), varying_squares(at))
}
