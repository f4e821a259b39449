import ../helpers { expected_sign, symbol_for, varying_squares }
import ../rules/address { Address, Spot }
import ../rules/hanging { address_of }
import ../rules/level { Level }
import ../rules/postcards { Postcard }

// Reads the sixteen by sixteen pixels whose top left corner is given.
fn read_back(bitmap: Bitmap, left: Int, top: Int) -> Text {
  var symbols = ""
  for y in top..top + 16 {
    for x in left..left + 16 {
      start = 4 * (y * bitmap.width + x)
      symbols.push(
        if bitmap.bytes[start + 3] == 255 { symbol_for(bitmap.bytes[start]) } else { ' ' }
      )
    }
  }

  symbols
}

test "a room's sheet has each of its pictures in its own frame" (address: Address) {
  sheet = sheet_bitmap(address, level.room)
  for row in 0..4 {
    for column in 0..8 {
      frame = address.with_spot(level.frame, Spot { column, row })
      expect read_back(sheet, 26 * column + 5, 22 * (3 - row) + 3)
        == expected_sign(frame, [false; 256])
    }
  }
}

test "at every level, each sign shows what its pictures share, and is gray where they vary" {
  cat = address_of(Postcard.cat.picture())
  part: Level = each(level.wing..level.museum)
  varying = varying_squares(part)
  sheet = sheet_bitmap(cat, part + 1)
  for row in 0..8 {
    for column in 0..8 {
      expect read_back(sheet, 24 * column + 4, 24 * (7 - row) + 4)
        == expected_sign(cat.with_spot(part, Spot { column, row }), varying)
    }
  }
}
