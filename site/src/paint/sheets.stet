// A sheet is an image of all the pictures in a room, or of all the signs in a district, at one
// pixel to a square. With one of those, a whole place takes a single call to draw.
import browser
import ../rules/address { Address, spots }
import ../rules/hanging { is_settled, picture_at }
import ../rules/level { Level }
import ../rules/notation
import ../rules/picture { side, square_count }
import ../space/plan { plot_side }
import ./colors { Pixel, ink_pixel, paper_pixel }
import ./pen { coin_toss }

// An unsettled square could be either, so it's shown as faint static.
const grays: [Pixel; 2] = [[108, 102, 122, 255], [146, 140, 158, 255]]

// Hundreds of rooms can come into sight together, and making all their sheets in one frame would
// make the motion stutter.
const most_new_rooms_in_a_frame = 12

// The sheets that were used in this frame and the last.
pub type Sheets {
  current: Map<Text, OffscreenCanvas> = Map(),
  earlier: Map<Text, OffscreenCanvas> = Map(),
  new_rooms: Int = 0,
}

pub fn Sheets.new() -> Sheets { Sheets {} }

pub fn Sheets.begin_frame(edit self) {
  @earlier = replace(edit @current, Map())
  @new_rooms = 0
}

// Whether a sheet had to be left for the next frame.
pub fn Sheets.is_behind(self) -> Bool { @new_rooms > most_new_rooms_in_a_frame }

// The sheet for a room or a district. It's none if it has to wait for the next frame.
pub fn Sheets.get(edit self, address: Address, at: Level) -> OffscreenCanvas? {
  key = "{at} {notation.write(address)}"
  if @current.get(key) is some(sheet) { return sheet }
  found = @earlier.get(key) else {
    if at == level.room {
      @new_rooms += 1
      if @is_behind() { return none }
    }

    make_sheet(address, at)
  }

  @current[key] = found
  found
}

fn make_sheet(address: Address, at: Level) -> OffscreenCanvas {
  bitmap = sheet_bitmap(address, at)
  sheet = OffscreenCanvas(bitmap.width, bitmap.height)
  pen = sheet.get_context("2d") else panic("a new canvas has a 2D context")
  image = pen.create_image_data(bitmap.width, bitmap.height)
  image.data.update(bytes => bytes.copy_from(bitmap.bytes))
  pen.put_image_data(image, 0, 0)
  sheet
}

// Each pixel has four bytes, for red, green, blue and alpha.
data Bitmap { width: Int, height: Int, bytes: List<u8> }

fn sheet_bitmap(address: Address, at: Level) -> Bitmap {
  if at == level.room {
    bitmap_of(address, level.frame, plan.patch_width, plan.patch_height)
  } else {
    bitmap_of(address, at - 1, plot_side, plot_side)
  }
}

// Lays out the places of level `part` that are around an address, each in a cell of this size.
fn bitmap_of(address: Address, part: Level, cell_width: Int, cell_height: Int) -> Bitmap {
  (width, height) = (level.columns(part) * cell_width, level.rows(part) * cell_height)
  var bytes = List.filled(4 * width * height, u8(0))
  settled = List.filled_by(square_count, square => is_settled(square, part))
  for spot in spots(part) {
    left = spot.column * cell_width + (cell_width - side) / 2
    top = height - (spot.row + 1) * cell_height + (cell_height - side) / 2
    for square, is_black in picture_at(address.with_spot(part, spot)).squares {
      start = 4 * ((top + square / side) * width + left + square % side)
      color = if not settled[square] {
        grays[coin_toss(start + part)]
      } else if is_black {
        ink_pixel
      } else {
        paper_pixel
      }

      for channel in 0..4 { bytes[start + channel] = color[channel] }
    }
  }

  Bitmap { width, height, bytes }
}
