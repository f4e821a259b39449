// An address as it's written down. It has a letter and a digit for each level, like a square on a
// chessboard, from the annex down to the frame. A room's letter and its floor's digit share a pair.
import ./address { Address, Spot }
import ./count { Count, Digit, bit_count }
import ./level { Level }

pub const pair_count = 43

const first_letter = 65  // A
const first_number = 49  // 1

// A pair stands for the bits that are below its own end, down to the next pair's. That's three of
// them, except for the four rooms of a floor and the four rows of a room.
fn across_end(pair: Int) -> Int {
  match pair {
    42 => 3
    43 => 0
    else => bit_count - 3 * pair
  }
}

fn up_end(pair: Int) -> Int { max(bit_count - 3 * pair, 0) }

fn column(address: Address, pair: Int) -> Digit {
  address.across.digit(across_end(pair + 1), across_end(pair))
}

fn row(address: Address, pair: Int) -> Digit { address.up.digit(up_end(pair + 1), up_end(pair)) }

spec fn spells_pairs(text: [u8], address: Address, count: Int) -> Bool {
  2 * count <= text.size and every pair in 0..count {
    text[2 * pair] == first_letter + column(address, pair)
      and text[2 * pair + 1] == first_number + row(address, pair)
  }
}

spec fn spells(text: [u8], address: Address) -> Bool {
  text.size == 2 * pair_count and spells_pairs(text, address, pair_count)
}

pub fn write(address: Address) -> Text {
  claim never panics
  claim terminates
  claim spells(result, address)

  var text = ""
  for pair in 0..pair_count {
    text.push(u8(first_letter + column(address, pair)))
    text.push(u8(first_number + row(address, pair)))
  }

  text
}

pub fn read(text: Str) -> Address? {
  claim never panics
  claim terminates
  claim if result is some(address) { spells(text, address) }
  claim every address: Address {
    if spells(text, address) { result == some(address) }
  }

  if text.size != 2 * pair_count { return none }
  var found = Address {}
  for pair in 0..pair_count {
    invariant spells_pairs(text, found, pair)
    invariant every address: Address {
      if spells(text, address) {
        found.across.agrees_above(across_end(pair), address.across)
          and found.up.agrees_above(up_end(pair), address.up)
      }
    }

    found = Address {
      across: try with_symbol(
        found.across,
        across_end(pair + 1),
        across_end(pair),
        Int(text[2 * pair]) - first_letter,
      ),
      up: try with_symbol(
        found.up,
        up_end(pair + 1),
        up_end(pair),
        Int(text[2 * pair + 1]) - first_number,
      ),
    }
  }

  found
}

// It's none if the digit doesn't fit in those bits.
fn with_symbol(count: Count, low: Int, high: Int, digit: Int) -> Count? {
  require 0 <= low and low + 2 <= high <= min(low + 3, bit_count)

  if digit < 0 or digit >= (if high - low == 2 { 4 } else { 8 }) { return none }
  count.with_digit(low, high, digit)
}

// The pairs are the spots of the places that the address is in, as the doors and directions name
// them.
pub proof fn an_address_is_written_as_its_places(address: Address, district: Level) {
  require level.wing <= district < level.museum
  claim has_pair(write(address), 43 - district, address.spot(district))
  claim has_pair(write(address), 41, Spot {
    column: address.spot(level.room).column,
    row: address.spot(level.floor).row,
  })

  claim has_pair(write(address), 42, address.spot(level.frame))
}

spec fn has_pair(text: [u8], pair: Int, spot: Spot) -> Bool {
  0 <= pair < text.size / 2
    and text[2 * pair] == 'A' + spot.column
    and text[2 * pair + 1] == '1' + spot.row
}

pub proof fn an_address_reads_back(address: Address) { claim read(write(address)) == some(address) }

pub proof fn an_address_has_one_spelling(text: Str) {
  claim if read(text) is some(address) { write(address) == text }
}

// Reads an address as someone might type or paste it: in either case, with spaces or dashes, or at
// the end of a link.
pub fn read_loosely(text: Str) -> Address? {
  claim never panics
  claim terminates

  (whole, fragment) = text.cut_last('#')
  written: Text = if fragment is some(escaped) { try escaped.percent_decode() } else { whole }
  var symbols = ""
  for char in written.upper_ascii().chars {
    if not char.is_space() and char != '-' { symbols.push_char(char) }
  }

  read(symbols)
}

// The pairs, with spaces between them.
pub fn write_spaced(address: Address) -> Text {
  text = write(address)
  List.filled_by(pair_count, pair => Text(text[2 * pair..2 * pair + 2])).join(" ")
}

// What's on the door of the place that this address is in, such as "Wing C4" or "Floor 2".
pub fn place_name(address: Address, at: Level) -> Text {
  if at == level.museum { return "The whole museum" }
  spot = address.spot(at)
  letter = if level.columns(at) > 1 { column_letter(spot.column) } else { "" }
  number = if level.rows(at) > 1 { "{spot.row + 1}" } else { "" }
  "{level.name(at)} {letter}{number}"
}

pub fn column_letter(digit: Digit) -> Text { "{Char(u8(first_letter + digit))}" }
