import ./address { Address, Spot }
import ./hanging { address_of }
import ./level
import ./picture { Picture }

fn sample() -> Address {
  Address {}
    .with_spot(level.museum - 1, Spot { column: 7, row: 5 })
    .with_spot(level.wing, Spot { column: 2, row: 3 })
    .with_spot(level.floor, Spot { column: 0, row: 6 })
    .with_spot(level.room, Spot { column: 1, row: 0 })
    .with_spot(level.frame, Spot { column: 4, row: 2 })
}

test "an address runs from the annex down to the frame" {
  expect write(sample()) == "H6" + "A1".repeat(39) + "C4B7E3"
  expect write_spaced(sample()) == "H6 " + "A1 ".repeat(39) + "C4 B7 E3"
}

test "places are named by the same letters and digits" {
  names = [0, 1, 2, 3, 4, 43, 44].map(at => place_name(sample(), at))
  expect names
    == ["Frame E3", "Room B", "Floor 7", "Wing C4", "Quarter A1", "Annex H6", "The whole museum"]
}

test "the blank picture's counts are 101010…, so its address alternates" {
  expect write(address_of(Picture {})).starts_with("F6C3F6C3")
}

test "rooms and rows that don't exist are refused" {
  expect read("A1".repeat(41) + "D8H4") is not none
  expect read("A1".repeat(41) + each("E1A1", "A1A5", "A9A1", "A1I1", "A1A0", "A1A", "A1A1A1"))
    is none
}

test "an address can be pasted in any reasonable form" (address: Address) {
  expect read_loosely(write_spaced(address).lower_ascii() + "\n") == some(address)
  expect read_loosely(write_spaced(address).replace(" ", "-")) == some(address)
  expect read_loosely("https://example.com/museum/#{write(address)}") == some(address)
}

test "a link can be pasted with its spaces escaped, as the address bar has them" {
  link = "https://example.com/#{write_spaced(sample()).replace(" ", "%20")}"
  expect read_loosely(link) == some(sample())
}

test "other text isn't an address" {
  expect read_loosely(each("", "#", "the Louvre", "#%ff", "#100%", "é".repeat(43))) is none
}

test "every district is named by its own level, and by its pair in the address" (address: Address) {
  pairs = write_spaced(address).split(' ').list()
  for at in level.wing..level.museum {
    expect place_name(address, at) == "{level.name(at)} {pairs[43 - at]}"
  }
}
