// The sizes of place that the museum is divided into, from one frame to the whole of it.
//
// A room has 8 by 4 frames, a floor has 4 rooms in a row, and a wing is a stack of 8 floors. That
// makes a wing square, and each level from there on is a district of 8 by 8 of the level below.
import ./count { bit_count }

pub const frame = 0
pub const room = 1
pub const floor = 2
pub const wing = 3
pub const museum = 44

pub type Level = Int where frame <= it <= museum

// A room is 16 meters wide, and from the city to the universe, each name is that of something of
// about the same size. After that there's nothing to compare with.
const names: [Str; museum + 1] = [
  "Frame", "Room", "Floor", "Wing", "Quarter", "City", "County", "Country", "Continent", "World",
  "Orbit", "Sun", "Corona", "Ecliptic", "Belt", "System", "Heliosphere", "Outskirt", "Cloud",
  "Gulf", "Constellation", "Bubble", "Spur", "Arm", "Galaxy", "Halo", "Group", "Cluster",
  "Supercluster", "Filament", "Horizon", "Universe", "Multiverse", "Expanse", "Vastness",
  "Immensity", "Abyss", "Beyond", "Hush", "Reverie", "Aeon", "Eternity", "Enormity", "Annex",
  "Museum",
]

pub fn name(level: Level) -> Text { names[level] }

// What a visitor picks among when she's shown a place of this level.
pub fn part_shown(level: Level) -> Level {
  if level <= room { frame } else if level <= wing { room } else { level - 1 }
}

// The size of a place, in frames.
pub spec fn frames_wide(level: Level) -> Int {
  match level {
    0 => 1
    1 => 8
    2 | 3 => 4 * 8
    else => 8 * frames_wide(level - 1)
  }
}

pub spec fn frames_high(level: Level) -> Int {
  match level {
    0 => 1
    1 | 2 => 4
    3 => 8 * 4
    else => 8 * frames_high(level - 1)
  }
}

pub proof fn the_bits_give_the_sizes(level: Level) {
  claim pow2(bits_across(level)) == frames_wide(level)
  claim pow2(bits_up(level)) == frames_high(level)

  if level > wing { the_bits_give_the_sizes(level - 1) }
}

// How many of the low bits of the count across vary within a place of this level.
pub fn bits_across(level: Level) -> Int {
  claim 0 <= result <= bit_count

  match level {
    0 => 0
    1 => 3
    2 => 5
    else => district_bits(level)
  }
}

pub fn bits_up(level: Level) -> Int {
  claim 0 <= result <= bit_count

  match level {
    0 => 0
    1 | 2 => 2
    else => district_bits(level)
  }
}

fn district_bits(level: Level) -> Int { 5 + 3 * (level - wing) }

// The pictures in a place of this level differ in this many squares, in every possible way.
pub fn loose_squares(level: Level) -> Int { bits_across(level) + bits_up(level) }

// How many places of this level are side by side in one of the next.
pub fn columns(level: Level) -> Int {
  require level < museum

  1 << (bits_across(level + 1) - bits_across(level))
}

pub fn rows(level: Level) -> Int {
  require level < museum

  1 << (bits_up(level + 1) - bits_up(level))
}

expect (columns(frame), rows(frame)) == (8, 4)
expect (columns(room), rows(room)) == (4, 1)
expect (columns(floor), rows(floor)) == (1, 8)
expect (columns(each(wing..museum)), rows(each(wing..museum))) == (8, 8)
expect loose_squares(museum) == 256

// The directions tell levels apart only by their names.
expect Set.of(names).size == museum + 1
