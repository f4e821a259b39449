// Puts very large amounts into words.

const thousands = [
  "million", "billion", "trillion", "quadrillion", "quintillion", "sextillion", "septillion",
  "octillion", "nonillion", "decillion", "undecillion", "duodecillion", "tredecillion",
  "quattuordecillion", "quindecillion", "sexdecillion", "septendecillion", "octodecillion",
  "novemdecillion", "vigintillion", "unvigintillion", "duovigintillion", "trevigintillion",
  "quattuorvigintillion",
]

const light_year = 9.4607e15
const walking_speed = 1.4  // It's in meters a second.
const year = 365.25 * 86_400.0

// It's to the nearest whole number below a million, and to two or three digits from there on.
pub fn counted(amount: F64, noun: Str) -> Text {
  require 0.0 <= amount < 9.0e77

  if amount < 999_999.5 {
    return amount.round().to_int_clamped().with_noun(noun, "{noun}s")
  }

  var scaled = amount / 1.0e6, name = 0
  while scaled >= 999.5 {
    scaled /= 1000.0
    name += 1
  }

  "{scaled.to_fixed(if scaled < 9.95 { 1 } else { 0 })} {thousands[name]} {noun}s"
}

pub fn distance(meters: F64) -> Text {
  if meters < 2000.0 {
    counted(meters, "meter")
  } else if meters < light_year {
    counted(meters / 1000.0, "kilometer")
  } else {
    counted(meters / light_year, "light-year")
  }
}

pub fn walking_time(meters: F64) -> Text {
  seconds = meters / walking_speed
  for (unit, noun) in [(year, "year"), (86_400.0, "day"), (3600.0, "hour"), (60.0, "minute")] {
    if seconds >= 2.0 * unit { return counted(seconds / unit, noun) }
  }

  counted(seconds, "second")
}

expect counted(1.0, "picture") == "1 picture"
expect counted(65_536.0, "picture") == "65,536 pictures"
expect counted(4_194_304.0, "picture") == "4.2 million pictures"
expect counted(999_700_000.0, "picture") == "1.0 billion pictures"
expect counted(2.0.powi(256), "picture") == "116 quattuorvigintillion pictures"
expect distance(512.0) == "512 meters"
expect distance(4096.0) == "4 kilometers"
expect distance(4.0e16) == "4 light-years"
expect walking_time(14.0) == "10 seconds"
expect walking_time(4200.0) == "50 minutes"
expect walking_time(1.496e11) == "3,386 years"
