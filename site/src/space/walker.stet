// Someone on the floor of the visitor's room, at `x` units from its left side.
pub data Walker { x: F64, goal: F64 = 0.0 }

pub fn Walker.standing_at(x: F64) -> Walker { Walker { x, goal: x } }

// They hurry when there's far to go, so that they keep up with a key that's held down.
pub fn Walker.advance(edit self, seconds: F64) {
  way = @goal - @x
  stride = max(60.0, 4.0 * way.abs()) * seconds
  @x = if stride >= way.abs() { @goal } else { @x + stride * way.sign() }
}

// How far apart their feet are, from -1 to 1. It's 0 when they're standing.
pub fn Walker.stride(self) -> F64 { ((@goal - @x) / 3.0).sin() }

test "a walker arrives, and then stands still" {
  var walker = Walker { x: 200.0, goal: 37.0 }
  for _ in 0..20 { walker.advance(0.05) }
  expect walker == Walker.standing_at(37.0) and walker.stride() == 0.0
}
