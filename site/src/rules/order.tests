import ./picture { Picture }

fn order_where(is_black: fn(Int, Int) -> Bool) -> Order { order_of(Picture.from(is_black)) }

test "a blank picture is perfectly orderly" {
  expect order_of(Picture {}) == Order { symmetry: 256, smoothness: 480 }
  expect order_of(Picture {}).percent() == 100.0
}

test "a checkerboard has no order of either kind" {
  expect order_where((x, y) => (x + y) % 2 == 0) == Order { symmetry: 0, smoothness: 0 }
}

test "one speck spoils two mirror pairs, and as many touching pairs as it has sides" {
  expect order_where((x, y) => (x, y) == (3, 5)) == Order { symmetry: 254, smoothness: 476 }
  expect order_where((x, y) => (x, y) == (15, 15)) == Order { symmetry: 254, smoothness: 478 }
}

test "a picture that's half black folds only one way" {
  expect order_where((x, _) => x < 8) == Order { symmetry: 128, smoothness: 464 }
  expect order_where((_, y) => y < 8) == Order { symmetry: 128, smoothness: 464 }
}

test "symmetry and smoothness count equally" {
  all_symmetry = Order { symmetry: 256, smoothness: 0 }
  all_smoothness = Order { symmetry: 0, smoothness: 480 }
  expect all_symmetry.score() == all_smoothness.score()
  expect all_symmetry.percent() == 50.0 and all_smoothness.percent() == 50.0
}

test "turning a picture, or swapping its colors, leaves its order as it was" (picture: Picture) {
  expect order_where((x, y) => picture.is_black(y, 15 - x)) == order_of(picture)
  expect order_where((x, y) => not picture.is_black(x, y)) == order_of(picture)
}

test "the percent that's shown is the score, scaled to 100" {
  for symmetry in 0..=256 {
    for smoothness in 0..=480 {
      order = Order { symmetry, smoothness }
      expect order.percent().is_near(100.0 * F64(order.score()) / (2.0 * 256.0 * 480.0), 1.0e-9)
    }
  }
}

test "each measure is shown as a share of its own pairs" {
  order = Order { symmetry: 64, smoothness: 360 }
  expect order.symmetry_percent() == 25.0 and order.smoothness_percent() == 75.0
}
