// What full marks mean. These say it without counting pairs, so they check the counting.
part of order

// No lopsided picture is called perfectly symmetric, and no symmetric one is marked down.
pub proof fn full_symmetry_means_a_mirror_image(picture: Picture) {
  claim (order_of(picture).symmetry == 256) == every y in 0..16 {
    every x in 0..16 {
      is_alike(picture, x, y, 15 - x, y) and is_alike(picture, x, y, x, 15 - y)
    }
  }

  prove every line in 0..16 {
    folded_matches(picture, line) <= 16
      and (folded_matches(picture, line) == 16) == folds_evenly(picture, line)
  } by {
    a_full_count(8, x => is_alike(picture, x, line, 15 - x, line))
    a_full_count(8, y => is_alike(picture, line, y, line, 15 - y))
  }

  a_full_sum(16, 16, line => folded_matches(picture, line))
}

spec fn folds_evenly(picture: Picture, line: Int) -> Bool {
  (every x in 0..8 { is_alike(picture, x, line, 15 - x, line) })
    and (every y in 0..8 { is_alike(picture, line, y, line, 15 - y) })
}

// Only the blank picture and the black one are called perfectly smooth, and both are.
pub proof fn full_smoothness_means_one_color(picture: Picture) {
  claim (order_of(picture).smoothness == 480) == every y in 0..16 {
    every x in 0..16 { is_alike(picture, x, y, 0, 0) }
  }

  prove every line in 0..16 {
    touching_matches(picture, line) <= 30
      and (touching_matches(picture, line) == 30) == is_unbroken(picture, line)
  } by {
    a_full_count(15, x => is_alike(picture, x, line, x + 1, line))
    a_full_count(15, y => is_alike(picture, line, y, line, y + 1))
  }

  a_full_sum(16, 30, line => touching_matches(picture, line))
  prove (smoothness_of(picture) == 480) == every line in 0..16 { is_unbroken(picture, line) }
  if smoothness_of(picture) == 480 {
    prove every y in 0..16 {
      every x in 0..16 { is_alike(picture, x, y, 0, 0) }
    } by {
      a_color_spreads(picture, x, y)
    }
  } else if every y in 0..16 {
    every x in 0..16 { is_alike(picture, x, y, 0, 0) }
  } {
    prove every line in 0..16 { is_unbroken(picture, line) } by {
      // Two squares that match the corner match each other.
      prove every x in 0..15 { is_alike(picture, x, line, x + 1, line) } by {
        prove is_alike(picture, x, line, 0, 0) and is_alike(picture, x + 1, line, 0, 0)
      }

      prove every y in 0..15 { is_alike(picture, line, y, line, y + 1) } by {
        prove is_alike(picture, line, y, 0, 0) and is_alike(picture, line, y + 1, 0, 0)
      }
    }
  }
}

spec fn is_unbroken(picture: Picture, line: Int) -> Bool {
  (every x in 0..15 { is_alike(picture, x, line, x + 1, line) })
    and (every y in 0..15 { is_alike(picture, line, y, line, y + 1) })
}

proof fn a_color_spreads(picture: Picture, x: Int, y: Int) {
  require 0 <= x < 16 and 0 <= y < 16
  require every line in 0..16 { is_unbroken(picture, line) }
  claim is_alike(picture, x, y, 0, 0)
  decreases x + y

  if x > 0 {
    a_color_spreads(picture, x - 1, y)
  } else if y > 0 {
    a_color_spreads(picture, x, y - 1)
  }
}

proof fn a_full_count(size: Int, passes: fn(Int) -> Bool) {
  require size >= 0
  claim range_list(0, size).count(passes) <= size
  claim (range_list(0, size).count(passes) == size) == every i in 0..size { passes(i) }

  if size > 0 { a_full_count(size - 1, passes) }
}

proof fn a_full_sum(size: Int, most: Int, part: fn(Int) -> Int) {
  require size >= 0 and every i in 0..size { part(i) <= most }
  claim range_list(0, size).sum(part) <= size * most
  claim (range_list(0, size).sum(part) == size * most) == every i in 0..size { part(i) == most }

  if size > 0 { a_full_sum(size - 1, most, part) }
}
