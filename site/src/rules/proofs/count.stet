// How counts relate to the numbers that they stand for.
part of count

proof fn a_carry_adds_one(before: [Bool], after: [Bool], at: Int) {
  require carries_to(before, after, at)
  claim value(after) == value(before) + 1

  if at > 0 { a_carry_adds_one(before[1..], after[1..], at - 1) }
}

proof fn values_are_unique(a: [Bool], b: [Bool]) {
  require a.size == b.size and value(a) == value(b)
  claim a == b

  if a.size > 0 { values_are_unique(a[1..], b[1..]) }
}

pub proof fn adding_one_carries(before: [Bool], after: [Bool]) {
  require before.size == after.size and value(after) == value(before) + 1
  claim carries_to(before, after, carry_end(before))

  if before.size > 0 {
    if before[0] {
      adding_one_carries(before[1..], after[1..])
    } else {
      values_are_unique(before[1..], after[1..])
    }
  }
}

proof fn a_value_splits(bits: [Bool], at: Int) {
  require 0 <= at <= bits.size
  claim value(bits) == value(bits[..at]) + pow2(at) * value(bits[at..])
  claim value(bits[..at]) < pow2(at)

  if at > 0 { a_value_splits(bits[1..], at - 1) }
}

pub proof fn blocks_are_a_quotient(count: Count, loose: Int) {
  require 0 <= loose <= bit_count
  claim count.blocks(loose) == value(count.bits) / pow2(loose)

  a_value_splits(count.bits, loose)
}

pub proof fn blocks_measure_a_move(from: Count, to: Count, loose: Int) {
  require 0 <= loose <= bit_count and to.agrees_below(loose, from)
  claim value(to.bits) - value(from.bits) == (to.blocks(loose) - from.blocks(loose)) * pow2(loose)

  a_value_splits(from.bits, loose)
  a_value_splits(to.bits, loose)
}

pub proof fn blocks_tell_counts_apart(a: Count, b: Count, loose: Int) {
  require 0 <= loose <= bit_count
  claim a.agrees_above(loose, b) == (a.blocks(loose) == b.blocks(loose))

  if a.blocks(loose) == b.blocks(loose) { values_are_unique(a.bits[loose..], b.bits[loose..]) }
}

pub proof fn the_ends_bound_the_blocks(count: Count, other: Count, loose: Int) {
  require 0 <= loose <= bit_count
  claim if count.is_first(loose) { count.blocks(loose) <= other.blocks(loose) }
  claim if count.is_last(loose) { count.blocks(loose) >= other.blocks(loose) }

  if count.is_first(loose) {
    more_bits_are_worth_more(count.bits[loose..], other.bits[loose..])
  }

  if count.is_last(loose) {
    more_bits_are_worth_more(other.bits[loose..], count.bits[loose..])
  }
}

proof fn more_bits_are_worth_more(a: [Bool], b: [Bool]) {
  require a.size == b.size and every i in 0..a.size { b[i] or not a[i] }
  claim value(a) <= value(b)

  if a.size > 0 { more_bits_are_worth_more(a[1..], b[1..]) }
}

proof fn smaller_blocks_are_no_fewer(a: Count, b: Count, low: Int, high: Int) {
  require 0 <= low <= high <= bit_count
  claim (b.blocks(low) - a.blocks(low)).abs() >= (b.blocks(high) - a.blocks(high)).abs()
  decreases high - low

  if low < high { smaller_blocks_are_no_fewer(a, b, low + 1, high) }
}
