// A count of frames from the museum's edge. It needs 128 bits, which is more than any integer type
// has, so it's kept as the bits themselves.
part proofs/count

pub const bit_count = 128

// Up to three bits, as a number.
pub type Digit = Int where 0 <= it < 8

// The lowest bit comes first.
pub data Count { bits: [Bool; bit_count] = [false; bit_count] }

// The number that some bits stand for.
pub spec fn value(bits: [Bool]) -> Int {
  claim result >= 0

  lowest = bits.first() else return 0
  (if lowest { 1 } else { 0 }) + 2 * value(bits[1..])
}

// Whether adding one to `before` gives `after`, by a carry that stops at bit `at`.
pub spec fn carries_to(before: [Bool], after: [Bool], at: Int) -> Bool {
  before.size == after.size
    and 0 <= at < before.size
    and (every i in 0..at { before[i] and not after[i] })
    and not before[at]
    and after[at]
    and (every i in at + 1..before.size { before[i] == after[i] })
}

// Where the carry stops when one is added, which is at the lowest zero.
pub spec fn carry_end(bits: [Bool]) -> Int { bits.find(false) else bits.size }

// A block is 2 to the power of `loose` frames. This is how many whole ones come before the count.
pub spec fn Count.blocks(self, loose: Int) -> Int {
  require 0 <= loose <= bit_count

  value(@bits[loose..])
}

pub spec fn Count.is_first(self, loose: Int) -> Bool {
  require 0 <= loose <= bit_count

  every index in loose..bit_count { not @bits[index] }
}

pub spec fn Count.is_last(self, loose: Int) -> Bool {
  require 0 <= loose <= bit_count

  every index in loose..bit_count { @bits[index] }
}

// Whether two counts are equally far into their blocks.
pub spec fn Count.agrees_below(self, loose: Int, other: Count) -> Bool {
  require 0 <= loose <= bit_count

  every index in 0..loose { @bits[index] == other.bits[index] }
}

// The count that's one block further on.
pub fn Count.next(self, loose: Int) -> Count? {
  require 0 <= loose <= bit_count
  claim if result is some(next) {
    next.blocks(loose) == @blocks(loose) + 1 and next.agrees_below(loose, self)
  }

  claim (result is none) == @is_last(loose)

  at = try @bits[loose..].find(false)
  next = @flipped(loose, loose + at)
  proof a_carry_adds_one(@bits[loose..], next.bits[loose..], at)
  next
}

pub fn Count.previous(self, loose: Int) -> Count? {
  require 0 <= loose <= bit_count
  claim if result is some(previous) {
    previous.blocks(loose) == @blocks(loose) - 1 and previous.agrees_below(loose, self)
  }

  claim (result is none) == @is_first(loose)

  at = try @bits[loose..].find(true)
  previous = @flipped(loose, loose + at)
  proof a_carry_adds_one(previous.bits[loose..], @bits[loose..], at)
  previous
}

// How many blocks further on `other` is. It's none if that's more than seven either way.
pub fn Count.blocks_to(self, loose: Int, other: Count) -> Int? {
  require 0 <= loose <= bit_count

  spec exact = other.blocks(loose) - @blocks(loose)
  claim if result is some(found) { found == exact }
  claim (result is none) == (exact.abs() > 7)

  var gap = 0
  for index in reverse loose..bit_count {
    invariant gap == other.blocks(index) - @blocks(index) and gap.abs() <= 7

    gap = 2 * gap + (if other.bits[index] { 1 } else { 0 }) - (if @bits[index] { 1 } else { 0 })
    proof smaller_blocks_are_no_fewer(self, other, loose, index)
    if gap.abs() > 7 { return none }
  }

  gap
}

fn Count.flipped(self, first: Int, last: Int) -> Count {
  require 0 <= first <= last < bit_count

  var bits = @bits
  for i in first..=last { bits[i] = not @bits[i] }
  Count { bits }
}

// One bit of the count's Gray code, which changes by just one bit from each count to the next.
pub fn Count.gray_bit(self, index: Int) -> Bool {
  require 0 <= index < bit_count

  @bits[index] != (index + 1 < bit_count and @bits[index + 1])
}

pub fn Count.from_gray(code: [Bool]) -> Count {
  require code.size == bit_count
  claim every index in 0..bit_count { result.gray_bit(index) == code[index] }

  var count = Count {}, above = false
  for index in reverse 0..bit_count {
    // Each bit of the count is set by the one above it.
    invariant above == (index < bit_count and count.bits[index])

    // Those that are done give the right code.
    invariant every done in index..bit_count { count.gray_bit(done) == code[done] }

    above = above != code[index]
    count.bits[index] = above
  }

  count
}

pub proof fn gray_codes_are_unique(a: Count, b: Count) {
  require every index in 0..bit_count { a.gray_bit(index) == b.gray_bit(index) }
  claim a == b

  // The top bits are the same, and each bit is settled by the one above it.
  prove every down in 0..bit_count { a.bits[bit_count - 1 - down] == b.bits[bit_count - 1 - down] }
}

// Whether two counts are the same, apart from their lowest `loose` bits.
pub fn Count.agrees_above(self, loose: Int, other: Count) -> Bool {
  require 0 <= loose <= bit_count
  claim result == every index in loose..bit_count { @bits[index] == other.bits[index] }

  @bits[loose..] == other.bits[loose..]
}

// The number that the bits from `low` up to `high` stand for.
pub fn Count.digit(self, low: Int, high: Int) -> Digit {
  require 0 <= low <= high <= min(low + 3, bit_count)

  (if low < high and @bits[low] { 1 } else { 0 })
    + (if low + 1 < high and @bits[low + 1] { 2 } else { 0 })
    + (if low + 2 < high and @bits[low + 2] { 4 } else { 0 })
}

pub fn Count.with_digit(self, low: Int, high: Int, digit: Digit) -> Count {
  require 0 <= low <= high <= min(low + 3, bit_count)

  var bits = @bits
  if low < high { bits[low] = digit % 2 == 1 }
  if low + 1 < high { bits[low + 1] = digit / 2 % 2 == 1 }
  if low + 2 < high { bits[low + 2] = digit / 4 == 1 }
  Count { bits }
}
