// The large integer that a password spells, and the digits of mixed bases that fold into it.

// A puzzle needs fewer than 384 bits: at most 126 for where its clues are, and 257 if each of its
// 81 cells were a choice among nine. So the number has a fixed size, and never allocates.
const limb_count = 6

pub type Base = Int where it >= 1
pub data Digit { value: Int, base: Base } where 0 <= value < base

// The least significant limb is first.
pub type Number { limbs: [u64; limb_count] }

pub Number is Equal

// Every Number is below this.
pub spec fn limit() -> Int { 1 << 384 }

pub spec fn Number.value(self) -> Int {
  opaque

  claim 0 <= result < limit()

  value_from(@limbs, 0)
}

// The number that's in the limbs from this one up.
spec fn value_from(limbs: [u64; limb_count], at: Int) -> Int {
  require 0 <= at <= limb_count
  decreases limb_count - at

  if at == limb_count { 0 } else { Int(limbs[at]) + (1 << 64) * value_from(limbs, at + 1) }
}

// The number that has these digits, from the least significant, and then those of `above`.
pub spec fn value_of(digits: [Digit], above: Int) -> Int {
  claim if above >= 0 { result >= above }

  first = digits.first() else return above
  first.value + first.base * value_of(digits[1..], above)
}

pub fn Number.new() -> Number {
  claim result.value() == 0

  Number { limbs: [0; limb_count] }
}

pub fn Number.of(low: u64, high: u64) -> Number {
  claim result.value() == Int(low) + (Int(high) << 64)

  Number { limbs: [low, high, 0, 0, 0, 0] }
}

// Returns the low and high words, or none if the number needs more than two.
pub fn Number.two_words(self) -> (u64, u64)? {
  claim if result is some((low, high)) { @value() == Int(low) + (Int(high) << 64) }

  if @limbs[2..].all(limb => limb == 0) { (@limbs[0], @limbs[1]) } else { none }
}

pub fn Number.is_zero(self) -> Bool {
  claim result == (@value() == 0)

  @limbs.all(limb => limb == 0)
}

// Returns the number from which `pop` gives these digits in order, or none if it's too large.
pub fn fold(digits: [Digit]) -> Number? {
  claim (result is not none) == (value_of(digits, 0) < limit())
  claim if result is some(whole) { whole.value() == value_of(digits, 0) }

  var number = Number.new()
  for at, digit in reverse digits {
    invariant number.value() == value_of(digits[at..], 0)

    proof later_digits_are_smaller(digits, at)
    if not number.push(digit) { return none }
  }

  number
}

// Multiplies by the digit's base and adds its value. Returns false if that overflowed.
pub fn Number.push(edit self, digit: Digit) -> Bool {
  claim result == (old @value() * digit.base + digit.value < limit())
  claim if result { @value() == old @value() * digit.base + digit.value }

  var carry = u64(digit.value)
  spec var carries = [carry; limb_count + 1]
  for at, edit limb in @limbs {
    invariant carries[0] == digit.value and carries[at] == carry

    (limb, carry) = multiply_add(limb, u64(digit.base), carry)
    spec carries[at + 1] = carry
  }

  proof carries_add_up(old @limbs, @limbs, carries, digit.base, 0)
  carry == 0
}

// Returns the low and the high word.
inline fn multiply_add(a: u64, b: u64, carry: u64) -> (u64, u64) {
  claim Int(result.0) + (Int(result.1) << 64) == Int(a) * Int(b) + Int(carry)

  low = a *% b +% carry
  (low, a.mul_high(b) + u64(Int(low < carry)))
}

// Divides by the base, and returns the remainder.
pub fn Number.pop(edit self, base: Base) -> Int {
  claim 0 <= result < base
  claim old @value() == result + base * @value()

  var remainder = u64(0)
  for at, edit limb in reverse @limbs {
    invariant every i in 0..at { @limbs[i] == (old @limbs)[i] }
    invariant value_from(old @limbs, at) == Int(remainder) + base * value_from(@limbs, at)

    // The upper limbs are usually empty, and division is slow.
    if remainder | limb != 0 { (limb, remainder) = remainder.div_wide(limb, u64(base)) }
  }

  Int(remainder)
}

proof fn carries_add_up(
  before: [u64; limb_count],
  after: [u64; limb_count],
  carries: [u64; limb_count + 1],
  base: Int,
  at: Int,
) {
  require 0 <= at <= limb_count
  require every i in 0..limb_count {
    Int(after[i]) + (Int(carries[i + 1]) << 64) == Int(before[i]) * base + carries[i]
  }

  decreases limb_count - at
  claim value_from(after, at) + (Int(carries[limb_count]) << (384 - 64 * at))
    == value_from(before, at) * base + carries[at]

  if at < limb_count { carries_add_up(before, after, carries, base, at + 1) }
}

proof fn later_digits_are_smaller(digits: [Digit], at: Int) {
  require 0 <= at <= digits.size
  claim value_of(digits[at..], 0) <= value_of(digits, 0)
}

pub proof fn joined_digits(low: [Digit], high: [Digit], above: Int) {
  claim value_of(low + high, above) == value_of(low, value_of(high, above))
}

// A number splits into a digit and what's above it in only one way.
pub proof fn one_way_to_split(base: Int, digit: Int, above: Int, other: Int, other_above: Int) {
  require 0 <= digit < base, 0 <= other < base, digit + base * above == other + base * other_above
  claim digit == other and above == other_above
}
