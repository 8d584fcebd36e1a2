// The large integer that a password spells, and the digits of mixed bases that fold into it.

// A puzzle needs fewer than 350 bits: 92 for where its clues are, and 257 if each of its 81 cells
// were a choice among nine. So the number has a fixed size, and never allocates.
const limb_count = 6

pub type Base = Int where it >= 1
pub data Digit { value: Int, base: Base } where 0 <= value < base

// The least significant limb is first.
pub type Number { limbs: [u64; limb_count] }

pub Number is Equal

pub fn Number.new() -> Number { Number { limbs: [0; limb_count] } }

pub fn Number.of(low: u64, high: u64) -> Number { Number { limbs: [low, high, 0, 0, 0, 0] } }

// Returns the low and high words, or none if the number needs more than two.
pub fn Number.two_words(self) -> (u64, u64)? {
  if @limbs[2..].all(limb => limb == 0) { (@limbs[0], @limbs[1]) } else { none }
}

pub fn Number.is_zero(self) -> Bool { @limbs.all(limb => limb == 0) }

// Returns the number from which `pop` gives these digits in order, or none if it's too large.
pub fn fold(digits: [Digit]) -> Number? {
  var number = Number.new()
  for digit in reverse digits {
    if not number.push(digit) { return none }
  }

  number
}

// Multiplies by the digit's base and adds its value. Returns false if that overflowed.
pub fn Number.push(edit self, digit: Digit) -> Bool {
  base = u64(digit.base)
  var carry = u64(digit.value)
  for edit limb in @limbs {
    low = limb *% base +% carry
    carry = limb.mul_high(base) + u64(Int(low < carry))
    limb = low
  }

  carry == 0
}

// Divides by the base, and returns the remainder.
pub fn Number.pop(edit self, base: Base) -> Int {
  claim 0 <= result < base

  var remainder = u64(0)
  for edit limb in reverse @limbs {
    // The upper limbs are usually empty, and division is slow.
    if remainder | limb != 0 { (limb, remainder) = remainder.div_wide(limb, u64(base)) }
  }

  Int(remainder)
}
