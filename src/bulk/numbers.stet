// A number in each lane, for the digits that say which candidates were chosen.
import ../number { Number }
import ./lanes {
  Lane, Lanes, Nibbles, any_of, both, differing, either, holds, is_empty, most_of, nibble, no_lanes,
  odd_of, others, select, without,
}

// A puzzle's choices take about 75 bits. One that needed more than this would be left to the plain
// version.
const capacity = 128

// Item n of `bits` has bit n of every number, and those from `width` on are empty.
pub type Numbers { bits: [Lanes; capacity], width: Int } where 0 <= width <= capacity
  claim every at in @width..capacity { @bits[at] == no_lanes }

pub spec fn Numbers.value(self, lane: Lane) -> Int {
  opaque
  value_from(@bits, lane, 0)
}

// The number that's in a lane's bits from this one up.
spec fn value_from(bits: [Lanes; capacity], lane: Lane, at: Int) -> Int {
  require 0 <= at <= capacity
  decreases capacity - at
  claim result >= 0

  if at == capacity {
    0
  } else {
    Int(holds(bits[at], lane)) + 2 * value_from(bits, lane, at + 1)
  }
}

// A digit in each lane, whose base is from 1 to 9.
pub data Digits { values: Nibbles, bases: Nibbles }

// A lane's number that has these digits, from the least significant, and then those of `above`.
pub spec fn folded(digits: [Digits], lane: Lane, above: Int) -> Int {
  last = digits.last() else return above
  folded(
    digits[..digits.size - 1],
    lane,
    nibble(last.values, lane) + nibble(last.bases, lane) * above,
  )
}

pub proof fn one_more_digit(digits: [Digits], last: Digits, lane: Lane, above: Int) {
  claim folded(digits + [last], lane, above)
    == folded(digits, lane, nibble(last.values, lane) + nibble(last.bases, lane) * above)
}

pub fn Numbers.new() -> Numbers {
  claim every lane: Lane { result.value(lane) == 0 }

  Numbers { bits: [no_lanes; capacity], width: 0 }
}

// Gives the first lanes these numbers, as low and high words.
pub simd fn Numbers.load(edit self, words: [(u64, u64)]) {
  require words.size <= lanes.lane_count
  claim every lane in 0..words.size {
    @value(lane) == Int(words[lane].0) + (Int(words[lane].1) << 64)
  }

  @width = capacity
  @bits[..64].copy_from(lanes.slice(words.size, lane => words[lane].0))
  @bits[64..].copy_from(lanes.slice(words.size, lane => words[lane].1))
  prove every lane in 0..words.size {
    value_from(@bits, lane, 0) == Int(words[lane].0) + (Int(words[lane].1) << 64)
  } by {
    word_has_value(@bits, lane, 0, words[lane].0, 0)
    word_has_value(@bits, lane, 64, words[lane].1, 0)
  }

  @trim()
}

pub inline fn Numbers.nonzero(self) -> Lanes {
  claim every lane: Lane { holds(result, lane) or @value(lane) == 0 } by {
    if not holds(result, lane) { no_bits_are_zero(@bits, lane, 0) }
  }

  var nonzero = no_lanes
  for at in 0..@width {
    invariant every done in 0..at, lane in 0..lanes.lane_count {
      holds(nonzero, lane) or not holds(@bits[done], lane)
    }

    nonzero = either(nonzero, @bits[at])
  }

  nonzero
}

// Returns the numbers of the first lanes.
pub simd fn Numbers.list(self, count: Int) -> List<Number> {
  require 0 <= count <= lanes.lane_count
  claim result.size == count and every lane in 0..count { result[lane].value() == @value(lane) }

  var lows = [no_lanes; 64], highs = [no_lanes; 64]
  lows.copy_from(@bits[..64])
  highs.copy_from(@bits[64..])
  lanes.unslice(edit lows)
  lanes.unslice(edit highs)
  prove every lane in 0..count {
    @value(lane) == Int(lanes.word_for(lows, lane)) + (Int(lanes.word_for(highs, lane)) << 64)
  } by {
    word_has_value(@bits, lane, 0, lanes.word_for(lows, lane), 0)
    word_has_value(@bits, lane, 64, lanes.word_for(highs, lane), 0)
  }

  List.filled_by(count, lane => Number.of(lanes.word_for(lows, lane), lanes.word_for(highs, lane)))
}

// Multiplies by the digits' bases and adds their values. Returns the lanes that overflowed.
pub simd fn Numbers.push(edit self, digits: Digits) -> Lanes {
  claim every lane: Lane {
    holds(result, lane)
      or @value(lane)
        == nibble(digits.values, lane) + nibble(digits.bases, lane) * (old self).value(lane)
  }

  var carries = digits.values
  spec var carried = [carries; capacity + 1]
  @width = min(@width + 4, capacity)
  for at in 0..@width {
    invariant carried[0] == digits.values and carried[at] == carries

    @bits[at] = multiply_bit(@bits[at], edit carries, digits.bases)
    spec carried[at + 1] = carries
  }

  prove every lane: Lane {
    nibble(carries, lane) != 0
      or value_from(@bits, lane, 0)
        == nibble(digits.values, lane) + nibble(digits.bases, lane) * value_from(old @bits, lane, 0)
  } by {
    if nibble(carries, lane) == 0 {
      carries_add_up(old @bits, @bits, digits.bases, carried, @width, lane, 0)
    }
  }

  @trim()
  either(carries[0], any_of(carries[1], carries[2], carries[3]))
}

// Adds the base to the carries where the bit is set. Returns the sum's lowest bit, and carries the
// rest.
inline fn multiply_bit(set: Lanes, edit carries: Nibbles, bases: Nibbles) -> Lanes {
  claim is_multiplied(set, result, bases, old carries, carries) by {
    unfold is_multiplied(set, result, bases, old carries, carries)
  }

  var sum = [no_lanes; 4], carry = no_lanes
  for bit in 0..4 {
    added = both(set, bases[bit])
    sum[bit] = odd_of(carries[bit], added, carry)
    carry = most_of(carries[bit], added, carry)
  }

  for bit in 0..3 { carries[bit] = sum[bit + 1] }
  carries[3] = carry
  sum[0]
}

// Divides by the bases, and returns the remainders.
pub simd fn Numbers.pop(edit self, bases: Nibbles) -> Nibbles {
  claim every lane: Lane {
    if nibble(bases, lane) > 0 {
      nibble(result, lane) < nibble(bases, lane)
        and (old self).value(lane) == nibble(result, lane) + nibble(bases, lane) * @value(lane)
    }
  }

  var remainders = [no_lanes; 4]
  prove every lane: Lane { value_from(@bits, lane, @width) == 0 } by {
    no_bits_are_zero(@bits, lane, @width)
  }

  for at in reverse 0..@width {
    invariant every other in 0..capacity {
      if other < at or other >= @width { @bits[other] == (old @bits)[other] }
    }

    invariant every lane: Lane { is_divided(old @bits, @bits, bases, remainders, lane, at) }

    spec (had, left) = (@bits, remainders)
    @bits[at] = bring_down(@bits[at], edit remainders, bases)
    prove every lane: Lane { is_divided(old @bits, @bits, bases, remainders, lane, at) } by {
      same_bits_above(had, @bits, lane, at + 1)
      unfold is_divided(old @bits, had, bases, left, lane, at + 1)
      unfold is_divided(old @bits, @bits, bases, remainders, lane, at)
    }
  }

  @trim()
  remainders
}

// Brings down a bit, and subtracts the base wherever it fits. Returns the lanes where it did.
inline fn bring_down(next: Lanes, edit remainders: Nibbles, bases: Nibbles) -> Lanes {
  claim every lane: Lane {
    if nibble(old remainders, lane) < nibble(bases, lane) {
      nibble(remainders, lane) < nibble(bases, lane)
        and 2 * nibble(old remainders, lane) + Int(holds(next, lane))
          == nibble(remainders, lane) + if holds(result, lane) { nibble(bases, lane) } else { 0 }
    }
  }

  var doubled = [no_lanes; 4], reduced = [no_lanes; 4], borrow = no_lanes
  doubled[0] = next
  for bit in 0..3 { doubled[bit + 1] = remainders[bit] }
  for bit in 0..4 {
    reduced[bit] = odd_of(doubled[bit], bases[bit], borrow)
    borrow = select(differing(doubled[bit], bases[bit]), bases[bit], borrow)
  }

  short = without(borrow, remainders[3])
  for bit in 0..4 { remainders[bit] = select(short, doubled[bit], reduced[bit]) }
  others(short)
}

inline fn Numbers.trim(edit self) {
  claim @bits == old @bits

  while @width > 0 and is_empty(@bits[@width - 1]) { @width -= 1 }
}

spec fn is_multiplied(
  before: Lanes,
  after: Lanes,
  bases: Nibbles,
  carried_in: Nibbles,
  carried_out: Nibbles,
) -> Bool {
  opaque

  every lane: Lane {
    Int(holds(after, lane)) + 2 * nibble(carried_out, lane)
      == nibble(carried_in, lane) + if holds(before, lane) { nibble(bases, lane) } else { 0 }
  }
}

proof fn carries_add_up(
  before: [Lanes; capacity],
  after: [Lanes; capacity],
  bases: Nibbles,
  carried: [Nibbles; capacity + 1],
  width: Int,
  lane: Lane,
  from: Int,
) {
  require 0 <= from <= width <= capacity, nibble(carried[width], lane) == 0
  require every at in width..capacity { before[at] == no_lanes and after[at] == no_lanes }
  require every at in 0..width {
    is_multiplied(before[at], after[at], bases, carried[at], carried[at + 1])
  }

  decreases width - from
  claim value_from(after, lane, from)
    == nibble(carried[from], lane) + nibble(bases, lane) * value_from(before, lane, from)

  if from == width {
    no_bits_are_zero(before, lane, from)
  } else {
    carries_add_up(before, after, bases, carried, width, lane, from + 1)
    unfold is_multiplied(before[from], after[from], bases, carried[from], carried[from + 1])
  }
}

// Whether the long division is right as far down as this bit.
spec fn is_divided(
  dividends: [Lanes; capacity],
  quotients: [Lanes; capacity],
  bases: Nibbles,
  remainders: Nibbles,
  lane: Lane,
  at: Int,
) -> Bool {
  opaque

  require 0 <= at <= capacity

  (base, remainder) = (nibble(bases, lane), nibble(remainders, lane))
  base == 0
    or (remainder < base
      and value_from(dividends, lane, at) == remainder + base * value_from(quotients, lane, at))
}

proof fn same_bits_above(a: [Lanes; capacity], b: [Lanes; capacity], lane: Lane, from: Int) {
  require 0 <= from <= capacity, every at in from..capacity { a[at] == b[at] }
  decreases capacity - from
  claim value_from(a, lane, from) == value_from(b, lane, from)

  if from < capacity { same_bits_above(a, b, lane, from + 1) }
}

proof fn no_bits_are_zero(bits: [Lanes; capacity], lane: Lane, from: Int) {
  require 0 <= from <= capacity, every at in from..capacity { not holds(bits[at], lane) }
  decreases capacity - from
  claim value_from(bits, lane, from) == 0

  if from < capacity { no_bits_are_zero(bits, lane, from + 1) }
}

proof fn word_has_value(bits: [Lanes; capacity], lane: Lane, start: Int, word: u64, from: Int) {
  require start is 0 | 64,
    0 <= from <= 64,
    every at in start..start + 64 { holds(bits[at], lane) == has_bit(word, at - start) }
  decreases 64 - from
  claim value_from(bits, lane, start + from)
    == Int(word) / (1 << from) + (1 << (64 - from)) * value_from(bits, lane, start + 64)

  if from < 64 {
    word_has_value(bits, lane, start, word, from + 1)
    prove Int(word) / (1 << from) == Int(has_bit(word, from)) + 2 * (Int(word) / (1 << (from + 1)))
  }
}
