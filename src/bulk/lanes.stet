// Bit slicing, which is how the modules in this folder work on 512 puzzles at once.
//
// Each puzzle has a lane. A `Lanes` holds one bit for every lane, such as whether its puzzle has a
// clue in some cell, so one vector instruction takes the same step in all of the puzzles.
part proofs/lanes

pub const lane_count = 512
const word_count = lane_count / 64

pub type Lane = Int where 0 <= it < lane_count
pub type Lanes = [u64; word_count]

pub const no_lanes: Lanes = [0; word_count]
pub const all_lanes: Lanes = [u64.max_value(); word_count]

// A number from 0 to 15 in each lane. Item n has bit n of them all.
pub type Nibbles = [Lanes; 4]

// Whether the lane's bit is set.
pub spec fn holds(set: Lanes, lane: Lane) -> Bool {
  opaque

  claim if set == no_lanes { not result }
  claim if set == all_lanes { result }

  has_bit(set[lane / 64], lane % 64)
}

pub spec fn nibble(numbers: Nibbles, lane: Lane) -> Int {
  Int(holds(numbers[0], lane))
    + 2 * Int(holds(numbers[1], lane))
    + 4 * Int(holds(numbers[2], lane))
    + 8 * Int(holds(numbers[3], lane))
}

pub inline fn lanewise(word_at: fn(Int) -> u64) -> Lanes {
  var words = no_lanes
  for k in 0..word_count { words[k] = word_at(k) }
  words
}

pub inline fn both(a: Lanes, b: Lanes) -> Lanes {
  claim every lane: Lane { holds(result, lane) == (holds(a, lane) and holds(b, lane)) }

  lanewise(k => a[k] & b[k])
}

pub inline fn either(a: Lanes, b: Lanes) -> Lanes {
  claim every lane: Lane { holds(result, lane) == (holds(a, lane) or holds(b, lane)) }

  lanewise(k => a[k] | b[k])
}

pub inline fn without(a: Lanes, b: Lanes) -> Lanes {
  claim every lane: Lane {
    holds(result, lane) == (holds(a, lane) and not holds(b, lane))
  }

  lanewise(k => a[k] & ~b[k])
}

pub inline fn differing(a: Lanes, b: Lanes) -> Lanes {
  claim every lane: Lane { holds(result, lane) == (holds(a, lane) != holds(b, lane)) }

  lanewise(k => a[k] ^ b[k])
}

pub inline fn others(a: Lanes) -> Lanes {
  claim every lane: Lane { holds(result, lane) == (not holds(a, lane)) }

  lanewise(k => ~a[k])
}

pub inline fn any_of(a: Lanes, b: Lanes, c: Lanes) -> Lanes {
  claim every lane: Lane {
    holds(result, lane) == (holds(a, lane) or holds(b, lane) or holds(c, lane))
  }

  lanewise(k => a[k] | b[k] | c[k])
}

pub inline fn odd_of(a: Lanes, b: Lanes, c: Lanes) -> Lanes {
  claim every lane: Lane {
    holds(result, lane) == ((holds(a, lane) != holds(b, lane)) != holds(c, lane))
  }

  lanewise(k => a[k] ^ b[k] ^ c[k])
}

pub inline fn most_of(a: Lanes, b: Lanes, c: Lanes) -> Lanes {
  claim every lane: Lane {
    holds(result, lane)
      == (if holds(c, lane) {
        holds(a, lane) or holds(b, lane)
      } else {
        holds(a, lane) and holds(b, lane)
      })
  }

  lanewise(k => (a[k] & b[k]) | (c[k] & (a[k] | b[k])))
}

// Returns `yes` in the selected lanes, and `no` in the rest.
pub inline fn select(selected: Lanes, yes: Lanes, no: Lanes) -> Lanes {
  claim every lane: Lane {
    holds(result, lane) == (if holds(selected, lane) { holds(yes, lane) } else { holds(no, lane) })
  }

  lanewise(k => (selected[k] & yes[k]) | (~selected[k] & no[k]))
}

pub inline fn is_empty(set: Lanes) -> Bool {
  claim result == (set == no_lanes)

  var bits = u64(0)
  for k in 0..word_count { bits |= set[k] }
  bits == 0
}

// Returns the lanes where the number is this one.
pub inline fn equal_to(numbers: Nibbles, number: Int) -> Lanes {
  require 0 <= number < 16
  claim every lane: Lane { holds(result, lane) == (nibble(numbers, lane) == number) }

  var equal = all_lanes
  for bit in 0..4 {
    invariant every lane: Lane {
      holds(equal, lane)
        == every done in 0..bit { holds(numbers[done], lane) == ((number >> done) & 1 == 1) }
    }

    equal = if (number >> bit) & 1 == 1 {
      both(equal, numbers[bit])
    } else {
      without(equal, numbers[bit])
    }
  }

  equal
}

// Returns those of the selected lanes where the two numbers are equal.
pub inline fn where_equal(selected: Lanes, a: Nibbles, b: Nibbles) -> Lanes {
  claim every lane: Lane {
    holds(result, lane) == (holds(selected, lane) and nibble(a, lane) == nibble(b, lane))
  }

  var equal = selected
  for bit in 0..4 { equal = without(equal, differing(a[bit], b[bit])) }
  equal
}

// Writes the number in the selected lanes, where there has to have been a 0.
pub inline fn write(edit numbers: Nibbles, selected: Lanes, number: Int) {
  require 0 <= number < 16
  claim every lane: Lane {
    if not holds(selected, lane) {
      nibble(numbers, lane) == nibble(old numbers, lane)
    } else {
      nibble(old numbers, lane) != 0 or nibble(numbers, lane) == number
    }
  }

  for bit in 0..4 {
    if (number >> bit) & 1 == 1 { numbers[bit] = either(numbers[bit], selected) }
  }
}

// Like `write`, but each lane has its own number.
pub inline fn write_each(edit numbers: Nibbles, selected: Lanes, written: Nibbles) {
  claim every lane: Lane {
    if not holds(selected, lane) {
      nibble(numbers, lane) == nibble(old numbers, lane)
    } else {
      nibble(old numbers, lane) != 0 or nibble(numbers, lane) == nibble(written, lane)
    }
  }

  for bit in 0..4 {
    numbers[bit] = either(numbers[bit], both(selected, written[bit]))
  }
}

// Adds 1 in the selected lanes, where 15 goes round to 0.
pub inline fn increment(edit numbers: Nibbles, selected: Lanes) {
  claim every lane: Lane {
    nibble(numbers, lane) == (nibble(old numbers, lane) + Int(holds(selected, lane))) % 16
  }

  var carry = selected
  for bit in 0..4 {
    (numbers[bit], carry) = (differing(numbers[bit], carry), both(numbers[bit], carry))
  }
}

pub inline fn has(set: Lanes, lane: Lane) -> Bool {
  claim result == holds(set, lane)

  (set[lane >> 6] >> (lane & 63)) & 1 == 1
}

pub inline fn remove(edit set: Lanes, lane: Lane) {
  claim every other: Lane {
    holds(set, other) == (holds(old set, other) and other != lane)
  }

  set[lane >> 6] &= ~(u64(1) << (lane & 63))
}

pub inline fn toggle(edit set: Lanes, lane: Lane) {
  claim every other: Lane {
    holds(set, other) == (holds(old set, other) != (other == lane))
  }

  set[lane >> 6] ^= u64(1) << (lane & 63)
}

pub fn first(count: Int) -> Lanes {
  require 0 <= count <= lane_count

  var set = no_lanes
  for k in 0..count / 64 { set[k] = u64.max_value() }
  if count % 64 > 0 { set[count / 64] = (u64(1) << (count % 64)) - 1 }
  set
}

pub inline fn each_lane(set: Lanes, visit: fn(Lane)) {
  var nonempty = u64(0)
  for k, word in set { nonempty |= u64(Int(word != 0)) << k }
  each_bit(nonempty, k => each_bit(set[k], bit => visit(k * 64 + bit)))
}

// Counts from 0 in a way that the compiler doesn't unroll.
pub inline fn each_below(count: Int, visit: fn(Int)) {
  require 0 <= count < 63

  var left = (u64(2) << count) - 1
  while left != u64(1) << count {
    invariant left.trailing_zeros() <= count and left == (2 << count) - (1 << left.trailing_zeros())
    decreases left

    spec at = left.trailing_zeros()
    visit(left.trailing_zeros())
    proof lowest_bit_goes(left, count)
    left &= left - 1
  }
}

inline fn each_bit(word: u64, visit: fn(Int)) {
  var left = word
  while left != 0 {
    visit(left.trailing_zeros())
    left &= left - 1
  }
}

// Takes a word from each of the first `count` lanes. Item n of the result has bit n of them all.
pub inline fn slice(count: Int, word_of: fn(Lane) -> u64) -> [Lanes; 64] {
  require 0 <= count <= lane_count
  claim every lane in 0..count, bit in 0..64 {
    holds(result[bit], lane) == has_bit(word_of(lane), bit)
  }

  var bits = [no_lanes; 64]
  for lane in 0..count {
    invariant every done in 0..lane { bits[done % 64][done / 64] == word_of(done) }

    bits[lane & 63][lane >> 6] = word_of(lane)
  }

  transpose(edit bits)
  bits
}

// The reverse of `slice`. It leaves each lane's word where `word_for` finds it.
pub inline fn unslice(edit bits: [Lanes; 64]) {
  claim every lane in 0..lane_count, bit in 0..64 {
    has_bit(word_for(bits, lane), bit) == holds((old bits)[bit], lane)
  }

  transpose(edit bits)
}

pub inline fn word_for(unsliced: [Lanes; 64], lane: Lane) -> u64 { unsliced[lane & 63][lane >> 6] }

// Transposes eight squares of 64 by 64 bits, which lie side by side. Eight rows at a time stay in
// registers for three rounds of swaps.
simd fn transpose(edit rows: [Lanes; 64]) {
  claim every row in 0..64, k in 0..word_count, bit in 0..64 {
    has_bit(rows[row][k], bit) == has_bit((old rows)[bit][k], row)
  }

  for start in 0..8 {
    invariant every low in 0..start {
      has_bytes_transposed(every_eighth(rows, low), every_eighth(old rows, low))
    }

    spec before = rows
    var group = [no_lanes; 8]
    for i in 0..8 { group[i] = rows[start + 8 * i] }
    prove group == every_eighth(old rows, start)
    transpose_bytes(edit group)
    for i in 0..8 { rows[start + 8 * i] = group[i] }
    prove every_eighth(rows, start) == group
    prove every low in 0..start { every_eighth(rows, low) == every_eighth(before, low) }
  }

  spec middle = rows
  for start in 0..8 {
    invariant every row in 8 * start..64 { rows[row] == middle[row] }
    invariant every high in 0..start {
      has_bits_transposed(eight_from(rows, high), eight_from(middle, high))
    }

    var group = [no_lanes; 8]
    for i in 0..8 { group[i] = rows[8 * start + i] }
    transpose_within_bytes(edit group)
    for i in 0..8 { rows[8 * start + i] = group[i] }
    prove eight_from(rows, start) == group
  }

  prove every row in 0..64, k in 0..word_count, bit in 0..64 {
    has_bit(rows[row][k], bit) == has_bit((old rows)[bit][k], row)
  } by {
    two_rounds_transpose(old rows, middle, rows, k, row / 8, row % 8, bit / 8, bit % 8)
  }
}

inline fn transpose_bytes(edit rows: [Lanes; 8]) {
  claim has_bytes_transposed(rows, old rows)

  swap_corners(edit rows, 4, 32, 0x0000_0000_ffff_ffff)
  spec once = rows
  swap_corners(edit rows, 2, 16, 0x0000_ffff_0000_ffff)
  spec twice = rows
  swap_corners(edit rows, 1, 8, 0x00ff_00ff_00ff_00ff)
  proof swaps_transpose_bytes(old rows, once, twice, rows)
}

inline fn transpose_within_bytes(edit rows: [Lanes; 8]) {
  claim has_bits_transposed(rows, old rows)

  swap_corners(edit rows, 4, 4, 0x0f0f_0f0f_0f0f_0f0f)
  spec once = rows
  swap_corners(edit rows, 2, 2, 0x3333_3333_3333_3333)
  spec twice = rows
  swap_corners(edit rows, 1, 1, 0x5555_5555_5555_5555)
  proof swaps_transpose_bits(old rows, once, twice, rows)
}

// In each two rows that are `distance` apart, this swaps the first's high bits with the second's
// low ones.
inline fn swap_corners(edit rows: [Lanes; 8], distance: Int, shift: Int, low: u64) {
  proved require distance is 1 | 2 | 4, is_mask(shift, low)
  claim are_swapped(rows, old rows, distance, shift)

  for pair in 0..4 {
    invariant every row in 0..8 {
      if row / (2 * distance) * distance + row % distance < pair {
        is_swapped(rows, old rows, row, distance, shift)
      } else {
        rows[row] == (old rows)[row]
      }
    } by {
      cases distance, pair, row
    }

    upper = pair / distance * distance * 2 + pair % distance
    (rows[upper], rows[upper + distance]) = swapped(rows[upper], rows[upper + distance], shift, low)
  }
}

inline fn swapped(a: Lanes, b: Lanes, shift: Int, low: u64) -> (Lanes, Lanes) {
  proved require is_mask(shift, low)
  claim is_upper(result.0, a, b, shift) and is_lower(result.1, a, b, shift)

  upper = lanewise(k => (a[k] & low) | ((b[k] <<% shift) & ~low))
  lower = lanewise(k => ((a[k] >> shift) & low) | (b[k] & ~low))
  prove every k in 0..word_count, bit in 0..64 {
    is_set(upper[k], bit)
        == (if bit & shift == 0 { is_set(a[k], bit) } else { is_set(b[k], bit - shift) })
      and is_set(lower[k], bit)
        == if bit & shift == 0 { is_set(a[k], bit + shift) } else { is_set(b[k], bit) }
  } by {
    swapping_words(a[k], b[k], shift, low, bit)
  }

  (upper, lower)
}
