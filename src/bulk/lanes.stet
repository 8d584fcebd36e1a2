// Bit slicing, which is how the modules in this folder work on 512 puzzles at once.
//
// Each puzzle has a lane. A `Lanes` holds one bit for every lane, such as whether its puzzle has a
// clue in some cell, so one vector instruction takes the same step in all of the puzzles.

pub const lane_count = 512
const word_count = lane_count / 64

pub type Lane = Int where 0 <= it < lane_count
pub type Lanes = [u64; word_count]

pub const no_lanes: Lanes = [0; word_count]
pub const all_lanes: Lanes = [u64.max_value(); word_count]

// A number from 0 to 15 in each lane. Item n has bit n of them all.
pub type Nibbles = [Lanes; 4]

pub inline fn lanewise(word_at: fn(Int) -> u64) -> Lanes {
  var words = no_lanes
  for k in 0..word_count { words[k] = word_at(k) }
  words
}

pub inline fn both(a: Lanes, b: Lanes) -> Lanes { lanewise(k => a[k] & b[k]) }
pub inline fn either(a: Lanes, b: Lanes) -> Lanes { lanewise(k => a[k] | b[k]) }
pub inline fn without(a: Lanes, b: Lanes) -> Lanes { lanewise(k => a[k] & ~b[k]) }
pub inline fn differing(a: Lanes, b: Lanes) -> Lanes { lanewise(k => a[k] ^ b[k]) }
pub inline fn others(a: Lanes) -> Lanes { lanewise(k => ~a[k]) }

pub inline fn any_of(a: Lanes, b: Lanes, c: Lanes) -> Lanes { lanewise(k => a[k] | b[k] | c[k]) }
pub inline fn odd_of(a: Lanes, b: Lanes, c: Lanes) -> Lanes { lanewise(k => a[k] ^ b[k] ^ c[k]) }

pub inline fn most_of(a: Lanes, b: Lanes, c: Lanes) -> Lanes {
  lanewise(k => (a[k] & b[k]) | (c[k] & (a[k] | b[k])))
}

// Returns `yes` in the selected lanes, and `no` in the rest.
pub inline fn select(selected: Lanes, yes: Lanes, no: Lanes) -> Lanes {
  lanewise(k => (selected[k] & yes[k]) | (~selected[k] & no[k]))
}

pub inline fn is_empty(set: Lanes) -> Bool {
  var bits = u64(0)
  for k in 0..word_count { bits |= set[k] }
  bits == 0
}

// Returns the lanes where the number is this one.
pub inline fn equal_to(numbers: Nibbles, number: Int) -> Lanes {
  var equal = all_lanes
  for bit in 0..4 {
    equal = if (number >> bit) & 1 == 1 {
      both(equal, numbers[bit])
    } else {
      without(equal, numbers[bit])
    }
  }

  equal
}

// Writes the number in the selected lanes, where there has to have been a 0.
pub inline fn write(edit numbers: Nibbles, selected: Lanes, number: Int) {
  for bit in 0..4 {
    if (number >> bit) & 1 == 1 { numbers[bit] = either(numbers[bit], selected) }
  }
}

// Adds 1 in the selected lanes, where 15 goes round to 0.
pub inline fn increment(edit numbers: Nibbles, selected: Lanes) {
  var carry = selected
  for bit in 0..4 {
    (numbers[bit], carry) = (differing(numbers[bit], carry), both(numbers[bit], carry))
  }
}

pub inline fn has(set: Lanes, lane: Lane) -> Bool { (set[lane >> 6] >> (lane & 63)) & 1 == 1 }

pub inline fn remove(edit set: Lanes, lane: Lane) { set[lane >> 6] &= ~(u64(1) << (lane & 63)) }
pub inline fn toggle(edit set: Lanes, lane: Lane) { set[lane >> 6] ^= u64(1) << (lane & 63) }

pub fn first(count: Int) -> Lanes {
  require 0 <= count <= lane_count

  var set = no_lanes
  for k in 0..count / 64 { set[k] = u64.max_value() }
  if count % 64 > 0 { set[count / 64] = (u64(1) << (count % 64)) - 1 }
  set
}

pub inline fn each_lane(set: Lanes, visit: fn(Lane)) {
  var nonempty = u64(0)
  for k, word in set { nonempty |= u64(Int(word != 0)) << k }
  each_bit(nonempty, k => each_bit(set[k], bit => visit(k * 64 + bit)))
}

pub inline fn each_bit(word: u64, visit: fn(Int)) {
  var left = word
  while left != 0 {
    visit(left.trailing_zeros())
    left &= left - 1
  }
}

// Takes a word from each of the first `count` lanes. Item n of the result has bit n of them all.
pub inline fn slice(count: Int, word_of: fn(Lane) -> u64) -> [Lanes; 64] {
  require 0 <= count <= lane_count

  var bits = [no_lanes; 64]
  for lane in 0..count { bits[lane & 63][lane >> 6] = word_of(lane) }
  transpose(edit bits)
  bits
}

// The reverse of `slice`. It uses up the bits.
pub inline fn unslice(edit bits: [Lanes; 64], count: Int, visit: fn(Lane, u64)) {
  require 0 <= count <= lane_count

  transpose(edit bits)
  for lane in 0..count { visit(lane, bits[lane & 63][lane >> 6]) }
}

// Transposes eight squares of 64 by 64 bits, which lie side by side. Eight rows at a time stay in
// registers for three rounds of swaps.
simd fn transpose(edit rows: [Lanes; 64]) {
  for start in 0..8 {
    var group = [no_lanes; 8]
    for i in 0..8 { group[i] = rows[start + 8 * i] }
    swap_corners(edit group, 4, 32, 0x0000_0000_ffff_ffff)
    swap_corners(edit group, 2, 16, 0x0000_ffff_0000_ffff)
    swap_corners(edit group, 1, 8, 0x00ff_00ff_00ff_00ff)
    for i in 0..8 { rows[start + 8 * i] = group[i] }
  }

  for start in 0..8 {
    var group = [no_lanes; 8]
    for i in 0..8 { group[i] = rows[8 * start + i] }
    swap_corners(edit group, 4, 4, 0x0f0f_0f0f_0f0f_0f0f)
    swap_corners(edit group, 2, 2, 0x3333_3333_3333_3333)
    swap_corners(edit group, 1, 1, 0x5555_5555_5555_5555)
    for i in 0..8 { rows[8 * start + i] = group[i] }
  }
}

// In each two rows that are `distance` apart, this swaps the first's high bits with the second's
// low ones.
inline fn swap_corners(edit rows: [Lanes; 8], distance: Int, shift: Int, low: u64) {
  for pair in 0..4 {
    upper = pair / distance * distance * 2 + pair % distance
    (a, b) = (rows[upper], rows[upper + distance])
    rows[upper] = lanewise(k => (a[k] & low) | ((b[k] <<% shift) & ~low))
    rows[upper + distance] = lanewise(k => ((a[k] >> shift) & low) | (b[k] & ~low))
  }
}
