// Why the rounds of swaps add up to a transposition.
part of lanes

spec fn is_swapped(
  after: [Lanes; 8],
  before: [Lanes; 8],
  row: Int,
  distance: Int,
  shift: Int,
) -> Bool {
  require 0 <= row < 8, distance is 1 | 2 | 4

  if row & distance == 0 {
    is_upper(after[row], before[row], before[row ^ distance], shift)
  } else {
    is_lower(after[row], before[row ^ distance], before[row], shift)
  }
}

spec fn are_swapped(after: [Lanes; 8], before: [Lanes; 8], distance: Int, shift: Int) -> Bool {
  opaque

  distance is 1 | 2 | 4 and every row in 0..8 { is_swapped(after, before, row, distance, shift) }
}

spec fn is_upper(upper: Lanes, a: Lanes, b: Lanes, shift: Int) -> Bool {
  opaque

  every k in 0..word_count, bit in 0..64 {
    is_set(upper[k], bit)
      == if bit & shift == 0 { is_set(a[k], bit) } else { is_set(b[k], bit - shift) }
  }
}

spec fn is_lower(lower: Lanes, a: Lanes, b: Lanes, shift: Int) -> Bool {
  opaque

  every k in 0..word_count, bit in 0..64 {
    is_set(lower[k], bit)
      == if bit & shift == 0 { is_set(a[k], bit + shift) } else { is_set(b[k], bit) }
  }
}

spec fn has_bytes_transposed(after: [Lanes; 8], before: [Lanes; 8]) -> Bool {
  opaque

  every row in 0..8, k in 0..word_count, byte in 0..8, bit in 0..8 {
    is_set(after[row][k], 8 * byte + bit) == is_set(before[byte][k], 8 * row + bit)
  }
}

spec fn has_bits_transposed(after: [Lanes; 8], before: [Lanes; 8]) -> Bool {
  opaque

  every row in 0..8, k in 0..word_count, byte in 0..8, bit in 0..8 {
    is_set(after[row][k], 8 * byte + bit) == is_set(before[bit][k], 8 * byte + row)
  }
}

// The row and the bit that a round of swaps moves here.
spec fn source_of(row: Int, bit: Int, distance: Int, shift: Int) -> (Int, Int) {
  opaque

  if (row & distance == 0) == (bit & shift == 0) { return (row, bit) }
  (row ^ distance, if bit & shift == 0 { bit + shift } else { bit - shift })
}

proof fn swap_moves(
  after: [Lanes; 8],
  before: [Lanes; 8],
  k: Int,
  row: Int,
  bit: Int,
  distance: Int,
  shift: Int,
) {
  spec source = source_of(row, bit, distance, shift)
  spec (from_row, from_bit) = (source.0, source.1)

  require are_swapped(after, before, distance, shift), shift is 1 | 2 | 4 | 8 | 16 | 32
  require 0 <= k < word_count, 0 <= row < 8, 0 <= bit < 64

  claim 0 <= from_row < 8
    and 0 <= from_bit < 64
    and is_set(after[row][k], bit) == is_set(before[from_row][k], from_bit)
}

// The source after three rounds, of which the last has this shift.
spec fn first_source_of(row: Int, bit: Int, shift: Int) -> (Int, Int) {
  third = source_of(row, bit, 1, shift)
  second = source_of(third.0, third.1, 2, 2 * shift)
  source_of(second.0, second.1, 4, 4 * shift)
}

proof fn three_swaps_move(
  before: [Lanes; 8],
  once: [Lanes; 8],
  twice: [Lanes; 8],
  after: [Lanes; 8],
  k: Int,
  row: Int,
  bit: Int,
  shift: Int,
) {
  spec source = first_source_of(row, bit, shift)
  spec (from_row, from_bit) = (source.0, source.1)

  require are_swapped(once, before, 4, 4 * shift),
    are_swapped(twice, once, 2, 2 * shift),
    are_swapped(after, twice, 1, shift)
  require shift is 1 | 8, 0 <= k < word_count, 0 <= row < 8, 0 <= bit < 64

  claim 0 <= from_row < 8 and is_set(after[row][k], bit) == is_set(before[from_row][k], from_bit)

  third = source_of(row, bit, 1, shift)
  swap_moves(twice, once, k, third.0, third.1, 2, 2 * shift)
}

proof fn sources_are_transposed(row: Int, byte: Int, bit: Int) {
  require 0 <= row < 8, 0 <= byte < 8, 0 <= bit < 8
  claim first_source_of(row, 8 * byte + bit, 8) == (byte, 8 * row + bit) by bits
  claim first_source_of(row, 8 * byte + bit, 1) == (bit, 8 * byte + row) by bits
}

proof fn swaps_transpose_bytes(
  before: [Lanes; 8],
  once: [Lanes; 8],
  twice: [Lanes; 8],
  after: [Lanes; 8],
) {
  require are_swapped(once, before, 4, 32),
    are_swapped(twice, once, 2, 16),
    are_swapped(after, twice, 1, 8)
  claim has_bytes_transposed(after, before)

  prove every row in 0..8, k in 0..word_count, byte in 0..8, bit in 0..8 {
    is_set(after[row][k], 8 * byte + bit) == is_set(before[byte][k], 8 * row + bit)
  } by {
    three_swaps_move(before, once, twice, after, k, row, 8 * byte + bit, 8)
    sources_are_transposed(row, byte, bit)
  }
}

proof fn swaps_transpose_bits(
  before: [Lanes; 8],
  once: [Lanes; 8],
  twice: [Lanes; 8],
  after: [Lanes; 8],
) {
  require are_swapped(once, before, 4, 4),
    are_swapped(twice, once, 2, 2),
    are_swapped(after, twice, 1, 1)
  claim has_bits_transposed(after, before)

  prove every row in 0..8, k in 0..word_count, byte in 0..8, bit in 0..8 {
    is_set(after[row][k], 8 * byte + bit) == is_set(before[bit][k], 8 * byte + row)
  } by {
    three_swaps_move(before, once, twice, after, k, row, 8 * byte + bit, 1)
    sources_are_transposed(row, byte, bit)
  }
}

spec fn every_eighth(rows: [Lanes; 64], low: Int) -> [Lanes; 8] {
  require 0 <= low < 8
  claim every high in 0..8 { result[high] == rows[low + 8 * high] }

  [
    rows[low],
    rows[low + 8],
    rows[low + 16],
    rows[low + 24],
    rows[low + 32],
    rows[low + 40],
    rows[low + 48],
    rows[low + 56],
  ]
}

spec fn eight_from(rows: [Lanes; 64], high: Int) -> [Lanes; 8] {
  require 0 <= high < 8
  claim every low in 0..8 { result[low] == rows[8 * high + low] }

  at = 8 * high
  [
    rows[at],
    rows[at + 1],
    rows[at + 2],
    rows[at + 3],
    rows[at + 4],
    rows[at + 5],
    rows[at + 6],
    rows[at + 7],
  ]
}

proof fn two_rounds_transpose(
  before: [Lanes; 64],
  middle: [Lanes; 64],
  after: [Lanes; 64],
  k: Int,
  high: Int,
  low: Int,
  byte: Int,
  bit: Int,
) {
  require 0 <= k < word_count, 0 <= high < 8, 0 <= low < 8, 0 <= byte < 8, 0 <= bit < 8
  require has_bytes_transposed(every_eighth(middle, bit), every_eighth(before, bit))
  require has_bits_transposed(eight_from(after, high), eight_from(middle, high))
  claim has_bit(after[8 * high + low][k], 8 * byte + bit)
    == has_bit(before[8 * byte + bit][k], 8 * high + low)

  prove is_set(eight_from(after, high)[low][k], 8 * byte + bit)
    == is_set(eight_from(middle, high)[bit][k], 8 * byte + low)
  prove is_set(every_eighth(middle, bit)[high][k], 8 * byte + low)
    == is_set(every_eighth(before, bit)[byte][k], 8 * high + low)
}

// This hides the bits of a word from proofs that only move them about.
spec fn is_set(word: u64, bit: Int) -> Bool {
  opaque

  has_bit(word, bit)
}

// Whether `low` has runs of `shift` bits, which are set and clear by turns.
spec fn is_mask(shift: Int, low: u64) -> Bool {
  shift is 1 | 2 | 4 | 8 | 16 | 32 and low == u64.max_value() / ((1 << shift) + 1)
}

proof fn swapping_words(a: u64, b: u64, shift: Int, low: u64, bit: Int) {
  require is_mask(shift, low), 0 <= bit < 64
  claim is_set((a & low) | ((b <<% shift) & ~low), bit)
      == if bit & shift == 0 { is_set(a, bit) } else { is_set(b, bit - shift) } by {
    cases shift
  }

  claim is_set(((a >> shift) & low) | (b & ~low), bit)
    == if bit & shift == 0 { is_set(a, bit + shift) } else { is_set(b, bit) }
}

proof fn lowest_bit_goes(left: u64, count: Int) {
  spec at = left.trailing_zeros()

  require 0 <= count < 63, at < count, left == (2 << count) - (1 << at)

  claim (left & (left - 1)).trailing_zeros() == at + 1
    and left & (left - 1) == (2 << count) - (1 << (at + 1))
}
