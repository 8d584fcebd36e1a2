// The digits of ../layout.stet, worked out on bit masks.
import masks
import ../layout { binomials, center, pair_count }
import ../number { Digit, Number }
import ../puzzle { cell_count }
import ./lanes { lane_count }
import ./sheets { Cells, Sheet, clue_flag }

const all_pairs: u64 = (1 << pair_count) - 1

// Returns the layout's digits joined into two, of which the first is the less significant.
pub simd fn digits_of(sheet: Sheet) -> (Digit, Digit) {
  // Bit n of each is for a cell of pair n.
  near = masks.bitmask_x64(k => sheet[k] >= clue_flag) & all_pairs
  far = masks.bitmask_x64(k => sheet[cell_count - 64 + k] >= clue_flag).reverse_bits() & all_pairs
  has_one = near ^ far

  var singles = 0, single_rank = 0, sides = u64(0), left = has_one
  while left != 0 {
    pair = left.trailing_zeros()
    sides |= ((near >> pair) & 1) << singles
    singles += 1
    single_rank += binomials[pair][singles]
    left &= left - 1
  }

  var doubles = 0, double_rank = 0
  left = near & far
  while left != 0 {
    // These are numbered among the pairs that don't have one clue.
    item = left.trailing_zeros() - (has_one & (left ^ (left - 1))).count_ones()
    doubles += 1
    double_rank += binomials[item][doubles]
    left &= left - 1
  }

  rest = pair_count - singles
  upper = double_rank + binomials[rest][doubles] * Int(sheet[center] >= clue_flag)
  (
    Digit {
      value: singles + (pair_count + 1) * single_rank,
      base: (pair_count + 1) * binomials[pair_count][singles],
    },
    Digit {
      value: Int(sides) + ((doubles + (rest + 1) * upper) << singles),
      base: ((rest + 1) * binomials[rest][doubles] * 2) << singles,
    },
  )
}

// Takes the layout's digits off each number, and marks the clues in its lane.
pub simd fn read(edit wholes: [Number], edit clues: Cells) {
  require wholes.size <= lane_count

  var singles = Subsets.new()
  var doubles = Subsets.new()
  var sides = [u64(0); lane_count]
  var centers = [u64(0); lane_count]
  for lane, edit whole in wholes {
    single_count = whole.pop(pair_count + 1)
    singles.set(lane, single_count, whole.pop(binomials[pair_count][single_count]))

    rest = pair_count - single_count
    middle = whole.pop((rest + 1) << single_count)
    sides[lane] = u64(middle & ((1 << single_count) - 1))

    ways = binomials[rest][middle >> single_count]
    upper = whole.pop(2 * ways)
    centers[lane] = u64(Int(upper >= ways))
    doubles.set(lane, middle >> single_count, upper - ways * Int(upper >= ways))
  }

  has_one = singles.members(wholes.size)
  has_two = doubles.members(wholes.size)
  near = near_clues(has_one, has_two, sides, wholes.size)
  near_bits = lanes.slice(wholes.size, lane => near[lane] | (centers[lane] << center))
  single_bits = lanes.slice(wholes.size, lane => has_one[lane])
  for pair in 0..=center {
    clues[pair] = near_bits[pair]
    clues[cell_count - 1 - pair] = lanes.differing(near_bits[pair], single_bits[pair])
  }
}

type Masks = [u64; lane_count]

// Returns the pairs whose first cell is a clue. `sides` has a bit for each pair in `has_one`, and
// `has_two` for each of the others.
inline fn near_clues(has_one: Masks, has_two: Masks, sides: Masks, size: Int) -> Masks {
  var near = [u64(0); lane_count]
  for group in 0..size.ceil_div(group_size) {
    start = group * group_size
    var ones = [u64(0); group_size]
    var twos = [u64(0); group_size]
    var sides_left = [u64(0); group_size]
    var found = [u64(0); group_size]
    for k in 0..group_size {
      (ones[k], twos[k], sides_left[k]) = (has_one[start + k], has_two[start + k], sides[start + k])
    }

    lanes.each_bit(all_pairs, pair => {
      for k in 0..group_size {
        is_single = ones[k] & (u64(1) << pair) != 0
        found[k] |= ((if is_single { sides_left[k] } else { twos[k] }) & 1) << pair
        sides_left[k] = if is_single { sides_left[k] >> 1 } else { sides_left[k] }
        twos[k] = if is_single { twos[k] } else { twos[k] >> 1 }
      }
    })

    for k in 0..group_size { near[start + k] = found[k] }
  }

  near
}

// A subset of the pairs for each lane, as its number of members and its rank. The numbers are whole
// and below 2^43, so floats hold them exactly, and vectors multiply floats faster than integers.
type Subsets { counts: [F64; lane_count], ranks: [F64; lane_count], ways: [F64; lane_count] }

fn Subsets.new() -> Subsets {
  Subsets { counts: [0.0; lane_count], ranks: [0.0; lane_count], ways: [1.0; lane_count] }
}

inline fn Subsets.set(edit self, lane: Int, count: Int, rank: Int) {
  @counts[lane] = F64(count)
  @ranks[lane] = F64(rank)
  @ways[lane] = F64(binomials[pair_count - 1][count])
}

// Enough lanes that the processor has something to do while each waits for its last step.
const group_size = 32

// Adding this rounds a float to a whole number.
const two_to_the_52 = 4_503_599_627_370_496.0

// Takes the steps of `layout.read_subset`, but works out each binomial from the one before. A rank
// that's for fewer than 40 items is too small to have any of the others.
simd fn Subsets.members(self, size: Int) -> Masks {
  require 0 <= size <= lane_count

  var members = [u64(0); lane_count]
  for group in 0..size.ceil_div(group_size) {
    start = group * group_size
    var left = [0.0; group_size]
    var rank = [0.0; group_size]
    var ways = [0.0; group_size]
    var found = [u64(0); group_size]
    for k in 0..group_size {
      (left[k], rank[k], ways[k]) = (@counts[start + k], @ranks[start + k], @ways[start + k])
    }

    for item in reverse 0..pair_count {
      (items, inverse) = (F64(item), 1.0 / F64(max(item, 1)))
      for k in 0..group_size {
        is_member = rank[k] >= ways[k]
        rank[k] -= if is_member { ways[k] } else { 0.0 }
        factor = if is_member { left[k] } else { items - left[k] }
        ways[k] = (ways[k] * factor * inverse + two_to_the_52) - two_to_the_52
        left[k] -= if is_member { 1.0 } else { 0.0 }
        found[k] |= if is_member { u64(1) << item } else { 0 }
      }
    }

    for k in 0..group_size { members[start + k] = found[k] }
  }

  members
}
