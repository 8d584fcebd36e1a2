// The digits of ../layout.stet, worked out on bit masks.
import masks
import ../layout { binomials, center, pair_count }
import ../number { Digit, Number }
import ../puzzle { cell_count }
import ./lanes { lane_count }
import ./sheets { Cells, Sheet, clue_flag }

const all_pairs: u64 = (1 << pair_count) - 1

// Returns the layout's digits joined into two, of which the first is the less significant.
pub simd fn digits_of(sheet: Sheet) -> (Digit, Digit) {
  // Bit n of each is for a cell of pair n.
  near = masks.bitmask_x64(k => sheet[k] >= clue_flag) & all_pairs
  far = masks.bitmask_x64(k => sheet[cell_count - 64 + k] >= clue_flag).reverse_bits() & all_pairs
  has_one = near ^ far

  var singles = 0, single_rank = 0, sides = u64(0), left = has_one
  while left != 0 {
    pair = left.trailing_zeros()
    sides |= ((near >> pair) & 1) << singles
    singles += 1
    single_rank += binomials[pair][singles]
    left &= left - 1
  }

  var doubles = 0, double_rank = 0
  left = near & far
  while left != 0 {
    doubles += 1
    double_rank += binomials[
      left.trailing_zeros() - (has_one & (left ^ (left - 1))).count_ones()
    ][doubles]
    left &= left - 1
  }

  rest = pair_count - singles
  upper = double_rank + binomials[rest][doubles] * Int(sheet[center] >= clue_flag)
  (
    Digit {
      value: singles + (pair_count + 1) * single_rank,
      base: (pair_count + 1) * binomials[pair_count][singles],
    },
    Digit {
      value: Int(sides) + ((doubles + (rest + 1) * upper) << singles),
      base: ((rest + 1) * binomials[rest][doubles] * 2) << singles,
    },
  )
}

// Takes the layout's digits off each number, and marks the clues in its lane.
pub simd fn read(edit wholes: [Number], edit clues: Cells) {
  require wholes.size <= lane_count

  var singles = Subsets.new()
  var doubles = Subsets.new()
  var sides = [u64(0); lane_count]
  var centers = [u64(0); lane_count]
  for lane, edit whole in wholes {
    single_count = whole.pop(pair_count + 1)
    singles.add(lane, single_count, whole.pop(binomials[pair_count][single_count]))

    rest = pair_count - single_count
    middle = whole.pop((rest + 1) << single_count)
    sides[lane] = u64(middle & ((1 << single_count) - 1))

    ways = binomials[rest][middle >> single_count]
    upper = whole.pop(2 * ways)
    centers[lane] = u64(Int(upper >= ways))
    doubles.add(lane, middle >> single_count, upper - ways * Int(upper >= ways))
  }

  var has_one = [u64(0); lane_count], has_two = [u64(0); lane_count], near = [u64(0); lane_count]
  singles.find_members(edit has_one)
  doubles.find_members(edit has_two)
  for lane in 0..wholes.size {
    near[lane] = near_clues(has_one[lane], has_two[lane], sides[lane]) | (centers[lane] << center)
  }

  near_bits = lanes.slice(wholes.size, lane => near[lane])
  single_bits = lanes.slice(wholes.size, lane => has_one[lane])
  for pair in 0..=center {
    clues[pair] = near_bits[pair]
    clues[cell_count - 1 - pair] = lanes.differing(near_bits[pair], single_bits[pair])
  }
}

// Returns the pairs whose first cell is a clue. `sides` has a bit for each pair in `has_one`, and
// `has_two` for each of the others.
inline fn near_clues(has_one: u64, has_two: u64, sides: u64) -> u64 {
  var near = has_two, left = has_one, sides_left = sides
  while left != 0 {
    pair = left & ~(left - 1)

    // Move up the bits from this pair on, and put its side in the gap.
    near += (near & ~(pair - 1)) + pair * (sides_left & 1)
    sides_left >>= 1
    left ^= pair
  }

  near
}

// The subsets that some lanes have yet to work out from their ranks.
type Subsets {
  size: Size,
  owners: [u16; lane_count],
  counts: [u8; lane_count],
  ranks: [Int; lane_count],
}

fn Subsets.new() -> Subsets {
  Subsets { size: 0, owners: [0; lane_count], counts: [0; lane_count], ranks: [0; lane_count] }
}

// An empty subset is left out, since it has no members to find.
inline fn Subsets.add(edit self, lane: Int, count: Int, rank: Int) {
  @owners[@size] = u16(lane)
  @counts[@size] = u8(count)
  @ranks[@size] = rank
  @size += Int(count > 0)
}

// One subset's steps each wait for the one before, so this takes a step in every subset in turn. A
// rank that's for fewer than 40 items is too small to have any of the others.
inline fn Subsets.find_members(edit self, edit members: [u64; lane_count]) {
  var found = [u64(0); lane_count]
  for item in reverse 0..pair_count {
    ways = binomials[item]
    for i in 0..@size {
      skipped = ways[@counts[i]]
      is_member = Int(@ranks[i] >= skipped)
      @ranks[i] -= skipped * is_member
      @counts[i] -= u8(is_member)
      found[i] = 2 * found[i] + u64(is_member)
    }
  }

  for i in 0..@size { members[@owners[i]] = found[i] }
}
