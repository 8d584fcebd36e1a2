// The digits of ../layout.stet, worked out on bit masks.
import masks
import ../layout {
  Layout, binomials, center, doubles_below, pair_count, rank_of, sides_below, singles_of, size_of,
  ways,
}
import ../number { Digit, Number }
import ../puzzle { cell_count }
import ./lanes { Lane, holds, lane_count }
import ./sheets { Cells, Sheet, clue_flag, layout_in, layout_of }

part proofs/layouts

const all_pairs: u64 = (1 << pair_count) - 1

// Whether the two digits come to the same as the layout's, in any number.
pub spec fn are_joined(first: Digit, second: Digit, is_clue: Layout) -> Bool {
  opaque

  every above: Number {
    layout.value_with(is_clue, above.value())
      == (above.value() * second.base + second.value) * first.base + first.value
  }
}

// Returns the layout's digits joined into two, of which the first is the less significant.
pub simd fn digits_of(sheet: Sheet) -> (Digit, Digit) {
  claim never panics
  claim terminates
  claim are_joined(result.0, result.1, layout_of(sheet))

  // Bit n of each is for a cell of pair n.
  near = all_pairs_of(masks.bitmask_x64(k => sheet[k] >= clue_flag))
  far = all_pairs_of(reversed(masks.bitmask_x64(k => sheet[cell_count - 64 + k] >= clue_flag)))
  spec is_clue = layout_of(sheet)
  prove every pair in 0..64 { has_bit(near, pair) == (pair < pair_count and is_clue[pair]) }
  prove every pair in 0..64 {
    has_bit(far, pair) == (pair < pair_count and is_clue[cell_count - 1 - pair])
  }

  (singles, sides) = rank_singles(near ^ far, near, proof_only(is_clue))
  doubles = rank_doubles(near ^ far, near & far, proof_only(is_clue))
  joined(singles, sides, doubles, sheet[center] >= clue_flag, proof_only(is_clue))
}

inline fn all_pairs_of(cells: u64) -> u64 {
  claim every bit in 0..64 {
    has_bit(result, bit) == (bit < pair_count and has_bit(cells, bit))
  } by bits

  cells & all_pairs
}

inline fn reversed(cells: u64) -> u64 {
  claim every bit in 0..64 { has_bit(result, bit) == has_bit(cells, 63 - bit) } by bits

  cells.reverse_bits()
}

// Returns the pairs that have one clue, and their sides.
inline fn rank_singles(has_one: u64, near: u64, is_clue: ProofOnly<Layout>) -> (Ranked, Int) {
  proved require has_singles(has_one, is_clue),
    every pair in 0..pair_count { has_bit(near, pair) == is_clue[pair] }
  claim are_singles(result.0.count, result.0.rank, result.1, is_clue, pair_count)

  var count = 0, rank = 0, sides = 0, left = has_one
  proof singles_start(has_one, is_clue)
  while left != 0 {
    decreases pair_count - lowest(left)

    pair = left.trailing_zeros()
    proof singles_go_on(count, rank, sides, left, has_one, is_clue)
    sides += Int((near >> pair) & 1) << count
    count += 1
    rank += binomials[pair][count]
    left &= left - 1
  }

  (Ranked { count, rank }, sides)
}

// The pairs with two clues are numbered among those that don't have one.
inline fn rank_doubles(has_one: u64, has_two: u64, is_clue: ProofOnly<Layout>) -> Ranked {
  proved require has_singles(has_one, is_clue), has_doubles(has_two, is_clue)
  claim are_doubles(result.count, result.rank, is_clue, pair_count)

  var count = 0, rank = 0, left = has_two
  proof doubles_start(has_two, is_clue)
  while left != 0 {
    decreases pair_count - lowest(left)

    proof doubles_go_on(count, rank, left, has_one, has_two, is_clue)
    item = left.trailing_zeros() - (has_one & (left ^ (left - 1))).count_ones()
    count += 1
    rank += binomials[item][count]
    left &= left - 1
  }

  Ranked { count, rank }
}

inline fn joined(
  singles: Ranked,
  sides: Int,
  doubles: Ranked,
  is_center: Bool,
  is_clue: ProofOnly<Layout>,
) -> (Digit, Digit) {
  proved require are_singles(singles.count, singles.rank, sides, is_clue, pair_count)
  proved require are_doubles(doubles.count, doubles.rank, is_clue, pair_count),
    is_center == is_clue[center]
  claim are_joined(result.0, result.1, is_clue)

  proof parts_fit(singles, sides, doubles, is_clue)
  rest = pair_count - singles.count
  double_ways = binomials[rest][doubles.count]
  upper = Digit {
    value: doubles.rank + if is_center { double_ways } else { 0 },
    base: 2 * double_ways,
  }

  proof second_digit_fits(singles.count, doubles.count)
  middle = join(Digit { value: doubles.count, base: rest + 1 }, upper)
  second = join(Digit { value: sides, base: 1 << singles.count }, middle)
  first = join(
    Digit { value: singles.count, base: pair_count + 1 },
    Digit { value: singles.rank, base: binomials[pair_count][singles.count] },
  )
  proof parts_join(singles, sides, doubles, upper, middle, first, second, is_clue)
  (first, second)
}

inline fn join(low: Digit, high: Digit) -> Digit {
  proved require low.base * high.base < 1 << 62
  claim result.value == low.value + low.base * high.value and result.base == low.base * high.base

  Digit { value: low.value + low.base * high.value, base: low.base * high.base }
}

// Takes the layout's digits off each number, and marks the clues in its lane.
pub simd fn read(edit wholes: [Number], edit clues: Cells) {
  require wholes.size <= lane_count
  claim every lane in 0..wholes.size {
    (old wholes)[lane].value() == layout.value_with(layout_in(clues, lane), wholes[lane].value())
  }

  var singles = Subsets.new()
  var doubles = Subsets.new()
  var sides = [u64(0); lane_count]
  var centers = [u64(0); lane_count]
  for lane, edit whole in wholes {
    invariant every done in 0..lane {
      are_digits(
        (old wholes)[done].value(),
        singles.wanted[done],
        sides[done],
        doubles.wanted[done],
        centers[done],
        wholes[done].value(),
      )
    }

    (single, side_bits, double, center_bit) = pop_digits(edit whole)
    singles.set(lane, single)
    doubles.set(lane, double)
    (sides[lane], centers[lane]) = (side_bits, center_bit)
  }

  has_one = singles.members(wholes.size)
  has_two = doubles.members(wholes.size)
  near = near_clues(has_one, has_two, sides, wholes.size)
  near_bits = lanes.slice(wholes.size, lane => near[lane] | (centers[lane] <<% center))
  single_bits = lanes.slice(wholes.size, lane => has_one[lane])
  for pair in 0..center + 1 {
    invariant every done in 0..pair, lane in 0..wholes.size {
      holds(clues[cell_count - 1 - done], lane)
        == (holds(near_bits[done], lane) != holds(single_bits[done], lane))
    }

    invariant every done in 0..min(pair, center) { clues[done] == near_bits[done] }

    clues[pair] = near_bits[pair]
    clues[cell_count - 1 - pair] = lanes.differing(near_bits[pair], single_bits[pair])
  }

  prove every lane in 0..wholes.size {
    (old wholes)[lane].value() == layout.value_with(layout_in(clues, lane), wholes[lane].value())
  } by {
    masks_make_layout(
      layout_in(clues, lane),
      singles.wanted[lane],
      sides[lane],
      doubles.wanted[lane],
      centers[lane],
      near[lane],
      (old wholes)[lane].value(),
      wholes[lane].value(),
    )
  }
}

// A subset of the pairs, as its number of members and its rank.
data Ranked { count: Int, rank: Int }

// Returns the pairs with one clue, their sides, the pairs with two, and 1 if the center is a clue.
inline fn pop_digits(edit whole: Number) -> (Ranked, u64, Ranked, u64) {
  claim are_digits(old whole.value(), result.0, result.1, result.2, result.3, whole.value())
  claim result.0.fits(pair_count) and result.2.fits(pair_count)

  singles = whole.pop(pair_count + 1)
  proof layout.pascals_rule(pair_count, singles)
  single_rank = whole.pop(binomials[pair_count][singles])

  rest = pair_count - singles
  spec had = whole.value()
  middle = whole.pop((rest + 1) << singles)
  (sides, doubles) = (middle & ((1 << singles) - 1), middle >> singles)
  proof middle_splits(middle, singles, had, whole.value())

  proof layout.pascals_rule(rest, doubles)
  proof ways_grow(rest, pair_count, doubles)
  double_ways = binomials[rest][doubles]
  upper = whole.pop(2 * double_ways)
  is_center = upper >= double_ways
  (
    Ranked { count: singles, rank: single_rank },
    u64(sides),
    Ranked { count: doubles, rank: upper - double_ways * Int(is_center) },
    u64(Int(is_center)),
  )
}

type Masks = [u64; lane_count]

// Returns the pairs whose first cell is a clue. `sides` has a bit for each pair in `has_one`, and
// `has_two` for each of the others.
inline fn near_clues(has_one: Masks, has_two: Masks, sides: Masks, size: Int) -> Masks {
  require 0 <= size <= lane_count
  claim every lane in 0..size {
    is_merged(result[lane], has_one[lane], has_two[lane], sides[lane], pair_count)
  }

  var near = [u64(0); lane_count]
  for group in 0..size.ceil_div(group_size) {
    start = group * group_size
    var ones = [u64(0); group_size]
    var twos = [u64(0); group_size]
    var sides_left = [u64(0); group_size]
    var found = [u64(0); group_size]
    for k in 0..group_size {
      (ones[k], twos[k], sides_left[k]) = (has_one[start + k], has_two[start + k], sides[start + k])
    }

    lanes.each_below(pair_count, pair => {
      invariant every k in 0..group_size {
        is_merging(
          found[k],
          twos[k],
          sides_left[k],
          ones[k],
          has_two[start + k],
          sides[start + k],
          pair,
        )
      }

      for k in 0..group_size {
        invariant every i in 0..group_size {
          is_merging(
            found[i],
            twos[i],
            sides_left[i],
            ones[i],
            has_two[start + i],
            sides[start + i],
            pair + Int(i < k),
          )
        }

        proof merging_goes_on(
          found[k],
          twos[k],
          sides_left[k],
          ones[k],
          has_two[start + k],
          sides[start + k],
          pair,
        )
        is_single = ones[k] & (u64(1) << pair) != 0
        found[k] |= ((if is_single { sides_left[k] } else { twos[k] }) & 1) << pair
        sides_left[k] = if is_single { sides_left[k] >> 1 } else { sides_left[k] }
        twos[k] = if is_single { twos[k] } else { twos[k] >> 1 }
      }
    })

    for k in 0..group_size {
      invariant every lane in 0..start + k {
        is_merged(near[lane], has_one[lane], has_two[lane], sides[lane], pair_count)
      }

      proof unfold is_merging(
        found[k],
        twos[k],
        sides_left[k],
        ones[k],
        has_two[start + k],
        sides[start + k],
        pair_count,
      )
      near[start + k] = found[k]
    }
  }

  near
}

// A subset of the pairs for each lane. The numbers are whole and below 2^43, so floats hold them
// exactly, and vectors multiply floats faster than integers.
type Subsets {
  counts: [F64; lane_count],
  ranks: [F64; lane_count],
  ways: [F64; lane_count],
  wanted: ProofOnly<[Ranked; lane_count]>,
}
  claim every lane in 0..lane_count {
    is_walked(@counts[lane], @ranks[lane], @ways[lane], 0, @wanted[lane], pair_count)
  }

fn Subsets.new() -> Subsets {
  Subsets {
    counts: [0.0; lane_count],
    ranks: [0.0; lane_count],
    ways: [1.0; lane_count],
    wanted: proof_only([Ranked { count: 0, rank: 0 }; lane_count]),
  }
}

inline fn Subsets.set(edit self, lane: Lane, subset: Ranked) {
  proved require subset.fits(pair_count)
  claim every other in 0..lane_count {
    @wanted[other] == if other == lane { subset } else { (old @wanted)[other] }
  }

  @counts[lane] = F64(subset.count)
  @ranks[lane] = F64(subset.rank)
  @ways[lane] = F64(binomials[pair_count - 1][subset.count])
  @wanted = proof_only(with_subset(@wanted, lane, subset))
}

// Enough lanes that the processor has something to do while each waits for its last step.
const group_size = 32

// Adding this rounds a float to a whole number.
const two_to_the_52 = 4_503_599_627_370_496.0

// Takes the steps of `layout.read_subset`, but works out each binomial from the one before. A rank
// that's for fewer than 40 items is too small to have any of the others.
simd fn Subsets.members(self, size: Int) -> Masks {
  require 0 <= size <= lane_count
  claim every lane in 0..size { result[lane] == walked(@wanted[lane], 0).found }

  var members = [u64(0); lane_count]
  for group in 0..size.ceil_div(group_size) {
    start = group * group_size
    var left = [0.0; group_size]
    var rank = [0.0; group_size]
    var below = [0.0; group_size]
    var found = [u64(0); group_size]
    for k in 0..group_size {
      (left[k], rank[k], below[k]) = (@counts[start + k], @ranks[start + k], @ways[start + k])
    }

    for item in reverse 0..pair_count {
      invariant every k in 0..group_size {
        is_walked(left[k], rank[k], below[k], found[k], @wanted[start + k], item)
      }

      (items, inverse) = (F64(item), inverses.of[item])
      for k in 0..group_size {
        invariant every i in 0..group_size {
          is_walked(left[i], rank[i], below[i], found[i], @wanted[start + i], item + Int(i >= k))
        }

        proof walk_goes_on(left[k], rank[k], below[k], found[k], @wanted[start + k], item)
        is_member = rank[k] >= below[k]
        rank[k] -= if is_member { below[k] } else { 0.0 }
        below[k] = next_ways(below[k], left[k], is_member, items, inverse)
        left[k] -= if is_member { 1.0 } else { 0.0 }
        found[k] |= if is_member { u64(1) << item } else { 0 }
      }
    }

    for k in 0..group_size {
      invariant every lane in 0..start + k { members[lane] == walked(@wanted[lane], 0).found }

      proof unfold is_walked(left[k], rank[k], below[k], found[k], @wanted[start + k], 0)
      members[start + k] = found[k]
    }
  }

  members
}

// Given the ways to choose `left` of the items, returns the ways once the last has been decided.
inline fn next_ways(before: F64, left: F64, is_member: Bool, items: F64, inverse: F64) -> F64 {
  factor = if is_member { left } else { items - left }
  (before * factor * inverse + two_to_the_52) - two_to_the_52
}

// One over each number of items. The build tries them on all that `next_ways` is ever given, and
// would stop if one didn't round to the exact answer.
type Inverses { of: [F64; pair_count] }
  claim every item in 0..pair_count, left in 0..pair_count + 1 {
    gives_ways(item, left, false, @of[item]) and gives_ways(item, left, true, @of[item])
  }

const inverses = tried_inverses()

fn tried_inverses() -> Inverses {
  var of = [1.0; pair_count]
  for item in 1..pair_count { of[item] = 1.0 / F64(item) }
  for item in 0..pair_count {
    for left in 0..pair_count + 1 {
      if not (gives_ways(item, left, false, of[item]) and gives_ways(item, left, true, of[item])) {
        panic("an inverse isn't exact enough")
      }
    }
  }

  Inverses { of }
}

fn gives_ways(item: Int, left: Int, is_member: Bool, inverse: F64) -> Bool {
  if not (1 <= item < pair_count and Int(is_member) <= left <= item + Int(is_member)) {
    return true
  }

  found = next_ways(F64(binomials[item][left]), F64(left), is_member, F64(item), inverse)
  found.bits() == F64(binomials[item - 1][left - Int(is_member)]).bits()
}
