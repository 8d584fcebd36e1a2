// The digits of ../layout.stet, worked out on bit masks.
import masks
import ../layout { binomials, center, pair_count }
import ../number { Digit }
import ../puzzle { cell_count }
import ./sheets { Sheet, clue_flag }

const all_pairs: u64 = (1 << pair_count) - 1

// Returns the layout's digits joined into two, of which the first is the less significant.
pub simd fn digits_of(sheet: Sheet) -> (Digit, Digit) {
  // Bit n of each is for a cell of pair n.
  near = masks.bitmask_x64(k => sheet[k] >= clue_flag) & all_pairs
  far = masks.bitmask_x64(k => sheet[cell_count - 64 + k] >= clue_flag).reverse_bits() & all_pairs
  has_one = near ^ far

  var singles = 0, single_rank = 0, sides = u64(0), left = has_one
  while left != 0 {
    pair = left.trailing_zeros()
    sides |= ((near >> pair) & 1) << singles
    singles += 1
    single_rank += binomials[pair][singles]
    left &= left - 1
  }

  var doubles = 0, double_rank = 0
  left = near & far
  while left != 0 {
    doubles += 1
    double_rank += binomials[
      left.trailing_zeros() - (has_one & (left ^ (left - 1))).count_ones()
    ][doubles]
    left &= left - 1
  }

  rest = pair_count - singles
  upper = double_rank + binomials[rest][doubles] * Int(sheet[center] >= clue_flag)
  (
    Digit {
      value: singles + (pair_count + 1) * single_rank,
      base: (pair_count + 1) * binomials[pair_count][singles],
    },
    Digit {
      value: Int(sides) + ((doubles + (rest + 1) * upper) << singles),
      base: ((rest + 1) * binomials[rest][doubles] * 2) << singles,
    },
  )
}
