// Turns the set of cells that are clues into digits, and back.
//
// Apart from the center, the cells form 40 pairs that face each other across it. The digits say:
//   1. which pairs have exactly one clue
//   2. which cell of each of those has it, as one bit a pair
//   3. which of the other pairs have two clues
//   4. whether the center is a clue
//
// Setters mostly place their clues symmetrically, and then the first two take about five bits.
// Going by pairs also keeps every base within one machine word, which ranking all 81 cells
// wouldn't.
import ./number { Digit, Number }
import ./puzzle { Grid, cell_count }

part proofs/layout

// Whether each cell is a clue.
pub type Layout = [Bool; cell_count]

pub const pair_count = 40
pub const center = 40
const last_cell = 80

// The most items that a subset is taken from, or that it has.
type Count = Int where 0 <= it <= pair_count

// The number that has the layout's digits, and then those of `above`.
pub spec fn value_with(layout: Layout, above: Int) -> Int {
  opaque

  singles = singles_of(layout)
  upper = subset_with(doubles_below(layout, pair_count), Int(layout[center]) + 2 * above)
  subset_with(singles, sides_below(layout, pair_count) + (1 << size_of(singles)) * upper)
}

// Whether each pair has exactly one clue.
pub spec fn singles_of(layout: Layout) -> [Bool] {
  opaque

  claim result.size == pair_count
  claim every pair in 0..pair_count { result[pair] == (layout[pair] != layout[last_cell - pair]) }

  range_list(0, pair_count).map(pair => layout[pair] != layout[last_cell - pair])
}

// A bit for each of the first pairs that has one clue, which is set if that's in its first cell.
pub spec fn sides_below(layout: Layout, count: Int) -> Int {
  require 0 <= count <= pair_count
  claim 0 <= result < 1 << size_of(singles_of(layout)[..count])

  if count == 0 { return 0 }
  is_set = singles_of(layout)[count - 1] and layout[count - 1]
  sides_below(layout, count - 1)
    + if is_set { 1 << size_of(singles_of(layout)[..count - 1]) } else { 0 }
}

// For each of the first pairs that doesn't have one clue, whether it has two.
pub spec fn doubles_below(layout: Layout, count: Int) -> [Bool] {
  require 0 <= count <= pair_count
  claim result.size == count - size_of(singles_of(layout)[..count])

  if count == 0 { return [] }
  earlier = doubles_below(layout, count - 1)
  if singles_of(layout)[count - 1] { earlier } else { earlier + [layout[count - 1]] }
}

// The number that has a subset's size and rank as digits, and then those of `above`.
pub spec fn subset_with(is_member: [Bool], above: Int) -> Int {
  count = size_of(is_member)
  count + (is_member.size + 1) * (rank_of(is_member, 0, 0) + ways(is_member.size, count) * above)
}

pub spec fn size_of(is_member: [Bool]) -> Int { is_member.count(is_in => is_in) }

// What these items add to a subset's rank, if they come after `items` others with `members` in it.
pub spec fn rank_of(is_member: [Bool], items: Int, members: Int) -> Int {
  claim result >= 0

  is_in = is_member.first() else return 0
  (if is_in { ways(items, members + 1) } else { 0 })
    + rank_of(is_member[1..], items + 1, members + Int(is_in))
}

pub spec fn ways(items: Int, members: Int) -> Int {
  opaque

  claim result >= 0

  if 0 <= items <= pair_count and 0 <= members <= pair_count {
    binomials[items][members]
  } else {
    0
  }
}

pub fn of(clues: Grid) -> Layout {
  claim every cell in 0..cell_count { result[cell] == (clues[cell] != 0) }

  var layout = [false; cell_count]
  for cell, clue in clues { layout[cell] = clue != 0 }
  layout
}

// Returns the solution with a blank in each cell that isn't a clue.
pub fn clues_from(layout: Layout, solution: Grid) -> Grid {
  claim every cell in 0..cell_count {
    result[cell] == if layout[cell] { solution[cell] } else { 0 }
  }

  var clues: Grid = [0; cell_count]
  for cell, digit in solution {
    clues[cell] = if layout[cell] { digit } else { 0 }
  }

  clues
}

pub fn write(layout: Layout, edit digits: List<Digit>) {
  proved require digits.is_empty()
  claim are_digits_of(digits, layout)

  var has_one = [false; pair_count], has_two = [false; pair_count], sides = 0, singles = 0
  for pair in 0..pair_count {
    invariant has_one[..pair] == singles_of(layout)[..pair]
    invariant singles == size_of(singles_of(layout)[..pair]) and sides == sides_below(layout, pair)
    invariant has_two[..pair - singles] == doubles_below(layout, pair)

    has_one[pair] = layout[pair] != layout[last_cell - pair]
    if has_one[pair] {
      sides += Int(layout[pair]) << singles
      singles += 1
    } else {
      has_two[pair - singles] = layout[pair]
    }
  }

  write_subset(has_one, edit digits)
  digits.push(Digit { value: sides, base: 1 << singles })
  write_subset(has_two[..pair_count - singles], edit digits)
  digits.push(Digit { value: Int(layout[center]), base: 2 })
}

// Every number begins with some layout, so this can't fail.
pub fn read(edit from: Number) -> Layout {
  claim old from.value() == value_with(result, from.value())

  var has_one = [false; pair_count], has_two = [false; pair_count]
  single_count = read_subset(edit from, edit has_one)
  sides = from.pop(1 << single_count)
  _ = read_subset(edit from, edit has_two[..pair_count - single_count])

  var layout = [false; cell_count], singles = 0
  for pair in 0..pair_count {
    invariant singles == size_of(has_one[..pair])

    proof sizes_add_up(has_one, pair)
    if has_one[pair] {
      layout[pair] = (sides >> singles) & 1 == 1
      layout[last_cell - pair] = not layout[pair]
      singles += 1
    } else {
      layout[pair] = has_two[pair - singles]
      layout[last_cell - pair] = layout[pair]
    }
  }

  layout[center] = from.pop(2) == 1
  proof is_made_of(layout, has_one, sides, has_two[..pair_count - single_count], from.value())
  layout
}

// Writes how many members there are, and then their rank among the subsets of that size, in the
// combinatorial number system.
fn write_subset(is_member: [Bool], edit digits: List<Digit>) {
  require is_member.size <= pair_count
  claim digits.size == old digits.size + 2 and digits[..old digits.size] == old digits
  claim is_subset_at(digits, old digits.size, is_member)

  var count = 0, rank = 0
  proof rank_fits(is_member, 0, 0, 0)
  for item, is_in in is_member {
    invariant count == size_of(is_member[..item])
    invariant rank + rank_of(is_member[item..], item, count) == rank_of(is_member, 0, 0)

    if is_in {
      count += 1
      rank += binomials[item][count]
    }
  }

  digits.push(Digit { value: count, base: is_member.size + 1 })
  digits.push(Digit { value: rank, base: binomials[is_member.size][count] })
}

// Marks the members, and returns how many there are.
fn read_subset(edit from: Number, edit is_member: [Bool]) -> Count {
  require is_member.size <= pair_count
  claim result == size_of(is_member)
  claim old from.value() == subset_with(is_member, from.value())

  count = from.pop(is_member.size + 1)
  proof pascals_rule(is_member.size, count)
  var rank = from.pop(binomials[is_member.size][count]), left = count
  spec whole_rank = rank
  for item in reverse 0..is_member.size {
    invariant 0 <= left <= item and 0 <= rank < ways(item, left)
    invariant left + size_of(is_member[item..]) == count
    invariant rank + rank_of(is_member[item..], item, left) == whole_rank

    proof pascals_rule(item, left)
    is_member[item] = left > 0 and rank >= binomials[item][left]
    if is_member[item] {
      rank -= binomials[item][left]
      left -= 1
    }
  }

  count
}

// `binomials[n][k]` is the number of ways to choose k items from n, which is 0 if k is larger.
pub const binomials = pascals_triangle()

fn pascals_triangle() -> [[Size; pair_count + 1]; pair_count + 1] {
  var rows: [[Size; pair_count + 1]; pair_count + 1] = [[0; pair_count + 1]; pair_count + 1]
  for n in 0..=pair_count {
    rows[n][0] = 1
    for k in 1..=n { rows[n][k] = rows[n - 1][k - 1] + rows[n - 1][k] }
  }

  rows
}
