// Turns the set of cells that are clues into digits, and back.
//
// Apart from the center, the cells form 40 pairs that face each other across it. The digits say:
//   1. which pairs have exactly one clue
//   2. which cell of each of those has it, as one bit a pair
//   3. which of the other pairs have two clues
//   4. whether the center is a clue
//
// Setters mostly place their clues symmetrically, and then the first two take about five bits.
// Going by pairs also keeps every base within one machine word, which ranking all 81 cells
// wouldn't.
import ./number { Digit, Number }
import ./puzzle { Grid, cell_count }

// Whether each cell is a clue.
pub type Layout = [Bool; cell_count]

pub const pair_count = 40
pub const center = 40
const last_cell = 80

// The most items that a subset is taken from, or that it has.
type Count = Int where 0 <= it <= pair_count

pub fn of(clues: Grid) -> Layout {
  var layout = [false; cell_count]
  for cell, clue in clues { layout[cell] = clue != 0 }
  layout
}

// Returns the solution with a blank in each cell that isn't a clue.
pub fn clues_from(layout: Layout, solution: Grid) -> Grid {
  var clues: Grid = [0; cell_count]
  for cell, digit in solution {
    clues[cell] = if layout[cell] { digit } else { 0 }
  }

  clues
}

pub fn write(layout: Layout, edit digits: List<Digit>) {
  var has_one = [false; pair_count], has_two = [false; pair_count], sides = 0, singles = 0
  for pair in 0..pair_count {
    has_one[pair] = layout[pair] != layout[last_cell - pair]
    if has_one[pair] {
      sides |= Int(layout[pair]) << singles
      singles += 1
    } else {
      has_two[pair - singles] = layout[pair]
    }
  }

  write_subset(has_one, edit digits)
  digits.push(Digit { value: sides, base: 1 << singles })
  write_subset(has_two[..pair_count - singles], edit digits)
  digits.push(Digit { value: Int(layout[center]), base: 2 })
}

// Every number begins with some layout, so this can't fail.
pub fn read(edit from: Number) -> Layout {
  var has_one = [false; pair_count], has_two = [false; pair_count]
  single_count = read_subset(edit from, edit has_one)
  sides = from.pop(1 << single_count)
  _ = read_subset(edit from, edit has_two[..pair_count - single_count])

  var layout = [false; cell_count], singles = 0
  for pair in 0..pair_count {
    if has_one[pair] {
      layout[pair] = (sides >> singles) & 1 == 1
      layout[last_cell - pair] = not layout[pair]
      singles += 1
    } else {
      layout[pair] = has_two[pair - singles]
      layout[last_cell - pair] = layout[pair]
    }
  }

  layout[center] = from.pop(2) == 1
  layout
}

// Writes how many members there are, and then their rank among the subsets of that size, in the
// combinatorial number system.
fn write_subset(is_member: [Bool], edit digits: List<Digit>) {
  require is_member.size <= pair_count

  var count = 0, rank = 0
  for item, is_in in is_member {
    if is_in {
      count += 1
      rank += binomials[item][count]
    }
  }

  digits.push(Digit { value: count, base: is_member.size + 1 })
  digits.push(Digit { value: rank, base: binomials[is_member.size][count] })
}

// Marks the members, and returns how many there are.
fn read_subset(edit from: Number, edit is_member: [Bool]) -> Count {
  require is_member.size <= pair_count

  count = from.pop(is_member.size + 1)
  var rank = from.pop(binomials[is_member.size][count]), left = count
  for item in reverse 0..is_member.size {
    is_member[item] = left > 0 and rank >= binomials[item][left]
    if is_member[item] {
      rank -= binomials[item][left]
      left -= 1
    }
  }

  count
}

// `binomials[n][k]` is the number of ways to choose k items from n, which is 0 if k is larger.
pub const binomials = pascals_triangle()

fn pascals_triangle() -> [[Size; pair_count + 1]; pair_count + 1] {
  var rows: [[Size; pair_count + 1]; pair_count + 1] = [[0; pair_count + 1]; pair_count + 1]
  for n in 0..=pair_count {
    rows[n][0] = 1
    for k in 1..=n { rows[n][k] = rows[n - 1][k - 1] + rows[n - 1][k] }
  }

  rows
}
