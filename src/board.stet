// The deduction engine for one puzzle at a time, which the plain encoder, decoder and maker of
// samples share. The bulk version has its own, in ./bulk/boards.stet, which stalls at the same
// places.
//
// It applies these rules until none removes a candidate:
// - A cell with one candidate takes it (a naked single).
// - A digit with one place in a row, a column or a box goes there (a hidden single).
// - Where a line crosses a box, a digit that one of them needs in the crossing is removed from the
//   rest of the other (locked candidates).
//
// The rules are part of the password format: with one more or one fewer, old passwords would read
// differently. The order in which they're applied isn't, since every order ends at the same place.
import ./bands
import ./deduction {
  Notes, Third, has_cell, has_place, in_column, in_row, is_alone, is_part, is_settled, is_stall,
  is_within, leaves_columns, leaves_rows, next, previous, rivals, shares_rows, with_digit,
}
import ./layout { Layout }
import ./puzzle { Cell, Grid, cell_count, is_solution }

part proofs/board

// A set of cells, as a vector with a lane for each band. The fourth lane is always empty.
pub type Cells = [u32; 4]

pub const no_cells: Cells = [0; 4]
const all_cells: Cells = [bands.full, bands.full, bands.full, 0]

pub type Digit = u8 where 1 <= it <= 9

// The digits that a cell can still take. The lowest bit stands for 1.
pub type Candidates { bits: u32 } where bits < 512

// For each digit, from 1, this has the cells where it can still go.
pub type Board { places: [Cells; 9] }

// A cell that deduction can't fill.
pub data Choice { cell: Cell, candidates: Candidates }

// Fills a grid from nothing. Each time that deduction stalls, it asks `choose` for a digit, and it
// asks about the cells in `first` before any others. Returns none if the answers lead to a dead
// end.
pub inline fn fill<E>(first: Cells, choose: fn(Choice) -> Digit fails E) -> Grid? fails E {
  var board = Board.new()
  while board.next_choice(first) is some(choice) {
    decreases board.weight()

    if not board.decide(choice.cell, choose(choice)) { return none }
  }

  board.grid()
}

// Whether the board has just the candidates that deduction leaves for these givens.
pub spec fn Board.is_at(self, given: Grid) -> Bool {
  opaque
  is_clean(@places) and is_stall(@places, given)
}

// This falls whenever a candidate is removed.
pub spec fn Board.weight(self) -> Int {
  claim result >= 0

  weight(@places)
}

pub spec fn Board.is_undecided(self, cell: Cell) -> Bool { count_at(@places, cell) >= 2 }

// Whether each of the grid's digits is still a candidate.
pub spec fn Board.allows(self, grid: Grid) -> Bool {
  every cell: Cell { grid[cell] != 0 and @has_entry(cell, grid[cell]) }
}

pub fn Board.new() -> Board {
  claim result.is_at(deduction.no_givens)

  proof empty_grid_is_a_stall()
  Board { places: [all_cells; 9] }
}

// Gives a cell its digit, and deduces what follows. Returns false if it finds that there's no
// solution.
pub inline fn Board.decide(edit self, cell: Cell, digit: Digit) -> Bool {
  claim if (old self).is_undecided(cell) { @weight() < (old self).weight() }
  claim every grid: Grid {
    if @allows(grid) { (old self).allows(grid) and grid[cell] == digit }
  }

  claim every given: Grid, solution: Grid {
    if (old self).is_at(given)
        and given[cell] == 0
        and is_solution(solution, with_digit(given, cell, digit)) {
      result and @is_at(with_digit(given, cell, digit))
    }
  }

  @place(cell, digit)
  spec placed = @places
  is_possible = @deduce()
  proof deduction.within_by_cells(@places, placed)
  prove every given: Grid, solution: Grid {
    if (old self).is_at(given)
        and given[cell] == 0
        and is_solution(solution, with_digit(given, cell, digit)) {
      is_possible and @is_at(with_digit(given, cell, digit))
    }
  } by {
    deduction.placing_keeps_candidates(old @places, placed, given, cell, digit)
    deducing_ends_at_stall(placed, @places, is_possible, with_digit(given, cell, digit), solution)
  }

  is_possible
}

pub fn Board.candidates(self, cell: Cell) -> Candidates {
  claim every index in 0..9 {
    ((result.bits >> index) & 1 == 1) == has_cell(@places[index], cell)
  }

  claim result.size() == count_at(@places, cell)

  var bits = u32(0)
  for index, places in @places { bits |= ((places[cell / 27] >> (cell % 27)) & 1) << index }
  Candidates { bits }
}

pub fn Candidates.has(self, digit: Digit) -> Bool { (@bits >> (digit - 1)) & 1 == 1 }

pub fn Candidates.size(self) -> Int { @bits.count_ones() }

// Returns how many of the candidates are smaller than the digit.
pub fn Candidates.rank(self, digit: Digit) -> Int {
  (@bits & ((u32(1) << (digit - 1)) - 1)).count_ones()
}

// Returns the candidate that has this rank.
pub fn Candidates.at(self, rank: Int) -> Digit {
  require 0 <= rank < @size()
  claim @has(result) and @rank(result) == rank

  var left = @bits
  for removed in 0..rank {
    invariant left < 512 and left.count_ones() == @size() - removed
    invariant left == @bits >> left.trailing_zeros() << left.trailing_zeros()

    left &= left - 1
  }

  u8(left.trailing_zeros() + 1)
}

pub fn cells_of(is_member: [Bool; cell_count]) -> Cells {
  claim every cell: Cell { has_cell(result, cell) == is_member[cell] }

  var cells = no_cells
  for cell in 0..cell_count {
    invariant every other: Cell {
      has_cell(cells, other) == (other < cell and is_member[other])
    }

    cells[cell / 27] |= u32(Int(is_member[cell])) << (cell % 27)
  }

  cells
}

// Returns the cell to ask about next, or none if no cell has several candidates. Of the undecided
// cells in `first`, or else of them all, it's the earliest of those with the fewest candidates.
pub simd fn Board.next_choice(self, first: Cells) -> Choice? {
  claim if result is some(choice) {
    choice.candidates == @candidates(choice.cell) and choice.candidates.size() >= 2
  }

  claim if result is some(choice) {
    @is_undecided(choice.cell) and comes_first(@places, first, choice.cell)
  }

  claim if result is none and is_clean(@places) {
    every cell: Cell { not @is_undecided(cell) }
  }

  counts = count_candidates(@places)
  var best = no_cells
  for lane in 0..4 {
    best[lane] = counts[1][lane] | counts[2][lane] | counts[3][lane]
  }

  spec undecided = best
  prove every cell: Cell { has_cell(undecided, cell) == (tally(counts, cell) >= 2) }
  prove if is_clean(@places) { are_clean(undecided) }

  best = preferring(best, first)
  for bit in reverse 0..4 {
    invariant if is_clean(@places) { are_clean(best) and is_empty(best) == is_empty(undecided) }
    invariant are_lowest(best, undecided, first, counts, bit)

    var lower = no_cells
    for lane in 0..4 { lower[lane] = ~counts[bit][lane] }
    spec tied = best
    best = preferring(best, lower)
    proof one_more_bit(best, tied, lower, undecided, first, counts, bit)
  }

  cell = try earliest(best)
  Choice { cell, candidates: @candidates(cell) }
}

// Counts every cell's candidates at once. Item n of the result has bit n of each count.
inline fn count_candidates(places: [Cells; 9]) -> [Cells; 4] {
  claim every cell: Cell { tally(result, cell) == count_at(places, cell) }
  claim if is_clean(places) {
    every bit in 0..4 { are_clean(result[bit]) }
  }

  var counts = [no_cells; 4]
  for index in 0..9 {
    invariant every cell: Cell { tally(counts, cell) == count_at(places[..index], cell) }

    counts = incremented(counts, places[index])
  }

  counts
}

// Adds 1 to the count of each of the cells.
inline fn incremented(counts: [Cells; 4], cells: Cells) -> [Cells; 4] {
  claim every cell: Cell {
    tally(result, cell) == (tally(counts, cell) + Int(has_cell(cells, cell))) % 16
  } by bits

  claim if are_clean(cells) and every bit in 0..4 { are_clean(counts[bit]) } {
    every bit in 0..4 { are_clean(result[bit]) }
  }

  var sums = [no_cells; 4], carry = copy cells
  for bit in 0..4 {
    for lane in 0..4 {
      sums[bit][lane] = counts[bit][lane] ^ carry[lane]
      carry[lane] &= counts[bit][lane]
    }
  }

  sums
}

// Returns those of the cells that are preferred, or all of them if none is.
inline fn preferring(cells: Cells, preferred: Cells) -> Cells {
  claim are_preferred(result, cells, preferred)
  claim if are_clean(cells) { are_clean(result) and is_empty(result) == is_empty(cells) }

  var both = no_cells
  for lane in 0..4 { both[lane] = cells[lane] & preferred[lane] }
  if is_empty(both) { cells } else { both }
}

inline fn earliest(cells: Cells) -> Cell? {
  claim if result is some(cell) {
    has_cell(cells, cell) and every other in 0..cell { not has_cell(cells, other) }
  }

  claim if result is none and are_clean(cells) { is_empty(cells) }

  for band in 0..3 {
    bit = cells[band].trailing_zeros()
    if bit < 27 { return band * 27 + bit }
  }

  none
}

// Returns the digits of a board whose cells have one candidate each.
pub fn Board.grid(self) -> Grid {
  claim every cell: Cell { @has_entry(cell, result[cell]) }

  var grid: Grid = [0; cell_count]
  for cell in 0..cell_count {
    candidates = @candidates(cell)
    grid[cell] = if candidates.bits == 0 { 0 } else { u8(candidates.bits.trailing_zeros() + 1) }
  }

  grid
}

// Whether the digit is one of the cell's candidates, or is 0 and there are none.
pub spec fn Board.has_entry(self, cell: Cell, entry: puzzle.Entry) -> Bool {
  if entry == 0 {
    every index in 0..9 { not has_cell(@places[index], cell) }
  } else {
    has_cell(@places[entry - 1], cell)
  }
}

// Removes the cell's other candidates. What follows from that is left to `deduce`.
pub inline fn Board.place(edit self, cell: Cell, digit: Digit) {
  claim is_no_larger(@places, old @places)
  claim count_at(@places, cell) <= 1
  claim every index in 0..9, other: Cell {
    has_cell(@places[index], other)
      == (has_cell((old @places)[index], other) and (other != cell or index == digit - 1))
  }

  placed = only(cell)
  for index in 0..9 {
    invariant every later in index..9 { @places[later] == (old @places)[later] }
    invariant every done in 0..index, lane in 0..4 {
      @places[done][lane]
        == (old @places)[done][lane]
          & ~(placed[lane] & if done == digit - 1 { 0 } else { bands.full })
    }

    removed = if index == digit - 1 { u32(0) } else { bands.full }
    for lane in 0..4 { @places[index][lane] &= ~(placed[lane] & removed) }
  }

  proof placing_removes(old @places, @places, placed, cell, digit)
}

pub inline fn Board.exclude(edit self, cell: Cell, digit: Digit) {
  excluded = only(cell)
  for lane in 0..4 { @places[digit - 1][lane] &= ~excluded[lane] }
}

// Gives the cell all nine candidates again. It doesn't undo what was deduced from the cell.
pub inline fn Board.clear(edit self, cell: Cell) {
  cleared = only(cell)
  for index in 0..9 {
    for lane in 0..4 { @places[index][lane] |= cleared[lane] }
  }
}

// Whole vectors are written and read, since reading one just after writing a lane of it stalls.
inline fn only(cell: Cell) -> Cells {
  claim every other: Cell { has_cell(result, other) == (other == cell) }

  var cells = no_cells
  for lane in 0..4 {
    cells[lane] = if lane == cell / 27 { u32(1) << (cell % 27) } else { 0 }
  }

  cells
}

// Removes every candidate that the rules exclude. Returns false if it finds that there's no
// solution, and the board is then of no further use.
pub simd fn Board.deduce(edit self) -> Bool {
  claim weight(@places) <= weight(old @places)
  claim is_deduced(old @places, @places, result)

  loop {
    decreases weight(@places)
    invariant is_no_larger(@places, old @places) and is_within(@places, old @places)
    invariant every kept: Notes {
      if is_settled(kept) and is_within(kept, old @places) { is_within(kept, @places) }
    }

    before = @places
    if not sweep(edit @places) { return false }

    if not differ(@places, before) { return true }
  }
}

inline fn differ(a: [Cells; 9], b: [Cells; 9]) -> Bool {
  claim result == (a != b)

  var changed = no_cells
  for index in 0..9 {
    invariant (changed == no_cells) == every done in 0..index { a[done] == b[done] }

    for lane in 0..4 { changed[lane] |= a[index][lane] ^ b[index][lane] }
  }

  not is_empty(changed)
}

// Applies each rule once. Returns false if a cell has no candidate, or a digit has no place in a
// row.
//
// Only rows are searched for hidden singles. One in a column or a box is also a locked candidate,
// which clears the rest of its row.
inline fn sweep(edit places: [Cells; 9]) -> Bool {
  claim is_no_larger(places, old places) and is_within(places, old places)
  claim every kept: Notes {
    if is_settled(kept) and is_within(kept, old places) {
      result
        and is_within(kept, places)
        and if places == old places and is_clean(places) { is_settled(places) }
    }
  }

  (once, twice) = overlaps(places)
  var singles = [no_cells; 9], taken = no_cells, stuck = no_cells
  spec var takens = [no_cells; 10]
  for index in 0..9 {
    invariant takens[0] == no_cells and takens[index] == taken and is_no_larger(places, old places)
    invariant every later in index..9 { places[later] == (old places)[later] }
    invariant every done in 0..index {
      is_narrowed(places[done], (old places)[done], twice, takens[done])
    }

    invariant every done in 0..index {
      are_singles(singles[done], places[done])
        and is_union(takens[done + 1], takens[done], singles[done])
    }

    invariant if every done in 0..index, band in 0..3 {
      is_covered(once[band], places[done][band])
    } {
      is_empty(stuck)
    }

    places[index] = narrowed(places[index], undecided: twice, taken: taken)
    for lane in 0..4 {
      singles[index][lane] = bands.alone_in_row(places[index][lane])
      taken[lane] |= singles[index][lane]
      stuck[lane] |= all_cells[lane] & ~(once[lane] & bands.rows_with(places[index][lane]))
    }

    prove are_singles(singles[index], places[index])
      and is_union(taken, takens[index], singles[index])
    spec takens[index + 1] = taken
  }

  spec middle = places
  for index in 0..9 {
    invariant is_no_larger(places, old places)
    invariant every later in index..9 { places[later] == middle[later] }
    invariant every done in 0..index {
      is_yielded(places[done], middle[done], singles[done], taken)
    }

    for lane in 0..4 { places[index][lane] &= singles[index][lane] | ~taken[lane] }
    prove is_yielded(places[index], middle[index], singles[index], taken)
  }

  spec run = Sweep {
    before: old places,
    once,
    twice,
    takens,
    middle,
    alone: singles,
    after: places,
  }

  prove run.is_right()
  proof sweep_only_removes(run)
  prove every kept: Notes {
    if is_settled(kept) and is_within(kept, old places) {
      is_empty(stuck)
        and is_within(kept, places)
        and if places == old places and is_clean(places) { is_settled(places) }
    }
  } by {
    sweep_keeps(run, kept)
    if places == old places and is_clean(places) { idle_sweep_is_settled(run, kept) }
  }

  is_empty(stuck)
}

// Returns the cells that have a candidate, and those that have several.
inline fn overlaps(places: [Cells; 9]) -> (Cells, Cells) {
  claim are_overlaps(places, result.0, result.1)

  var once = no_cells, twice = no_cells
  for index in 0..9 {
    for lane in 0..4 {
      twice[lane] |= once[lane] & places[index][lane]
      once[lane] |= places[index][lane]
    }
  }

  prove every digit in 0..9, band in 0..3 {
    once[band] == places[digit][band] | rivals(places, digit, band)
      and places[digit][band] & twice[band] == places[digit][band] & rivals(places, digit, band)
  } by {
    cases digit, band
    unfold rivals(places, digit, band)
  }

  (once, twice)
}

// Returns what's left of one digit's places, after naked singles and locked candidates. `undecided`
// has the cells with several candidates, and `taken` has those that other digits need.
inline fn narrowed(places: Cells, undecided: Cells, taken: Cells) -> Cells {
  claim every lane in 0..4 { result[lane] <= places[lane] }
  claim is_narrowed(result, places, undecided, taken)

  var left = no_cells, columns = no_cells
  for lane in 0..4 {
    left[lane] = narrowed_rows(places[lane], undecided[lane], taken[lane])
    columns[lane] = bands.columns_with(left[lane])
  }

  second = [columns[1], columns[2], columns[0], columns[3]]
  third = [columns[2], columns[0], columns[1], columns[3]]
  for lane in 0..4 {
    left[lane] &= bands.leaving_columns(second[lane], third[lane])
  }

  left
}

// The part of `narrowed` that stays within a band.
inline fn narrowed_rows(places: u32, undecided: u32, taken: u32) -> u32 {
  naked = places & ~undecided
  bands.leaving_boxes(places & ~taken & (naked | ~bands.rows_with(naked)))
}

inline fn is_empty(cells: Cells) -> Bool { cells[0] | cells[1] | cells[2] | cells[3] == 0 }
