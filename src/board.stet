// The deduction engine, which the encoder, the decoder and the maker of samples all share.
//
// It applies these rules until none removes a candidate:
// - A cell with one candidate takes it (a naked single).
// - A digit with one place in a row, a column or a box goes there (a hidden single).
// - Where a line crosses a box, a digit that one of them needs in the crossing is removed from the
//   rest of the other (locked candidates).
//
// The rules are part of the password format: with one more or one fewer, old passwords would read
// differently. The order in which they're applied isn't, since every order ends at the same place.
import ./bands
import ./puzzle { Cell, Grid, cell_count }

// A set of cells, as a vector with a lane for each band. The fourth lane is always empty.
pub type Cells = [u32; 4]

pub const no_cells: Cells = [0; 4]
const all_cells: Cells = [bands.full, bands.full, bands.full, 0]

pub type Digit = u8 where 1 <= it <= 9

// The digits that a cell can still take. The lowest bit stands for 1.
pub type Candidates { bits: u32 } where bits < 512

// For each digit, from 1, this has the cells where it can still go.
pub type Board { places: [Cells; 9] }

// A cell that deduction can't fill.
pub data Choice { cell: Cell, candidates: Candidates }

// Fills a grid from nothing. Each time that deduction stalls, it asks `choose` for a digit, and it
// asks about the cells in `first` before any others. Returns none if the answers lead to a dead
// end.
pub inline fn fill<E>(first: Cells, choose: fn(Choice) -> Digit fails E) -> Grid? fails E {
  var board = Board.new()
  while board.next_choice(first) is some(choice) {
    decreases weight(board.places)

    board.place(choice.cell, choose(choice))
    if not board.deduce() { return none }
  }

  board.grid()
}

pub fn Board.new() -> Board { Board { places: [all_cells; 9] } }

pub fn Board.candidates(self, cell: Cell) -> Candidates {
  claim every index in 0..9 {
    ((result.bits >> index) & 1 == 1) == has_cell(@places[index], cell)
  }

  claim result.size() == count_at(@places, cell)

  var bits = u32(0)
  for index, places in @places { bits |= ((places[cell / 27] >> (cell % 27)) & 1) << index }
  Candidates { bits }
}

pub fn Candidates.has(self, digit: Digit) -> Bool { (@bits >> (digit - 1)) & 1 == 1 }

pub fn Candidates.size(self) -> Int { @bits.count_ones() }

// Returns how many of the candidates are smaller than the digit.
pub fn Candidates.rank(self, digit: Digit) -> Int {
  (@bits & ((u32(1) << (digit - 1)) - 1)).count_ones()
}

// Returns the candidate that has this rank.
pub fn Candidates.at(self, rank: Int) -> Digit {
  require 0 <= rank < @size()

  var left = @bits
  for removed in 0..rank {
    invariant left < 512 and left.count_ones() == @size() - removed

    left &= left - 1
  }

  u8(left.trailing_zeros() + 1)
}

pub fn cells_of(is_member: [Bool; cell_count]) -> Cells {
  var cells = no_cells
  for band in 0..3 {
    for bit in 0..27 { cells[band] |= u32(Int(is_member[band * 27 + bit])) << bit }
  }

  cells
}

// Returns the cell to ask about next, or none if no cell has several candidates. Of the undecided
// cells in `first`, or else of them all, it's the earliest of those with the fewest candidates.
pub simd fn Board.next_choice(self, first: Cells) -> Choice? {
  claim if result is some(choice) {
    choice.candidates == @candidates(choice.cell) and choice.candidates.size() >= 2
  }

  counts = count_candidates(@places)
  var best = no_cells
  for lane in 0..4 {
    best[lane] = counts[1][lane] | counts[2][lane] | counts[3][lane]
  }

  best = preferring(best, first)
  for bit in reverse 0..4 {
    var lower = no_cells
    for lane in 0..4 { lower[lane] = ~counts[bit][lane] }
    best = preferring(best, lower)
  }

  cell = try earliest(best)
  Choice { cell, candidates: @candidates(cell) }
}

// Counts every cell's candidates at once. Item n of the result has bit n of each count.
inline fn count_candidates(places: [Cells; 9]) -> [Cells; 4] {
  claim every cell: Cell { tally(result, cell) == count_at(places, cell) }

  var counts = [no_cells; 4]
  for index in 0..9 {
    invariant every cell: Cell { tally(counts, cell) == count_at(places[..index], cell) }

    counts = incremented(counts, places[index])
  }

  counts
}

// Adds 1 to the count of each of the cells.
inline fn incremented(counts: [Cells; 4], cells: Cells) -> [Cells; 4] {
  claim every cell: Cell {
    tally(result, cell) == (tally(counts, cell) + Int(has_cell(cells, cell))) % 16
  } by bits

  var sums = [no_cells; 4], carry = copy cells
  for bit in 0..4 {
    for lane in 0..4 {
      sums[bit][lane] = counts[bit][lane] ^ carry[lane]
      carry[lane] &= counts[bit][lane]
    }
  }

  sums
}

// Returns those of the cells that are preferred, or all of them if none is.
inline fn preferring(cells: Cells, preferred: Cells) -> Cells {
  claim every cell: Cell {
    if has_cell(result, cell) { has_cell(cells, cell) }
  }

  var both = no_cells
  for lane in 0..4 { both[lane] = cells[lane] & preferred[lane] }
  if is_empty(both) { cells } else { both }
}

inline fn earliest(cells: Cells) -> Cell? {
  claim if result is some(cell) { has_cell(cells, cell) }

  for band in 0..3 {
    bit = cells[band].trailing_zeros()
    if bit < 27 { return band * 27 + bit }
  }

  none
}

// Returns the digits of a board whose cells have one candidate each.
fn Board.grid(self) -> Grid {
  var grid: Grid = [0; cell_count]
  for index, places in @places {
    for band in 0..3 {
      var left = places[band] & bands.full
      while left != 0 {
        grid[band * 27 + left.trailing_zeros()] = u8(index + 1)
        left &= left - 1
      }
    }
  }

  grid
}

// Removes the cell's other candidates. What follows from that is left to `deduce`.
pub inline fn Board.place(edit self, cell: Cell, digit: Digit) {
  claim is_no_larger(@places, old @places)
  claim count_at(@places, cell) <= 1

  placed = only(cell)
  for index in 0..9 {
    removed = if index == digit - 1 { u32(0) } else { bands.full }
    for lane in 0..4 { @places[index][lane] &= ~(placed[lane] & removed) }
  }
}

pub inline fn Board.exclude(edit self, cell: Cell, digit: Digit) {
  excluded = only(cell)
  for lane in 0..4 { @places[digit - 1][lane] &= ~excluded[lane] }
}

// Gives the cell all nine candidates again. It doesn't undo what was deduced from the cell.
pub inline fn Board.clear(edit self, cell: Cell) {
  cleared = only(cell)
  for index in 0..9 {
    for lane in 0..4 { @places[index][lane] |= cleared[lane] }
  }
}

// Whole vectors are written and read, since reading one just after writing a lane of it stalls.
inline fn only(cell: Cell) -> Cells {
  claim has_cell(result, cell)

  var cells = no_cells
  for lane in 0..4 {
    cells[lane] = if lane == cell / 27 { u32(1) << (cell % 27) } else { 0 }
  }

  cells
}

// Removes every candidate that the rules exclude. Returns false if it finds that there's no
// solution, and the board is then of no further use.
pub simd fn Board.deduce(edit self) -> Bool {
  claim weight(@places) <= weight(old @places)

  loop {
    decreases weight(@places)

    before = @places
    if not sweep(edit @places) { return false }

    if not differ(@places, before) { return true }
  }
}

inline fn differ(a: [Cells; 9], b: [Cells; 9]) -> Bool {
  claim if result { a != b }

  var changed = no_cells
  for index in 0..9 {
    invariant if a == b { changed == no_cells }

    for lane in 0..4 { changed[lane] |= a[index][lane] ^ b[index][lane] }
  }

  not is_empty(changed)
}

// Applies each rule once. Returns false if a cell has no candidate, or a digit has no place in a
// row.
//
// Only rows are searched for hidden singles. One in a column or a box is also a locked candidate,
// which clears the rest of its row.
inline fn sweep(edit places: [Cells; 9]) -> Bool {
  claim is_no_larger(places, old places)

  var once = no_cells, twice = no_cells
  for index in 0..9 {
    for lane in 0..4 {
      twice[lane] |= once[lane] & places[index][lane]
      once[lane] |= places[index][lane]
    }
  }

  var singles = [no_cells; 9], taken = no_cells, stuck = no_cells
  for index in 0..9 {
    places[index] = narrowed(places[index], undecided: twice, taken: taken)
    for lane in 0..4 {
      singles[index][lane] = bands.alone_in_row(places[index][lane])
      taken[lane] |= singles[index][lane]
      stuck[lane] |= all_cells[lane] & ~(once[lane] & bands.rows_with(places[index][lane]))
    }
  }

  for index in 0..9 {
    for lane in 0..4 { places[index][lane] &= singles[index][lane] | ~taken[lane] }
  }

  is_empty(stuck)
}

// Returns what's left of one digit's places, after naked singles and locked candidates. `undecided`
// has the cells with several candidates, and `taken` has those that other digits need.
inline fn narrowed(places: Cells, undecided: Cells, taken: Cells) -> Cells {
  claim every lane in 0..4 { result[lane] <= places[lane] }

  var left = no_cells, columns = no_cells
  for lane in 0..4 {
    naked = places[lane] & ~undecided[lane]
    left[lane] =
      bands.leaving_boxes(places[lane] & ~taken[lane] & (naked | ~bands.rows_with(naked)))
    columns[lane] = bands.columns_with(left[lane])
  }

  second = [columns[1], columns[2], columns[0], columns[3]]
  third = [columns[2], columns[0], columns[1], columns[3]]
  for lane in 0..4 {
    left[lane] &= bands.leaving_columns(second[lane], third[lane])
  }

  left
}

inline fn is_empty(cells: Cells) -> Bool { cells[0] | cells[1] | cells[2] | cells[3] == 0 }

// The rest is for the proof that `fill` ends, and never offers a choice with no candidates.

spec fn has_cell(cells: Cells, cell: Cell) -> Bool { (cells[cell / 27] >> (cell % 27)) & 1 == 1 }

spec fn count_at(places: [Cells], cell: Cell) -> Int {
  places.count(cells => has_cell(cells, cell))
}

// The cell's count, among those that `count_candidates` makes.
spec fn tally(counts: [Cells; 4], cell: Cell) -> Int {
  Int(has_cell(counts[0], cell))
    + 2 * Int(has_cell(counts[1], cell))
    + 4 * Int(has_cell(counts[2], cell))
    + 8 * Int(has_cell(counts[3], cell))
}

// This reads the bitboards as numbers, so it falls whenever a candidate is removed.
spec fn weight(places: [Cells; 9]) -> Int {
  claim result >= 0

  places.sum(cells => Int(cells[0]) + Int(cells[1]) + Int(cells[2]) + Int(cells[3]))
}

spec fn is_no_larger(after: [Cells; 9], before: [Cells; 9]) -> Bool {
  every index in 0..9, lane in 0..4 { after[index][lane] <= before[index][lane] }
}

proof fn removing_lightens(after: [Cells; 9], before: [Cells; 9]) {
  require is_no_larger(after, before)

  about is_no_larger(after, before)
  claim after == before or weight(after) < weight(before)
}
