// The deduction engine, which the encoder, the decoder and the maker of samples all share.
//
// It applies these rules until none removes a candidate:
// - A cell with one candidate takes it (a naked single).
// - A digit with one place in a row, a column or a box goes there (a hidden single).
// - Where a line crosses a box, a digit that one of them needs in the crossing is removed from the
//   rest of the other (locked candidates).
//
// The rules are part of the password format: with one more or one fewer, old passwords would read
// differently. The order in which they're applied isn't, since every order ends at the same place.
import ./bands
import ./puzzle { Cell }

// A set of cells, as a vector with a lane for each band. The fourth lane is always empty.
pub type Cells = [u32; 4]

pub const no_cells: Cells = [0; 4]
const all_cells: Cells = [bands.full, bands.full, bands.full, 0]

pub type Digit = u8 where 1 <= it <= 9

// The digits that a cell can still take. The lowest bit stands for 1.
pub type Candidates { bits: u32 }

// For each digit, from 1, this has the cells where it can still go.
pub type Board { places: [Cells; 9] }

pub fn Board.new() -> Board { Board { places: [all_cells; 9] } }

pub fn Board.candidates(self, cell: Cell) -> Candidates {
  var bits = u32(0)
  for index, places in @places { bits |= ((places[cell / 27] >> (cell % 27)) & 1) << index }
  Candidates { bits }
}

pub fn Candidates.has(self, digit: Digit) -> Bool { (@bits >> (digit - 1)) & 1 == 1 }

// Removes the cell's other candidates. What follows from that is left to `deduce`.
pub inline fn Board.place(edit self, cell: Cell, digit: Digit) {
  placed = only(cell)
  for index in 0..9 {
    removed = if index == digit - 1 { u32(0) } else { bands.full }
    for lane in 0..4 { @places[index][lane] &= ~(placed[lane] & removed) }
  }
}

// Whole vectors are written and read, since reading one just after writing a lane of it stalls.
inline fn only(cell: Cell) -> Cells {
  var cells = no_cells
  for lane in 0..4 {
    cells[lane] = if lane == cell / 27 { u32(1) << (cell % 27) } else { 0 }
  }

  cells
}

// Removes every candidate that the rules exclude. Returns false if it finds that there's no
// solution, and the board is then of no further use.
pub simd fn Board.deduce(edit self) -> Bool {
  loop {
    before = @places
    if not sweep(edit @places) { return false }

    var changed = no_cells
    for index in 0..9 {
      for lane in 0..4 { changed[lane] |= @places[index][lane] ^ before[index][lane] }
    }

    if is_empty(changed) { return true }
  }
}

// Applies each rule once. Returns false if a cell has no candidate, or a digit has no place in a
// row.
//
// Only rows are searched for hidden singles. One in a column or a box is also a locked candidate,
// which clears the rest of its row.
inline fn sweep(edit places: [Cells; 9]) -> Bool {
  var once = no_cells, twice = no_cells
  for index in 0..9 {
    for lane in 0..4 {
      twice[lane] |= once[lane] & places[index][lane]
      once[lane] |= places[index][lane]
    }
  }

  var singles = [no_cells; 9], taken = no_cells, stuck = no_cells
  for index in 0..9 {
    places[index] = narrowed(places[index], undecided: twice, taken: taken)
    for lane in 0..4 {
      singles[index][lane] = bands.alone_in_row(places[index][lane])
      taken[lane] |= singles[index][lane]
      stuck[lane] |= all_cells[lane] & ~(once[lane] & bands.rows_with(places[index][lane]))
    }
  }

  for index in 0..9 {
    for lane in 0..4 { places[index][lane] &= singles[index][lane] | ~taken[lane] }
  }

  is_empty(stuck)
}

// Returns what's left of one digit's places, after naked singles and locked candidates. `undecided`
// has the cells with several candidates, and `taken` has those that other digits need.
inline fn narrowed(places: Cells, undecided: Cells, taken: Cells) -> Cells {
  var left = no_cells, columns = no_cells
  for lane in 0..4 {
    naked = places[lane] & ~undecided[lane]
    left[lane] =
      bands.leaving_boxes(places[lane] & ~taken[lane] & (naked | ~bands.rows_with(naked)))
    columns[lane] = bands.columns_with(left[lane])
  }

  second = [columns[1], columns[2], columns[0], columns[3]]
  third = [columns[2], columns[0], columns[1], columns[3]]
  for lane in 0..4 {
    left[lane] &= bands.leaving_columns(second[lane], third[lane])
  }

  left
}

inline fn is_empty(cells: Cells) -> Bool { cells[0] | cells[1] | cells[2] | cells[3] == 0 }
