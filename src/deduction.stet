// What deduction means, and the digits that it leaves for a password. This is only for claims.
//
// It says where the rules end up, and not how to get there, so that ./board.stet and
// ./bulk/boards.stet can each be proved to end up there too.
//
// A cell is in one of three bands, in one of that band's three rows, in one of three stacks, and in
// one of that stack's three columns. A band and a stack make a box. Digits count from 0, except in
// a Grid.
import ./layout { Layout }
import ./number
import ./puzzle { Cell, Grid, cell_count, is_solution }

part proofs/deduction

// For each digit and band, this has a bit for each cell where the digit can go. There's no fourth
// band.
pub type Notes = [[u32; 4]; 9]

pub const no_givens: Grid = [0; cell_count]

pub spec fn has_cell(cells: [u32; 4], cell: Cell) -> Bool {
  (cells[cell / 27] >> (cell % 27)) & 1 == 1
}

pub type Third = Int where 0 <= it < 3

pub spec fn has_place(places: u32, row: Third, stack: Third, column: Third) -> Bool {
  opaque

  (places >> (9 * row + 3 * stack + column)) & 1 == 1
}

pub spec fn next(third: Third) -> Third {
  if third == 2 { 0 } else { third + 1 }
}

pub spec fn previous(third: Third) -> Third {
  if third == 0 { 2 } else { third - 1 }
}

// Whether no rule removes any of these candidates, and no cell or digit has run out.
pub spec fn is_settled(notes: Notes) -> Bool {
  opaque

  every digit in 0..9, band in 0..3 {
    follows_rules(
      notes[digit][band],
      notes[digit][next(band)],
      notes[digit][previous(band)],
      rivals(notes, digit, band),
    )
  }
}

// The rules for a digit's places in a band. `second` and `third` are its places in the other bands.
pub spec fn follows_rules(places: u32, second: u32, third: u32, rivals: u32) -> Bool {
  opaque

  0 < places < 1 << 27 and every row in 0..3, stack in 0..3, column in 0..3 {
    if has_place(places, row, stack, column) {
      // Locked candidates: the boxes beside and below this one are left a row or a column each.
      leaves_rows(places, row, stack)
        and leaves_columns(second, third, stack, column)
        // Singles: it's the digit's only place in the box just when it's the cell's only digit.
        and is_alone(places, row, stack, column) == not has_place(rivals, row, stack, column)
    } else {
      has_place(rivals, row, stack, column)
    }
  }
}

// The cells of a band where some other digit can go.
pub spec fn rivals(notes: Notes, digit: Int, band: Third) -> u32 {
  opaque

  var cells = u32(0)
  for other in 0..9 {
    cells |= if other == digit { 0 } else { notes[other][band] }
  }

  cells
}

pub spec fn in_row(places: u32, row: Third, stack: Third) -> Bool {
  has_place(places, row, stack, 0)
    or has_place(places, row, stack, 1)
    or has_place(places, row, stack, 2)
}

pub spec fn in_column(places: u32, stack: Third, column: Third) -> Bool {
  has_place(places, 0, stack, column)
    or has_place(places, 1, stack, column)
    or has_place(places, 2, stack, column)
}

pub spec fn leaves_rows(places: u32, row: Third, stack: Third) -> Bool {
  (in_row(places, next(row), next(stack)) and in_row(places, previous(row), previous(stack)))
    or (in_row(places, previous(row), next(stack)) and in_row(places, next(row), previous(stack)))
}

pub spec fn leaves_columns(second: u32, third: u32, stack: Third, column: Third) -> Bool {
  (in_column(second, stack, next(column)) and in_column(third, stack, previous(column)))
    or (in_column(second, stack, previous(column)) and in_column(third, stack, next(column)))
}

pub spec fn is_alone(places: u32, row: Third, stack: Third, column: Third) -> Bool {
  not (in_row(places, next(row), stack)
    or in_row(places, previous(row), stack)
    or in_column(places, stack, next(column))
    or in_column(places, stack, previous(column)))
}

// Whether the notes have no other digit in a cell that's given.
pub spec fn obeys(notes: Notes, given: Grid) -> Bool {
  every cell in 0..cell_count, digit in 0..9 {
    if has_cell(notes[digit], cell) { given[cell] == 0 or given[cell] == digit + 1 }
  }
}

// A digit is still a candidate if the rules can stop without removing it.
pub spec fn is_candidate(given: Grid, cell: Cell, digit: Int) -> Bool {
  opaque

  0 <= digit < 9 and any notes: Notes {
    is_settled(notes) and obeys(notes, given) and has_cell(notes[digit], cell)
  }
}

pub spec fn candidates_below(given: Grid, cell: Cell, limit: Int) -> Int {
  claim 0 <= result <= max(limit, 0)
  decreases max(limit, 0)

  if limit <= 0 {
    0
  } else {
    candidates_below(given, cell, limit - 1) + Int(is_candidate(given, cell, limit - 1))
  }
}

pub spec fn is_undecided(given: Grid, cell: Cell) -> Bool { candidates_below(given, cell, 9) >= 2 }

// Clues are asked about first, then the cells with the fewest candidates, and then the earliest.
pub spec fn turn(is_clue: Bool, candidates: Int, cell: Int) -> Int {
  (if is_clue { 0 } else { 10_000 }) + 100 * candidates + cell
}

pub spec fn is_next(given: Grid, is_clue: Layout, cell: Cell) -> Bool {
  opaque

  is_undecided(given, cell) and every other in 0..cell_count {
    if is_undecided(given, other) {
      turn(is_clue[cell], candidates_below(given, cell, 9), cell)
        <= turn(is_clue[other], candidates_below(given, other, 9), other)
    }
  }
}

// The number whose digits are the choices that are left on the way to this solution. Each is the
// right candidate's rank, in the base of how many there are. A cell that's deduced has no digit.
pub spec fn value_of_choices(given: Grid, is_clue: Layout, solution: Grid) -> Int {
  opaque

  decreases blanks(given)
  claim result >= 0

  cell = range_list(0, cell_count).find_where(each => is_next(given, is_clue, each)) else return 0
  if given[cell] != 0 or solution[cell] == 0 { return 0 }
  above = value_of_choices(with_digit(given, cell, solution[cell]), is_clue, solution)
  candidates_below(given, cell, solution[cell] - 1) + candidates_below(given, cell, 9) * above
}

pub spec fn with_digit(given: Grid, cell: Cell, digit: puzzle.Entry) -> Grid {
  claim every other in 0..cell_count {
    result[other] == if other == cell { digit } else { given[other] }
  }

  claim if given[cell] == 0 and digit != 0 { blanks(result) == blanks(given) - 1 }

  var more = given
  more[cell] = digit
  more
}

pub spec fn blanks(given: Grid) -> Int { given.count(entry => entry == 0) }
