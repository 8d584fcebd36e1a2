// One lane of ./boards.stet, and why its steps end where ../deduction.stet says. This is only for
// claims.
import ../deduction {
  Notes, Third, candidates_below, entry_at, has_cell, has_place, in_column, in_row, is_alone,
  is_candidate, is_settled, is_stall, is_undecided, next, notes_of, obeys, previous, with_digit,
}
import ../layout { Layout }
import ../puzzle { Cell, Entry, Grid, cell_count, is_solution }

part proofs/spans

// The rows and the columns of a box that a digit can still be in.
pub spec data Lines { rows: [Bool; 3], columns: [Bool; 3] }

// Lines for each digit, and those for each band and stack.
pub type BoxLines = [Lines; 9]
pub type BoardLines = [[BoxLines; 3]; 3]

pub spec fn Lines.covers(self, row: Third, column: Third) -> Bool {
  @rows[row] and @columns[column]
}

pub spec fn Lines.is_open(self) -> Bool { are_several(@rows) or are_several(@columns) }

pub spec fn are_several(lines: [Bool; 3]) -> Bool {
  (lines[0] and lines[1]) or (lines[2] and (lines[0] or lines[1]))
}

pub spec fn covers_cell(board: BoardLines, digit: Int, cell: Cell) -> Bool {
  require 0 <= digit < 9

  board[cell / 27][cell % 9 / 3][digit].covers(cell % 27 / 9, cell % 3)
}

pub spec fn is_taken(box: BoxLines, row: Third, column: Third) -> Bool {
  opaque

  any digit in 0..9 { box[digit].covers(row, column) and not box[digit].is_open() }
}

// How many of the first digits cover a place.
pub spec fn covering(box: BoxLines, row: Third, column: Third, count: Int) -> Int {
  require 0 <= count <= 9
  claim 0 <= result <= count

  if count == 0 {
    0
  } else {
    covering(box, row, column, count - 1) + Int(box[count - 1].covers(row, column))
  }
}

pub spec fn has_several(box: BoxLines, row: Third, column: Third) -> Bool {
  opaque
  covering(box, row, column, 9) >= 2
}

// The first step for a box: a digit keeps the lines that leave the boxes beside and below it one
// each.
pub spec fn narrowed(board: BoardLines, band: Third, stack: Third, digit: Int) -> Lines {
  opaque

  require 0 <= digit < 9

  (right, left) = (board[band][next(stack)][digit], board[band][previous(stack)][digit])
  (below, above) = (board[next(band)][stack][digit], board[previous(band)][stack][digit])
  Lines {
    rows: leaving_room(board[band][stack][digit].rows, right.rows, left.rows),
    columns: leaving_room(board[band][stack][digit].columns, below.columns, above.columns),
  }
}

pub spec fn leaving_room(lines: [Bool; 3], a: [Bool; 3], b: [Bool; 3]) -> [Bool; 3] {
  [
    lines[0] and ((a[1] and b[2]) or (a[2] and b[1])),
    lines[1] and ((a[2] and b[0]) or (a[0] and b[2])),
    lines[2] and ((a[0] and b[1]) or (a[1] and b[0])),
  ]
}

// The second step: an open digit keeps the lines of its free places, or of just its naked singles.
pub spec fn tightened(box: BoxLines, digit: Int) -> Lines {
  opaque

  require 0 <= digit < 9

  if not box[digit].is_open() { return box[digit] }
  Lines {
    rows: [keeps_row(box, digit, 0), keeps_row(box, digit, 1), keeps_row(box, digit, 2)],
    columns: [
      keeps_column(box, digit, 0),
      keeps_column(box, digit, 1),
      keeps_column(box, digit, 2),
    ],
  }
}

pub spec fn keeps_row(box: BoxLines, digit: Int, row: Third) -> Bool {
  require 0 <= digit < 9

  keeps(box, digit, row, 0) or keeps(box, digit, row, 1) or keeps(box, digit, row, 2)
}

pub spec fn keeps_column(box: BoxLines, digit: Int, column: Third) -> Bool {
  require 0 <= digit < 9

  keeps(box, digit, 0, column) or keeps(box, digit, 1, column) or keeps(box, digit, 2, column)
}

pub spec fn keeps(box: BoxLines, digit: Int, row: Third, column: Third) -> Bool {
  require 0 <= digit < 9

  is_free(box, digit, row, column) and not (is_forced(box, digit) and has_several(box, row, column))
}

pub spec fn is_free(box: BoxLines, digit: Int, row: Third, column: Third) -> Bool {
  require 0 <= digit < 9

  box[digit].covers(row, column) and not is_taken(box, row, column)
}

pub spec fn is_forced(box: BoxLines, digit: Int) -> Bool {
  opaque

  require 0 <= digit < 9

  any row in 0..3, column in 0..3 {
    is_free(box, digit, row, column) and not has_several(box, row, column)
  }
}

// Whether a box has been through both steps, and was `middle` between them.
pub spec fn is_box_swept(
  before: BoardLines,
  middle: BoxLines,
  after: BoardLines,
  band: Third,
  stack: Third,
) -> Bool {
  (every digit in 0..9 {
    middle[digit] == narrowed(before, band, stack, digit)
      and after[band][stack][digit] == tightened(middle, digit)
  })
    and every other_band in 0..3, other_stack in 0..3 {
      (other_band == band and other_stack == stack)
        or after[other_band][other_stack] == before[other_band][other_stack]
    }
}

// Whether neither step would change any of the first boxes.
pub spec fn is_stalled(board: BoardLines, boxes: Int) -> Bool {
  opaque

  every band in 0..3, stack in 0..3, digit in 0..9 {
    if 3 * band + stack < boxes {
      narrowed(board, band, stack, digit) == board[band][stack][digit]
        and tightened(board[band][stack], digit) == board[band][stack][digit]
    }
  }
}

pub spec fn has_notes(board: BoardLines, notes: Notes) -> Bool {
  opaque

  every digit in 0..9, band in 0..3, row in 0..3, stack in 0..3, column in 0..3 {
    if has_place(notes[digit][band], row, stack, column) {
      board[band][stack][digit].covers(row, column)
    }
  }
}

pub spec fn Lines.is_inside(self, larger: Lines) -> Bool {
  every line in 0..3 {
    (larger.rows[line] or not @rows[line]) and (larger.columns[line] or not @columns[line])
  }
}

pub spec fn is_inside(board: BoardLines, larger: BoardLines) -> Bool {
  opaque

  every band in 0..3, stack in 0..3, digit in 0..9 {
    board[band][stack][digit].is_inside(larger[band][stack][digit])
  }
}

// Whether the board has only lost lines, and none that any settled notes need.
pub spec fn is_deduced(before: BoardLines, after: BoardLines) -> Bool {
  opaque

  is_inside(after, before) and every kept: Notes {
    if is_settled(kept) and has_notes(before, kept) { has_notes(after, kept) }
  }
}

// Whether each given's digit has only that cell of its box, and the board has every candidate.
pub spec fn is_for(board: BoardLines, given: Grid) -> Bool {
  opaque

  is_pinned(board, given) and every kept: Notes {
    if is_settled(kept) and obeys(kept, given) { has_notes(board, kept) }
  }
}

pub spec fn only(row: Third, column: Third) -> Lines {
  Lines { rows: [row == 0, row == 1, row == 2], columns: [column == 0, column == 1, column == 2] }
}

spec fn is_pinned(board: BoardLines, given: Grid) -> Bool {
  every digit in 0..9, band in 0..3, row in 0..3, stack in 0..3, column in 0..3 {
    if entry_at(given, band, row, stack, column) == digit + 1 {
      board[band][stack][digit].is_inside(only(row, column))
    }
  }
}

// Whether the digit has been given the cell, and nothing else has changed.
pub spec fn is_placed(before: BoardLines, after: BoardLines, cell: Cell, digit: Int) -> Bool {
  opaque

  every band in 0..3, stack in 0..3, other in 0..9, line in 0..3 {
    (was, now) = (before[band][stack][other], after[band][stack][other])
    is_it = band == cell / 27 and stack == cell % 9 / 3 and other == digit
    now.rows[line] == (was.rows[line] and (not is_it or line == cell % 27 / 9))
      and now.columns[line] == (was.columns[line] and (not is_it or line == cell % 3))
  }
}

// The key that a place is offered with, which is `not_offered` if it's decided.
pub spec fn key_in(box: BoxLines, row: Third, column: Third, is_first: Bool) -> Int {
  opaque

  claim 0 <= result <= not_offered

  if is_taken(box, row, column) or not has_several(box, row, column) { return not_offered }
  covering(box, row, column, 9) - 2 + if is_first { 0 } else { 8 }
}

pub const not_offered = 16

pub spec fn key_at(board: BoardLines, is_clue: Layout, cell: Cell) -> Int {
  opaque

  claim 0 <= result <= not_offered

  key_in(board[cell / 27][cell % 9 / 3], cell % 27 / 9, cell % 3, is_clue[cell])
}

pub spec fn is_best(board: BoardLines, is_clue: Layout, cell: Cell) -> Bool {
  key_at(board, is_clue, cell) < not_offered and every other in 0..cell_count {
    key_at(board, is_clue, cell) + Int(other < cell) <= key_at(board, is_clue, other)
  }
}
