// Why each step keeps what it should, and why a lane that has stalled has settled.
part of spans

// Settled notes have each digit in each box.
proof fn box_has_digit(kept: Notes, digit: Int, band: Third, stack: Third) {
  require is_settled(kept), 0 <= digit < 9
  claim any row in 0..3, column in 0..3 { has_place(kept[digit][band], row, stack, column) }

  deduction.settled_shares_rows(kept, digit, band)
}

spec fn box_has_notes(box: BoxLines, kept: Notes, band: Third, stack: Third) -> Bool {
  every digit in 0..9, row in 0..3, column in 0..3 {
    if has_place(kept[digit][band], row, stack, column) { box[digit].covers(row, column) }
  }
}

proof fn counts_others(box: BoxLines, row: Third, column: Third, digit: Int) {
  require 0 <= digit < 9, box[digit].covers(row, column)
  claim has_several(box, row, column)
    == any other in 0..9 { other != digit and box[other].covers(row, column) }
}

// A digit that isn't open is the only one in its cell.
proof fn closed_is_forced(
  box: BoxLines,
  kept: Notes,
  digit: Int,
  band: Third,
  row: Third,
  stack: Third,
  column: Third,
) {
  require is_settled(kept), box_has_notes(box, kept, band, stack), 0 <= digit < 9
  require box[digit].covers(row, column), not box[digit].is_open()
  claim every other in 0..9 {
    has_place(kept[other][band], row, stack, column) == (other == digit)
  }

  box_has_digit(kept, digit, band, stack)

  deduction.settled_at(kept, digit, band, row, stack, column)
}

// A naked single is its digit's only place in the box.
proof fn single_is_forced(
  box: BoxLines,
  kept: Notes,
  digit: Int,
  band: Third,
  row: Third,
  stack: Third,
  column: Third,
) {
  require is_settled(kept), box_has_notes(box, kept, band, stack), 0 <= digit < 9
  require box[digit].covers(row, column), not has_several(box, row, column)
  claim every r in 0..3, c in 0..3 {
    has_place(kept[digit][band], r, stack, c) == (r == row and c == column)
  }

  counts_others(box, row, column, digit)

  deduction.settled_at(kept, digit, band, row, stack, column)
}

proof fn open_is_free(
  box: BoxLines,
  kept: Notes,
  digit: Int,
  band: Third,
  row: Third,
  stack: Third,
  column: Third,
) {
  require is_settled(kept), box_has_notes(box, kept, band, stack), 0 <= digit < 9
  require has_place(kept[digit][band], row, stack, column), box[digit].is_open()
  claim is_free(box, digit, row, column)

  prove every other in 0..9 { not box[other].covers(row, column) or box[other].is_open() } by {
    closed_is_forced(box, kept, other, band, row, stack, column)
  }
}

proof fn tightening_keeps(
  box: BoxLines,
  kept: Notes,
  digit: Int,
  band: Third,
  row: Third,
  stack: Third,
  column: Third,
) {
  require is_settled(kept),
    box_has_notes(box, kept, band, stack),
    0 <= digit < 9,
    has_place(kept[digit][band], row, stack, column)
  claim tightened(box, digit).covers(row, column)

  if box[digit].is_open() {
    open_is_free(box, kept, digit, band, row, stack, column)
    prove every r in 0..3, c in 0..3 {
      if is_free(box, digit, r, c) and not has_several(box, r, c) { r == row and c == column }
    } by {
      single_is_forced(box, kept, digit, band, r, stack, c)
    }
  }
}

proof fn has_note(
  board: BoardLines,
  notes: Notes,
  digit: Int,
  band: Third,
  row: Third,
  stack: Third,
  column: Third,
) {
  require has_notes(board, notes), 0 <= digit < 9
  claim if has_place(notes[digit][band], row, stack, column) {
    board[band][stack][digit].covers(row, column)
  }
}

proof fn narrowing_keeps(
  board: BoardLines,
  kept: Notes,
  digit: Int,
  band: Third,
  row: Third,
  stack: Third,
  column: Third,
) {
  require is_settled(kept),
    has_notes(board, kept),
    0 <= digit < 9,
    has_place(kept[digit][band], row, stack, column)
  claim narrowed(board, band, stack, digit).covers(row, column)

  deduction.settled_at(kept, digit, band, row, stack, column)
  prove every r in 0..3, s in 0..3 {
    if in_row(kept[digit][band], r, s) { board[band][s][digit].rows[r] }
  } by {
    has_note(board, kept, digit, band, r, s, 0)
    has_note(board, kept, digit, band, r, s, 1)
    has_note(board, kept, digit, band, r, s, 2)
  }

  prove every b in 0..3, c in 0..3 {
    if in_column(kept[digit][b], stack, c) { board[b][stack][digit].columns[c] }
  } by {
    has_note(board, kept, digit, b, 0, stack, c)
    has_note(board, kept, digit, b, 1, stack, c)
    has_note(board, kept, digit, b, 2, stack, c)
  }
}

pub proof fn tightening_only_removes(box: BoxLines, digit: Int) {
  require 0 <= digit < 9
  claim tightened(box, digit).is_inside(box[digit])
}

pub proof fn sweeping_deduces(
  before: BoardLines,
  middle: BoxLines,
  after: BoardLines,
  band: Third,
  stack: Third,
) {
  require is_box_swept(before, middle, after, band, stack)
  claim is_deduced(before, after)

  prove every kept: Notes {
    if is_settled(kept) and has_notes(before, kept) { has_notes(after, kept) }
  } by {
    prove every digit in 0..9, row in 0..3, column in 0..3 {
      if has_place(kept[digit][band], row, stack, column) { middle[digit].covers(row, column) }
    } by {
      narrowing_keeps(before, kept, digit, band, row, stack, column)
    }

    prove every digit in 0..9, row in 0..3, column in 0..3 {
      if has_place(kept[digit][band], row, stack, column) {
        after[band][stack][digit].covers(row, column)
      }
    } by {
      tightening_keeps(middle, kept, digit, band, row, stack, column)
    }
  }
}

pub proof fn deductions_add_up(first: BoardLines, second: BoardLines, third: BoardLines) {
  require is_deduced(first, second), is_deduced(second, third)
  claim is_deduced(first, third)
}

// Narrowing one box of three leaves the others the room that they had, which is why a sweep that
// only narrows doesn't call for another.
proof fn room_is_kept(a: [Bool; 3], b: [Bool; 3], c: [Bool; 3]) {
  spec less = leaving_room(a, b, c)
  claim leaving_room(less, b, c) == less
  claim if leaving_room(b, c, a) == b { leaving_room(b, c, less) == b }
  claim if leaving_room(c, a, b) == c { leaving_room(c, less, b) == c }
}

pub proof fn idle_box_is_stalled(before: BoardLines, after: BoardLines, band: Third, stack: Third) {
  require is_box_swept(before, after[band][stack], after, band, stack),
    is_stalled(before, 3 * band + stack)
  claim is_stalled(after, 3 * band + stack + 1)

  prove every b in 0..3, s in 0..3, digit in 0..9 {
    if 3 * b + s <= 3 * band + stack { narrowed(after, b, s, digit) == after[b][s][digit] }
  } by {
    stays_narrow(before, after, band, stack, b, s, digit)
  }
}

proof fn stays_narrow(
  before: BoardLines,
  after: BoardLines,
  band: Third,
  stack: Third,
  b: Third,
  s: Third,
  digit: Int,
) {
  require 0 <= digit < 9, after[band][stack][digit] == narrowed(before, band, stack, digit)
  require every other_band in 0..3, other_stack in 0..3 {
    (other_band == band and other_stack == stack)
      or after[other_band][other_stack] == before[other_band][other_stack]
  }

  require (b == band and s == stack) or narrowed(before, b, s, digit) == before[b][s][digit]
  claim narrowed(after, b, s, digit) == after[b][s][digit]

  room_is_kept(
    before[band][stack][digit].rows,
    before[band][next(stack)][digit].rows,
    before[band][previous(stack)][digit].rows,
  )
  room_is_kept(
    before[band][stack][digit].columns,
    before[next(band)][stack][digit].columns,
    before[previous(band)][stack][digit].columns,
  )
  unfold narrowed(before, b, s, digit)
}

// A lane's candidates

spec fn can_go(box: BoxLines, digit: Int, row: Third, column: Third) -> Bool {
  require 0 <= digit < 9

  box[digit].covers(row, column) and not (box[digit].is_open() and is_taken(box, row, column))
}

spec fn band_in(board: BoardLines, digit: Int, band: Third) -> u32 {
  opaque

  require 0 <= digit < 9
  claim result < 1 << 27
  claim every row in 0..3, stack in 0..3, column in 0..3 {
    has_place(result, row, stack, column) == can_go(board[band][stack], digit, row, column)
  }

  deduction.band_where(
    (row, stack, column) => 0 <= digit < 9 and can_go(board[band][stack], digit, row, column)
  )
}

spec fn notes_in(board: BoardLines) -> Notes {
  opaque

  claim every digit in 0..9, band in 0..3 { result[digit][band] == band_in(board, digit, band) }

  var notes = [[u32(0); 4]; 9]
  for digit in 0..9 {
    notes[digit] = [band_in(board, digit, 0), band_in(board, digit, 1), band_in(board, digit, 2), 0]
  }

  notes
}

proof fn notes_are_kept(board: BoardLines, kept: Notes) {
  require is_settled(kept), has_notes(board, kept)
  claim deduction.is_within(kept, notes_in(board))

  prove every digit in 0..9, band in 0..3, row in 0..3, stack in 0..3, column in 0..3 {
    if has_place(kept[digit][band], row, stack, column) {
      has_place(notes_in(board)[digit][band], row, stack, column)
    }
  } by {
    if board[band][stack][digit].is_open() {
      open_is_free(board[band][stack], kept, digit, band, row, stack, column)
    }
  }
}

// An open digit that the second step leaves alone has no naked single.
proof fn tight_is_unforced(box: BoxLines, kept: Notes, digit: Int, band: Third, stack: Third) {
  require is_settled(kept), box_has_notes(box, kept, band, stack), 0 <= digit < 9
  require tightened(box, digit) == box[digit], box[digit].is_open()
  claim not is_forced(box, digit)

  if is_forced(box, digit) {
    prove every row in 0..3, column in 0..3 {
      if keeps(box, digit, row, column) {
        every r in 0..3, c in 0..3 {
          has_place(kept[digit][band], r, stack, c) == (r == row and c == column)
        }
      }
    } by {
      single_is_forced(box, kept, digit, band, row, stack, column)
    }

    prove every row in 0..3, column in 0..3, r in 0..3, c in 0..3 {
      if keeps(box, digit, row, column) and keeps(box, digit, r, c) { r == row and c == column }
    } by {
      prove has_place(kept[digit][band], r, stack, c)
    }
  }
}

proof fn stalled_at(board: BoardLines, kept: Notes, digit: Int, band: Third, stack: Third) {
  require is_stalled(board, 9), has_notes(board, kept), 0 <= digit < 9
  claim box_has_notes(board[band][stack], kept, band, stack)
  claim narrowed(board, band, stack, digit) == board[band][stack][digit]
  claim tightened(board[band][stack], digit) == board[band][stack][digit]
}

// At a stall, each line that a digit has left has one of its candidates.
proof fn lines_are_used(board: BoardLines, kept: Notes, digit: Int, band: Third, stack: Third) {
  spec lines = board[band][stack][digit]

  require is_stalled(board, 9), is_settled(kept), has_notes(board, kept), 0 <= digit < 9

  claim every line in 0..3 {
    in_row(band_in(board, digit, band), line, stack) == lines.rows[line]
  } by {
    cases line
  }

  claim every line in 0..3 {
    in_column(band_in(board, digit, band), stack, line) == lines.columns[line]
  }

  stalled_at(board, kept, digit, band, stack)
  if lines.is_open() {} else { box_has_digit(kept, digit, band, stack) }
}

// At a stall, a cell has other candidates just when this one is open.
proof fn open_has_rivals(
  box: BoxLines,
  kept: Notes,
  digit: Int,
  band: Third,
  row: Third,
  stack: Third,
  column: Third,
) {
  require is_settled(kept), box_has_notes(box, kept, band, stack), 0 <= digit < 9
  require tightened(box, digit) == box[digit], can_go(box, digit, row, column)
  claim box[digit].is_open()
    == any other in 0..9 { other != digit and can_go(box, other, row, column) }

  if box[digit].is_open() {
    tight_is_unforced(box, kept, digit, band, stack)
    counts_others(box, row, column, digit)
  } else {
    closed_is_forced(box, kept, digit, band, row, stack, column)
    prove every other in 0..9 {
      if can_go(box, other, row, column) { other == digit }
    } by {
      closed_is_forced(box, kept, other, band, row, stack, column)
    }
  }
}

proof fn stalled_place(
  board: BoardLines,
  kept: Notes,
  digit: Int,
  band: Third,
  row: Third,
  stack: Third,
  column: Third,
) {
  require is_stalled(board, 9),
    is_settled(kept),
    has_notes(board, kept),
    0 <= digit < 9,
    has_place(band_in(board, digit, band), row, stack, column)
  claim deduction.is_settled_at(notes_in(board), digit, band, row, stack, column)

  stalled_at(board, kept, digit, band, stack)
  prove deduction.leaves_rows(band_in(board, digit, band), row, stack) by {
    lines_are_used(board, kept, digit, band, next(stack))
    lines_are_used(board, kept, digit, band, previous(stack))
  }

  prove deduction.leaves_columns(
    band_in(board, digit, next(band)),
    band_in(board, digit, previous(band)),
    stack,
    column,
  ) by {
    lines_are_used(board, kept, digit, next(band), stack)
    lines_are_used(board, kept, digit, previous(band), stack)
  }

  prove is_alone(band_in(board, digit, band), row, stack, column)
      != board[band][stack][digit].is_open() by {
    lines_are_used(board, kept, digit, band, stack)
  }

  open_has_rivals(board[band][stack], kept, digit, band, row, stack, column)
  prove every other in 0..9 {
    has_place(notes_in(board)[other][band], row, stack, column)
      == can_go(board[band][stack], other, row, column)
  }
}

proof fn pinned_at(
  board: BoardLines,
  given: Grid,
  digit: Int,
  band: Third,
  row: Third,
  stack: Third,
  column: Third,
) {
  require is_pinned(board, given),
    0 <= digit < 9,
    entry_at(given, band, row, stack, column) == digit + 1
  claim board[band][stack][digit].is_inside(only(row, column))
}

proof fn given_is_alone(
  board: BoardLines,
  kept: Notes,
  given: Grid,
  digit: Int,
  band: Third,
  row: Third,
  stack: Third,
  column: Third,
) {
  spec entry = entry_at(given, band, row, stack, column)

  require is_pinned(board, given), is_settled(kept), has_notes(board, kept), 0 <= digit < 9
  require entry != 0, can_go(board[band][stack], digit, row, column)

  claim entry == digit + 1

  box = board[band][stack]
  prove box_has_notes(box, kept, band, stack)
  pinned_at(board, given, entry - 1, band, row, stack, column)
  box_has_digit(kept, entry - 1, band, stack)
  closed_is_forced(box, kept, digit, band, row, stack, column)
}

proof fn cell_can_go(board: BoardLines, digit: Int, cell: Cell) {
  require 0 <= digit < 9
  claim has_cell(notes_in(board)[digit], cell)
    == can_go(board[cell / 27][cell % 9 / 3], digit, cell % 27 / 9, cell % 3)
}

proof fn stalled_is_stall(board: BoardLines, given: Grid, solution: Grid) {
  require is_stalled(board, 9), is_for(board, given), is_solution(solution, given)
  claim is_stall(notes_in(board), given)

  (notes, solved) = (notes_in(board), notes_of(solution))
  deduction.solution_is_settled(solution, given)
  prove every kept: Notes {
    if is_settled(kept) and obeys(kept, given) { deduction.is_within(kept, notes) }
  } by {
    notes_are_kept(board, kept)
  }

  prove every digit in 0..9, band in 0..3, row in 0..3, stack in 0..3, column in 0..3 {
    if has_place(notes[digit][band], row, stack, column) {
      deduction.is_settled_at(notes, digit, band, row, stack, column)
    }
  } by {
    stalled_place(board, solved, digit, band, row, stack, column)
  }

  deduction.settled_everywhere(notes, solved)
  prove every cell in 0..cell_count, digit in 0..9 {
    if has_cell(notes[digit], cell) { given[cell] == 0 or given[cell] == digit + 1 }
  } by {
    cell_can_go(board, digit, cell)
    given_is_alone(board, solved, given, digit, cell / 27, cell % 27 / 9, cell % 9 / 3, cell % 3)
  }

  deduction.settled_is_stall(notes, given)
}

proof fn candidates_are_covering(
  box: BoxLines,
  row: Third,
  column: Third,
  given: Grid,
  cell: Cell,
  count: Int,
) {
  require 0 <= count <= 9,
    every digit in 0..9 {
      is_candidate(given, cell, digit) == box[digit].covers(row, column)
    }

  claim candidates_below(given, cell, count) == covering(box, row, column, count)

  if count > 0 {
    candidates_are_covering(box, row, column, given, cell, count - 1)
  }
}

proof fn one_candidate(given: Grid, cell: Cell, digit: Int, count: Int) {
  require 0 <= count <= 9,
    every other in 0..9 { other == digit or not is_candidate(given, cell, other) }
  claim candidates_below(given, cell, count) <= Int(digit < count)

  if count > 0 { one_candidate(given, cell, digit, count - 1) }
}

// At a stall, a cell's key says how many candidates it has.
pub proof fn key_at_stall(
  board: BoardLines,
  is_clue: Layout,
  given: Grid,
  solution: Grid,
  cell: Cell,
) {
  spec key = key_at(board, is_clue, cell)

  require is_stalled(board, 9), is_for(board, given), is_solution(solution, given)

  claim is_undecided(given, cell) == (key < not_offered)
  claim if key < not_offered {
    key == candidates_below(given, cell, 9) - 2 + (if is_clue[cell] { 0 } else { 8 })
      and every digit in 0..9 {
        is_candidate(given, cell, digit) == covers_cell(board, digit, cell)
      }
  }

  (band, row, stack, column) = (cell / 27, cell % 27 / 9, cell % 9 / 3, cell % 3)
  box = board[band][stack]
  stalled_is_stall(board, given, solution)
  prove every digit in 0..9 {
    is_candidate(given, cell, digit) == can_go(box, digit, row, column)
  } by {
    cell_can_go(board, digit, cell)
  }

  unfold key_in(box, row, column, is_clue[cell])
  if is_taken(box, row, column) {
    stalled_at(board, notes_of(solution), 0, band, stack)
    deduction.right_digit_is_candidate(solution, given, cell)
    prove every other in 0..9 {
      other == solution[cell] - 1 or not is_candidate(given, cell, other)
    } by {
      closed_is_forced(box, notes_of(solution), other, band, row, stack, column)
      closed_is_forced(box, notes_of(solution), solution[cell] - 1, band, row, stack, column)
    }

    one_candidate(given, cell, solution[cell] - 1, 9)
  } else {
    candidates_are_covering(box, row, column, given, cell, 9)
  }
}

pub proof fn best_is_next(
  board: BoardLines,
  is_clue: Layout,
  given: Grid,
  solution: Grid,
  cell: Cell,
) {
  require is_stalled(board, 9),
    is_for(board, given),
    is_solution(solution, given),
    is_best(board, is_clue, cell)
  claim deduction.is_next(given, is_clue, cell)
  claim every digit in 0..9 {
    is_candidate(given, cell, digit) == covers_cell(board, digit, cell)
  }

  key_at_stall(board, is_clue, given, solution, cell)
  prove every other in 0..cell_count {
    if is_undecided(given, other) {
      deduction.turn(is_clue[cell], candidates_below(given, cell, 9), cell)
        <= deduction.turn(is_clue[other], candidates_below(given, other, 9), other)
    }
  } by {
    key_at_stall(board, is_clue, given, solution, other)
  }
}

// From one stall to the next

pub proof fn inside_has_less(board: BoardLines, larger: BoardLines, notes: Notes) {
  require is_inside(board, larger), has_notes(board, notes)
  claim has_notes(larger, notes)
}

pub proof fn deducing_keeps_givens(before: BoardLines, after: BoardLines, given: Grid) {
  require is_deduced(before, after), is_for(before, given)
  claim is_for(after, given)

  unfold is_for(before, given)
  prove is_pinned(after, given)
}

// Notes that have a cell's digit alone in it have that digit nowhere else in the box.
proof fn given_has_its_box(
  kept: Notes,
  given: Grid,
  digit: Int,
  band: Third,
  row: Third,
  stack: Third,
  column: Third,
) {
  require is_settled(kept),
    obeys(kept, given),
    entry_at(given, band, row, stack, column) == digit + 1,
    0 <= digit < 9
  claim every r in 0..3, c in 0..3 {
    if has_place(kept[digit][band], r, stack, c) { r == row and c == column }
  }

  deduction.settled_at(kept, digit, band, row, stack, column)
}

pub proof fn placing_adds_given(
  before: BoardLines,
  after: BoardLines,
  given: Grid,
  cell: Cell,
  digit: Entry,
) {
  spec more = with_digit(given, cell, digit)

  require is_for(before, given),
    given[cell] == 0,
    digit != 0,
    is_placed(before, after, cell, digit - 1)

  claim is_for(after, more)

  unfold is_placed(before, after, cell, digit - 1)
  prove every other in 0..9, band in 0..3, row in 0..3, stack in 0..3, column in 0..3 {
    if entry_at(more, band, row, stack, column) == other + 1 {
      after[band][stack][other].is_inside(only(row, column))
    }
  } by {
    if cell == 27 * band + 9 * row + 3 * stack + column {} else {
      prove before[band][stack][other].is_inside(only(row, column))
    }
  }

  prove every kept: Notes {
    if is_settled(kept) and obeys(kept, more) { has_notes(after, kept) }
  } by {
    prove obeys(kept, given)
    given_has_its_box(kept, more, digit - 1, cell / 27, cell % 27 / 9, cell % 9 / 3, cell % 3)
    unfold has_notes(before, kept)
    unfold has_notes(after, kept)
  }
}

pub proof fn placed_is_in_solution(
  before: BoardLines,
  after: BoardLines,
  solution: Grid,
  cell: Cell,
  digit: Int,
) {
  require is_placed(before, after, cell, digit),
    0 <= digit < 9,
    is_solution(solution, deduction.no_givens),
    has_notes(after, notes_of(solution))
  claim solution[cell] == digit + 1

  deduction.solution_is_settled(solution, deduction.no_givens)
  box_has_digit(notes_of(solution), digit, cell / 27, cell % 9 / 3)
  prove every row in 0..3, column in 0..3 {
    if has_place(notes_of(solution)[digit][cell / 27], row, cell % 9 / 3, column) {
      row == cell % 27 / 9 and column == cell % 3
    }
  } by {
    has_note(after, notes_of(solution), digit, cell / 27, row, cell % 9 / 3, column)
  }

  prove has_place(notes_of(solution)[digit][cell / 27], cell % 27 / 9, cell % 9 / 3, cell % 3)
}

pub proof fn covered_grid_is_in_board(board: BoardLines, grid: Grid) {
  require every cell in 0..cell_count {
    grid[cell] != 0 and covers_cell(board, grid[cell] - 1, cell)
  }

  claim has_notes(board, notes_of(grid))

  prove every digit in 0..9, band in 0..3, row in 0..3, stack in 0..3, column in 0..3 {
    if has_place(notes_of(grid)[digit][band], row, stack, column) {
      board[band][stack][digit].covers(row, column)
    }
  } by {
    cell = 27 * band + 9 * row + 3 * stack + column
    prove covers_cell(board, digit, cell)
  }
}
