// Why deduction never removes the right candidate, and what an engine has to do to follow it.
part of deduction

pub proof fn place_in_both(a: u32, b: u32, row: Third, stack: Third, column: Third) {
  about has_place(a & b, row, stack, column)
  claim has_place(a & b, row, stack, column)
    == (has_place(a, row, stack, column) and has_place(b, row, stack, column))
}

pub proof fn place_in_either(a: u32, b: u32, row: Third, stack: Third, column: Third) {
  about has_place(a | b, row, stack, column)
  claim has_place(a | b, row, stack, column)
    == (has_place(a, row, stack, column) or has_place(b, row, stack, column))
}

pub proof fn place_in_others(a: u32, row: Third, stack: Third, column: Third) {
  about has_place(~a, row, stack, column)
  claim has_place(~a, row, stack, column) != has_place(a, row, stack, column)
}

pub spec fn is_part(places: u32, larger: u32) -> Bool {
  every row in 0..3, stack in 0..3, column in 0..3 {
    if has_place(places, row, stack, column) { has_place(larger, row, stack, column) }
  }
}

pub spec fn is_within(notes: Notes, larger: Notes) -> Bool {
  every digit in 0..9, band in 0..3 { is_part(notes[digit][band], larger[digit][band]) }
}

pub spec fn has_cells_of(larger: Notes, notes: Notes) -> Bool {
  every digit in 0..9, cell in 0..cell_count {
    if has_cell(notes[digit], cell) { has_cell(larger[digit], cell) }
  }
}

pub proof fn within_by_cells(notes: Notes, larger: Notes) {
  claim is_within(notes, larger) == has_cells_of(larger, notes)

  if is_within(notes, larger) {
    prove every digit in 0..9, cell in 0..cell_count {
      if has_cell(notes[digit], cell) { has_cell(larger[digit], cell) }
    } by {
      places_are_cells(notes[digit], cell / 27, cell % 27 / 9, cell % 9 / 3, cell % 3)
      places_are_cells(larger[digit], cell / 27, cell % 27 / 9, cell % 9 / 3, cell % 3)
    }
  }
}

// What settled notes say about one place.
pub proof fn settled_at(
  notes: Notes,
  digit: Int,
  band: Third,
  row: Third,
  stack: Third,
  column: Third,
) {
  spec places = notes[digit][band]

  require is_settled(notes), 0 <= digit < 9

  claim any other in 0..9 { has_place(notes[other][band], row, stack, column) }
  claim if has_place(places, row, stack, column) {
    leaves_rows(places, row, stack)
      and leaves_columns(notes[digit][next(band)], notes[digit][previous(band)], stack, column)
      and is_alone(places, row, stack, column) == every other in 0..9 {
        other == digit or not has_place(notes[other][band], row, stack, column)
      }
  }

  unfold follows_rules(
    places,
    notes[digit][next(band)],
    notes[digit][previous(band)],
    rivals(notes, digit, band),
  )
  rivals_are_others(notes, digit, band, row, stack, column)
}

// Whether a digit has a place in each box and each row of a band, and each place leaves the others
// one.
pub spec fn shares_rows(places: u32) -> Bool {
  (any row in 0..3, stack in 0..3 { in_row(places, row, stack) })
    and every row in 0..3, stack in 0..3 {
      if in_row(places, row, stack) { leaves_rows(places, row, stack) }
    }
}

pub proof fn some_place(places: u32) {
  require 0 < places < 1 << 27
  claim any row in 0..3, stack in 0..3 { in_row(places, row, stack) } by bits
}

pub proof fn settled_shares_rows(notes: Notes, digit: Int, band: Third) {
  require is_settled(notes), 0 <= digit < 9
  claim shares_rows(notes[digit][band])

  unfold follows_rules(
    notes[digit][band],
    notes[digit][next(band)],
    notes[digit][previous(band)],
    rivals(notes, digit, band),
  )
  some_place(notes[digit][band])
}

// The converse of `settled_at`.
pub spec fn is_settled_at(
  notes: Notes,
  digit: Int,
  band: Third,
  row: Third,
  stack: Third,
  column: Third,
) -> Bool {
  require 0 <= digit < 9

  places = notes[digit][band]
  leaves_rows(places, row, stack)
    and leaves_columns(notes[digit][next(band)], notes[digit][previous(band)], stack, column)
    and is_alone(places, row, stack, column) == every other in 0..9 {
      other == digit or not has_place(notes[other][band], row, stack, column)
    }
}

pub proof fn settled_everywhere(notes: Notes, kept: Notes) {
  require is_settled(kept),
    is_within(kept, notes),
    every digit in 0..9, band in 0..3 { notes[digit][band] < 1 << 27 }
  require every digit in 0..9, band in 0..3, row in 0..3, stack in 0..3, column in 0..3 {
    if has_place(notes[digit][band], row, stack, column) {
      is_settled_at(notes, digit, band, row, stack, column)
    }
  }

  claim is_settled(notes)

  prove every digit in 0..9, band in 0..3 {
    follows_rules(
      notes[digit][band],
      notes[digit][next(band)],
      notes[digit][previous(band)],
      rivals(notes, digit, band),
    )
  } by {
    settled_shares_rows(kept, digit, band)
    zero_has_no_places()
    prove notes[digit][band] != 0
    prove every row in 0..3, stack in 0..3, column in 0..3 {
      if has_place(notes[digit][band], row, stack, column) {
        is_alone(notes[digit][band], row, stack, column)
          != has_place(rivals(notes, digit, band), row, stack, column)
      } else {
        has_place(rivals(notes, digit, band), row, stack, column)
      }
    } by {
      rivals_are_others(notes, digit, band, row, stack, column)
      settled_at(kept, digit, band, row, stack, column)
      prove any other in 0..9 { has_place(notes[other][band], row, stack, column) }
      if has_place(notes[digit][band], row, stack, column) {
        prove is_settled_at(notes, digit, band, row, stack, column)
      }
    }
  }
}

pub proof fn places_are_cells(
  cells: [u32; 4],
  band: Third,
  row: Third,
  stack: Third,
  column: Third,
) {
  claim has_place(cells[band], row, stack, column)
    == has_cell(cells, 27 * band + 9 * row + 3 * stack + column)
}

pub proof fn zero_has_no_places() {
  claim every row in 0..3, stack in 0..3, column in 0..3 { not has_place(0, row, stack, column) }
}

pub proof fn rivals_are_others(
  notes: Notes,
  digit: Int,
  band: Third,
  row: Third,
  stack: Third,
  column: Third,
) {
  claim has_place(rivals(notes, digit, band), row, stack, column) == any other in 0..9 {
    other != digit and has_place(notes[other][band], row, stack, column)
  }

  unfold rivals(notes, digit, band)
}

// Whether the notes are where deduction ends, for these givens.
pub spec fn is_stall(notes: Notes, given: Grid) -> Bool {
  opaque

  every cell in 0..cell_count, digit in 0..9 {
    has_cell(notes[digit], cell) == is_candidate(given, cell, digit)
  }
}

// Whether the notes have every candidate, and no other digit in a cell that's given.
pub spec fn has_candidates(notes: Notes, given: Grid) -> Bool {
  obeys(notes, given) and every kept: Notes {
    if is_settled(kept) and obeys(kept, given) { is_within(kept, notes) }
  }
}

pub proof fn settled_is_stall(notes: Notes, given: Grid) {
  require is_settled(notes), has_candidates(notes, given)
  claim is_stall(notes, given)

  prove every kept: Notes {
    if is_settled(kept) and obeys(kept, given) { has_cells_of(notes, kept) }
  } by {
    within_by_cells(kept, notes)
  }
}

// Giving a cell a digit only takes that cell's other candidates.
pub proof fn placing_keeps_candidates(
  before: Notes,
  after: Notes,
  given: Grid,
  cell: Cell,
  digit: puzzle.Entry,
) {
  require is_stall(before, given), given[cell] == 0, digit != 0
  require every index in 0..9, other in 0..cell_count {
    has_cell(after[index], other)
      == (has_cell(before[index], other) and (other != cell or index == digit - 1))
  }

  claim has_candidates(after, with_digit(given, cell, digit))

  prove every kept: Notes {
    if is_settled(kept) and obeys(kept, with_digit(given, cell, digit)) { is_within(kept, after) }
  } by {
    within_by_cells(kept, after)
  }
}

// The cells of a band that pass a test.
pub spec fn band_where(passes: fn(Third, Third, Third) -> Bool) -> u32 {
  opaque

  claim result < 1 << 27
  claim every row in 0..3, stack in 0..3, column in 0..3 {
    has_place(result, row, stack, column) == passes(row, stack, column)
  }

  var cells = u32(0)
  for bit in 0..27 {
    invariant cells < 1 << 27
    invariant every k in 0..27 {
      ((cells >> k) & 1 == 1) == (k < bit and passes(k / 9, k % 9 / 3, k % 3))
    }

    cells |= if passes(bit / 9, bit % 9 / 3, bit % 3) { u32(1) << bit } else { 0 }
  }

  cells
}

// The notes that have just a grid's digits.
pub spec fn notes_of(grid: Grid) -> Notes {
  opaque

  claim every digit in 0..9, band in 0..3 { result[digit][band] == band_of(grid, digit, band) }

  var notes = [[u32(0); 4]; 9]
  for digit in 0..9 {
    notes[digit] = [band_of(grid, digit, 0), band_of(grid, digit, 1), band_of(grid, digit, 2), 0]
  }

  notes
}

pub spec fn band_of(grid: Grid, digit: Int, band: Third) -> u32 {
  opaque

  claim result < 1 << 27
  claim every row in 0..3, stack in 0..3, column in 0..3 {
    has_place(result, row, stack, column) == (entry_at(grid, band, row, stack, column) == digit + 1)
  }

  band_where((row, stack, column) => entry_at(grid, band, row, stack, column) == digit + 1)
}

pub spec fn entry_at(grid: Grid, band: Third, row: Third, stack: Third, column: Third) -> Int {
  grid[27 * band + 9 * row + 3 * stack + column]
}

pub proof fn notes_have_digits(grid: Grid) {
  claim every digit in 0..9, cell in 0..cell_count {
    has_cell(notes_of(grid)[digit], cell) == (grid[cell] == digit + 1)
  } by {
    places_are_cells(notes_of(grid)[digit], cell / 27, cell % 27 / 9, cell % 9 / 3, cell % 3)
  }
}

proof fn peers_differ(solution: Grid, given: Grid, a: Cell, b: Cell) {
  require is_solution(solution, given), a != b, puzzle.are_peers(a, b)
  claim solution[a] != solution[b]
}

proof fn box_has_digit(solution: Grid, given: Grid, digit: Int, band: Third, stack: Third) {
  require is_solution(solution, given), 0 <= digit < 9
  claim any row in 0..3, column in 0..3 {
    has_place(band_of(solution, digit, band), row, stack, column)
  }

  entries = range_list(0, 9).map(place => entry_at(solution, band, place / 3, stack, place % 3))

  puzzle.nine_different_have_all(entries, digit + 1)
  if entries.find(digit + 1) is some(place) {
    prove has_place(band_of(solution, digit, band), place / 3, stack, place % 3)
  }
}

proof fn no_repeats(
  solution: Grid,
  given: Grid,
  digit: Int,
  band: Third,
  row: Third,
  stack: Third,
  column: Third,
) {
  require is_solution(solution, given),
    has_place(band_of(solution, digit, band), row, stack, column)
  claim every other_band in 0..3, other_row in 0..3, other_stack in 0..3, other_column in 0..3 {
    if has_place(band_of(solution, digit, other_band), other_row, other_stack, other_column) {
      (band == other_band and row == other_row and stack == other_stack and column == other_column)
        or not ((band == other_band and (row == other_row or stack == other_stack))
          or (stack == other_stack and column == other_column))
    }
  } by {
    (a, b) = (
      27 * band + 9 * row + 3 * stack + column,
      27 * other_band + 9 * other_row + 3 * other_stack + other_column,
    )
    prove a / 9 == 3 * band + row and a % 9 == 3 * stack + column and a / 27 == band
    prove b / 9 == 3 * other_band + other_row
      and b % 9 == 3 * other_stack + other_column
      and b / 27 == other_band
    if a != b and puzzle.are_peers(a, b) { peers_differ(solution, given, a, b) }
  }
}

proof fn solved_place(
  solution: Grid,
  given: Grid,
  digit: Int,
  band: Third,
  row: Third,
  stack: Third,
  column: Third,
) {
  spec places = band_of(solution, digit, band)
  spec second = band_of(solution, digit, next(band))
  spec third = band_of(solution, digit, previous(band))

  require is_solution(solution, given), 0 <= digit < 9, has_place(places, row, stack, column)

  claim is_alone(places, row, stack, column)
  claim leaves_rows(places, row, stack) and leaves_columns(second, third, stack, column)

  no_repeats(solution, given, digit, band, row, stack, column)
  box_has_digit(solution, given, digit, band, next(stack))
  box_has_digit(solution, given, digit, band, previous(stack))
  prove every r in 0..3, c in 0..3 {
    if has_place(places, r, next(stack), c) { r != row and not in_row(places, r, previous(stack)) }
  } by {
    no_repeats(solution, given, digit, band, r, next(stack), c)
  }

  box_has_digit(solution, given, digit, next(band), stack)
  box_has_digit(solution, given, digit, previous(band), stack)
  prove every r in 0..3, c in 0..3 {
    if has_place(second, r, stack, c) { c != column and not in_column(third, stack, c) }
  } by {
    no_repeats(solution, given, digit, next(band), r, stack, c)
  }
}

pub proof fn solution_is_settled(solution: Grid, given: Grid) {
  require is_solution(solution, given)
  claim is_settled(notes_of(solution)) and obeys(notes_of(solution), given)

  notes = notes_of(solution)
  notes_have_digits(solution)
  prove every digit in 0..9, band in 0..3 {
    follows_rules(
      notes[digit][band],
      notes[digit][next(band)],
      notes[digit][previous(band)],
      rivals(notes, digit, band),
    )
  } by {
    prove every row in 0..3, stack in 0..3, column in 0..3 {
      has_place(notes[digit][band], row, stack, column)
        != has_place(rivals(notes, digit, band), row, stack, column)
    } by {
      rivals_are_others(notes, digit, band, row, stack, column)
      prove has_place(
        notes[entry_at(solution, band, row, stack, column) - 1][band],
        row,
        stack,
        column,
      )
    }

    prove every row in 0..3, stack in 0..3, column in 0..3 {
      if has_place(notes[digit][band], row, stack, column) {
        leaves_rows(notes[digit][band], row, stack)
          and is_alone(notes[digit][band], row, stack, column)
          and leaves_columns(notes[digit][next(band)], notes[digit][previous(band)], stack, column)
      }
    } by {
      solved_place(solution, given, digit, band, row, stack, column)
    }

    box_has_digit(solution, given, digit, band, 0)
    zero_has_no_places()
    unfold follows_rules(
      notes[digit][band],
      notes[digit][next(band)],
      notes[digit][previous(band)],
      rivals(notes, digit, band),
    )
  }
}

// Deduction never removes the right candidate.
pub proof fn right_digit_is_candidate(solution: Grid, given: Grid, cell: Cell) {
  require is_solution(solution, given)
  claim is_candidate(given, cell, solution[cell] - 1)

  solution_is_settled(solution, given)
  notes_have_digits(solution)
}

pub proof fn ranks_grow(given: Grid, cell: Cell, digit: Int, limit: Int) {
  require 0 <= digit < limit, is_candidate(given, cell, digit)
  decreases limit
  claim candidates_below(given, cell, digit) < candidates_below(given, cell, limit)

  if digit < limit - 1 { ranks_grow(given, cell, digit, limit - 1) }
}

proof fn given_is_decided(given: Grid, cell: Cell, limit: Int) {
  require given[cell] != 0, limit >= 0
  claim candidates_below(given, cell, limit) <= Int(limit >= given[cell])

  if limit > 0 { given_is_decided(given, cell, limit - 1) }
}

// What a choice adds to the number.
pub proof fn one_choice(given: Grid, is_clue: Layout, solution: Grid, cell: Cell) {
  require is_solution(solution, given), is_next(given, is_clue, cell)

  spec rank = candidates_below(given, cell, solution[cell] - 1)
  spec more = with_digit(given, cell, solution[cell])
  claim given[cell] == 0 and is_solution(solution, more)
  claim is_candidate(given, cell, solution[cell] - 1) and rank < candidates_below(given, cell, 9)
  claim value_of_choices(given, is_clue, solution)
    == rank + candidates_below(given, cell, 9) * value_of_choices(more, is_clue, solution)

  unfold is_next(given, is_clue, cell)
  if given[cell] != 0 { given_is_decided(given, cell, 9) }
  right_digit_is_candidate(solution, given, cell)
  ranks_grow(given, cell, solution[cell] - 1, 9)
  prove every other in 0..cell_count {
    if is_next(given, is_clue, other) { other == cell }
  } by {
    unfold is_next(given, is_clue, other)
  }

  prove range_list(0, cell_count).find_where(each => is_next(given, is_clue, each)) == cell
}

// A digit that's taken off a solution's number picks that solution's candidate.
pub proof fn choice_reads_back(
  given: Grid,
  is_clue: Layout,
  solution: Grid,
  cell: Cell,
  digit: puzzle.Entry,
  before: Int,
  after: Int,
) {
  spec more = with_digit(given, cell, digit)

  require is_solution(solution, given),
    is_next(given, is_clue, cell),
    digit != 0,
    is_candidate(given, cell, digit - 1)
  require before
    == candidates_below(given, cell, digit - 1) + candidates_below(given, cell, 9) * after

  claim is_solution(solution, more) == (solution[cell] == digit)
  claim (before == value_of_choices(given, is_clue, solution))
    == (solution[cell] == digit and after == value_of_choices(more, is_clue, solution))

  one_choice(given, is_clue, solution, cell)
  if before == value_of_choices(given, is_clue, solution) {
    number.one_way_to_split(
      candidates_below(given, cell, 9),
      candidates_below(given, cell, digit - 1),
      after,
      candidates_below(given, cell, solution[cell] - 1),
      value_of_choices(with_digit(given, cell, solution[cell]), is_clue, solution),
    )
    if digit != solution[cell] {
      ranks_grow(given, cell, min(digit, solution[cell]) - 1, max(digit, solution[cell]) - 1)
    }
  }
}

pub proof fn no_choice(given: Grid, is_clue: Layout, solution: Grid) {
  require every cell in 0..cell_count { not is_undecided(given, cell) }
  claim value_of_choices(given, is_clue, solution) == 0
}

// The choices need fewer than 257 bits.
pub proof fn choices_are_few(given: Grid, is_clue: Layout, solution: Grid) {
  decreases blanks(given)
  claim value_of_choices(given, is_clue, solution) < 9.power(blanks(given))

  if range_list(0, cell_count).find_where(each => is_next(given, is_clue, each)) is some(cell) {
    if given[cell] == 0 and solution[cell] != 0 {
      more = with_digit(given, cell, solution[cell])
      choices_are_few(more, is_clue, solution)
    }
  }
}
