// Why the engine ends where ../deduction.stet says, and always ends.
part of board

spec fn count_at(places: [Cells], cell: Cell) -> Int {
  places.count(cells => has_cell(cells, cell))
}

// The cell's count, among those that `count_candidates` makes.
spec fn tally(counts: [Cells; 4], cell: Cell) -> Int {
  Int(has_cell(counts[0], cell))
    + 2 * Int(has_cell(counts[1], cell))
    + 4 * Int(has_cell(counts[2], cell))
    + 8 * Int(has_cell(counts[3], cell))
}

// This reads the bitboards as numbers, so it falls whenever a candidate is removed.
spec fn weight(places: [Cells; 9]) -> Int {
  claim result >= 0

  places.sum(cells => Int(cells[0]) + Int(cells[1]) + Int(cells[2]) + Int(cells[3]))
}

spec fn is_no_larger(after: [Cells; 9], before: [Cells; 9]) -> Bool {
  every index in 0..9, lane in 0..4 { after[index][lane] <= before[index][lane] }
}

proof fn removing_lightens(after: [Cells; 9], before: [Cells; 9]) {
  require is_no_larger(after, before)

  about is_no_larger(after, before)
  claim after == before or weight(after) < weight(before)
}

// Whether no bit is set that isn't a cell's.
spec fn are_clean(cells: Cells) -> Bool {
  every lane in 0..4 { cells[lane] <= all_cells[lane] }
}

spec fn is_clean(places: [Cells; 9]) -> Bool {
  every index in 0..9 { are_clean(places[index]) }
}

// What the tricks in ../bands.stet do to each place.

spec fn has_row(places: u32, row: Third) -> Bool {
  in_row(places, row, 0) or in_row(places, row, 1) or in_row(places, row, 2)
}

spec fn is_alone_in_row(places: u32, row: Third, stack: Third, column: Third) -> Bool {
  not (in_row(places, row, next(stack))
    or in_row(places, row, previous(stack))
    or has_place(places, row, stack, next(column))
    or has_place(places, row, stack, previous(column)))
}

proof fn rows_with_at(places: u32, row: Third, stack: Third, column: Third) {
  claim has_place(bands.rows_with(places), row, stack, column) == has_row(places, row) by {
    cases row, stack, column
  }
}

proof fn alone_in_row_at(places: u32, row: Third, stack: Third, column: Third) {
  require has_row(places, 0), has_row(places, 1)
  claim has_place(bands.alone_in_row(places), row, stack, column)
    == (has_place(places, row, stack, column) and is_alone_in_row(places, row, stack, column))
}

proof fn leaving_boxes_at(places: u32, row: Third, stack: Third, column: Third) {
  claim has_place(bands.leaving_boxes(places), row, stack, column)
      == (has_place(places, row, stack, column) and leaves_rows(places, row, stack)) by {
    cases row, stack, column
  }
}

proof fn leaving_columns_at(second: u32, third: u32, row: Third, stack: Third, column: Third) {
  claim has_place(
    bands.leaving_columns(bands.columns_with(second), bands.columns_with(third)),
    row,
    stack,
    column,
  ) == leaves_columns(second, third, stack, column)
}

proof fn full_band(places: u32) {
  claim (bands.full & ~places == 0) == every row in 0..3, stack in 0..3, column in 0..3 {
    has_place(places, row, stack, column)
  } by bits
}

proof fn has_every_row(places: u32) {
  require shares_rows(places)
  claim every row in 0..3 { has_row(places, row) }
}

// Where the rows are shared out, a digit is alone in its box just when it's alone in its row.
proof fn alone_both_ways(places: u32, row: Third, stack: Third, column: Third) {
  require shares_rows(places), has_place(places, row, stack, column)
  claim is_alone(places, row, stack, column) == is_alone_in_row(places, row, stack, column)
}

proof fn placing_removes(before: Notes, after: Notes, placed: Cells, cell: Cell, digit: Digit) {
  require every other: Cell { has_cell(placed, other) == (other == cell) }
  require every index in 0..9, lane in 0..4 {
    after[index][lane]
      == before[index][lane] & ~(placed[lane] & if index == digit - 1 { 0 } else { bands.full })
  }

  claim every index in 0..9, other: Cell {
    has_cell(after[index], other)
      == (has_cell(before[index], other) and (other != cell or index == digit - 1))
  } by {
    removing_a_bit(before[index][other / 27], placed[other / 27], other % 27)
  }

  claim count_at(after, cell) <= 1
}

proof fn removing_a_bit(places: u32, placed: u32, bit: Int) {
  require 0 <= bit < 27
  claim (((places & ~(placed & bands.full)) >> bit) & 1 == 1)
    == ((places >> bit) & 1 == 1 and (placed >> bit) & 1 != 1)
}

// One sweep

spec fn are_overlaps(places: [Cells; 9], once: Cells, twice: Cells) -> Bool {
  every digit in 0..9, band in 0..3 {
    once[band] == places[digit][band] | rivals(places, digit, band)
      and places[digit][band] & twice[band] == places[digit][band] & rivals(places, digit, band)
  }
}

spec fn rows_left(before: Cells, undecided: Cells, taken: Cells, band: Third) -> u32 {
  opaque

  narrowed_rows(before[band], undecided[band], taken[band])
}

spec fn is_narrowed(after: Cells, before: Cells, undecided: Cells, taken: Cells) -> Bool {
  opaque

  every band in 0..3 {
    second = bands.columns_with(rows_left(before, undecided, taken, next(band)))
    third = bands.columns_with(rows_left(before, undecided, taken, previous(band)))
    after[band] == rows_left(before, undecided, taken, band) & bands.leaving_columns(second, third)
  }
}

spec fn is_covered(once: u32, places: u32) -> Bool {
  opaque
  bands.full & ~(once & bands.rows_with(places)) == 0
}

// A sweep's values. `middle` has the places once each digit has been narrowed, and `takens` has
// `taken` as each digit found it.
spec data Sweep {
  before: Notes,
  once: Cells,
  twice: Cells,
  takens: [Cells; 10],
  middle: Notes,
  alone: Notes,
  after: Notes,
}

spec fn Sweep.singles(self, digit: Int, band: Third) -> u32 {
  require 0 <= digit < 9

  bands.alone_in_row(@middle[digit][band])
}

spec fn Sweep.is_right(self) -> Bool {
  are_overlaps(@before, @once, @twice) and @takens[0] == no_cells and every digit in 0..9 {
    is_narrowed(@middle[digit], @before[digit], @twice, @takens[digit])
      and are_singles(@alone[digit], @middle[digit])
      and is_union(@takens[digit + 1], @takens[digit], @alone[digit])
      and is_yielded(@after[digit], @middle[digit], @alone[digit], @takens[9])
  }
}

spec fn are_singles(singles: Cells, places: Cells) -> Bool {
  opaque

  every band in 0..3 { singles[band] == bands.alone_in_row(places[band]) }
}

spec fn is_union(union: Cells, a: Cells, b: Cells) -> Bool {
  opaque

  every band in 0..3 { union[band] == a[band] | b[band] }
}

spec fn is_yielded(after: Cells, before: Cells, singles: Cells, taken: Cells) -> Bool {
  opaque

  every band in 0..3 { after[band] == before[band] & (singles[band] | ~taken[band]) }
}

// A digit's places that aren't taken, or in the row of one of its naked singles.
spec fn unopposed(before: Cells, undecided: Cells, taken: Cells, band: Third) -> u32 {
  opaque

  claim every row in 0..3, stack in 0..3, column in 0..3 {
    has_place(result, row, stack, column)
      == (has_place(before[band], row, stack, column)
        and not has_place(taken[band], row, stack, column)
        and not (has_place(undecided[band], row, stack, column)
          and has_row(before[band] & ~undecided[band], row)))
  } by {
    rows_with_at(before[band] & ~undecided[band], row, stack, column)
  }

  naked = before[band] & ~undecided[band]
  before[band] & ~taken[band] & (naked | ~bands.rows_with(naked))
}

proof fn rows_left_at(before: Cells, undecided: Cells, taken: Cells, band: Third) {
  spec left = unopposed(before, undecided, taken, band)
  claim every row in 0..3, stack in 0..3, column in 0..3 {
    has_place(rows_left(before, undecided, taken, band), row, stack, column)
      == (has_place(left, row, stack, column) and leaves_rows(left, row, stack))
  } by {
    leaving_boxes_at(left, row, stack, column)
  }
}

proof fn narrowed_at(
  after: Cells,
  before: Cells,
  undecided: Cells,
  taken: Cells,
  band: Third,
  row: Third,
  stack: Third,
  column: Third,
) {
  spec second = rows_left(before, undecided, taken, next(band))
  spec third = rows_left(before, undecided, taken, previous(band))

  require is_narrowed(after, before, undecided, taken)

  claim has_place(after[band], row, stack, column)
    == (has_place(rows_left(before, undecided, taken, band), row, stack, column)
      and leaves_columns(second, third, stack, column))

  unfold is_narrowed(after, before, undecided, taken)
  leaving_columns_at(second, third, row, stack, column)
}

proof fn after_at(run: Sweep, digit: Int, band: Third, row: Third, stack: Third, column: Third) {
  require run.is_right(), 0 <= digit < 9
  claim has_place(run.after[digit][band], row, stack, column)
    == (has_place(run.middle[digit][band], row, stack, column)
      and (has_place(run.singles(digit, band), row, stack, column)
        or not has_place(run.takens[9][band], row, stack, column)))

  deduction.place_in_both(
    run.middle[digit][band],
    run.singles(digit, band) | ~run.takens[9][band],
    row,
    stack,
    column,
  )
}

proof fn sweep_only_removes(run: Sweep) {
  require run.is_right()
  claim is_within(run.middle, run.before)
    and is_within(run.after, run.middle)
    and is_within(run.after, run.before)

  prove every digit in 0..9, band in 0..3, row in 0..3, stack in 0..3, column in 0..3 {
    if has_place(run.middle[digit][band], row, stack, column) {
      has_place(run.before[digit][band], row, stack, column)
    }
  } by {
    narrowed_at(
      run.middle[digit],
      run.before[digit],
      run.twice,
      run.takens[digit],
      band,
      row,
      stack,
      column,
    )
    rows_left_at(run.before[digit], run.twice, run.takens[digit], band)
  }

  prove every digit in 0..9, band in 0..3, row in 0..3, stack in 0..3, column in 0..3 {
    if has_place(run.after[digit][band], row, stack, column) {
      has_place(run.middle[digit][band], row, stack, column)
    }
  } by {
    after_at(run, digit, band, row, stack, column)
  }
}

proof fn overlaps_at(run: Sweep, digit: Int, band: Third, row: Third, stack: Third, column: Third) {
  require are_overlaps(run.before, run.once, run.twice),
    0 <= digit < 9,
    has_place(run.before[digit][band], row, stack, column)
  claim has_place(run.once[band], row, stack, column)
  claim has_place(run.twice[band], row, stack, column) == any other in 0..9 {
    other != digit and has_place(run.before[other][band], row, stack, column)
  }

  deduction.rivals_are_others(run.before, digit, band, row, stack, column)
  deduction.place_in_either(
    run.before[digit][band],
    rivals(run.before, digit, band),
    row,
    stack,
    column,
  )
  deduction.place_in_both(
    run.before[digit][band],
    rivals(run.before, digit, band),
    row,
    stack,
    column,
  )
  deduction.place_in_both(run.before[digit][band], run.twice[band], row, stack, column)
}

proof fn taken_at(run: Sweep, count: Int, band: Third, row: Third, stack: Third, column: Third) {
  require run.is_right(), 0 <= count <= 9
  claim has_place(run.takens[count][band], row, stack, column)
    == any digit in 0..count { has_place(run.singles(digit, band), row, stack, column) }

  if count == 0 {} else {
    taken_at(run, count - 1, band, row, stack, column)
    unfold are_singles(run.alone[count - 1], run.middle[count - 1])
    deduction.place_in_either(
      run.takens[count - 1][band],
      run.singles(count - 1, band),
      row,
      stack,
      column,
    )
  }
}

// A hidden single is its cell's only digit in any settled notes that it came from.
proof fn hidden_single_is_forced(
  places: u32,
  kept: Notes,
  digit: Int,
  band: Third,
  row: Third,
  stack: Third,
  column: Third,
) {
  require is_settled(kept),
    0 <= digit < 9,
    is_part(kept[digit][band], places),
    has_place(bands.alone_in_row(places), row, stack, column)
  claim every other in 0..9 {
    has_place(kept[other][band], row, stack, column) == (other == digit)
  }

  deduction.settled_shares_rows(kept, digit, band)
  has_every_row(kept[digit][band])
  alone_in_row_at(places, row, stack, column)

  alone_both_ways(kept[digit][band], row, stack, column)
  deduction.settled_at(kept, digit, band, row, stack, column)
}

// And a naked single is its digit's only place in the row.
proof fn naked_single_is_forced(
  run: Sweep,
  kept: Notes,
  digit: Int,
  band: Third,
  row: Third,
  stack: Third,
  column: Third,
) {
  require are_overlaps(run.before, run.once, run.twice),
    is_settled(kept),
    is_within(kept, run.before),
    0 <= digit < 9
  require has_place(run.before[digit][band], row, stack, column),
    not has_place(run.twice[band], row, stack, column)
  claim every other_stack in 0..3, other_column in 0..3 {
    has_place(kept[digit][band], row, other_stack, other_column)
      == (other_stack == stack and other_column == column)
  }

  overlaps_at(run, digit, band, row, stack, column)
  prove every other in 0..9 {
    other == digit or not has_place(kept[other][band], row, stack, column)
  }

  deduction.settled_at(kept, digit, band, row, stack, column)
  deduction.settled_shares_rows(kept, digit, band)
}

proof fn rows_keep(run: Sweep, kept: Notes, digit: Int, band: Third) {
  require run.is_right(), is_settled(kept), is_within(kept, run.before), 0 <= digit < 9
  require every earlier in 0..digit { is_part(kept[earlier][band], run.middle[earlier][band]) }
  claim is_part(kept[digit][band], rows_left(run.before[digit], run.twice, run.takens[digit], band))

  left = unopposed(run.before[digit], run.twice, run.takens[digit], band)
  prove every row in 0..3, stack in 0..3, column in 0..3 {
    if has_place(kept[digit][band], row, stack, column) { has_place(left, row, stack, column) }
  } by {
    taken_at(run, digit, band, row, stack, column)
    prove every earlier in 0..digit {
      not has_place(run.singles(earlier, band), row, stack, column)
    } by {
      hidden_single_is_forced(run.middle[earlier][band], kept, earlier, band, row, stack, column)
    }

    prove every s in 0..3, c in 0..3 {
      if has_place(run.before[digit][band] & ~run.twice[band], row, s, c) {
        not has_place(run.twice[band], row, stack, column)
      }
    } by {
      naked_single_is_forced(run, kept, digit, band, row, s, c)
    }
  }

  rows_left_at(run.before[digit], run.twice, run.takens[digit], band)
  prove every row in 0..3, stack in 0..3, column in 0..3 {
    if has_place(kept[digit][band], row, stack, column) { leaves_rows(left, row, stack) }
  } by {
    deduction.settled_at(kept, digit, band, row, stack, column)
  }
}

proof fn narrowing_keeps(run: Sweep, kept: Notes, count: Int) {
  require run.is_right(), is_settled(kept), is_within(kept, run.before), 0 <= count <= 9
  claim every digit in 0..count, band in 0..3 {
    is_part(kept[digit][band], run.middle[digit][band])
  }

  if count > 0 {
    digit = count - 1
    narrowing_keeps(run, kept, digit)
    prove every band in 0..3, row in 0..3, stack in 0..3, column in 0..3 {
      if has_place(kept[digit][band], row, stack, column) {
        has_place(run.middle[digit][band], row, stack, column)
      }
    } by {
      rows_keep(run, kept, digit, band)
      rows_keep(run, kept, digit, next(band))
      rows_keep(run, kept, digit, previous(band))
      deduction.settled_at(kept, digit, band, row, stack, column)
      narrowed_at(
        run.middle[digit],
        run.before[digit],
        run.twice,
        run.takens[digit],
        band,
        row,
        stack,
        column,
      )
    }
  }
}

proof fn stays_covered(run: Sweep, kept: Notes, digit: Int, band: Third) {
  require are_overlaps(run.before, run.once, run.twice),
    is_settled(kept),
    is_within(kept, run.before),
    0 <= digit < 9
  require is_part(kept[digit][band], run.middle[digit][band])
  claim is_covered(run.once[band], run.middle[digit][band])

  deduction.settled_shares_rows(kept, digit, band)
  has_every_row(kept[digit][band])
  prove every row in 0..3, stack in 0..3, column in 0..3 {
    has_place(run.once[band] & bands.rows_with(run.middle[digit][band]), row, stack, column)
  } by {
    deduction.settled_at(kept, digit, band, row, stack, column)
    prove every other in 0..9 {
      if has_place(kept[other][band], row, stack, column) {
        has_place(run.once[band], row, stack, column)
      }
    } by {
      overlaps_at(run, other, band, row, stack, column)
    }

    rows_with_at(run.middle[digit][band], row, stack, column)
  }

  full_band(run.once[band] & bands.rows_with(run.middle[digit][band]))
}

proof fn sweep_keeps(run: Sweep, kept: Notes) {
  require run.is_right(), is_settled(kept), is_within(kept, run.before)
  claim is_within(kept, run.middle) and is_within(kept, run.after)
  claim every digit in 0..9, band in 0..3 { is_covered(run.once[band], run.middle[digit][band]) }

  narrowing_keeps(run, kept, 9)
  prove every digit in 0..9, band in 0..3 {
    is_covered(run.once[band], run.middle[digit][band])
  } by {
    stays_covered(run, kept, digit, band)
  }

  prove every digit in 0..9, band in 0..3, row in 0..3, stack in 0..3, column in 0..3 {
    if has_place(kept[digit][band], row, stack, column) {
      has_place(run.after[digit][band], row, stack, column)
    }
  } by {
    taken_at(run, 9, band, row, stack, column)
    after_at(run, digit, band, row, stack, column)
    prove every other in 0..9 {
      if has_place(run.singles(other, band), row, stack, column) { other == digit }
    } by {
      hidden_single_is_forced(run.middle[other][band], kept, other, band, row, stack, column)
    }
  }
}

// In a sweep that removed nothing, each place passed each test.
proof fn idle_at(run: Sweep, digit: Int, band: Third, row: Third, stack: Third, column: Third) {
  spec places = run.before[digit][band]

  require run.is_right(),
    run.after == run.before,
    0 <= digit < 9,
    has_place(places, row, stack, column)

  claim has_place(run.middle[digit][band], row, stack, column) and leaves_rows(places, row, stack)
  claim leaves_columns(
    run.before[digit][next(band)],
    run.before[digit][previous(band)],
    stack,
    column,
  )
  claim not (has_place(run.twice[band], row, stack, column)
    and has_row(places & ~run.twice[band], row))
  claim has_place(run.singles(digit, band), row, stack, column)
    or not has_place(run.takens[9][band], row, stack, column)

  after_at(run, digit, band, row, stack, column)
  narrowed_at(
    run.middle[digit],
    run.before[digit],
    run.twice,
    run.takens[digit],
    band,
    row,
    stack,
    column,
  )
  rows_left_at(run.before[digit], run.twice, run.takens[digit], band)
  prove is_part(
    rows_left(run.before[digit], run.twice, run.takens[digit], next(band)),
    run.before[digit][next(band)],
  )
  prove is_part(
    rows_left(run.before[digit], run.twice, run.takens[digit], previous(band)),
    run.before[digit][previous(band)],
  )
}

proof fn idle_shares_rows(run: Sweep, kept: Notes, digit: Int, band: Third) {
  require run.is_right(),
    run.after == run.before,
    is_settled(kept),
    is_within(kept, run.before),
    0 <= digit < 9
  claim shares_rows(run.before[digit][band])

  deduction.settled_shares_rows(kept, digit, band)
  prove every row in 0..3, stack in 0..3, column in 0..3 {
    if has_place(run.before[digit][band], row, stack, column) {
      leaves_rows(run.before[digit][band], row, stack)
    }
  } by {
    idle_at(run, digit, band, row, stack, column)
  }
}

proof fn idle_naked_single(
  run: Sweep,
  kept: Notes,
  digit: Int,
  band: Third,
  row: Third,
  stack: Third,
  column: Third,
) {
  spec places = run.before[digit][band]

  require run.is_right(),
    run.after == run.before,
    is_settled(kept),
    is_within(kept, run.before),
    0 <= digit < 9
  require has_place(places, row, stack, column), not has_place(run.twice[band], row, stack, column)

  claim is_alone_in_row(places, row, stack, column)

  naked_single_is_forced(run, kept, digit, band, row, stack, column)
  prove every s in 0..3, c in 0..3 {
    if has_place(places, row, s, c) { s == stack and c == column }
  } by {
    idle_at(run, digit, band, row, s, c)
    naked_single_is_forced(run, kept, digit, band, row, s, c)
  }
}

proof fn idle_hidden_single(
  run: Sweep,
  kept: Notes,
  digit: Int,
  band: Third,
  row: Third,
  stack: Third,
  column: Third,
) {
  spec places = run.before[digit][band]

  require run.is_right(),
    run.after == run.before,
    is_settled(kept),
    is_within(kept, run.before),
    0 <= digit < 9
  require has_place(places, row, stack, column), is_alone_in_row(places, row, stack, column)

  claim every other in 0..9 {
    other == digit or not has_place(run.before[other][band], row, stack, column)
  }

  sweep_only_removes(run)
  narrowing_keeps(run, kept, 9)
  deduction.settled_shares_rows(kept, digit, band)
  has_every_row(kept[digit][band])
  idle_at(run, digit, band, row, stack, column)
  alone_in_row_at(run.middle[digit][band], row, stack, column)
  taken_at(run, 9, band, row, stack, column)
  hidden_single_is_forced(run.middle[digit][band], kept, digit, band, row, stack, column)
  prove every other in 0..9 {
    if has_place(run.before[other][band], row, stack, column) { other == digit }
  } by {
    idle_at(run, other, band, row, stack, column)
    hidden_single_is_forced(run.middle[other][band], kept, other, band, row, stack, column)
  }
}

proof fn idle_sweep_is_settled(run: Sweep, kept: Notes) {
  require run.is_right(),
    run.after == run.before,
    is_clean(run.before),
    is_settled(kept),
    is_within(kept, run.before)
  claim is_settled(run.before)

  prove every digit in 0..9, band in 0..3, row in 0..3, stack in 0..3, column in 0..3 {
    if has_place(run.before[digit][band], row, stack, column) {
      deduction.is_settled_at(run.before, digit, band, row, stack, column)
    }
  } by {
    idle_at(run, digit, band, row, stack, column)
    idle_shares_rows(run, kept, digit, band)
    alone_both_ways(run.before[digit][band], row, stack, column)
    overlaps_at(run, digit, band, row, stack, column)
    if not has_place(run.twice[band], row, stack, column) {
      idle_naked_single(run, kept, digit, band, row, stack, column)
    }

    if is_alone_in_row(run.before[digit][band], row, stack, column) {
      idle_hidden_single(run, kept, digit, band, row, stack, column)
    }
  }

  deduction.settled_everywhere(run.before, kept)
}

// From one stall to the next

// Deduction only removes candidates, keeps any settled notes, and ends settled if there are some.
spec fn is_deduced(before: Notes, after: Notes, is_possible: Bool) -> Bool {
  is_no_larger(after, before) and is_within(after, before) and every kept: Notes {
    if is_settled(kept) and is_within(kept, before) {
      is_possible and is_within(kept, after) and if is_clean(before) { is_settled(after) }
    }
  }
}

proof fn deducing_ends_at_stall(
  before: Notes,
  after: Notes,
  is_possible: Bool,
  given: Grid,
  solution: Grid,
) {
  require is_deduced(before, after, is_possible),
    is_clean(before),
    deduction.has_candidates(before, given),
    is_solution(solution, given)
  claim is_possible and is_clean(after) and is_stall(after, given)

  deduction.solution_is_settled(solution, given)
  deduction.within_by_cells(after, before)
  deduction.settled_is_stall(after, given)
}

proof fn empty_grid_is_a_stall() {
  claim is_stall([all_cells; 9], deduction.no_givens)

  notes = [all_cells; 9]
  full_band(bands.full)
  prove deduction.follows_rules(bands.full, bands.full, bands.full, bands.full)
  prove every digit in 0..9, band in 0..3 { rivals(notes, digit, band) == bands.full } by {
    cases digit, band
    unfold rivals(notes, digit, band)
  }

  prove is_settled(notes) by { unfold is_settled(notes) }
  deduction.settled_is_stall(notes, deduction.no_givens)
}

// The next choice

spec fn are_preferred(kept: Cells, cells: Cells, preferred: Cells) -> Bool {
  (every cell: Cell {
    if has_cell(kept, cell) { has_cell(cells, cell) }
  })
    and every cell: Cell, other: Cell {
      if has_cell(kept, cell) and has_cell(cells, other) {
        (has_cell(preferred, cell) or not has_cell(preferred, other))
          and (has_cell(kept, other) or has_cell(preferred, cell) != has_cell(preferred, other))
      }
    }
}

// Whether a cell isn't in `first`, and then its count's bits from this one up.
spec fn key(first: Cells, counts: [Cells; 4], cell: Cell, bit: Int) -> Int {
  require 0 <= bit <= 4
  decreases 4 - bit

  if bit == 4 {
    Int(not has_cell(first, cell))
  } else {
    2 * key(first, counts, cell, bit + 1) + Int(has_cell(counts[bit], cell))
  }
}

spec fn are_lowest(
  best: Cells,
  undecided: Cells,
  first: Cells,
  counts: [Cells; 4],
  bit: Int,
) -> Bool {
  require 0 <= bit <= 4

  (every cell: Cell {
    if has_cell(best, cell) { has_cell(undecided, cell) }
  })
    and every cell: Cell, other: Cell {
      if has_cell(best, cell) and has_cell(undecided, other) {
        key(first, counts, cell, bit) + Int(not has_cell(best, other))
          <= key(first, counts, other, bit)
      }
    }
}

proof fn one_more_bit(
  best: Cells,
  tied: Cells,
  lower: Cells,
  undecided: Cells,
  first: Cells,
  counts: [Cells; 4],
  bit: Int,
) {
  require 0 <= bit < 4,
    are_lowest(tied, undecided, first, counts, bit + 1),
    are_preferred(best, tied, lower)
  require every lane in 0..4 { lower[lane] == ~counts[bit][lane] }
  claim are_lowest(best, undecided, first, counts, bit)

  prove every cell: Cell { has_cell(lower, cell) != has_cell(counts[bit], cell) }
}

proof fn whole_key(first: Cells, counts: [Cells; 4], cell: Cell) {
  about key(first, counts, cell, 0)
  claim key(first, counts, cell, 0) == 16 * Int(not has_cell(first, cell)) + tally(counts, cell)
}

spec fn comes_first(places: [Cells; 9], first: Cells, cell: Cell) -> Bool {
  every other: Cell {
    if count_at(places, other) >= 2 {
      deduction.turn(has_cell(first, cell), count_at(places, cell), cell)
        <= deduction.turn(has_cell(first, other), count_at(places, other), other)
    }
  }
}

proof fn counts_at_stall(places: [Cells; 9], given: Grid, cell: Cell, count: Int) {
  require is_stall(places, given), 0 <= count <= 9
  claim count_at(places[..count], cell) == deduction.candidates_below(given, cell, count)

  if count > 0 { counts_at_stall(places, given, cell, count - 1) }
}

proof fn ranks_at_stall(candidates: Candidates, given: Grid, cell: Cell, digit: Digit) {
  require every index in 0..9 {
    ((candidates.bits >> index) & 1 == 1) == deduction.is_candidate(given, cell, index)
  }

  decreases digit
  claim candidates.rank(digit) == deduction.candidates_below(given, cell, digit - 1)

  if digit > 1 { ranks_at_stall(candidates, given, cell, digit - 1) }
}

// At a stall, the engine asks what ../deduction.stet says.
pub proof fn choice_is_next(
  board: Board,
  first: Cells,
  is_clue: Layout,
  given: Grid,
  choice: Choice,
) {
  require board.is_at(given),
    every cell: Cell { has_cell(first, cell) == is_clue[cell] },
    board.next_choice(first) == choice
  claim deduction.is_next(given, is_clue, choice.cell)
  claim choice.candidates.size() == deduction.candidates_below(given, choice.cell, 9)
  claim every digit: Digit {
    choice.candidates.has(digit) == deduction.is_candidate(given, choice.cell, digit - 1)
      and choice.candidates.rank(digit) == deduction.candidates_below(given, choice.cell, digit - 1)
  }

  unfold board.is_at(given)
  prove every cell: Cell {
    count_at(board.places, cell) == deduction.candidates_below(given, cell, 9)
  }

  prove every digit: Digit {
    choice.candidates.rank(digit) == deduction.candidates_below(given, choice.cell, digit - 1)
  } by {
    ranks_at_stall(choice.candidates, given, choice.cell, digit)
  }
}

// If there's nothing to ask, the board has only the solution.
pub proof fn last_stall(board: Board, first: Cells, is_clue: Layout, given: Grid, solution: Grid) {
  require board.is_at(given), board.next_choice(first) is none, is_solution(solution, given)
  claim deduction.value_of_choices(given, is_clue, solution) == 0
  claim every cell: Cell, entry: puzzle.Entry {
    if board.has_entry(cell, entry) { entry == solution[cell] }
  }

  unfold is_stall(board.places, given)
  prove every cell: Cell { not deduction.is_undecided(given, cell) } by {
    counts_at_stall(board.places, given, cell, 9)
  }

  deduction.no_choice(given, is_clue, solution)
  prove every cell: Cell, entry: puzzle.Entry {
    if board.has_entry(cell, entry) { entry == solution[cell] }
  } by {
    deduction.right_digit_is_candidate(solution, given, cell)
  }
}
