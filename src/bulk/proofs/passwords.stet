// Why the digits of a lane's choices are those that ../../deduction.stet gives its solution.
part of passwords

spec fn spells(text: [u8], value: Int) -> Bool {
  opaque

  words.words_in(text) == password.words_for(value)
}

// Whether the lane has a solution, and this is the number of its choices.
spec fn are_choices_of(value: Int, clues: Cells, solutions: Grids, lane: Lane) -> Bool {
  opaque

  is_solution(grid_in(solutions, lane), no_givens)
    and value == value_of_choices(no_givens, layout_in(clues, lane), grid_in(solutions, lane))
}

// One lane's filling, after these digits.
spec data Course {
  board: BoardLines,
  is_unfinished: Bool,
  is_clue: Layout,
  digits: List<Digits>,
  lane: Lane,
}

// Whether the digits so far are those that take the solution as far as these givens.
spec fn Course.has_reached(self, solution: Grid, given: Grid) -> Bool {
  opaque

  spans.is_for(@board, given)
    and is_solution(solution, given)
    and value_of_choices(no_givens, @is_clue, solution)
      == folded(@digits, @lane, value_of_choices(given, @is_clue, solution))
    and (@is_unfinished or every cell in 0..cell_count { not deduction.is_undecided(given, cell) })
}

spec fn Course.leads_to(self, solution: Grid) -> Bool {
  opaque

  any given: Grid { @has_reached(solution, given) }
}

spec fn allows(board: BoardLines, solution: Grid) -> Bool {
  opaque

  is_solution(solution, no_givens) and spans.has_notes(board, deduction.notes_of(solution))
}

// Whether it leads to each solution that its board still allows.
spec fn Course.is_good(self) -> Bool {
  opaque

  every solution: Grid {
    if allows(@board, solution) { @leads_to(solution) }
  }
}

spec fn course_of(work: Filling, clues: Cells, digits: [Digits], lane: Lane) -> Course {
  Course {
    board: work.board(lane),
    is_unfinished: holds(work.unfinished, lane),
    is_clue: layout_in(clues, lane),
    digits,
    lane,
  }
}

spec fn are_on_course(work: Filling, filling: Lanes, clues: Cells, digits: [Digits]) -> Bool {
  opaque

  every lane: Lane {
    if holds(filling, lane) { course_of(work, clues, digits, lane).is_good() }
  }
}

// Starting and deducing

proof fn course_starts(course: Course) {
  require spans.is_for(course.board, no_givens), course.is_unfinished, course.digits.is_empty()
  claim course.is_good()
}

proof fn all_start(work: Filling, filling: Lanes, clues: Cells) {
  require work.unfinished == filling, every lane: Lane { spans.is_for(work.board(lane), no_givens) }
  claim are_on_course(work, filling, clues, [])

  prove every lane: Lane {
    if holds(filling, lane) { course_of(work, clues, [], lane).is_good() }
  } by {
    course_starts(course_of(work, clues, [], lane))
  }
}

proof fn deducing_keeps_reach(before: Course, after: Course, solution: Grid, given: Grid) {
  require after == Course { ..before, board: after.board, is_unfinished: after.is_unfinished }
  require boards.is_advanced(before.board, before.is_unfinished, after.board, after.is_unfinished)
  require before.has_reached(solution, given)
  claim after.leads_to(solution)

  spans.deducing_keeps_givens(before.board, after.board, given)
}

proof fn larger_board_leads(before: Course, smaller: BoardLines, solution: Grid) {
  require before.is_good(), spans.is_inside(smaller, before.board), allows(smaller, solution)
  claim any given: Grid { before.has_reached(solution, given) }

  spans.inside_has_less(smaller, before.board, deduction.notes_of(solution))
}

proof fn course_deduces(before: Course, after: Course) {
  require before.is_good(),
    after == Course { ..before, board: after.board, is_unfinished: after.is_unfinished }
  require boards.is_advanced(before.board, before.is_unfinished, after.board, after.is_unfinished)
  claim after.is_good()

  prove every solution: Grid {
    if allows(after.board, solution) { after.leads_to(solution) }
  } by {
    larger_board_leads(before, after.board, solution)
    prove every given: Grid {
      if before.has_reached(solution, given) { after.leads_to(solution) }
    } by {
      deducing_keeps_reach(before, after, solution, given)
    }
  }
}

proof fn all_deduce(
  before: Filling,
  after: Filling,
  filling: Lanes,
  clues: Cells,
  digits: [Digits],
) {
  require are_on_course(before, filling, clues, digits)
  require every lane: Lane {
    boards.is_advanced(
      before.board(lane),
      holds(before.unfinished, lane),
      after.board(lane),
      holds(after.unfinished, lane),
    )
  }

  claim are_on_course(after, filling, clues, digits)

  prove every lane: Lane {
    if holds(filling, lane) { course_of(after, clues, digits, lane).is_good() }
  } by {
    course_deduces(course_of(before, clues, digits, lane), course_of(after, clues, digits, lane))
  }
}

// Choosing

spec fn is_base(choices: Choices, bases: Nibbles, lane: Lane) -> Bool {
  opaque

  count = count_below(choices.candidates, lane, 9)
  if holds(choices.asked, lane) {
    nibble(bases, lane) == count
  } else {
    count > 0 or nibble(bases, lane) == 1
  }
}

spec fn base_in(choices: Choices, lane: Lane) -> Int {
  if holds(choices.asked, lane) { count_below(choices.candidates, lane, 9) } else { 1 }
}

proof fn base_is_positive(
  choices: Choices,
  board: BoardLines,
  is_clue: Layout,
  bases: Nibbles,
  lane: Lane,
) {
  require choices.is_right(lane, board, is_clue), is_base(choices, bases, lane)
  claim nibble(bases, lane) == base_in(choices, lane) > 0
  claim holds(choices.asked, lane) or count_below(choices.candidates, lane, 9) == 0

  unfold count_below(choices.candidates, lane, 9) 10
}

// Whether a lane that's asked has picked one digit, and `digit` has its rank if it's a candidate.
spec fn is_picked(choices: Choices, picked: Nine, digit: Digits, lane: Lane) -> Bool {
  opaque

  nibble(digit.bases, lane) == base_in(choices, lane)
    and if holds(choices.asked, lane) {
      any pick in 0..9 {
        is_pick(choices, picked, nibble(digit.values, lane), pick, lane)
      }
    } else {
      nibble(digit.values, lane) == 0
    }
}

spec fn is_pick(choices: Choices, picked: Nine, rank: Int, pick: Int, lane: Lane) -> Bool {
  opaque

  0 <= pick < 9
    and boards.is_only(picked, pick, lane)
    and count_below(choices.candidates, lane, pick) == rank
}

proof fn ranks_grow(candidates: Nine, lane: Lane, digit: Int, limit: Int) {
  require 0 <= digit < limit <= 9
  decreases limit
  claim count_below(candidates, lane, digit) + Int(holds(candidates[digit], lane))
    <= count_below(candidates, lane, limit)

  if digit < limit - 1 { ranks_grow(candidates, lane, digit, limit - 1) }
}

spec fn with_rank(candidates: Nine, lane: Lane, rank: Int, limit: Int) -> Int {
  require 0 <= limit <= 9, 0 <= rank < count_below(candidates, lane, limit)
  claim 0 <= result < limit
    and holds(candidates[result], lane)
    and count_below(candidates, lane, result) == rank

  if rank < count_below(candidates, lane, limit - 1) {
    with_rank(candidates, lane, rank, limit - 1)
  } else {
    limit - 1
  }
}

proof fn rank_picks(choices: Choices, picked: Nine, digit: Digits, lane: Lane) {
  spec rank = nibble(digit.values, lane)

  require rank < nibble(digit.bases, lane), nibble(digit.bases, lane) == base_in(choices, lane)
  require every each in 0..9 {
    holds(picked[each], lane)
      == (holds(choices.candidates[each], lane)
        and count_below(choices.candidates, lane, each) == rank)
  }

  claim is_picked(choices, picked, digit, lane)

  if holds(choices.asked, lane) {
    pick = with_rank(choices.candidates, lane, rank, 9)
    prove every other in 0..9 { holds(picked[other], lane) == (other == pick) } by {
      if other < pick { ranks_grow(choices.candidates, lane, other, pick) }
    }
  }
}

proof fn solution_picks(
  choices: Choices,
  board: BoardLines,
  is_clue: Layout,
  solutions: Grids,
  picked: Nine,
  digit: Digits,
  lane: Lane,
) {
  spec (cell, rank) = (boards.chosen(choices.cells, lane), nibble(digit.values, lane))

  require choices.is_right(lane, board, is_clue),
    is_base(choices, digit.bases, lane),
    is_solution(grid_in(solutions, lane), no_givens)
  require every each in 0..9 {
    if boards.is_single(choices.cells, lane) and cell >= 0 {
      holds(picked[each], lane) == (nibble(solutions[cell], lane) == each + 1)
    }
  }

  require rank <= count_below(choices.candidates, lane, 9)
  require every pick in 0..9 {
    if boards.is_only(picked, pick, lane) { rank == count_below(choices.candidates, lane, pick) }
  }

  claim is_picked(choices, picked, digit, lane)

  base_is_positive(choices, board, is_clue, digit.bases, lane)
  if holds(choices.asked, lane) {
    pick = nibble(solutions[cell], lane) - 1
    prove is_pick(choices, picked, rank, pick, lane)
  }
}

proof fn counts_agree(candidates: Nine, lane: Lane, given: Grid, cell: puzzle.Cell, limit: Int) {
  require 0 <= limit <= 9,
    every digit in 0..9 {
      holds(candidates[digit], lane) == deduction.is_candidate(given, cell, digit)
    }

  claim count_below(candidates, lane, limit) == deduction.candidates_below(given, cell, limit)

  if limit > 0 { counts_agree(candidates, lane, given, cell, limit - 1) }
}

spec fn is_step(
  before: Course,
  after: Course,
  choices: Choices,
  picked: Nine,
  digit: Digits,
) -> Bool {
  lane = before.lane
  after.lane == lane
    and after.is_clue == before.is_clue
    and after.digits == before.digits + [digit]
    and after.is_unfinished == (before.is_unfinished and not choices.is_refused(picked, lane))
    and choices.is_right(lane, before.board, before.is_clue)
    and boards.is_decided(before.board, after.board, choices.cells, picked, lane)
    and is_picked(choices, picked, digit, lane)
}

proof fn pick_keeps_reach(
  before: Course,
  after: Course,
  choices: Choices,
  picked: Nine,
  digit: Digits,
  pick: Int,
  solution: Grid,
  given: Grid,
) {
  spec (lane, cell) = (before.lane, boards.chosen(choices.cells, before.lane))

  require is_step(before, after, choices, picked, digit),
    is_pick(choices, picked, nibble(digit.values, lane), pick, lane)
  require before.has_reached(solution, given), cell >= 0, solution[cell] == pick + 1
  require spans.is_placed(before.board, after.board, cell, pick)

  claim after.leads_to(solution)

  more = deduction.with_digit(given, cell, solution[cell])
  above = value_of_choices(more, before.is_clue, solution)
  unfold is_pick(choices, picked, nibble(digit.values, lane), pick, lane)
  prove holds(choices.asked, lane)
    and deduction.is_next(given, before.is_clue, cell)
    and every each in 0..9 {
      holds(choices.candidates[each], lane) == deduction.is_candidate(given, cell, each)
    }

  deduction.one_choice(given, before.is_clue, solution, cell)
  counts_agree(choices.candidates, lane, given, cell, pick)
  counts_agree(choices.candidates, lane, given, cell, 9)
  prove nibble(digit.bases, lane) == deduction.candidates_below(given, cell, 9) by {
    unfold is_picked(choices, picked, digit, lane)
  }

  numbers.one_more_digit(before.digits, digit, lane, above)
  spans.placing_adds_given(before.board, after.board, given, cell, solution[cell])
  prove after.has_reached(solution, more)
}

proof fn course_picks(
  before: Course,
  after: Course,
  choices: Choices,
  picked: Nine,
  digit: Digits,
  pick: Int,
) {
  spec (lane, cell) = (before.lane, boards.chosen(choices.cells, before.lane))

  require before.is_good(),
    is_step(before, after, choices, picked, digit),
    holds(choices.asked, lane)
  require is_pick(choices, picked, nibble(digit.values, lane), pick, lane)

  claim after.is_good()

  prove 0 <= pick < 9 and cell >= 0 and spans.is_placed(before.board, after.board, cell, pick)

  prove every solution: Grid {
    if allows(after.board, solution) { after.leads_to(solution) }
  } by {
    larger_board_leads(before, after.board, solution)
    prove solution[cell] == pick + 1 by {
      spans.placed_is_in_solution(before.board, after.board, solution, cell, pick)
    }

    prove every given: Grid {
      if before.has_reached(solution, given) { after.leads_to(solution) }
    } by {
      pick_keeps_reach(before, after, choices, picked, digit, pick, solution, given)
    }
  }
}

proof fn course_waits(
  before: Course,
  after: Course,
  choices: Choices,
  picked: Nine,
  digit: Digits,
) {
  spec lane = before.lane

  require before.is_good(),
    is_step(before, after, choices, picked, digit),
    not holds(choices.asked, lane)

  claim after.is_good()

  prove nibble(digit.bases, lane) == 1 and nibble(digit.values, lane) == 0

  prove every solution: Grid {
    if allows(after.board, solution) { after.leads_to(solution) }
  } by {
    prove every given: Grid {
      if before.has_reached(solution, given) { after.has_reached(solution, given) }
    }
  }
}

proof fn course_decides(
  before: Course,
  after: Course,
  choices: Choices,
  picked: Nine,
  digit: Digits,
) {
  spec lane = before.lane

  require before.is_good(), is_step(before, after, choices, picked, digit)

  claim after.is_good()

  if holds(choices.asked, lane) {
    prove every pick in 0..9 {
      if is_pick(choices, picked, nibble(digit.values, lane), pick, lane) { after.is_good() }
    } by {
      course_picks(before, after, choices, picked, digit, pick)
    }
  } else {
    course_waits(before, after, choices, picked, digit)
  }
}

proof fn all_decide(
  before: Filling,
  after: Filling,
  filling: Lanes,
  clues: Cells,
  digits: [Digits],
  picked: Nine,
  digit: Digits,
) {
  require are_on_course(before, filling, clues, digits)
  require every lane: Lane {
    before.choices.is_right(lane, before.board(lane), layout_in(clues, lane))
  }

  require every lane: Lane {
    boards.is_decided(before.board(lane), after.board(lane), before.choices.cells, picked, lane)
  }

  require every lane: Lane {
    holds(after.unfinished, lane)
      == (holds(before.unfinished, lane) and not before.choices.is_refused(picked, lane))
  }

  require every lane: Lane {
    if holds(filling, lane) { is_picked(before.choices, picked, digit, lane) }
  }

  claim are_on_course(after, filling, clues, digits + [digit])

  prove every lane: Lane {
    if holds(filling, lane) { course_of(after, clues, digits + [digit], lane).is_good() }
  } by {
    course_decides(
      course_of(before, clues, digits, lane),
      course_of(after, clues, digits + [digit], lane),
      before.choices,
      picked,
      digit,
    )
  }
}

// Ending

proof fn lane_ends(
  work: Filling,
  filling: Lanes,
  clues: Cells,
  digits: [Digits],
  grids: Grids,
  lane: Lane,
) {
  spec solution = grid_in(grids, lane)

  require are_on_course(work, filling, clues, digits),
    holds(filling, lane),
    not holds(work.unfinished, lane)
  require is_solution(solution, no_givens),
    every cell in 0..cell_count {
      entry = nibble(grids[cell], lane)
      entry == 0 or (entry <= 9 and spans.covers_cell(work.board(lane), entry - 1, cell))
    }

  claim are_choices_of(folded(digits, lane, 0), clues, grids, lane)

  course = course_of(work, clues, digits, lane)
  prove course.is_good()
  spans.covered_grid_is_in_board(course.board, solution)
  unfold allows(course.board, solution)
  prove every given: Grid {
    if course.has_reached(solution, given) {
      value_of_choices(no_givens, course.is_clue, solution) == folded(digits, lane, 0)
    }
  } by {
    deduction.no_choice(given, course.is_clue, solution)
  }
}

proof fn lane_has_number(sheet: Sheet, sliced: Sliced, choices: Int, lane: Lane) {
  spec (is_clue, solution) = (layout_in(sliced.clues, lane), grid_in(sliced.solutions, lane))

  require sliced.has(lane, sheet), are_choices_of(choices, sliced.clues, sliced.solutions, lane)

  claim is_number_of(layout.value_with(is_clue, choices), sheet)

  clues = layout.clues_from(is_clue, solution)
  if Puzzle.new(clues, solution) returns original {
    sheets.lane_has_puzzle(sliced, lane, sheet, original)
  }
}

proof fn lane_is_unpacked(text: [u8], sheet: Sheet, sliced: Sliced, choices: Int, lane: Lane) {
  spec value = layout.value_with(layout_in(sliced.clues, lane), choices)

  require sliced.has(lane, sheet),
    are_choices_of(choices, sliced.clues, sliced.solutions, lane),
    spells(text, value)

  claim is_unpacked(text, sheet)

  lane_has_number(sheet, sliced, choices, lane)
}
