// Turns a batch of puzzles into the numbers that their passwords spell, and back, as
// ../password.stet does for one.
import ../deduction { no_givens, value_of_choices }
import ../layout { Layout }
import ../number { Number }
import ../password
import ../puzzle { Grid, Puzzle, cell_count, is_solution }
import ../words
import ./boards { Choices, Filling, Nine, count_below }
import ./lanes {
  Lane, Lanes, Nibbles, both, differing, either, has, holds, is_empty, lane_count, nibble, others,
  without,
}
import ./layouts
import ./numbers { Digits, Numbers, folded }
import ./sheets { Cells, Grids, Sheet, Sliced, grid_in, is_sheet_of, layout_in }
import ./spans { BoardLines }
import ./spelling

part proofs/passwords

// Whether the sheet has a puzzle, and this is its password's number.
pub spec fn is_number_of(value: Int, sheet: Sheet) -> Bool {
  opaque

  any original: Puzzle {
    is_sheet_of(sheet, original) and value == password.value_of(original)
  }
}

// Whether the number is the sheet's, if there is one.
pub spec fn is_packed(packed: Number?, sheet: Sheet) -> Bool {
  opaque

  whole = packed else return true
  not sheets.is_tidy(sheet) or is_number_of(whole.value(), sheet)
}

// Returns each sheet's number, or none if the sheet breaks the rules or its choices
// are too many for `Numbers`.
pub fn pack(batch: [Sheet]) -> List<Number?> {
  require batch.size <= lane_count
  claim never panics
  claim terminates
  claim result.size == batch.size
    and every lane in 0..batch.size { is_packed(result[lane], batch[lane]) }

  var given = Sliced.new(), chosen = Numbers.new(), wholes = List<Number?>()
  given.load(batch)
  packed = fold_choices(given, edit chosen)
  wholes.reserve_exact(batch.size)
  for lane, choices in chosen.list(batch.size) {
    invariant wholes.size == lane and every done in 0..lane { is_packed(wholes[done], batch[done]) }

    whole = if has(packed, lane) { with_layout(choices, batch[lane]) } else { none }
    prove is_packed(whole, batch[lane]) by {
      if whole is not none and sheets.is_tidy(batch[lane]) {
        sheets.lane_has_layout(given, lane, batch[lane])
        lane_has_number(batch[lane], given, chosen.value(lane), lane)
      }
    }

    wholes.push(whole)
  }

  wholes
}

// Few batches stall more often than this.
const usual_steps = 72

// Returns the lanes that have a number.
simd fn fold_choices(given: Sliced, edit chosen: Numbers) -> Lanes {
  proved require every lane: Lane { chosen.value(lane) == 0 }
  claim every lane: Lane {
    if holds(result, lane) {
      are_choices_of(chosen.value(lane), given.clues, given.solutions, lane)
    }
  }

  var digits = List<Digits>()
  digits.reserve_exact(usual_steps)
  var packed = find_choices(given, edit digits)
  spec found = packed
  for at, digit in reverse digits {
    invariant every lane: Lane {
      if holds(packed, lane) {
        holds(found, lane)
          and folded(digits[..at], lane, chosen.value(lane)) == folded(digits, lane, 0)
      }
    }

    packed = without(packed, chosen.push(digit))
  }

  packed
}

// Adds a digit for each time that any lane stalls. Returns the lanes that have a solution's digits.
inline fn find_choices(given: Sliced, edit digits: List<Digits>) -> Lanes {
  proved require digits.is_empty()
  claim every lane: Lane {
    if holds(result, lane) {
      are_choices_of(folded(digits, lane, 0), given.clues, given.solutions, lane)
    }
  }

  filling = sheets.following_rules(given.solutions)
  var work = Filling.new(filling), filled = [[lanes.no_lanes; 4]; cell_count]
  proof all_start(work, filling, given.clues)
  loop {
    // The digits so far are those of any solution that the lane's board still allows.
    invariant are_on_course(work, filling, given.clues, digits)
    decreases work.sweeps_left

    spec before = work
    is_asked = work.next_choices(given.clues)
    proof all_deduce(before, work, filling, given.clues, digits)
    if not is_asked { break }

    spec stalled = work
    right = work.choices.digits_in(given.solutions)
    digit = Digits { values: work.choices.ranks(right), bases: bases_of(work.choices) }
    prove every lane: Lane {
      if holds(filling, lane) { is_picked(work.choices, right, digit, lane) }
    } by {
      solution_picks(
        work.choices,
        work.board(lane),
        layout_in(given.clues, lane),
        given.solutions,
        right,
        digit,
        lane,
      )
    }

    work.decide(right)
    proof all_decide(stalled, work, filling, given.clues, digits, right, digit)
    digits.push(digit)
  }

  // The decoder will make the same choices, so this is the grid that it will get.
  work.read_grids(edit filled)
  packed = with_same_grid(without(filling, work.unfinished), filled, given.solutions)
  prove every lane: Lane {
    if holds(packed, lane) {
      are_choices_of(folded(digits, lane, 0), given.clues, given.solutions, lane)
    }
  } by {
    lane_ends(work, filling, given.clues, digits, filled, lane)
  }

  packed
}

inline fn with_same_grid(selected: Lanes, a: Grids, b: Grids) -> Lanes {
  claim every lane: Lane {
    if holds(result, lane) {
      holds(selected, lane) and grid_in(a, lane) == grid_in(b, lane)
    }
  }

  var same = selected
  for cell in 0..cell_count {
    invariant every lane: Lane { holds(selected, lane) or not holds(same, lane) }
    invariant every done in 0..cell, lane in 0..lane_count {
      if holds(same, lane) { grid_in(a, lane)[done] == grid_in(b, lane)[done] }
    }

    same = lanes.where_equal(same, a[cell], b[cell])
  }

  same
}

// Whether the sheet has a puzzle, and the text is that puzzle's password.
pub spec fn is_unpacked(text: [u8], sheet: Sheet) -> Bool {
  opaque

  any original: Puzzle {
    is_sheet_of(sheet, original) and password.is_password_of(text, original)
  }
}

// Fills in a sheet for each password, and returns the lanes of those that were good. As in
// `pack`, one with too many choices is left out.
pub simd fn unpack(heard: [[u8]], edit batch: [Sheet]) -> Lanes {
  require batch.size == heard.size <= lane_count
  claim never panics
  claim terminates
  claim every lane in 0..heard.size {
    if holds(result, lane) { is_unpacked(heard[lane], batch[lane]) }
  }

  var found = Sliced.new(), chosen = Numbers.new()
  readable = read_numbers(heard, edit found.clues, edit chosen)
  if is_empty(readable) { return readable }

  spec choices = chosen
  solved = make_choices(readable, found.clues, edit chosen, edit found.solutions)
  found.store(edit batch)
  prove every lane in 0..heard.size {
    if holds(solved, lane) { is_unpacked(heard[lane], batch[lane]) }
  } by {
    if holds(solved, lane) {
      lane_is_unpacked(heard[lane], batch[lane], found, choices.value(lane), lane)
    }
  }

  solved
}

// Makes the choices that are in the numbers. Returns the lanes where those were a solution's.
inline fn make_choices(
  filling: Lanes,
  clues: Cells,
  edit chosen: Numbers,
  edit solutions: Grids,
) -> Lanes {
  claim every lane: Lane {
    if holds(result, lane) {
      holds(filling, lane) and are_choices_of((old chosen).value(lane), clues, solutions, lane)
    }
  }

  var work = Filling.new(filling)
  spec var digits = List<Digits>()
  proof all_start(work, filling, clues)
  loop {
    // The digits so far are those of any solution that the lane's board still allows.
    invariant are_on_course(work, filling, clues, digits)
    invariant every lane: Lane {
      if holds(filling, lane) {
        (old chosen).value(lane) == folded(digits, lane, chosen.value(lane))
      }
    }

    decreases work.sweeps_left

    spec before = work
    is_asked = work.next_choices(clues)
    proof all_deduce(before, work, filling, clues, digits)
    if not is_asked { break }

    spec (stalled, had) = (work, chosen)
    bases = bases_of(work.choices)
    ranks = chosen.pop(bases)
    picked = work.choices.at(ranks)
    spec digit = Digits { values: ranks, bases }
    prove every lane: Lane {
      is_picked(work.choices, picked, digit, lane)
        and had.value(lane) == nibble(ranks, lane) + nibble(bases, lane) * chosen.value(lane)
    } by {
      base_is_positive(work.choices, work.board(lane), layout_in(clues, lane), bases, lane)
      rank_picks(work.choices, picked, digit, lane)
    }

    work.decide(picked)
    proof all_decide(stalled, work, filling, clues, digits, picked, digit)

    spec digits = digits + [digit]
  }

  work.read_grids(edit solutions)
  solved = without(
    both(filling, sheets.following_rules(solutions)),
    either(work.unfinished, chosen.nonzero()),
  )
  prove every lane: Lane {
    if holds(solved, lane) {
      are_choices_of(folded(digits, lane, 0), clues, solutions, lane)
    }
  } by {
    if holds(solved, lane) { lane_ends(work, filling, clues, digits, solutions, lane) }
  }

  solved
}

// Splits each password's number into its layout and its choices. Returns the lanes that have those.
simd fn read_numbers(heard: [[u8]], edit clues: Cells, edit chosen: Numbers) -> Lanes {
  require heard.size <= lane_count
  claim every lane in 0..heard.size {
    if holds(result, lane) {
      spells(heard[lane], layout.value_with(layout_in(clues, lane), chosen.value(lane)))
    }
  }

  var wholes = List.filled(heard.size, Number.new()), readable = lanes.no_lanes
  for lane, text in heard {
    invariant every other in 0..heard.size {
      if holds(readable, other) { other < lane and spells(heard[other], wholes[other].value()) }
    }

    wholes[lane] = spelling.read(text) else continue
    lanes.toggle(edit readable, lane)
  }

  if is_empty(readable) { return readable }
  layouts.read(edit wholes, edit clues)

  spec spelled = readable
  var choices = List.filled(heard.size, (u64(0), u64(0)))
  for lane, whole in wholes {
    invariant every other in 0..heard.size { holds(spelled, other) or not holds(readable, other) }
    invariant every done in 0..lane {
      if holds(readable, done) {
        wholes[done].value() == Int(choices[done].0) + (Int(choices[done].1) << 64)
      }
    }

    match whole.two_words() {
      some(halves) => choices[lane] = halves
      none => lanes.remove(edit readable, lane)
    }
  }

  chosen.load(choices)
  readable
}

// A lane that isn't asked has the base 1, which leaves its number as it is.
inline fn bases_of(choices: Choices) -> Nibbles {
  claim every lane: Lane { is_base(choices, result, lane) }

  var bases = choices.sizes()
  bases[0] = either(bases[0], others(choices.asked))
  bases
}

fn with_layout(choices: Number, sheet: Sheet) -> Number? {
  claim if result is some(whole) {
    whole.value() == layout.value_with(sheets.layout_of(sheet), choices.value())
  }

  (first, second) = layouts.digits_of(sheet)
  var whole = copy choices
  if whole.push(second) and whole.push(first) { whole } else { none }
}
