// Packs a puzzle into a password, and unpacks it.
//
// A password is a number's words and then a check word. From the least significant, the number's
// digits are those of the clues' layout, and then one for each time that deduction stalls. That one
// is the right candidate's rank, and its base is the number of candidates.
//
// Both sides start from an empty grid, and choose among the clues first. So the clues' digits are
// choices like any others, and once they're in, the rest of an easy puzzle costs nothing.
import ./board { Board }
import ./checksum
import ./deduction { no_givens, value_of_choices, with_digit }
import ./layout { Layout }
import ./number { Digit, Number }
import ./puzzle { Grid, Puzzle, is_solution }
import ./spares { SpareCount }
import ./words { Word }

pub type Misheard = empty | not_a_word(position: Int) | wrong_checksum | not_a_puzzle

pub Misheard is Shown {
  fn text(self) -> Text {
    match self {
      :empty => "there are no words"
      :not_a_word(position) => "word {position} isn't one that a password can have"
      :wrong_checksum => "the checksum is wrong, so a word is misheard, missing or out of order"
      :not_a_puzzle => "these words don't spell a puzzle, so some are misheard"
    }
  }
}

// The number that a puzzle's password spells.
pub spec fn value_of(original: Puzzle) -> Int {
  is_clue = layout.of(original.clues)
  layout.value_with(is_clue, value_of_choices(no_givens, is_clue, original.solution))
}

pub spec fn words_for(value: Int) -> [Word] { checksum.with_check_word(words.words_of(value)) }

pub spec fn text_for(value: Int) -> [u8] { words.spelling_of(words_for(value)) }

pub spec fn text_with_spares(value: Int, spare_count: SpareCount) -> [u8] {
  text_for(value) + spares.ending_for(words_for(value), spare_count)
}

// Whether the text is this puzzle's password, in any case and with any separators.
pub spec fn is_password_of(text: [u8], original: Puzzle) -> Bool {
  words.words_in(text) == words_for(value_of(original))
}

pub fn pack(original: Puzzle, spare_count: SpareCount = 0) -> Text {
  claim never panics
  claim terminates
  claim if spare_count == 0 {
    unpack(result) == original and result == text_for(value_of(original))
  }

  claim result == text_with_spares(value_of(original), spare_count)

  proof number_fits(original)
  whole = number.fold(digits_of(original)) else panic("a puzzle needs fewer than 384 bits")
  spoken = to_words(whole)
  proof words.words_read_back(spoken)
  words.spell(spoken) + spares.ending(spoken, spare_count)
}

pub fn to_words(whole: Number) -> List<Word> {
  claim result == words_for(whole.value())

  var spoken = words.from_number(whole)
  checksum.append(edit spoken)
  spoken
}

fn digits_of(original: Puzzle) -> List<Digit> {
  claim number.value_of(result, 0) == value_of(original)

  is_clue = layout.of(original.clues)
  first = board.cells_of(is_clue)
  var digits = List<Digit>(), notes = Board.new()
  layout.write(is_clue, edit digits)

  spec var given = no_givens
  proof layout.digits_have_value(
    digits,
    is_clue,
    value_of_choices(given, is_clue, original.solution),
  )
  while notes.next_choice(first) is some(choice) {
    invariant number.value_of(digits, value_of_choices(given, is_clue, original.solution))
      == value_of(original)
    decreases notes.weight()

    proof board.choice_is_next(notes, first, is_clue, given, choice)
    proof deduction.one_choice(given, is_clue, original.solution, choice.cell)
    right = original.solution[choice.cell]
    digit = Digit { value: choice.candidates.rank(right), base: choice.candidates.size() }
    spec given = with_digit(given, choice.cell, right)
    proof number.joined_digits(digits, [digit], value_of_choices(given, is_clue, original.solution))
    digits.push(digit)
    if not notes.decide(choice.cell, right) { panic("deduction ruled out a correct solution") }
  }

  proof board.last_stall(notes, first, is_clue, given, original.solution)
  digits
}

pub fn unpack(password: [u8]) -> Puzzle fails Misheard {
  claim never panics
  claim terminates
  claim if succeeds { is_password_of(password, result) }
  claim every original: Puzzle {
    if is_password_of(password, original) { succeeds and result == original }
  }

  from_words(words.parse(password) catch e { fail :not_a_word(e.position) })
}

pub fn from_words(heard: [Word]) -> Puzzle fails Misheard {
  claim never panics
  claim terminates
  claim if succeeds { heard == words_for(value_of(result)) }
  claim every original: Puzzle {
    if heard == words_for(value_of(original)) { succeeds and result == original }
  }

  prove every original: Puzzle {
    0 <= value_of(original) < number.limit()
      and words.value_of(words.words_of(value_of(original))) == value_of(original)
  } by {
    number_fits(original)
    words.number_reads_back(value_of(original))
  }

  if heard.is_empty() { fail :empty }
  spoken = checksum.strip(heard) else fail :wrong_checksum
  whole = words.to_number(spoken) else fail :not_a_puzzle
  puzzle_of(whole) else fail :not_a_puzzle
}

// Returns none unless `digits_of` could have led to this number.
fn puzzle_of(whole: Number) -> Puzzle? {
  claim if result is some(found) { whole.value() == value_of(found) }
  claim every original: Puzzle {
    if whole.value() == value_of(original) { result == original }
  }

  var left = copy whole
  is_clue = layout.read(edit left)
  prove every original: Puzzle {
    if whole.value() == value_of(original) {
      layout.of(original.clues) == is_clue
        and is_solution(original.solution, no_givens)
        and left.value() == value_of_choices(no_givens, is_clue, original.solution)
    }
  } by {
    layout.layout_reads_back(
      layout.of(original.clues),
      is_clue,
      value_of_choices(no_givens, layout.of(original.clues), original.solution),
      left.value(),
    )
  }

  solution = try solution_of(left, is_clue)
  clues = layout.clues_from(is_clue, solution)

  prove if is_solution(solution, clues) {
    layout.of(clues) == is_clue and is_solution(solution, no_givens)
  }

  Puzzle.new(clues, solution) catch _ { return none }
}

// Makes the choices that are in the number. Returns none at a dead end, or if any are left over.
fn solution_of(choices: Number, is_clue: Layout) -> Grid? {
  claim every solution: Grid {
    if is_solution(solution, no_givens) {
      (result == solution) == (choices.value() == value_of_choices(no_givens, is_clue, solution))
    }
  }

  first = board.cells_of(is_clue)
  var left = copy choices, notes = Board.new()
  spec var given = no_givens
  while notes.next_choice(first) is some(choice) {
    invariant every solution: Grid {
      is_on_course(solution, is_clue, choices.value(), left.value(), notes, given)
    }

    decreases notes.weight()

    spec (had, before) = (left.value(), notes)
    rank = left.pop(choice.candidates.size())
    digit = choice.candidates.at(rank)
    is_possible = notes.decide(choice.cell, digit)
    spec more = if given[choice.cell] == 0 { with_digit(given, choice.cell, digit) } else { given }
    prove every solution: Grid {
      is_on_course(solution, is_clue, choices.value(), left.value(), notes, more)
        and if is_solution(solution, more) { is_possible }
    } by {
      unfold is_on_course(solution, is_clue, choices.value(), had, before, given)
      if is_solution(solution, given) {
        board.choice_is_next(before, first, is_clue, given, choice)
        deduction.one_choice(given, is_clue, solution, choice.cell)
        deduction.choice_reads_back(given, is_clue, solution, choice.cell, digit, had, left.value())
      }
    }

    spec given = more
    if not is_possible { return none }
  }

  grid = notes.grid()
  prove every solution: Grid {
    if is_solution(solution, no_givens) {
      (left.value() == 0 and grid == solution)
        == (choices.value() == value_of_choices(no_givens, is_clue, solution))
    }
  } by {
    if is_solution(solution, given) { board.last_stall(notes, first, is_clue, given, solution) }
  }

  if left.is_zero() { grid } else { none }
}

// While the choices agree with a solution, the number is that solution's just if what's left of it
// is. Once they don't, neither the number nor the board can be that solution's.
spec fn is_on_course(
  solution: Grid,
  is_clue: Layout,
  start: Int,
  left: Int,
  notes: Board,
  given: Grid,
) -> Bool {
  opaque

  is_its_number = start == value_of_choices(no_givens, is_clue, solution)
  if is_solution(solution, given) {
    notes.is_at(given) and is_its_number == (left == value_of_choices(given, is_clue, solution))
  } else {
    not is_solution(solution, no_givens) or not (is_its_number or notes.allows(solution))
  }
}

proof fn number_fits(original: Puzzle) {
  claim 0 <= value_of(original) < number.limit()

  is_clue = layout.of(original.clues)
  deduction.choices_are_few(no_givens, is_clue, original.solution)
  layout.layout_is_short(is_clue, value_of_choices(no_givens, is_clue, original.solution), 1 << 257)
}

pub proof fn is_short(original: Puzzle) {
  claim words_for(value_of(original)).size <= words.longest_password

  number_fits(original)
  words.has_few_words(value_of(original))
}

// If a password is good, then it's refused with any one word changed, or two neighbors swapped.
pub proof fn one_slip_is_caught(said: [u8], heard: [u8], at: Int) {
  claim if words.parse(said) returns a and words.parse(heard) returns b {
    if checksum.differ_in_one_word(a, b, at) or checksum.differ_by_swapping_neighbors(a, b, at) {
      not (unpack(said) returns _ and unpack(heard) returns _)
    }
  }

  if words.parse(said) returns a and words.parse(heard) returns b {
    if checksum.differ_in_one_word(a, b, at) or checksum.differ_by_swapping_neighbors(a, b, at) {
      checksum.one_slip_changes_the_value(a, b, at)
    }
  }
}

// Whatever takes the place of one word, even if it isn't a word, the password is refused.
pub proof fn one_wrong_word_is_caught(original: Puzzle, text: [u8], at: Int) {
  spec (said, heard) = (words_for(value_of(original)), words.words_in(text))

  require heard.size == said.size, 0 <= at < said.size
  require every i in 0..said.size { (heard[i] != said[i]) == (i == at) }

  claim every other: Puzzle { not is_password_of(text, other) } by {
    if is_password_of(text, other) {
      checksum.one_slip_changes_the_value(said, words_for(value_of(other)), at)
    }
  }
}
