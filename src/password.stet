// Packs a puzzle into a password, and unpacks it.
//
// A password is a number's words and then a check word. From the least significant, the number's
// digits are those of the clues' layout, and then one for each time that deduction stalls. That one
// is the right candidate's rank, and its base is the number of candidates.
//
// Both sides start from an empty grid, and choose among the clues first. So the clues' digits are
// choices like any others, and once they're in, the rest of an easy puzzle costs nothing.
import ./board
import ./checksum
import ./layout
import ./number { Digit, Number }
import ./puzzle { Puzzle }
import ./words

pub type Misheard = empty | not_a_word(position: Int) | wrong_checksum | not_a_puzzle

pub Misheard is Shown {
  fn text(self) -> Text {
    match self {
      :empty => "there are no words"
      :not_a_word(position) => "word {position} isn't one that a password can have"
      :wrong_checksum => "the checksum is wrong, so a word is misheard, missing or out of order"
      :not_a_puzzle => "these words don't spell a puzzle, so some are misheard"
    }
  }
}

pub fn pack(original: Puzzle) -> Text {
  // This holds because each password is unpacked before it's given out.
  claim unpack(result) == original

  whole = number.fold(digits_of(original)) else panic("a puzzle needs fewer than 350 bits")
  var spoken = words.from_number(whole)
  checksum.append(edit spoken)
  password = words.spell(spoken)

  unpacked = unpack(password) catch _ { panic("a new password was refused") }
  if unpacked != original { panic("a new password gave back another puzzle") }
  password
}

fn digits_of(original: Puzzle) -> List<Digit> {
  is_clue = layout.of(original.clues)
  var digits = List<Digit>()
  layout.write(is_clue, edit digits)
  _ = board.fill(board.cells_of(is_clue), choice => {
    right = original.solution[choice.cell]
    digits.push(Digit { value: choice.candidates.rank(right), base: choice.candidates.size() })
    right
  }) else panic("deduction ruled out a correct solution")

  digits
}

pub fn unpack(password: [u8]) -> Puzzle fails Misheard {
  claim never panics
  claim terminates

  heard = words.parse(password) catch e { fail :not_a_word(e.position) }
  if heard.is_empty() { fail :empty }
  spoken = checksum.strip(heard) else fail :wrong_checksum
  whole = words.to_number(spoken) else fail :not_a_puzzle
  puzzle_of(whole) else fail :not_a_puzzle
}

// Returns none unless `digits_of` could have led to this number.
fn puzzle_of(whole: Number) -> Puzzle? {
  var left = copy whole
  is_clue = layout.read(edit left)
  solution = try board.fill(board.cells_of(is_clue), choice => {
    choice.candidates.at(left.pop(choice.candidates.size()))
  })

  if not left.is_zero() { return none }
  Puzzle.new(layout.clues_from(is_clue, solution), solution) catch _ { return none }
}

// If a password is good, then it's refused with any one word changed, or two neighbors swapped.
pub proof fn one_slip_is_caught(said: [u8], heard: [u8], at: Int) {
  claim if words.parse(said) returns a and words.parse(heard) returns b {
    if checksum.differ_in_one_word(a, b, at) or checksum.differ_by_swapping_neighbors(a, b, at) {
      not (unpack(said) returns _ and unpack(heard) returns _)
    }
  }

  if words.parse(said) returns a and words.parse(heard) returns b {
    if checksum.differ_in_one_word(a, b, at) or checksum.differ_by_swapping_neighbors(a, b, at) {
      checksum.one_slip_changes_the_value(a, b, at)
    }
  }
}
