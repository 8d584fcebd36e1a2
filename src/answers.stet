// What `pack` and `unpack` print, for one line and for a batch of them.
//
// A batch goes through the modules in bulk/, which only say yes. Any line that they don't take is
// converted by itself, so the plain version gives every refusal and its reason, and does all the
// mending.
import ./bulk/lanes { lane_count }
import ./bulk/passwords
import ./bulk/sheets { Sheet, is_sheet_of }
import ./bulk/spelling
import ./mending { Mended, is_within, parts_heard }
import ./number { Number }
import ./output { Answer, Answers }
import ./password
import ./puzzle { Grid, Puzzle, has_grids, is_solution }
import ./separators
import ./spacing
import ./spares { SpareCount }
import ./words

pub const batch_size = lane_count

// A batch takes about as long however few of its lanes are in use, so fewer lines than this are
// quicker one at a time.
const smallest_batch = 12

fn suits_bulk(batch: [[u8]]) -> Bool { smallest_batch <= batch.size <= batch_size }

pub fn pack_one(line: [u8], spare_count: SpareCount = 0) -> Text {
  claim every clues: Grid, solution: Grid {
    if has_grids(line, clues, solution) { succeeds == is_solution(solution, clues) }
  }

  claim if succeeds {
    any original: Puzzle { has_grids(line, original.clues, original.solution) }
  }

  claim every original: Puzzle {
    if has_grids(line, original.clues, original.solution) {
      succeeds and unpack_one(result, false).text == puzzle.line_of(original)
    }
  }

  // It comes back as well if hyphens or commas are typed for its spaces.
  claim every original: Puzzle, typed: List<u8> {
    if succeeds
        and has_grids(line, original.clues, original.solution)
        and separators.is_retyped(typed, result) {
      unpack_one(typed, false) returns answer and answer.text == puzzle.line_of(original)
    }
  } by {
    if succeeds
        and has_grids(line, original.clues, original.solution)
        and separators.is_retyped(typed, result) {
      packed_line_unpacks(original, spare_count, typed)
    }
  }

  parsed = puzzle.parse(line)
  packed = password.pack(parsed, spare_count)
  proof packed_line_unpacks(parsed, spare_count, packed)
  packed
}

// A packed line gives its puzzle back, with or without hyphens and commas for its spaces.
proof fn packed_line_unpacks(original: Puzzle, spare_count: SpareCount, typed: [u8]) {
  spec value = password.value_of(original)
  spec printed = password.text_with_spares(value, spare_count)

  require separators.is_retyped(typed, printed)

  claim unpack_one(typed, false) returns answer and answer.text == puzzle.line_of(original)

  separators.retyping_keeps_parts(typed, printed)
  if spare_count == 0 {
    words.words_read_back(password.words_for(value))
  } else {
    mending.packed_words_are_heard(original, spare_count)
    prove is_within(parts_heard(typed), original, spare_count, spare_count)
  }
}

pub fn unpack_one(line: [u8], is_drawn: Bool) -> Answer {
  claim if succeeds and not mending.has_spares(line) {
    any original: Puzzle {
      password.is_password_of(line, original) and result.text == text_of(original, is_drawn)
    }
  }

  claim if succeeds and mending.has_spares(line) {
    any mended: Mended {
      mended.is_from(parts_heard(line))
        and result.text == text_of(mended.found, is_drawn)
        and result.notices == mended.notices()
    }
  }

  claim every original: Puzzle, count: SpareCount {
    if is_within(parts_heard(line), original, count, count + 2) {
      succeeds == is_within(parts_heard(line), original, count, count)
        and if succeeds { result.text == text_of(original, is_drawn) }
    }
  }

  proof mending.plus_is_not_a_word(line)

  // "plus" isn't a word, so only a line that's refused for that reason has to be searched for it.
  found = password.unpack(line) catch e {
    if e is :not_a_word(_) and mending.has_spares(line) { return mend_one(line, is_drawn) }
    fail e
  }

  Answer { text: shown(found, is_drawn) }
}

// On a line with "plus" and a slip, a dash or a broken word is answered just as x would be.
pub proof fn broken_piece_is_answered_as_x(line: [u8], with_x: [u8], at: Int, is_drawn: Bool) {
  require mending.has_spares(line), not mending.has_no_slip(line)
  require mending.has_x_for_broken_piece(line, with_x, at)

  claim (unpack_one(line, is_drawn) fails _) == (unpack_one(with_x, is_drawn) fails _)
  claim if unpack_one(line, is_drawn) returns a and unpack_one(with_x, is_drawn) returns b {
    a == b
  }

  mending.broken_piece_is_heard_as_x(line, with_x, at)
  mending.same_parts_are_mended_alike(line, with_x)
}

fn mend_one(line: [u8], is_drawn: Bool) -> Answer {
  mended = mending.unpack(line)
  Answer { text: shown(mended.found, is_drawn), notices: mended.notices() }
}

fn shown(found: Puzzle, is_drawn: Bool) -> Text {
  if is_drawn { found.drawing() } else { found.line() }
}

fn add_packed(edit answers: Answers, index: Int, line: [u8], spare_count: SpareCount) {
  claim every original: Puzzle {
    if has_grids(line, original.clues, original.solution) {
      answers.has_added(
        old answers,
        password.text_with_spares(password.value_of(original), spare_count),
      )
    }
  }

  claim answers.has_refused(old answers, index, line)
    or any original: Puzzle { has_grids(line, original.clues, original.solution) }

  proof spacing.trimming_keeps_words(line)
  answers.add(index, line, text => Answer { text: pack_one(text, spare_count) })
}

fn pack_singly(batch: [[u8]], spare_count: SpareCount) -> Answers {
  claim never panics
  claim terminates

  var answers = Answers {}
  for index, line in batch { add_packed(edit answers, index, line, spare_count) }
  answers
}

// Twelve words, which few passwords exceed.
const usual_password_size = 72

// The text reuses the memory of `room`.
pub fn pack(batch: [[u8]], spare_count: SpareCount, take room: List<u8> = []) -> Answers {
  claim same as pack_singly

  if not suits_bulk(batch) { return pack_singly(batch, spare_count) }

  originals = read_sheets(batch)
  wholes = passwords.pack(originals)
  var answers = Answers.reusing(room)
  answers.text.reserve_exact(batch.size * usual_password_size)
  for index, line in batch {
    invariant answers == pack_singly.after(index).answers

    if wholes[index] is some(whole) {
      proof line_has_number(line, originals[index], whole)
      spelling.write(whole, edit answers.text)
      if spare_count > 0 {
        answers.text.extend(spares.ending(password.to_words(whole), spare_count))
      }

      answers.text.push('\n')
    } else {
      add_packed(edit answers, index, line, spare_count)
    }
  }

  answers
}

// A line that can't be read gets a blank sheet.
inline fn read_sheets(batch: [[u8]]) -> List<Sheet> {
  claim result.size == batch.size
    and every index in 0..batch.size { sheets.is_read_from(result[index], batch[index]) }

  var originals = List.filled(batch.size, sheets.blank)
  for index, line in batch {
    if not sheets.read(line, edit originals[index]) { originals[index] = sheets.blank }
  }

  originals
}

proof fn line_has_number(line: [u8], sheet: Sheet, whole: Number) {
  require sheets.is_read_from(sheet, line), passwords.is_packed(whole, sheet)
  claim any original: Puzzle {
    has_grids(line, original.clues, original.solution)
      and whole.value() == password.value_of(original)
  }
}

fn add_unpacked(edit answers: Answers, index: Int, line: [u8], is_drawn: Bool) {
  claim every original: Puzzle {
    if password.is_password_of(line, original) {
      answers.has_added(old answers, text_of(original, is_drawn))
    }
  }

  claim answers.has_refused(old answers, index, line)
    or (any original: Puzzle { password.is_password_of(line, original) })
    or any mended: Mended {
      mended.is_from(parts_heard(line))
        and answers.has_told(old answers, index, text_of(mended.found, is_drawn), mended.notices())
    }

  claim every original: Puzzle, count: SpareCount {
    if is_within(parts_heard(line), original, count, count) {
      answers.text == old answers.text + text_of(original, is_drawn) + ['\n']
    } else if is_within(parts_heard(line), original, count, count + 2) {
      answers.has_refused(old answers, index, line)
    }
  }

  proof separators.trimming_keeps_parts(line)
  answers.add(index, line, text => unpack_one(text, is_drawn))
}

spec fn text_of(original: Puzzle, is_drawn: Bool) -> [u8] {
  if is_drawn { original.drawing() } else { puzzle.line_of(original) }
}

fn unpack_singly(batch: [[u8]], is_drawn: Bool) -> Answers {
  claim never panics
  claim terminates

  var answers = Answers {}
  for index, line in batch { add_unpacked(edit answers, index, line, is_drawn) }
  answers
}

pub fn unpack(batch: [[u8]], is_drawn: Bool, take room: List<u8> = []) -> Answers {
  claim same as unpack_singly

  if not suits_bulk(batch) { return unpack_singly(batch, is_drawn) }

  var found = List.filled(batch.size, sheets.blank), answers = Answers.reusing(room)
  unpacked = passwords.unpack(batch, edit found)
  answers.text.reserve_exact(batch.size * (sheets.line_size + 1))
  for index, line in batch {
    invariant answers == unpack_singly.after(index).answers

    if lanes.has(unpacked, index) {
      proof unfold passwords.is_unpacked(line, found[index])
      add_sheet(edit answers, found[index], is_drawn)
    } else {
      add_unpacked(edit answers, index, line, is_drawn)
    }
  }

  answers
}

inline fn add_sheet(edit answers: Answers, sheet: Sheet, is_drawn: Bool) {
  claim every original: Puzzle {
    if is_sheet_of(sheet, original) { answers.has_added(old answers, text_of(original, is_drawn)) }
  }

  if is_drawn {
    drawn = sheets.puzzle_of(sheet) catch _ { panic("a sheet that breaks the rules was accepted") }
    answers.text.extend(drawn.drawing())
    answers.text.push('\n')
  } else {
    sheets.write(sheet, edit answers.text)
  }
}
