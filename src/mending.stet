// Unpacks a line that has spare words, and says which of its words were mended.
import ./gaps { longest_password }
import ./password
import ./puzzle { Puzzle }
import ./slips
import ./spares { SpareCount }
import ./words { Word }

pub type Unmendable = wrong_shape | too_many_slips

pub Unmendable is Shown {
  fn text(self) -> Text {
    match self {
      :wrong_shape => "expected a password, then \"plus\" once, then one to four spare words"
      :too_many_slips => "too many words are misheard to mend"
    }
  }
}

// Positions count from 1, on each side of "plus".
pub data Mend { is_spare: Bool, position: Int, word: Word }

pub Mend is Shown {
  fn text(self) -> Text {
    "{if @is_spare { "spare word" } else { "word" }} {@position} is mended to {words.spell([@word])}"
  }
}

pub data Mended { found: Puzzle, mends: List<Mend> }

pub fn has_spares(line: [u8]) -> Bool { line.words().any(letters => is_marker(letters)) }

fn is_marker(letters: [u8]) -> Bool { letters.equals_no_case_ascii(spares.marker) }

pub fn unpack(line: [u8]) -> Mended fails Unmendable {
  // The words are counted first, so that a very long line takes no more memory.
  (size, spare_count) = shape_of(line) else fail :wrong_shape
  if size > longest_password { fail :too_many_slips }

  heard = heard_in(line)
  said = slips.mend(heard, spare_count) else fail :too_many_slips
  found = password.from_words(said[..size]) catch _ { fail :too_many_slips }
  Mended { found, mends: mends_between(heard, said, size) }
}

// Returns how many words come before "plus" and after it, or none if that isn't as it should be.
fn shape_of(line: [u8]) -> (Int, SpareCount)? {
  var count = 0, marker_at: Int? = none
  for letters in line.words() {
    if is_marker(letters) {
      if marker_at is not none { return none }
      marker_at = count
    }

    count += 1
  }

  size = try marker_at
  spare_count = count - size - 1
  if size >= 1 and 1 <= spare_count <= spares.most { (size, spare_count) } else { none }
}

// The words on both sides of "plus", with none for a gap.
fn heard_in(line: [u8]) -> List<Word?> {
  var heard = List<Word?>()
  for letters in line.words() {
    if not is_marker(letters) { heard.push(words.parse_word(letters)) }
  }

  heard
}

fn mends_between(heard: [Word?], said: [Word], size: Int) -> List<Mend> {
  require heard.size == said.size, 0 <= size <= said.size

  var mends = List<Mend>()
  for at, word in said {
    if heard[at] != word {
      is_spare = at >= size
      mends.push(Mend { is_spare, position: if is_spare { at - size + 1 } else { at + 1 }, word })
    }
  }

  mends
}
