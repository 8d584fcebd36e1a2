// Unpacks a line that has spare words, and says which of its words were mended.
import ./gaps { longest_password }
import ./password
import ./pieces
import ./puzzle { Puzzle }
import ./separators { parts_of }
import ./slips
import ./spares { SpareCount, has_plus, is_marker, is_plus }
import ./words { Word }

part proofs/mending

pub type Unmendable = wrong_shape | too_many_slips

pub Unmendable is Shown {
  fn text(self) -> Text {
    match self {
      :wrong_shape => "expected a password, then \"plus\" once, then one to four spare words"
      :too_many_slips => "too many words are misheard to mend"
    }
  }
}

// Positions count from 1, on each side of "plus".
pub data Mend { is_spare: Bool, position: Int, word: Word }

pub Mend is Shown {
  fn text(self) -> Text {
    "{if @is_spare { "spare word" } else { "word" }} {@position} is mended to {words.spell([@word])}"
  }
}

pub data Mended { found: Puzzle, mends: List<Mend> }

pub fn Mended.notices(self) -> List<Text> {
  claim result.size == @mends.size
    and every at in 0..result.size { result[at] == @mends[at].text() }

  @mends.map(mend => mend.text())
}

// Whether there are `size` words or gaps, then the only "plus", and then `spare_count` more.
pub spec fn has_shape(parts: [List<u8>], size: Int, spare_count: Int) -> Bool {
  size >= 1
    and 1 <= spare_count <= 4
    and parts.size == size + 1 + spare_count
    and every at in 0..parts.size { is_plus(parts[at]) == (at == size) }
}

// What's heard in each place, if "plus" comes after `size` of them.
pub spec fn places_in(parts: [List<u8>], size: Int) -> [Word?] {
  require 0 <= size < parts.size

  parts.without(size).map(letters => Word.of(words.word_in(letters)))
}

pub spec fn size_of(original: Puzzle) -> Int {
  password.words_for(password.value_of(original)).size
}

// A puzzle's password, and then its spare words.
pub spec fn reading_of(original: Puzzle, spare_count: SpareCount) -> [Word] {
  spoken = password.words_for(password.value_of(original))
  spoken + spares.words_for(spoken, spare_count)
}

// Whether the parts have the shape of this puzzle's words, and their slips cost no more than this.
pub spec fn is_within(parts: [List<u8>], original: Puzzle, count: SpareCount, cost: Int) -> Bool {
  has_shape(parts, size_of(original), count)
    and slips.cost_of(places_in(parts, size_of(original)), reading_of(original, count)) <= cost
}

// Whether the line is exactly a password and its spare words, if hyphens and commas only separate.
pub spec fn has_no_slip(line: [u8]) -> Bool {
  any original: Puzzle, count: SpareCount { is_within(parts_of(line), original, count, 0) }
}

// What a line with "plus" is taken to say.
pub spec fn parts_heard(line: [u8]) -> List<List<u8>> {
  if has_no_slip(line) { parts_of(line) } else { pieces.parts_with_gaps(line) }
}

// Whether there's a mend for each place that wasn't heard as it was said, in order, and no other.
pub spec fn are_mends(mends: [Mend], heard: [Word?], said: [Word], size: Int) -> Bool {
  if heard.size != said.size { return false }

  places = range_list(0, said.size).filter(at => heard[at] != said[at])
  mends.size == places.size and every i in 0..mends.size { mends[i].is_at(places[i], said, size) }
}

pub spec fn Mend.is_at(self, place: Int, said: [Word], size: Int) -> Bool {
  said.get(place) == @word
    and @is_spare == (place >= size)
    and place == @position - 1 + if @is_spare { size } else { 0 }
}

// Whether the puzzle is within the cost that the spare words allow, with every mend told.
pub spec fn Mended.is_from(self, parts: [List<u8>]) -> Bool {
  size = size_of(@found)
  spare_count = SpareCount.of(parts.size - size - 1) else return false
  is_within(parts, @found, spare_count, spare_count)
    and are_mends(@mends, places_in(parts, size), reading_of(@found, spare_count), size)
}

pub fn has_spares(line: [u8]) -> Bool {
  claim result == has_plus(parts_of(line))

  separators.split(line).any(letters => is_marker(letters))
}

pub fn unpack(line: [u8]) -> Mended fails Unmendable {
  spec parts = parts_heard(line)

  claim never panics
  claim terminates
  claim if succeeds { result.is_from(parts) }
  claim (fails :wrong_shape)
    == not any size: Int, count: SpareCount { has_shape(parts, size, count) }
  claim every original: Puzzle, count: SpareCount {
    if is_within(parts, original, count, count) { succeeds and result.found == original }
  }

  // One more wrong word than can be mended is always refused.
  claim every original: Puzzle, count: SpareCount {
    if is_within(parts, original, count, count + 2)
        and not is_within(parts, original, count, count) {
      fails :too_many_slips
    }
  }

  proof pieces.gaps_change_little(line)
  if not separators.has_hyphen_or_comma(line) { return mend(pieces.split(line)) }
  if unpack_exactly(line) is some(found) {
    proof exact_line_is_settled(parts_of(line), found)
    return Mended { found, mends: [] }
  }

  mend(pieces.split_with_gaps(line))
}

// Returns none if the line has any slip.
fn unpack_exactly(line: [u8]) -> Puzzle? {
  claim if result is some(found) {
    any count: SpareCount { is_within(parts_of(line), found, count, 0) }
  }

  claim if result is none { not has_no_slip(line) }

  proof readings_add_up()

  parts = pieces.split(line)
  (size, spare_count) = try shape_of(parts)
  if size > longest_password { return none }

  heard = heard_in(parts, size)
  prove every original: Puzzle, count: SpareCount {
    if is_within(parts_of(line), original, count, 0) {
      size == size_of(original)
        and count == spare_count
        and every at, word in reading_of(original, count) { heard[at] == word }
    }
  } by {
    if is_within(parts_of(line), original, count, 0) {
      slips.every_slip_costs(heard, reading_of(original, count))
    }
  }

  var said = List<Word>()
  for word in heard { said.push(try word) }
  prove every original: Puzzle, count: SpareCount {
    if is_within(parts_of(line), original, count, 0) { said == reading_of(original, count) }
  }

  if not slips.adds_up(said, spare_count) { return none }
  found = password.from_words(said[..size]) catch _ { return none }
  proof slips.no_slips_cost_nothing(heard, said)
  found
}

fn mend(line: pieces.Parts) -> Mended fails Unmendable {
  spec parts = line.remaining()

  proved require parts.size <= Size.max_items()
  claim never panics
  claim terminates
  claim if succeeds { result.is_from(parts) }
  claim (fails :wrong_shape)
    == not any size: Int, count: SpareCount { has_shape(parts, size, count) }
  claim every original: Puzzle, count: SpareCount {
    if is_within(parts, original, count, count) { succeeds and result.found == original }
  }

  claim every original: Puzzle, count: SpareCount {
    if is_within(parts, original, count, count + 2)
        and not is_within(parts, original, count, count) {
      fails :too_many_slips
    }
  }

  proof readings_add_up()

  // The words are counted first, so that a very long line takes no more memory.
  (size, spare_count) = shape_of(line) else fail :wrong_shape
  if size > longest_password { fail :too_many_slips }

  heard = heard_in(line, size)
  said = slips.mend(heard, spare_count) else fail :too_many_slips
  found = password.from_words(said[..size]) catch _ { fail :too_many_slips }
  Mended { found, mends: mends_between(heard, said, size) }
}

// Returns how many words come before "plus" and after it, or none if that isn't as it should be.
fn shape_of(line: pieces.Parts) -> (Int, SpareCount)? {
  proved require line.remaining().size <= Size.max_items()
  claim if result is some((before, after)) { has_shape(line.remaining(), before, after) }
  claim every before: Int, after: SpareCount {
    if has_shape(line.remaining(), before, after) { result == (before, after) }
  }

  var count = 0, marker_at: Int? = none
  for letters in line {
    invariant 0 <= count <= line.remaining().size and _rest.remaining() == line.remaining()[count..]
    invariant if marker_at is some(at) { 0 <= at < count }
    invariant every at in 0..count { is_plus(line.remaining()[at]) == (marker_at == at) }

    if is_marker(letters) {
      prove if marker_at is some(at) { is_plus(line.remaining()[at]) }
      if marker_at is not none { return none }
      marker_at = count
    }

    count += 1
  }

  size = try marker_at
  spare_count = count - size - 1
  if size >= 1 and 1 <= spare_count <= spares.most { (size, spare_count) } else { none }
}

// The words on both sides of "plus", with none for a gap.
fn heard_in(line: pieces.Parts, size: Int) -> List<Word?> {
  proved require 0 <= size < line.remaining().size
  claim result == places_in(line.remaining(), size)

  var heard = line.map(letters => words.parse_word(letters))
  prove every at in 0..heard.size { heard[at] == Word.of(words.word_in(line.remaining()[at])) }
  _ = heard.remove(size)
  heard
}

fn mends_between(heard: [Word?], said: [Word], size: Int) -> List<Mend> {
  require heard.size == said.size, 0 <= size <= said.size
  claim are_mends(result, heard, said, size)

  var mends = List<Mend>()
  for at, word in said {
    spec places = range_list(0, at).filter(place => heard[place] != said[place])

    invariant mends.size == places.size
    invariant every i in 0..mends.size { mends[i].is_at(places[i], said, size) }

    if heard[at] != word {
      is_spare = at >= size
      mends.push(Mend { is_spare, position: if is_spare { at - size + 1 } else { at + 1 }, word })
    }
  }

  mends
}
