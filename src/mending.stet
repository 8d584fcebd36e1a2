// Unpacks a line that has spare words, and says which of its words were mended. The rule for
// dashes is in the second half.
import ./hearing { Heard, Listener, has_shape, is_heard_in, places_in }
import ./password
import ./puzzle { Puzzle }
import ./separators { parts_of }
import ./slips
import ./spacing
import ./spares { SpareCount, has_plus, is_marker, is_plus }
import ./words { Word, longest_password, word_count, word_in }

part proofs/dashes, proofs/mending

pub type Unmendable = wrong_shape | too_many_slips

pub Unmendable is Shown {
  fn text(self) -> Text {
    match self {
      :wrong_shape => "expected a password, then \"plus\" once, then one to four spare words"
      :too_many_slips => "too many words are misheard to mend"
    }
  }
}

// Positions count from 1, on each side of "plus".
pub data Mend { is_spare: Bool, position: Int, word: Word }

pub Mend is Shown {
  fn text(self) -> Text {
    "{if @is_spare { "spare word" } else { "word" }} {@position} is mended to {words.spell([@word])}"
  }
}

pub data Mended { found: Puzzle, mends: List<Mend> }

pub fn Mended.notices(self) -> List<Text> {
  claim result.size == @mends.size
    and every at in 0..result.size { result[at] == @mends[at].text() }

  @mends.map(mend => mend.text())
}

pub spec fn size_of(original: Puzzle) -> Int {
  password.words_for(password.value_of(original)).size
}

// A puzzle's password, and then its spare words.
pub spec fn reading_of(original: Puzzle, spare_count: SpareCount) -> [Word] {
  spoken = password.words_for(password.value_of(original))
  spoken + spares.words_for(spoken, spare_count)
}

// Whether the parts have the shape of this puzzle's words, and their slips cost no more than this.
pub spec fn is_within(parts: [List<u8>], original: Puzzle, count: SpareCount, cost: Int) -> Bool {
  has_shape(parts, size_of(original), count)
    and slips.cost_of(places_in(parts, size_of(original)), reading_of(original, count)) <= cost
}

// Whether there's a mend for each place that wasn't heard as it was said, in order, and no other.
pub spec fn are_mends(mends: [Mend], heard: [Word?], said: [Word], size: Int) -> Bool {
  if heard.size != said.size { return false }

  places = range_list(0, said.size).filter(at => heard[at] != said[at])
  mends.size == places.size and every i in 0..mends.size { mends[i].is_at(places[i], said, size) }
}

pub spec fn Mend.is_at(self, place: Int, said: [Word], size: Int) -> Bool {
  said.get(place) == @word
    and @is_spare == (place >= size)
    and place == @position - 1 + if @is_spare { size } else { 0 }
}

// Whether the puzzle is within the cost that the spare words allow, with every mend told.
pub spec fn Mended.is_from(self, parts: [List<u8>]) -> Bool {
  size = size_of(@found)
  spare_count = SpareCount.of(parts.size - size - 1) else return false
  is_within(parts, @found, spare_count, spare_count)
    and are_mends(@mends, places_in(parts, size), reading_of(@found, spare_count), size)
}

pub fn has_spares(line: [u8]) -> Bool {
  claim result == has_plus(parts_of(line))

  separators.split(line).any(letters => is_marker(letters))
}

// Returns none if there are too many slips for any puzzle.
fn mend(heard: Heard, allows_slips: Bool) -> Mended? {
  if heard.size > longest_password { return none }

  said = try if allows_slips {
    slips.mend(heard.places, heard.spare_count)
  } else {
    slips.confirm(heard.places, heard.spare_count)
  }

  found = password.from_words(said[..heard.size]) catch _ { return none }
  Mended { found, mends: mends_between(heard.places, said, heard.size) }
}

fn mends_between(heard: [Word?], said: [Word], size: Int) -> List<Mend> {
  require heard.size == said.size, 0 <= size <= said.size
  claim are_mends(result, heard, said, size)

  var mends = List<Mend>()
  for at, word in said {
    spec places = range_list(0, at).filter(place => heard[place] != said[place])

    invariant mends.size == places.size
    invariant every i in 0..mends.size { mends[i].is_at(places[i], said, size) }

    if heard[at] != word {
      is_spare = at >= size
      mends.push(Mend { is_spare, position: if is_spare { at - size + 1 } else { at + 1 }, word })
    }
  }

  mends
}

// The rule for dashes
//
// If a line has no slip when its hyphens and commas are taken as separators, that's what they are.
// Otherwise, each piece between whitespace that holds neither a word nor "plus", such as `-` or
// `la-kol`, is one gap. In the other pieces, they only separate.

// Whether the line is exactly a password and its spare words, if hyphens and commas only separate.
pub spec fn has_no_slip(line: [u8]) -> Bool {
  any original: Puzzle, count: SpareCount { is_within(parts_of(line), original, count, 0) }
}

// Whether the piece has a hyphen or a comma, and holds neither a word nor "plus". Without one, it
// would be a single gap already.
pub spec fn is_broken(piece: [u8]) -> Bool {
  (piece.has('-') or piece.has(','))
    and every letters in parts_of(piece) { word_in(letters) >= word_count and not is_plus(letters) }
}

spec fn parts_in(piece: [u8]) -> List<List<u8>> {
  if is_broken(piece) { ["x".bytes] } else { parts_of(piece) }
}

// The line's parts, as if x had been typed for each broken piece.
spec fn parts_with_gaps(line: [u8]) -> List<List<u8>> {
  line.word_list().flat_map(piece => parts_in(piece))
}

// What a line with "plus" is taken to say.
pub spec fn parts_heard(line: [u8]) -> List<List<u8>> {
  if has_no_slip(line) { parts_of(line) } else { parts_with_gaps(line) }
}

pub fn unpack(line: [u8]) -> Mended fails Unmendable {
  spec parts = parts_heard(line)

  claim never panics
  claim terminates
  claim if succeeds { result.is_from(parts) }
  claim (fails :wrong_shape)
    == not any size: Int, count: SpareCount { has_shape(parts, size, count) }
  claim every original: Puzzle, count: SpareCount {
    if is_within(parts, original, count, count) { succeeds and result.found == original }
  }

  // One more wrong word than can be mended is always refused.
  claim every original: Puzzle, count: SpareCount {
    if is_within(parts, original, count, count + 2)
        and not is_within(parts, original, count, count) {
      fails :too_many_slips
    }
  }

  proof gaps_change_little(line)
  var heard = hear_separated(line)

  // A line with no hyphen or comma would be heard the same with gaps, so it's only split once.
  if separators.has_hyphen_or_comma(line) {
    if heard is some(separated) and mend(separated, allows_slips: false) is some(exact) {
      proof exact_line_is_settled(parts_of(line), exact.found)
      return exact
    }

    heard = hear_with_gaps(line)
  }

  mend(heard else fail :wrong_shape, allows_slips: true) else fail :too_many_slips
}

fn hear_separated(line: [u8]) -> Heard? {
  claim is_heard_in(result, parts_of(line))

  var listener = Listener.new()
  if listener.hear(line) { listener.finish() } else { none }
}

fn hear_with_gaps(line: [u8]) -> Heard? {
  claim is_heard_in(result, parts_with_gaps(line))

  proof gaps_change_little(line)
  var listener = Listener.new()
  for piece in line.words() {
    invariant listener.parts + _rest.remaining().flat_map(later => parts_in(later))
      == parts_with_gaps(line)

    if not listener.hear(if is_one_gap(piece) { "x" } else { piece }) { return none }
  }

  listener.finish()
}

fn is_one_gap(piece: [u8]) -> Bool {
  claim result == is_broken(piece)

  if not separators.has_hyphen_or_comma(piece) { return false }
  separators.split(piece)
    .all(letters => words.parse_word(letters) is none and not is_marker(letters))
}
