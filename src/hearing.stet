// Gathers the words and the gaps on each side of "plus", from the parts of a line.
import ./separators { parts_of }
import ./spares { SpareCount, is_marker, is_plus }
import ./words { Word, longest_password }

// Whether there are `size` words or gaps, then the only "plus", and then `spare_count` more.
pub spec fn has_shape(parts: [List<u8>], size: Int, spare_count: Int) -> Bool {
  size >= 1
    and 1 <= spare_count <= 4
    and parts.size == size + 1 + spare_count
    and every at in 0..parts.size { is_plus(parts[at]) == (at == size) }
}

// What's heard in each place, if "plus" comes after `size` of them.
pub spec fn places_in(parts: [List<u8>], size: Int) -> [Word?] {
  require 0 <= size < parts.size

  parts.without(size).map(letters => Word.of(words.word_in(letters)))
}

pub spec fn has_plus_twice(parts: [List<u8>]) -> Bool {
  any second in 0..parts.size, first in 0..second {
    is_plus(parts[first]) and is_plus(parts[second])
  }
}

// `places` has the `size` words before "plus" and then the spare words, with none for a gap. It's
// empty if `size` is more than a password can have.
pub data Heard { size: Int, spare_count: SpareCount, places: List<Word?> }

// Whether that's what these parts say, or none if they don't have the right shape.
pub spec fn is_heard_in(found: Heard?, parts: [List<u8>]) -> Bool {
  match found {
    some(heard) => has_shape(parts, heard.size, heard.spare_count)
      and (heard.size > longest_password or heard.places == places_in(parts, heard.size))
    none => not any size: Int, count: SpareCount { has_shape(parts, size, count) }
  }
}

// Any more parts than this are only counted, so that a very long line takes no more memory.
const most_parts = longest_password + 1 + spares.most

// Takes in a line's parts, in order. They're only read as words if the shape is right.
pub type Listener {
  pub readonly parts: ProofOnly<List<List<u8>>> = proof_only([]),
  count: Int = 0,
  plus_at: Int? = none,
  first_parts: [[u8]; most_parts] = [[]; most_parts],
}
  claim @count == @parts.size
  claim if @plus_at is some(at) { 0 <= at < @count }
  claim every at in 0..@count { is_plus(@parts[at]) == (@plus_at == at) }
  claim every at in 0..min(@count, most_parts) { @first_parts[at] == @parts[at] }

pub fn Listener.new() -> Listener {
  claim result.parts.is_empty()

  Listener {}
}

// Takes in the parts between the text's separators. Stops at a second "plus", and returns false.
pub fn Listener.hear(edit self, text: [u8]) -> Bool {
  from text

  spec all = old @parts + parts_of(text)

  proved require @parts.size + parts_of(text).size <= Size.max_items()
  claim if result { @parts == all } else { has_plus_twice(all) }

  for letters in separators.split(text) {
    invariant @parts + _rest.remaining() == all

    prove all[@count] == letters
    if not @add(letters) {
      prove if @plus_at is some(first) { is_plus(all[first]) }
      return false
    }
  }

  true
}

inline fn Listener.add(edit self, letters: [u8]) -> Bool {
  from letters

  proved require @count < Size.max_items()

  if is_marker(letters) {
    if @plus_at is not none { return false }
    @plus_at = @count
  }

  if @count < most_parts { @first_parts[@count] = letters }
  @count += 1
  @parts = proof_only(@parts + [letters])
  true
}

// Returns none unless "plus" came after something, and before one to four words or gaps.
pub fn Listener.finish(self) -> Heard? {
  claim is_heard_in(result, @parts)

  size = try @plus_at
  spare_count = @count - size - 1
  if size < 1 or not 1 <= spare_count <= spares.most { return none }
  if size > longest_password { return Heard { size, spare_count, places: [] } }

  var places = @first_parts[..@count].map(letters => words.parse_word(letters))
  _ = places.remove(size)
  Heard { size, spare_count, places }
}
