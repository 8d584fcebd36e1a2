// What stays the same when broken pieces are taken for gaps, and why each is heard as x is.
part of mending

// Whether the two lines have the same pieces, but that the second has x for this broken one.
pub spec fn has_x_for_broken_piece(line: [u8], with_x: [u8], at: Int) -> Bool {
  (typed, meant) = (line.word_list(), with_x.word_list())
  0 <= at < typed.size
    and is_broken(typed[at])
    and meant.size == typed.size
    and every i in 0..typed.size {
      meant[i] == if i == at { "x".bytes } else { typed[i] }
    }
}

proof fn gaps_change_little(line: [u8]) {
  decreases line.size

  claim parts_with_gaps(line).size <= line.size
  claim has_plus(parts_with_gaps(line)) == has_plus(parts_of(line))

  // A line with no hyphen or comma has no broken piece.
  claim if not line.has('-') and not line.has(',') { parts_with_gaps(line) == parts_of(line) }

  if line.is_empty() {} else if line[0].is_space() {
    spacing.space_is_skipped(line)
    separators.whitespace_cuts_parts(line, 0)
    gaps_change_little(line[1..])
  } else {
    size = line.word_end(1)
    first_piece(line, size)
    prove has_plus(parts_in(line[..size])) == has_plus(parts_of(line[..size]))
    gaps_change_little(line[size..])
  }
}

// Typing x for a broken piece changes nothing, and leaves a part that's x however the line is
// split.
proof fn x_is_the_same_gap(line: [u8], with_x: [u8], at: Int) {
  require has_x_for_broken_piece(line, with_x, at)
  claim parts_with_gaps(line) == parts_with_gaps(with_x)
  claim parts_of(with_x).has("x".bytes)

  flat_map_same(
    line.word_list(),
    piece => parts_in(piece),
    with_x.word_list(),
    piece => parts_in(piece),
  )
  x_is_a_part(with_x, at)
}

proof fn x_is_a_part(line: [u8], at: Int) {
  require 0 <= at < line.word_list().size, line.word_list()[at] == "x".bytes
  decreases line.size
  claim parts_of(line).has("x".bytes)

  if line[0].is_space() {
    spacing.space_is_skipped(line)
    x_is_a_part(line[1..], at)
  } else {
    size = line.word_end(1)
    first_piece(line, size)
    if at > 0 { x_is_a_part(line[size..], at - 1) }
  }
}

proof fn first_piece(line: [u8], size: Int) {
  require 0 < size <= line.size, every at in 0..size { not line[at].is_space() }
  require size == line.size or line[size].is_space()
  claim line.word_list() == [line[..size]] + line[size..].word_list()
  claim parts_of(line) == parts_of(line[..size]) + parts_of(line[size..])

  // The whitespace after the piece ends its last part, and starts no part of the rest.
  if size < line.size {
    separators.whitespace_cuts_parts(line, size)
    separators.whitespace_cuts_parts(line[size..], 0)
  }
}

pub proof fn broken_piece_is_heard_as_x(line: [u8], with_x: [u8], at: Int) {
  require has_spares(line), not has_no_slip(line), has_x_for_broken_piece(line, with_x, at)
  claim has_spares(with_x) and parts_heard(line) == parts_heard(with_x)

  x_is_the_same_gap(line, with_x, at)
  gaps_change_little(line)
  gaps_change_little(with_x)
  prove every original: Puzzle, count: SpareCount {
    not is_within(parts_of(with_x), original, count, 0)
  } by {
    x_is_a_slip(parts_of(with_x), original, count)
  }
}

proof fn x_is_a_slip(parts: [List<u8>], original: Puzzle, count: SpareCount) {
  require parts.has("x".bytes)
  claim not is_within(parts, original, count, 0)

  size = size_of(original)
  if has_shape(parts, size, count) and parts.find("x".bytes) is some(at) {
    prove places_in(parts, size)[if at < size { at } else { at - 1 }] is none
  }
}
