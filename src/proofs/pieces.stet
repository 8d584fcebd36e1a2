// What stays the same when a line's broken pieces are taken for gaps.
part of pieces

pub proof fn gaps_change_little(line: [u8]) {
  decreases line.size

  claim parts_with_gaps(line).size <= line.size
  claim has_plus(parts_with_gaps(line)) == has_plus(parts_of(line))

  // A line with no hyphen or comma is split as it always was.
  claim if not line.has('-') and not line.has(',') { parts_with_gaps(line) == parts_of(line) }

  if line.is_empty() {} else if line[0].is_space() {
    spacing.space_is_skipped(line)
    separators.whitespace_cuts_parts(line, 0)
    gaps_change_little(line[1..])
  } else {
    size = line.word_end(1)
    first_piece(line, size)
    prove has_plus(parts_in(line[..size])) == has_plus(parts_of(line[..size]))
    gaps_change_little(line[size..])
  }
}

// Typing x for a broken piece changes nothing, and leaves a part that's x however the line is
// split.
pub proof fn x_is_the_same_gap(line: [u8], with_x: [u8], at: Int) {
  require has_x_for_broken_piece(line, with_x, at)
  claim parts_with_gaps(line) == parts_with_gaps(with_x)
  claim parts_of(with_x).has("x".bytes)

  flat_map_same(
    line.word_list(),
    piece => parts_in(piece),
    with_x.word_list(),
    piece => parts_in(piece),
  )
  x_is_a_part(with_x, at)
}

proof fn x_is_a_part(line: [u8], at: Int) {
  require 0 <= at < line.word_list().size, line.word_list()[at] == "x".bytes
  decreases line.size
  claim parts_of(line).has("x".bytes)

  if line[0].is_space() {
    spacing.space_is_skipped(line)
    x_is_a_part(line[1..], at)
  } else {
    size = line.word_end(1)
    first_piece(line, size)
    if at > 0 { x_is_a_part(line[size..], at - 1) }
  }
}

proof fn first_piece(line: [u8], size: Int) {
  require 0 < size <= line.size, every at in 0..size { not line[at].is_space() }
  require size == line.size or line[size].is_space()
  claim line.word_list() == [line[..size]] + line[size..].word_list()
  claim parts_of(line) == parts_of(line[..size]) + parts_of(line[size..])

  // The whitespace after the piece ends its last part, and starts no part of the rest.
  if size < line.size {
    separators.whitespace_cuts_parts(line, size)
    separators.whitespace_cuts_parts(line[size..], 0)
  }
}
