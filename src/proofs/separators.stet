// Why a line's parts follow from what ../spacing.stet says of whitespace.
part of separators

proof fn first_part(text: [u8], start: Int, end: Int) {
  require 0 <= start < end <= text.size
  require every at in 0..end { spaced(text)[at].is_space() == (at < start) }
  require end == text.size or spaced(text)[end].is_space()
  claim parts_of(text) == [text[start..end]] + parts_of(text[end..])

  spacing.spaces_are_skipped(spaced(text), start)
}

pub proof fn trimming_keeps_parts(text: [u8]) {
  claim parts_of(text.trim()) == parts_of(text)

  start = spaces_from(text, 0)
  end = spaces_back(text, start, text.size)
  spacing.last_spaces_are_ignored(spaced(text), end)
  spacing.spaces_are_skipped(spaced(text)[..end], start)
}

pub proof fn whitespace_cuts_parts(text: [u8], at: Int) {
  require 0 <= at < text.size, text[at].is_space()
  claim parts_of(text) == parts_of(text[..at]) + parts_of(text[at + 1..])

  // Each side is spaced by itself, so the lemma about whitespace applies.
  prove spaced(text) == spaced(text[..at]) + [text[at]] + spaced(text[at + 1..])

  spacing.space_keeps_words_apart(spaced(text[..at]), text[at], spaced(text[at + 1..]))
}
