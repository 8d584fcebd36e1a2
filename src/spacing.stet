// How whitespace splits a text into words. This is only for claims.

pub proof fn spaces_are_skipped(text: [u8], count: Int) {
  require 0 <= count <= text.size, every at in 0..count { text[at].is_space() }
  claim text.word_list() == text[count..].word_list()

  if count > 0 {
    spaces_are_skipped(text, count - 1)
    space_is_skipped(text[count - 1..])
    prove text[count - 1..][1..] == text[count..]
  }
}

pub proof fn space_is_skipped(text: [u8]) {
  require text.size > 0, text[0].is_space()
  claim text.word_list() == text[1..].word_list()
}

pub proof fn first_word(text: [u8], size: Int) {
  require 0 < size <= text.size, every at in 0..size { not text[at].is_space() }
  require size == text.size or text[size].is_space()
  claim text.word_list() == [text[..size]] + text[size..].word_list()

  prove text.word_start(0) == 0
  prove text.word_end(1) == size
}

pub proof fn two_words(text: [u8], end: Int, start: Int) {
  require 0 < end < start < text.size
  require every at in 0..text.size { text[at].is_space() == (end <= at < start) }
  claim text.word_list() == [text[..end], text[start..]]

  first_word(text, end)
  spaces_are_skipped(text[end..], start - end)
  prove text[end..][start - end..] == text[start..]
  first_word(text[start..], text.size - start)
}

proof fn last_spaces_are_ignored(text: [u8], end: Int) {
  require 0 <= end <= text.size, every at in end..text.size { text[at].is_space() }
  decreases end
  claim text.word_list() == text[..end].word_list()

  if end == 0 {
    spaces_are_skipped(text, text.size)
  } else if text[0].is_space() {
    space_is_skipped(text)
    space_is_skipped(text[..end])
    last_spaces_are_ignored(text[1..], end - 1)
    prove text[1..][..end - 1] == text[..end][1..]
  } else {
    size = text.word_end(1)
    prove size <= end
    first_word(text, size)
    first_word(text[..end], size)
    last_spaces_are_ignored(text[size..], end - size)
    prove text[size..][..end - size] == text[..end][size..]
    prove text[..end][..size] == text[..size]
  }
}

proof fn starts_with_spaces(text: [u8], start: Int) {
  require 0 <= start <= text.size
  decreases text.size - start
  claim every at in start..spaces_from(text, start) { text[at].is_space() }

  if start < text.size { starts_with_spaces(text, start + 1) }
}

proof fn ends_with_spaces(text: [u8], start: Int, end: Int) {
  require 0 <= start <= end <= text.size
  decreases end
  claim every at in spaces_back(text, start, end)..end { text[at].is_space() }

  if start < end { ends_with_spaces(text, start, end - 1) }
}

pub proof fn trimming_keeps_words(text: [u8]) {
  claim text.trim().word_list() == text.word_list()

  start = spaces_from(text, 0)
  end = spaces_back(text, start, text.size)
  starts_with_spaces(text, 0)
  ends_with_spaces(text, start, text.size)
  last_spaces_are_ignored(text, end)
  spaces_are_skipped(text[..end], start)
  prove text.trim() == text[..end][start..]
}
