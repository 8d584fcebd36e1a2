// How whitespace splits a text into words. This is only for claims.

pub proof fn spaces_are_skipped(text: [u8], count: Int) {
  require 0 <= count <= text.size, every at in 0..count { text[at].is_space() }
  claim text.word_list() == text[count..].word_list()

  if count > 0 { spaces_are_skipped(text, count - 1) }
}

pub proof fn space_is_skipped(text: [u8]) {
  require text.size > 0, text[0].is_space()
  claim text.word_list() == text[1..].word_list()
}

pub proof fn two_words(text: [u8], end: Int, start: Int) {
  require 0 < end < start < text.size
  require every at in 0..text.size { text[at].is_space() == (end <= at < start) }
  claim text.word_list() == [text[..end], text[start..]]
}

pub proof fn space_keeps_words_apart(front: [u8], space: u8, back: [u8]) {
  spec text = front + [space] + back

  require space.is_space()
  decreases front.size

  claim text.word_list() == front.word_list() + back.word_list()

  if front.is_empty() {} else if front[0].is_space() {
    space_keeps_words_apart(front[1..], space, back)
  } else {
    size = front.word_end(1)
    space_keeps_words_apart(front[size..], space, back)
  }
}

pub proof fn last_spaces_are_ignored(text: [u8], end: Int) {
  require 0 <= end <= text.size, every at in end..text.size { text[at].is_space() }
  decreases end
  claim text.word_list() == text[..end].word_list()

  if end == 0 {} else if text[0].is_space() {
    last_spaces_are_ignored(text[1..], end - 1)
  } else {
    size = text.word_end(1)
    last_spaces_are_ignored(text[size..], end - size)
  }
}

pub proof fn trimming_keeps_words(text: [u8]) {
  claim text.trim().word_list() == text.word_list()

  start = spaces_from(text, 0)
  end = spaces_back(text, start, text.size)
  last_spaces_are_ignored(text, end)
}
