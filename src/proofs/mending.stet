// How a line with spare words is told from a plain password, and why a packed one reads back.
part of mending

pub proof fn plus_is_not_a_word(line: [u8]) {
  claim if has_spares(line) { words.parse(line) fails _ }
  claim every size: Int, count: SpareCount {
    if has_shape(parts_heard(line), size, count) { has_spares(line) }
  }
}

pub proof fn packed_words_are_heard(original: Puzzle, count: SpareCount) {
  spec line = password.text_with_spares(password.value_of(original), count)

  claim if count > 0 { is_within(parts_of(line), original, count, 0) }

  if count > 0 {
    spoken = password.words_for(password.value_of(original))
    extra = spares.words_for(spoken, count)
    both_sides_read_back(line, spoken, extra)
    slips.no_slips_cost_nothing(places_in(parts_of(line), spoken.size), spoken + extra)
  }
}

proof fn both_sides_read_back(line: [u8], spoken: [Word], extra: [Word]) {
  require spoken.size >= 1, 1 <= extra.size <= 4
  require line == words.spelling_of(spoken) + " plus ".bytes + words.spelling_of(extra)
  claim has_shape(parts_of(line), spoken.size, extra.size)
    and every at, word in spoken + extra { places_in(parts_of(line), spoken.size)[at] == word }

  (front, back) = (words.spelling_of(spoken), words.spelling_of(extra))
  words.words_read_back(spoken)
  words.words_read_back(extra)
  plus_comes_between(front, back)
  prove every at, letters in parts_of(front) {
    words.word_in(letters) == spoken[at] and not is_plus(letters)
  }

  prove every at, letters in parts_of(back) {
    words.word_in(letters) == extra[at] and not is_plus(letters)
  }

  prove is_plus("plus")
  prove parts_of(line).without(spoken.size) == parts_of(front) + parts_of(back)
}

proof fn plus_comes_between(front: [u8], back: [u8]) {
  claim parts_of(front + " plus ".bytes + back) == parts_of(front) + ["plus".bytes] + parts_of(back)

  // The line splits at the space before "plus", and again at the one after it.
  separators.space_keeps_parts_apart(front, "plus".bytes + [' '] + back)
  separators.space_keeps_parts_apart("plus", back)
}
