// How a line with spare words is told from a plain password.
part of mending

pub proof fn plus_is_not_a_word(line: [u8]) {
  claim if has_spares(line) { words.parse(line) fails _ }
  claim every size: Int, count: SpareCount {
    if has_shape(line, size, count) { has_spares(line) }
  }

  if line.word_list().find_where(letters => is_plus(letters)) is some(at) {
    prove words.words_in(line)[at] >= words.word_count
  }
}
