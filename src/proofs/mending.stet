// How a line with spare words is told from a plain password, why a packed one reads back, and why
// only one puzzle is near it.
part of mending

pub proof fn plus_is_not_a_word(line: [u8]) {
  claim if has_spares(line) { words.parse(line) fails _ }
  claim every original: Puzzle, count: SpareCount {
    if is_within(parts_heard(line), original, count, count + 2) { has_spares(line) }
  }

  gaps_change_little(line)
}

pub proof fn packed_words_are_heard(original: Puzzle, count: SpareCount) {
  spec line = password.text_with_spares(password.value_of(original), count)

  claim if count > 0 { is_within(parts_of(line), original, count, 0) }

  if count > 0 {
    spoken = password.words_for(password.value_of(original))
    extra = spares.words_for(spoken, count)
    both_sides_read_back(line, spoken, extra)
    slips.no_slips_cost_nothing(places_in(parts_of(line), spoken.size), spoken + extra)
  }
}

proof fn both_sides_read_back(line: [u8], spoken: [Word], extra: [Word]) {
  require spoken.size >= 1, 1 <= extra.size <= 4
  require line == words.spelling_of(spoken) + " plus ".bytes + words.spelling_of(extra)
  claim has_shape(parts_of(line), spoken.size, extra.size)
    and every at, word in spoken + extra { places_in(parts_of(line), spoken.size)[at] == word }

  (front, back) = (words.spelling_of(spoken), words.spelling_of(extra))
  words.words_read_back(spoken)
  words.words_read_back(extra)
  plus_comes_between(front, back)
  prove every at, letters in parts_of(front) {
    words.word_in(letters) == spoken[at] and not is_plus(letters)
  }

  prove every at, letters in parts_of(back) {
    words.word_in(letters) == extra[at] and not is_plus(letters)
  }

  prove is_plus("plus")
  prove parts_of(line).without(spoken.size) == parts_of(front) + parts_of(back)
}

proof fn plus_comes_between(front: [u8], back: [u8]) {
  claim parts_of(front + " plus ".bytes + back) == parts_of(front) + ["plus".bytes] + parts_of(back)

  // The line splits at the space before "plus", and again at the one after it.
  separators.whitespace_cuts_parts(front + " plus ".bytes + back, front.size)
  separators.whitespace_cuts_parts("plus ".bytes + back, "plus".size)
}

// The answer, the notices and the reason for a refusal depend only on what was heard.
pub proof fn same_parts_are_mended_alike(a: [u8], b: [u8]) {
  require parts_heard(a) == parts_heard(b)
  claim (unpack(a) fails :wrong_shape) == (unpack(b) fails :wrong_shape)
  claim (unpack(a) fails _) == (unpack(b) fails _)
  claim if unpack(a) returns first and unpack(b) returns second { first == second }
}

// A line with no slip needs no mends, and no other puzzle is near it.
proof fn exact_line_is_settled(parts: [List<u8>], found: Puzzle) {
  require any count: SpareCount { is_within(parts, found, count, 0) }

  claim Mended { found, mends: [] }.is_from(parts)
  claim every original: Puzzle, count: SpareCount {
    if is_within(parts, original, count, count + 2) {
      original == found and is_within(parts, original, count, count)
    }
  } by {
    if is_within(parts, original, count, count + 2) {
      only_one_is_near(parts, found, original, count)
    }
  }

  size = size_of(found)
  spare_count = parts.size - size - 1
  prove is_within(parts, found, spare_count, 0)
  slips.every_slip_costs(places_in(parts, size), reading_of(found, spare_count))
}

proof fn only_one_is_near(parts: [List<u8>], a: Puzzle, b: Puzzle, count: SpareCount) {
  require is_within(parts, a, count, 0), is_within(parts, b, count, count + 2)
  claim a == b

  readings_add_up()
  slips.readings_are_far_apart(
    places_in(parts, size_of(a)),
    reading_of(a, count),
    reading_of(b, count),
    count,
  )
  spoken = password.words_for(password.value_of(a))
  prove password.from_words(spoken) == a and password.from_words(spoken) == b
}

proof fn readings_add_up() {
  claim every original: Puzzle, count: SpareCount {
    size_of(original) <= longest_password and spares.is_reading(reading_of(original, count), count)
  } by {
    password.is_short(original)
  }
}
