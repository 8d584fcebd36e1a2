test "spellings, worked by hand" {
  expect spell([0, 1, 12, 48, word_count - 1]) == "babab dabab bibab badab tuzuz"
  expect spell([]) == ""
}

test "every word reads back" {
  every_word: List<Word> = List.filled_by(word_count, word => word)
  expect parse(spell(every_word)) == every_word
}

test "case and spacing don't matter" { expect parse("  DaBab \t BIBAB\n") == [1, 12] }

test "what isn't a word is named by its position" {
  wrong = each("baba", "bababa", "banab", "ababa", "zuzuz", "bab4b", "bébé", "babé")
  expect parse("babab {wrong} babab") fails NotAWord { position: 2 }
}

test "any number comes back from its words" (whole: Number) {
  expect to_number(from_number(whole)) == whole
}

test "a number has only one spelling" (words: List<Word>) {
  if to_number(words) is some(whole) { expect from_number(whole) == words }
}

test "words that spell too large a number are refused" {
  expect to_number(List.filled(26, word_count - 1)) is not none
  expect to_number(List.filled(each(27, 10_000), word_count - 1)) is none
}
