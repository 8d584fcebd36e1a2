// Why a number reads back from its words, and the words from their letters.
part of words

pub proof fn number_reads_back(whole: Int) {
  require whole >= 0
  claim value_of(words_of(whole)) == whole
}

pub proof fn one_spelling(words: [Word]) {
  require words.last() != 0
  claim words_of(value_of(words)) == words

  if words.size > 0 { one_spelling(words[1..]) }
}

proof fn words_are_digits(words: [Word], digits: [Digit]) {
  require digits.size == words.size
  require every at in 0..words.size {
    digits[at].value == words[at] and digits[at].base == word_count
  }

  claim number.value_of(digits, 0) == value_of(words)

  if words.size > 0 { words_are_digits(words[1..], digits[1..]) }
}

pub proof fn has_few_words(whole: Int) {
  require whole < number.limit()
  claim words_of(whole).size < longest_password

  fewer_words_than(whole, longest_password - 1)
}

proof fn fewer_words_than(whole: Int, count: Int) {
  require count >= 0, whole < word_count.power(count)
  decreases count
  claim words_of(whole).size <= count

  if count > 0 and whole > 0 { fewer_words_than(whole / word_count, count - 1) }
}

// Whether the text is this many runs of five letters, with a space between each and the next.
pub spec fn is_evenly_spaced(text: [u8], count: Int) -> Bool {
  count >= 0
    and text.size == max(6 * count - 1, 0)
    and every at in 0..text.size { text[at].is_space() == (at % 6 == 5) }
}

pub proof fn even_words(text: [u8], count: Int) {
  require is_evenly_spaced(text, count)
  decreases count
  claim text.word_list().size == count
  claim every i in 0..count { text.word_list()[i] == text[6 * i..6 * i + 5] }

  if count > 0 {
    prove text.word_start(0) == 0
    prove text.word_end(1) == 5
    if count > 1 { even_words(text[6..], count - 1) }
  }
}

proof fn word_reads_back(word: Word, letters: [u8]) {
  require letters.size == 5, every at in 0..5 { letters[at] == letter_of(word, at) }
  claim word_in(letters) == word

  prove every i in 0..12 { consonants.bytes.find(consonants[i].lower_ascii()) == i }
}

pub proof fn words_read_back(words: [Word]) {
  claim words_in(spelling_of(words)) == words

  text = spelling_of(words)
  even_words(text, words.size)
  prove every i in 0..words.size { word_in(text.word_list()[i]) == words[i] } by {
    word_reads_back(words[i], text[6 * i..6 * i + 5])
  }
}

// Apart from their case, no other letters are heard as the same word.
pub proof fn word_has_one_spelling(letters: [u8], at: Int) {
  require word_in(letters) < word_count, 0 <= at < letters.size
  claim letters.size == 5 and letters[at].lower_ascii() == letter_of(word_in(letters), at)
}
