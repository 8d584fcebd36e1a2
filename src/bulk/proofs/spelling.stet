// Why the tables and the groups of four give the words of ../../words.stet.
part of spelling

spec fn has_words(heard: Spoken, count: Int) -> Bool {
  0 <= count <= longest_password and every at in 0..longest_password {
    heard[at] < word_count and (at < count or heard[at] == 0)
  }
}

spec fn as_words(heard: Spoken, count: Int) -> [Word] {
  opaque

  require 0 <= count <= longest_password
  claim result.size == count
    and every at in 0..count { result[at] == min(Int(heard[at]), word_count - 1) }

  heard[..count].map(word => min(Int(word), word_count - 1))
}

// Letters

proof fn letter_is_worth(letter: u8) {
  claim letter_values[0][letter] == words.worth(pattern[0], letter, 1)
  claim letter_values[1][letter] == words.worth(pattern[1], letter, 12)
  claim letter_values[2][letter] == words.worth(pattern[2], letter, 48)
  claim letter_values[3][letter] == words.worth(pattern[3], letter, 576)
  claim letter_values[4][letter] == words.worth(pattern[4], letter, 2304)
}

proof fn letters_add_up(letters: [u8]) {
  require letters.size == 5
  claim word_in(letters)
    == Int(letter_values[0][letters[0]])
      + letter_values[1][letters[1]]
      + letter_values[2][letters[2]]
      + letter_values[3][letters[3]]
      + letter_values[4][letters[4]]

  letter_is_worth(letters[0])
  letter_is_worth(letters[1])
  letter_is_worth(letters[2])
  letter_is_worth(letters[3])
  letter_is_worth(letters[4])
}

spec fn is_word_at(text: [u8], at: Int, word: u32) -> Bool {
  opaque

  0 <= at
    and 6 * at + 5 <= text.size
    and word < word_count
    and word == word_in(text[6 * at..6 * at + 5])
}

proof fn even_words_are_heard(text: [u8], heard: Spoken, count: Int) {
  require 0 <= count <= longest_password, text.size == 6 * count - 1
  require every at in 0..count { is_word_at(text, at, heard[at]) }
  require every at in 1..count { text[6 * at - 1] == ' ' }
  require every at in count..longest_password { heard[at] == 0 }
  claim has_words(heard, count) and words_in(text) == as_words(heard, count)

  prove every at in 0..text.size { text[at].is_space() == (at % 6 == 5) }

  prove separators.spaced(text) == text

  words.even_words(text, count)
}

// The check word

// Whether the sum is the checksum so far, at the weight of a word that has this many after it.
spec fn is_weighed(sum: Int, value: Int, after: Int) -> Bool {
  opaque

  0 <= after <= longest_password and sum % word_count == value * weights[after] % word_count
}

proof fn one_more_weight(sum: Int, said: [Word], at: Int) {
  spec after = said.size - 1 - at

  require 0 <= at < said.size <= longest_password,
    sum >= 0,
    is_weighed(sum, checksum.value_of(said[..at]), after + 1)

  claim is_weighed(sum + said[at] * weights[after], checksum.value_of(said[..at + 1]), after)

  value = checksum.value_of(said[..at])
  prove checksum.value_of(said[..at + 1]) == (value * multiplier + said[at]) % word_count
  prove weights[after + 1] == weights[after] * multiplier % word_count
}

proof fn checked_words_spell(said: [Word]) {
  require said.size > 0, checksum.value_of(said) == 0, said.size == 1 or said[said.size - 2] != 0
  claim said == words_for(words.value_of(said[..said.size - 1]))

  words.one_spelling(said[..said.size - 1])
}

// The number

spec fn value_from(heard: Spoken, at: Int) -> Int {
  require 0 <= at
  decreases max(longest_password - at, 0)

  if at >= longest_password { 0 } else { heard[at] + word_count * value_from(heard, at + 1) }
}

proof fn zeros_add_nothing(heard: Spoken, count: Int, at: Int) {
  require has_words(heard, count), 0 <= at <= longest_password
  decreases longest_password - at
  claim value_from(heard, at)
    == if at >= count { 0 } else { words.value_of(as_words(heard, count)[at..]) }

  if at < longest_password { zeros_add_nothing(heard, count, at + 1) }
}

// Writing

spec fn word_at(said: [Word], at: Int) -> Int {
  if 0 <= at < said.size { said[at] } else { 0 }
}

// Whether the number has the words from this one on.
spec fn has_rest(value: Int, said: [Word], at: Int) -> Bool {
  opaque

  value >= 0 and at >= 0 and words.words_of(value) == said[min(at, said.size)..]
}

proof fn group_has_words(said: [Word], at: Int, value: Int, low: Int, high: Int, above: Int) {
  spec square = word_count * word_count

  require has_rest(value, said, at),
    value > 0,
    0 <= low < square,
    0 <= high < square,
    value == low + square * high + group_base * above

  claim at < said.size and has_rest(above, said, at + group_size)
  claim word_at(said, at) == low % word_count and word_at(said, at + 1) == low / word_count
  claim word_at(said, at + 2) == high % word_count and word_at(said, at + 3) == high / word_count
}

proof fn check_word_follows(said: [Word], padded: [Word], check_word: Int) {
  require padded == said + [0], check_word == (-checksum.value_of(padded)).floor_mod(word_count)
  claim checksum.with_check_word(said) == said + [check_word]
}

spec fn letter(word: Int, at: Int) -> u8 {
  opaque

  words.letter_of(word, at)
}

const heads_are_spelled: Bool = every head in 0..head_count {
  heads[head]
    == u64(pattern[0][head % 12])
      + 0x100 * u64(pattern[1][head / 12 % 4])
      + 0x1_0000 * u64(pattern[2][head / 48])
}

const tails_are_spelled: Bool = every tail in 0..48 {
  tails[tail]
    == 0x100_0000
      * (u64(pattern[3][tail % 4]) + 0x100 * u64(pattern[4][tail / 4]) + 0x1_0000 * u64(' '))
}

proof fn head_has_letters(word: Word) {
  claim heads[word % head_count]
    == Int(letter(word, 0)) + 0x100 * Int(letter(word, 1)) + 0x1_0000 * Int(letter(word, 2))

  prove heads_are_spelled
}

proof fn tail_has_letters(word: Word) {
  claim tails[word / head_count]
    == 0x100_0000 * (Int(letter(word, 3)) + 0x100 * Int(letter(word, 4)) + 0x1_0000 * 32)

  prove tails_are_spelled
}

proof fn tables_spell(word: Word, at: Int) {
  require 0 <= at < word_size
  claim byte_of(heads[word % head_count] | tails[word / head_count], at) == letter(word, at)

  head_has_letters(word)
  tail_has_letters(word)
}
