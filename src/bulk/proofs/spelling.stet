// Why the tables and the groups of four give the words of ../../words.stet.
part of spelling

spec fn has_words(heard: Spoken, count: Int) -> Bool {
  0 <= count <= most_words
    and every at in 0..most_words { heard[at] < word_count and (at < count or heard[at] == 0) }
}

spec fn as_words(heard: Spoken, count: Int) -> [Word] {
  opaque

  require 0 <= count <= most_words
  claim result.size == count
    and every at in 0..count { result[at] == min(Int(heard[at]), word_count - 1) }

  heard[..count].map(word => min(Int(word), word_count - 1))
}

// Letters

proof fn letter_is_worth(letter: u8) {
  claim letter_values[0][letter] == words.worth(pattern[0], letter, 1) by { cases letter }
  claim letter_values[1][letter] == words.worth(pattern[1], letter, 12) by { cases letter }
  claim letter_values[2][letter] == words.worth(pattern[2], letter, 48) by { cases letter }
  claim letter_values[3][letter] == words.worth(pattern[3], letter, 576) by { cases letter }
  claim letter_values[4][letter] == words.worth(pattern[4], letter, 2304) by { cases letter }
}

proof fn letters_add_up(letters: [u8]) {
  require letters.size == 5
  claim word_in(letters)
    == Int(letter_values[0][letters[0]])
      + letter_values[1][letters[1]]
      + letter_values[2][letters[2]]
      + letter_values[3][letters[3]]
      + letter_values[4][letters[4]]

  letter_is_worth(letters[0])
  letter_is_worth(letters[1])
  letter_is_worth(letters[2])
  letter_is_worth(letters[3])
  letter_is_worth(letters[4])
}

spec fn is_word_at(text: [u8], at: Int, word: u32) -> Bool {
  opaque

  0 <= at
    and 6 * at + 5 <= text.size
    and word < word_count
    and word == word_in(text[6 * at..6 * at + 5])
}

proof fn word_has_no_space(letters: [u8], at: Int) {
  require word_in(letters) < word_count, 0 <= at < letters.size
  claim not letters[at].is_space() by { cases at }
}

proof fn even_words_are_heard(text: [u8], heard: Spoken, count: Int) {
  require 0 <= count <= most_words, text.size == 6 * count - 1
  require every at in 0..count { is_word_at(text, at, heard[at]) }
  require every at in 1..count { text[6 * at - 1] == ' ' }
  require every at in count..most_words { heard[at] == 0 }
  claim has_words(heard, count) and words_in(text) == as_words(heard, count)

  prove every at in 0..text.size { text[at].is_space() == (at % 6 == 5) } by {
    word = at / 6
    if at % 6 == 5 {
      prove text[6 * (word + 1) - 1] == ' '
    } else {
      unfold is_word_at(text, word, heard[word])
      word_has_no_space(text[6 * word..6 * word + 5], at % 6)
    }
  }

  words.even_words(text, count)
  prove every at in 0..count {
    heard[at] < word_count and word_in(text.word_list()[at]) == heard[at]
  } by {
    unfold is_word_at(text, at, heard[at])
  }
}

// The check word

// Whether the sum is the checksum so far, at the weight of a word that has this many after it.
spec fn is_weighed(sum: Int, value: Int, after: Int) -> Bool {
  opaque

  0 <= after <= most_words and sum % word_count == value * weights[after] % word_count
}

proof fn same_remainders(a: Int, b: Int, factor: Int) {
  require a >= 0, b == a % word_count, factor >= 0
  claim a * factor % word_count == b * factor % word_count

  prove a * factor == b * factor + word_count * (a / word_count * factor)
}

proof fn one_more_weight(sum: Int, said: [Word], at: Int) {
  spec after = said.size - 1 - at

  require 0 <= at < said.size <= most_words,
    sum >= 0,
    is_weighed(sum, checksum.value_of(said[..at]), after + 1)

  claim is_weighed(sum + said[at] * weights[after], checksum.value_of(said[..at + 1]), after)

  value = checksum.value_of(said[..at])
  prove said[..at + 1][..at] == said[..at]
  prove checksum.value_of(said[..at + 1]) == (value * multiplier + said[at]) % word_count
  prove weights[after + 1] == weights[after] * multiplier % word_count by { cases after }
  unfold is_weighed(sum, value, after + 1)
  weights_shift(
    sum,
    value,
    said[at],
    weights[after],
    weights[after + 1],
    checksum.value_of(said[..at + 1]),
  )
  unfold is_weighed(sum + said[at] * weights[after], checksum.value_of(said[..at + 1]), after)
}

proof fn weights_shift(sum: Int, value: Int, word: Int, weight: Int, heavier: Int, next: Int) {
  require sum >= 0, value >= 0, word >= 0, weight >= 0, heavier == weight * multiplier % word_count
  require next == (value * multiplier + word) % word_count,
    sum % word_count == value * heavier % word_count
  claim (sum + word * weight) % word_count == next * weight % word_count

  same_remainders(weight * multiplier, heavier, value)
  same_remainders(value * multiplier + word, next, weight)
}

proof fn checked_words_spell(said: [Word]) {
  require said.size > 0, checksum.value_of(said) == 0, said.size == 1 or said[said.size - 2] != 0
  claim said == words_for(words.value_of(said[..said.size - 1]))

  words.one_spelling(said[..said.size - 1])
  prove said == checksum.with_check_word(said[..said.size - 1])
}

// The number

spec fn value_from(heard: Spoken, at: Int) -> Int {
  require 0 <= at
  decreases max(most_words - at, 0)

  if at >= most_words { 0 } else { heard[at] + word_count * value_from(heard, at + 1) }
}

proof fn zeros_add_nothing(heard: Spoken, count: Int, at: Int) {
  require has_words(heard, count), 0 <= at <= most_words
  decreases most_words - at
  claim value_from(heard, at)
    == if at >= count { 0 } else { words.value_of(as_words(heard, count)[at..]) }

  if at < most_words { zeros_add_nothing(heard, count, at + 1) }
  if at < count {
    prove as_words(heard, count)[at..][1..] == as_words(heard, count)[at + 1..]
  }
}

// Writing

spec fn word_at(said: [Word], at: Int) -> Int {
  if 0 <= at < said.size { said[at] } else { 0 }
}

// Whether the number has the words from this one on.
spec fn has_rest(value: Int, said: [Word], at: Int) -> Bool {
  opaque

  value >= 0 and at >= 0 and words.words_of(value) == said[min(at, said.size)..]
}

proof fn next_word(said: [Word], at: Int, value: Int, word: Int, above: Int) {
  require has_rest(value, said, at), 0 <= word < word_count, value == word + word_count * above
  claim word == word_at(said, at)
    and has_rest(above, said, at + 1)
    and (value == 0 or at < said.size)

  unfold has_rest(value, said, at)
  unfold words.words_of(value)
  if value > 0 {
    prove words.words_of(value)[0] == word and words.words_of(value)[1..] == words.words_of(above)
    prove at < said.size
    prove said[at..][1..] == said[at + 1..]
  }

  unfold has_rest(above, said, at + 1)
}

proof fn group_has_words(said: [Word], at: Int, value: Int, low: Int, high: Int, above: Int) {
  spec square = word_count * word_count

  require has_rest(value, said, at),
    value > 0,
    0 <= low < square,
    0 <= high < square,
    value == low + square * high + group_base * above

  claim at < said.size and has_rest(above, said, at + group_size)
  claim word_at(said, at) == low % word_count and word_at(said, at + 1) == low / word_count
  claim word_at(said, at + 2) == high % word_count and word_at(said, at + 3) == high / word_count

  third = high + square * above
  second = low / word_count + word_count * third
  fourth = high / word_count + word_count * above
  next_word(said, at, value, low % word_count, second)
  next_word(said, at + 1, second, low / word_count, third)
  next_word(said, at + 2, third, high % word_count, fourth)
  next_word(said, at + 3, fourth, high / word_count, above)
}

proof fn check_word_follows(said: [Word], padded: [Word], check_word: Int) {
  require padded == said + [0], check_word == (-checksum.value_of(padded)).floor_mod(word_count)
  claim checksum.with_check_word(said) == said + [check_word]

  prove padded[..said.size] == said
  prove checksum.value_of(padded) == checksum.value_of(said) * multiplier % word_count
}

spec fn letter(word: Int, at: Int) -> u8 {
  opaque

  words.letter_of(word, at)
}

const heads_are_spelled: Bool = every head in 0..head_count {
  heads[head]
    == u64(pattern[0][head % 12])
      + 0x100 * u64(pattern[1][head / 12 % 4])
      + 0x1_0000 * u64(pattern[2][head / 48])
}

const tails_are_spelled: Bool = every tail in 0..48 {
  tails[tail]
    == 0x100_0000
      * (u64(pattern[3][tail % 4]) + 0x100 * u64(pattern[4][tail / 4]) + 0x1_0000 * u64(' '))
}

proof fn halves_join(head: u64, tail: u64, a: u8, b: u8, c: u8, d: u8, e: u8) {
  require head == Int(a) + 0x100 * Int(b) + 0x1_0000 * Int(c),
    tail == 0x100_0000 * (Int(d) + 0x100 * Int(e) + 0x1_0000 * 32)
  claim byte_of(head | tail, 0) == a
    and byte_of(head | tail, 1) == b
    and byte_of(head | tail, 2) == c by bits
  claim byte_of(head | tail, 3) == d
    and byte_of(head | tail, 4) == e
    and byte_of(head | tail, 5) == ' ' by bits
}

proof fn head_has_letters(word: Word) {
  claim heads[word % head_count]
    == Int(letter(word, 0)) + 0x100 * Int(letter(word, 1)) + 0x1_0000 * Int(letter(word, 2))

  head = word % head_count
  prove heads_are_spelled
  prove head % 12 == word.floor_mod(12)
    and head / 12 % 4 == (word / 12).floor_mod(4)
    and head / 48 == (word / 48).floor_mod(12)
  unfold letter(word, 0)
  unfold letter(word, 1)
  unfold letter(word, 2)
}

proof fn tail_has_letters(word: Word) {
  claim tails[word / head_count]
    == 0x100_0000 * (Int(letter(word, 3)) + 0x100 * Int(letter(word, 4)) + 0x1_0000 * 32)

  tail = word / head_count
  prove tails_are_spelled
  prove tail % 4 == (word / 576).floor_mod(4) and tail / 4 == (word / 2304).floor_mod(12)
  unfold letter(word, 3)
  unfold letter(word, 4)
}

proof fn tables_spell(word: Word, at: Int) {
  require 0 <= at < word_size
  claim byte_of(heads[word % head_count] | tails[word / head_count], at) == letter(word, at)

  head_has_letters(word)
  tail_has_letters(word)
  halves_join(
    heads[word % head_count],
    tails[word / head_count],
    letter(word, 0),
    letter(word, 1),
    letter(word, 2),
    letter(word, 3),
    letter(word, 4),
  )
  unfold letter(word, 5)
  cases at
}
