// Spells a number as made-up words, such as "dokaf", and reads them back.
//
// A word is consonant, vowel, consonant, vowel, consonant. The letters leave out g, n and v, which
// sound like d, m and b on a phone, and c, e, h, q, w, x and y, whose sounds are hard to spell.
import ./number { Digit, Number }
import ./separators { parts_of }

part proofs/words

const consonants = "bdfjklmprstz"
const vowels = "aiou"
pub const pattern = [consonants, vowels, consonants, vowels, consonants]

// The checksum needs a prime, so this is one fewer than the letters can spell. "zuzuz" isn't a
// word.
pub const word_count = 27_647

pub type Word = Int where 0 <= it < word_count

// The most words that a password can have: 27 for the largest Number, and then the check word.
pub const longest_password = 28

// Positions count from 1.
pub data NotAWord { position: Int }

// A number's words. The least significant is first, and the last is never 0.
pub spec fn words_of(whole: Int) -> [Word] {
  decreases max(whole, 0)
  claim result.last() != 0

  if whole <= 0 { [] } else { [whole % word_count] + words_of(whole / word_count) }
}

pub spec fn value_of(words: [Word]) -> Int {
  claim result >= 0

  first = words.first() else return 0
  first + word_count * value_of(words[1..])
}

// The words' letters, with a space between each word and the next.
pub spec fn spelling_of(words: [Word]) -> [u8] {
  opaque

  claim result.size == max(6 * words.size - 1, 0)
  claim every at in 0..result.size { result[at] == letter_of(words[at / 6], at % 6) }

  range_list(0, 6 * words.size - 1).map(at => letter_of(words.get(at / 6) else 0, at % 6))
}

// The first letter is the least significant, and the sixth is the space after the word.
pub spec fn letter_of(word: Int, at: Int) -> u8 {
  match at {
    0 => consonants[word.floor_mod(12)]
    1 => vowels[(word / 12).floor_mod(4)]
    2 => consonants[(word / 48).floor_mod(12)]
    3 => vowels[(word / 576).floor_mod(4)]
    4 => consonants[(word / 2304).floor_mod(12)]
    else => ' '
  }
}

// What's heard in a text. Whatever isn't a word is `word_count` or more.
pub spec fn words_in(text: [u8]) -> [Int] { parts_of(text).map(letters => word_in(letters)) }

pub spec fn word_in(letters: [u8]) -> Int {
  claim result >= 0

  if letters.size != 5 { return word_count }
  worth(consonants, letters[0], 1)
    + worth(vowels, letters[1], 12)
    + worth(consonants, letters[2], 48)
    + worth(vowels, letters[3], 576)
    + worth(consonants, letters[4], 2304)
}

pub spec fn worth(alphabet: [u8], letter: u8, weight: Int) -> Int {
  if alphabet.find(letter.lower_ascii()) is some(index) { index * weight } else { word_count }
}

pub fn from_number(whole: Number) -> List<Word> {
  claim result == words_of(whole.value())
  claim result.size < longest_password

  var words = List<Word>(), left = copy whole
  proof has_few_words(whole.value())
  while not left.is_zero() {
    invariant words + words_of(left.value()) == words_of(whole.value())
    decreases left.value()

    words.push(left.pop(word_count))
  }

  words
}

// Returns none unless `from_number` could have returned these words.
pub fn to_number(words: [Word]) -> Number? {
  claim if result is some(whole) { words == words_of(whole.value()) }
  claim (result is not none) == (words.last() != 0 and value_of(words) < number.limit())
  claim if result is some(whole) { whole.value() == value_of(words) }

  if words.last() == 0 { return none }
  digits = words.map(word => Digit { value: word, base: word_count })
  proof words_are_digits(words, digits)
  proof one_spelling(words)
  number.fold(digits)
}

pub fn spell(words: [Word]) -> Text {
  claim result == spelling_of(words)

  var text = ""
  for word in words {
    if not text.is_empty() { text.push(' ') }
    spell_word(word, edit text)
  }

  text
}

fn spell_word(word: Word, edit text: Text) {
  claim text.size == old text.size + 5 and text[..old text.size] == old text
  claim every at in 0..5 { text[old text.size + at] == letter_of(word, at) }

  var left: Int = word
  for letters in pattern {
    text.push(letters[left % letters.size])
    left /= letters.size
  }
}

// Reads words in either case, with any separators around them.
pub fn parse(text: [u8]) -> List<Word> fails NotAWord {
  claim succeeds == every word in words_in(text) { word < word_count }
  claim if succeeds { result == words_in(text) }

  var words = List<Word>()
  for spelling in separators.split(text) {
    words.push(parse_word(spelling) else fail NotAWord { position: words.size + 1 })
  }

  words
}

pub fn parse_word(spelling: [u8]) -> Word? {
  claim (result is not none) == (word_in(spelling) < word_count)
  claim if result is some(word) { word == word_in(spelling) }

  if spelling.size != pattern.size { return none }

  var word = 0
  for at, letters in reverse pattern {
    letter = try letters.bytes.find(spelling[at].lower_ascii())
    word = word * letters.size + letter
  }

  Word.of(word)
}
