// Spells a number as made-up words, such as "dokaf", and reads them back.
//
// A word is consonant, vowel, consonant, vowel, consonant. The letters leave out g, n and v, which
// sound like d, m and b on a phone, and c, e, h, q, w, x and y, whose sounds are hard to spell.
import ./number { Digit, Number }

const consonants = "bdfjklmprstz"
const vowels = "aiou"
pub const pattern = [consonants, vowels, consonants, vowels, consonants]

// The checksum needs a prime, so this is one fewer than the letters can spell. "zuzuz" isn't a
// word.
pub const word_count = 27_647

pub type Word = Int where 0 <= it < word_count

// Positions count from 1.
pub data NotAWord { position: Int }

// The least significant word is first, and the last is never 0.
pub fn from_number(whole: Number) -> List<Word> {
  var words = List<Word>(), left = copy whole
  while not left.is_zero() { words.push(left.pop(word_count)) }
  words
}

// Returns none unless `from_number` could have returned these words.
pub fn to_number(words: [Word]) -> Number? {
  if words.last() == 0 { return none }
  number.fold(words.map(word => Digit { value: word, base: word_count }))
}

pub fn spell(words: [Word]) -> Text {
  var text = ""
  for word in words {
    if not text.is_empty() { text.push(' ') }

    // The first letter is the least significant.
    var left: Int = word
    for letters in pattern {
      text.push(letters[left % letters.size])
      left /= letters.size
    }
  }

  text
}

// Reads words in either case, with any whitespace around them.
pub fn parse(text: [u8]) -> List<Word> fails NotAWord {
  var words = List<Word>()
  for spelling in text.words() {
    words.push(parse_word(spelling) else fail NotAWord { position: words.size + 1 })
  }

  words
}

fn parse_word(spelling: [u8]) -> Word? {
  if spelling.size != pattern.size { return none }

  var word = 0
  for at, letters in reverse pattern {
    letter = try letters.bytes.find(spelling[at].lower_ascii())
    word = word * letters.size + letter
  }

  Word.of(word)
}
