// The spare words that may follow a password, after the word "plus".
//
// Each is the value of the polynomial in ./checksum.stet at another point. None depends on how many
// there are, so a listener can ask for more and keep those already heard.
import ./checksum
import ./words { Word, word_count }

pub const most = 4
pub type SpareCount = Int where 0 <= it <= most

pub const multipliers: [Word; most] = [2, 3, 5, 7]

// It has too few letters to be taken for a word.
pub const marker = "plus"

pub spec fn is_plus(letters: [u8]) -> Bool { letters.equals_no_case_ascii("plus") }

pub spec fn has_plus(parts: [List<u8>]) -> Bool {
  any letters in parts { is_plus(letters) }
}

pub fn is_marker(letters: [u8]) -> Bool { letters.equals_no_case_ascii(marker) }

pub spec fn value_of(password: [Word], multiplier: Word) -> Int {
  claim 0 <= result < word_count

  last = password.last() else return 1
  (value_of(password[..password.size - 1], multiplier) * multiplier + last) % word_count
}

// The spare words for a password, which includes its check word.
pub spec fn words_for(password: [Word], count: SpareCount) -> [Word] {
  claim result.size == count
  claim every at in 0..count { result[at] == value_of(password, multipliers[at]) }

  range_list(0, count).map(at => value_of(password, multipliers[at]))
}

// Whether these are a password whose check word matches, and then its spare words.
pub spec fn is_reading(said: [Word], count: SpareCount) -> Bool {
  size = said.size - count
  size >= 0
    and checksum.value_of(said[..size]) == 0
    and said[size..] == words_for(said[..size], count)
}

// What follows the password's own letters.
pub spec fn ending_for(password: [Word], count: SpareCount) -> [u8] {
  if count == 0 {
    []
  } else {
    " plus ".bytes + words.spelling_of(words_for(password, count))
  }
}

pub fn of(password: [Word], count: SpareCount) -> List<Word> {
  claim result == words_for(password, count)

  multipliers[..count].map(multiplier => evaluate(password, multiplier))
}

fn evaluate(password: [Word], multiplier: Word) -> Word {
  claim result == value_of(password, multiplier)

  var value: Word = 1
  for word in password { value = (value * multiplier + word) % word_count }
  value
}

pub fn ending(password: [Word], count: SpareCount) -> Text {
  claim result == ending_for(password, count)

  if count == 0 { "" } else { " {marker} {words.spell(of(password, count))}" }
}
