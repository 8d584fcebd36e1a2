// The spare words that may follow a password, after the word "plus".
//
// Each is the value of the polynomial in ./checksum.stet at another point. None depends on how many
// there are, so a listener can ask for more and keep those already heard.
import ./checksum
import ./words { Word }

pub const most = 4
pub type SpareCount = Int where 0 <= it <= most

pub const multipliers: [Word; most] = [2, 3, 5, 7]

// It has too few letters to be taken for a word.
pub const marker = "plus"

pub spec fn is_plus(letters: [u8]) -> Bool { letters.equals_no_case_ascii("plus") }

pub spec fn has_plus(parts: [List<u8>]) -> Bool {
  any letters in parts { is_plus(letters) }
}

pub fn is_marker(letters: [u8]) -> Bool { letters.equals_no_case_ascii(marker) }

// The spare words for a password, which includes its check word.
pub spec fn words_for(password: [Word], count: SpareCount) -> [Word] {
  claim result.size == count
  claim every at in 0..count { result[at] == checksum.value_at(password, multipliers[at]) }

  range_list(0, count).map(at => checksum.value_at(password, multipliers[at]))
}

// Whether these are a password whose check word matches, and then its spare words.
pub spec fn is_reading(said: [Word], count: SpareCount) -> Bool {
  size = said.size - count
  size >= 0
    and checksum.value_of(said[..size]) == 0
    and said[size..] == words_for(said[..size], count)
}

// What follows the password's own letters.
pub spec fn ending_for(password: [Word], count: SpareCount) -> [u8] {
  if count == 0 {
    []
  } else {
    " plus ".bytes + words.spelling_of(words_for(password, count))
  }
}

pub fn of(password: [Word], count: SpareCount) -> List<Word> {
  claim result == words_for(password, count)

  multipliers[..count].map(multiplier => checksum.evaluate(password, multiplier))
}

pub fn ending(password: [Word], count: SpareCount) -> Text {
  claim result == ending_for(password, count)

  if count == 0 { "" } else { " {marker} {words.spell(of(password, count))}" }
}
