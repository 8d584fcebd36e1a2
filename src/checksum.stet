// The check word that ends a password.
//
// The words are the coefficients of a polynomial, modulo the prime number of words, and the check
// word makes its value 0. Each position has a different weight, and none has the weight 0, so the
// value changes if one word is wrong or two change places.
import ./words { Word, word_count }

// A primitive root of word_count, so that its powers don't repeat within any password.
pub const multiplier = 1000

// The polynomial's value at a point. ./spares.stet uses other points than `multiplier`.
pub spec fn value_at(words: [Word], point: Word) -> Int {
  claim 0 <= result < word_count

  // Starting from 1 makes a 0 at the front count. One after the check word leaves the value 0.
  last = words.last() else return 1
  (value_at(words[..words.size - 1], point) * point + last) % word_count
}

pub spec fn value_of(words: [Word]) -> Int { value_at(words, multiplier) }

pub spec fn with_check_word(words: [Word]) -> [Word] {
  claim value_of(result) == 0 and result.size == words.size + 1 and result[..words.size] == words

  words + [(-value_of(words) * multiplier).floor_mod(word_count)]
}

pub inline fn evaluate(words: [Word], point: Word) -> Word {
  claim result == value_at(words, point)

  var value: Word = 1
  for word in words { value = (value * point + word) % word_count }
  value
}

pub fn append(edit words: List<Word>) {
  claim value_of(words) == 0
  claim words[..words.size - 1] == old words
  claim words == with_check_word(old words)

  words.push((-evaluate(words, multiplier) * multiplier).floor_mod(word_count))
}

// Returns the words before the check word, or none if it doesn't match them.
pub fn strip(words: [Word]) -> [Word]? {
  claim (result is not none) == (value_of(words) == 0)
  claim if result is some(rest) { rest == words[..words.size - 1] }
  claim if result is some(rest) { words == with_check_word(rest) }

  if evaluate(words, multiplier) != 0 { return none }
  words[..words.size - 1]
}

pub spec fn differ_in_one_word(a: [Word], b: [Word], at: Int) -> Bool {
  a.size == b.size
    and 0 <= at < a.size
    and a[at] != b[at]
    and every i in 0..a.size { i == at or a[i] == b[i] }
}

pub spec fn differ_by_swapping_neighbors(a: [Word], b: [Word], at: Int) -> Bool {
  a.size == b.size
    and 0 <= at < a.size - 1
    and a[at] != a[at + 1]
    and a[at] == b[at + 1]
    and a[at + 1] == b[at]
    and every i in 0..a.size { i == at or i == at + 1 or a[i] == b[i] }
}

pub proof fn one_slip_changes_the_value(a: [Word], b: [Word], at: Int) {
  require differ_in_one_word(a, b, at) or differ_by_swapping_neighbors(a, b, at)
  decreases a.size
  claim value_of(a) != value_of(b)

  // Words after the slip keep the values apart. Those before it give both the same start.
  last = a.size - 1
  if a[last] == b[last] {
    one_slip_changes_the_value(a[..last], b[..last], at)
  } else {
    prove a[..at] == b[..at]
  }
}
