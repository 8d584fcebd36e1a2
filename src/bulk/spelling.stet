// The words of ../words.stet and the check word of ../checksum.stet, without a list in between.
import ../checksum { multiplier }
import ../number { Digit, Number }
import ../password { words_for }
import ../separators { parts_of }
import ../words { Word, longest_password, pattern, word_count, word_in, words_in }

part proofs/spelling

// The number is divided by four words at a time, which is as many as fit in a machine word.
const group_size = 4
const group_base = word_count * word_count * word_count * word_count

// A password's words, and then zeros. It has room for a whole number of groups.
type Spoken = [u32; longest_password]

// A word's five letters, and the space after them.
pub const word_size = 6

// Adds the password for this number.
pub fn write(whole: Number, edit text: List<u8>) {
  claim never panics
  claim terminates
  claim text == old text + password.text_for(whole.value())

  var spoken = [u32(0); longest_password]
  count = split(whole, edit spoken)
  spec said = as_words(spoken, count)
  check_word = (-weighted_sum(spoken, count + 1)).floor_mod(word_count)
  proof check_word_follows(said, as_words(spoken, count + 1), check_word)
  spoken[count] = u32(check_word)
  write_words(spoken, count + 1, edit text)
}

// Finds the number's words, and returns how many there are.
inline fn split(whole: Number, edit spoken: Spoken) -> Int {
  proved require has_words(spoken, 0)
  claim result < longest_password
    and has_words(spoken, result)
    and as_words(spoken, result) == words.words_of(whole.value())

  spec said = words.words_of(whole.value())
  proof words.has_few_words(whole.value())
  var count = 0, left = copy whole
  while not left.is_zero() {
    invariant every at in 0..longest_password {
      spoken[at] == if at < count { word_at(said, at) } else { 0 }
    }

    decreases longest_password - count

    spec had = left.value()
    group = u64(left.pop(group_base))
    (low, high) = (u32(group % (word_count * word_count)), u32(group / (word_count * word_count)))
    proof group_has_words(said, count, had, low, high, left.value())
    (spoken[count], spoken[count + 1]) = (low % word_count, low / word_count)
    (spoken[count + 2], spoken[count + 3]) = (high % word_count, high / word_count)
    count += group_size
  }

  while count > 0 and spoken[count - 1] == 0 { count -= 1 }

  count
}

inline fn write_words(spoken: Spoken, count: Int, edit text: List<u8>) {
  proved require count > 0, has_words(spoken, count)
  claim text == old text + words.spelling_of(as_words(spoken, count))

  var letters = [u8(0); word_size * longest_password + 2]
  for at in 0..count {
    invariant every i in 0..word_size * at { letters[i] == letter(spoken[i / 6], i % 6) }

    store_word(spoken[at], word_size * at, edit letters)
  }

  text.extend(letters[..word_size * count - 1])
}

// A word is stored as eight bytes, and the next one overwrites the last two.
inline fn store_word(word: u32, start: Int, edit letters: [u8]) {
  require word < word_count, 0 <= start <= letters.size - 8
  claim every at in 0..start { letters[at] == (old letters)[at] }
  claim every at in start..start + word_size { letters[at] == letter(word, at - start) }

  bytes = spelling_of(word)
  letters.store_le64(start, bytes)
}

// Returns the number that a password spells, or none if the plain version wouldn't get that far.
pub fn read(line: [u8]) -> Number? {
  claim never panics
  claim if result is some(whole) { words_in(line) == words_for(whole.value()) }

  var heard = [u32(0); longest_password]
  text = line.trim()
  proof separators.trimming_keeps_parts(line)
  count = try (read_evenly_spaced(text, edit heard) else read_any_spacing(text, edit heard))
  if weighted_sum(heard, count) % word_count != 0 or (count > 1 and heard[count - 2] == 0) {
    return none
  }

  // The check word isn't part of the number.
  spec said = as_words(heard, count)
  heard[count - 1] = 0
  prove as_words(heard, count - 1) == said[..count - 1]
  proof checked_words_spell(said)
  number_of(heard, count - 1)
}

inline fn weighted_sum(heard: Spoken, count: Int) -> Int {
  proved require has_words(heard, count)
  claim 0 <= result < 1 << 40 and result % word_count == checksum.value_of(as_words(heard, count))

  spec said = as_words(heard, count)
  var sum = weights[count]
  for at, word in heard[..count] {
    invariant 0 <= sum <= (at + 1) << 30
    invariant is_weighed(sum, checksum.value_of(said[..at]), count - at)

    proof one_more_weight(sum, said, at)
    sum += Int(word) * weights[count - 1 - at]
  }

  sum
}

inline fn number_of(heard: Spoken, count: Int) -> Number? {
  proved require has_words(heard, count)
  claim if result is some(whole) { whole.value() == words.value_of(as_words(heard, count)) }

  var whole = Number.new()
  for group in reverse 0..count.ceil_div(group_size) {
    invariant whole.value() == value_from(heard, group_size * group)

    part = group_at(heard, group_size * group)
    if not whole.push(Digit { value: part, base: group_base }) { return none }
  }

  proof zeros_add_nothing(heard, count, 0)
  whole
}

inline fn group_at(heard: Spoken, start: Int) -> Int {
  proved require 0 <= start <= longest_password - group_size,
    every word in heard { word < word_count }
  claim 0 <= result < group_base
  claim value_from(heard, start) == result + group_base * value_from(heard, start + group_size)

  var part = 0
  for at in reverse 0..group_size { part = part * word_count + heard[start + at] }
  part
}

// Returns how many words there are, if there's one space between each and the next.
inline fn read_evenly_spaced(text: [u8], edit heard: Spoken) -> Int? {
  proved require has_words(heard, 0)
  claim if result is some(count) {
    has_words(heard, count) and words_in(text) == as_words(heard, count)
  }

  count = (text.size + 1) / word_size
  if text.size != word_size * count - 1 or count > longest_password { return none }

  var is_wrong = false
  for at in 0..count {
    invariant is_wrong or every done in 0..at { is_word_at(text, done, heard[done]) }

    heard[at] = word_of(text[word_size * at..][..pattern.size])
    is_wrong |= heard[at] >= word_count
  }

  spec had_wrong_word = is_wrong
  for at in 1..count {
    invariant is_wrong
      or (not had_wrong_word and every done in 1..at { text[word_size * done - 1] == ' ' })

    is_wrong |= text[word_size * at - 1] != ' '
  }

  if is_wrong { return none }
  proof even_words_are_heard(text, heard, count)
  count
}

fn read_any_spacing(text: [u8], edit heard: Spoken) -> Int? {
  claim if result is some(count) {
    has_words(heard, count) and words_in(text) == as_words(heard, count)
  }

  var count = 0
  heard.fill(0)
  for letters in separators.split(text) {
    invariant _rest.remaining() == parts_of(text)[count..]

    if count == longest_password or letters.size != pattern.size { return none }
    heard[count] = word_of(letters)
    if heard[count] >= word_count { return none }
    count += 1
  }

  count
}

// Returns at least `word_count` if the letters aren't a word.
inline fn word_of(letters: [u8]) -> u32 {
  proved require letters.size == pattern.size
  claim result == word_in(letters) by { letters_add_up(letters) }

  var word = u32(0)
  for at in 0..pattern.size { word += letter_values[at][letters[at]] }
  word
}

// What each byte adds to a word, at each position.
const letter_values = values_of_letters()

fn values_of_letters() -> [[u16; 256]; 5] {
  var values = [[u16(word_count); 256]; 5], weight = 1
  for at, letters in pattern {
    for index, letter in letters.bytes {
      values[at][letter] = u16(index * weight)
      values[at][letter.upper_ascii()] = u16(index * weight)
    }

    weight *= letters.size
  }

  values
}

// The weight in the checksum of a word that has this many after it.
const weights = powers_of_multiplier()

fn powers_of_multiplier() -> [Word; longest_password + 1] {
  var powers: [Word; longest_password + 1] = [1; longest_password + 1]
  for n in 1..=longest_password { powers[n] = powers[n - 1] * multiplier % word_count }
  powers
}

// A word's first three letters and its last two come from separate tables, to keep them small.
const head_count = 12 * 4 * 12
const heads = List.filled_by(head_count, head => spelled(head, 0, 3))
const tails = List.filled_by(4 * 12, tail => spelled(tail, 3, 5) | (u64(' ') << 40))

inline fn spelling_of(word: u32) -> u64 {
  require word < word_count
  claim every at in 0..word_size { byte_of(result, at) == letter(word, at) } by {
    tables_spell(word, at)
  }

  heads[word % head_count] | tails[word / head_count]
}

// Returns the letters from one position of a word up to another, each in its own byte.
fn spelled(part: Int, from: Int, to: Int) -> u64 {
  var bytes = u64(0), left = part
  for at in from..to {
    bytes |= u64(pattern[at][left % pattern[at].size]) << (8 * at)
    left /= pattern[at].size
  }

  bytes
}
