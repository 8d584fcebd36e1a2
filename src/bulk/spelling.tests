import ../examples { checked }

fn plain_password(whole: Number) -> Text { words.spell(checked(words.from_number(whole))) }

fn expect_plain_spelling(whole: Number) {
  var text = List<u8>()
  write(whole, edit text)
  expect text == plain_password(whole).bytes
  expect read(text) == whole and read(text.upper_ascii()) == whole
}

test "any number is spelled as the plain version spells it" (whole: Number) {
  expect_plain_spelling(whole)
}

test "every word is spelled as the plain version spells it" {
  for word in 0..=word_count { expect_plain_spelling(Number.of(u64(word), 0)) }
}

test "a password of each length is spelled as the plain version spells it" {
  spoken: List<Word> = List.filled(each(0..26), each(0, word_count - 1)) + [1]
  expect_plain_spelling(words.to_number(spoken) else panic("too large"))
}

fn plain_read(password: [u8]) -> Number? {
  heard = words.parse(password) catch _ { return none }
  words.to_number(try checksum.strip(heard))
}

test "any words with a check word are read as the plain version reads them" (said: List<Word>) {
  password = words.spell(checked(said)).replace(" ", each(" ", "\t", "  ", "-", ", "))
  expect read(password) == plain_read(password)
}

test "too many words, or a last one of 0, are refused" {
  spoken: List<Word> = List.filled(each(0..30), word_count - 1) + [each(0, 1)]
  password = words.spell(checked(spoken)).replace(" ", each(" ", "  ", "-"))
  expect read(password) == plain_read(password)
}

test "a password with any one byte changed is read as the plain version reads it" {
  said = plain_password(Number.of(123_456_789_012_345, 0))
  for at in 0..said.size {
    for byte in 0..256 {
      var heard = copy said.bytes
      heard[at] = u8(byte)
      expect read(heard) == plain_read(heard)
    }
  }
}

expect read("") is none
