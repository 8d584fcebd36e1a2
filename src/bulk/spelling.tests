fn plain_password(whole: Number) -> Text {
  var spoken = words.from_number(whole)
  checksum.append(edit spoken)
  words.spell(spoken)
}

fn expect_plain_spelling(whole: Number) {
  var text = List<u8>()
  count = write(whole, edit text)
  expect text == plain_password(whole).bytes and count == text.words().count()
}

test "any number is spelled as the plain version spells it" (whole: Number) {
  expect_plain_spelling(whole)
}

test "every word is spelled as the plain version spells it" {
  for word in 0..=word_count { expect_plain_spelling(Number.of(u64(word), 0)) }
}

test "a password of each length is spelled as the plain version spells it" {
  spoken: List<Word> = List.filled(each(0..26), each(0, word_count - 1)) + [1]
  expect_plain_spelling(words.to_number(spoken) else panic("too large"))
}
