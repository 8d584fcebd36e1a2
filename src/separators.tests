fn parts(text: [u8]) -> List<Text> { split(text).map(letters => letters.utf8_lossy()) }

test "hyphens, commas and whitespace separate alike, and several in a row count as one" {
  between = each(" ", "-", ",", ", ", " - ", "--", " ,, ", ",-", "\t-\r")
  expect parts("{each("", between)}one{between}two three{each("", between)}")
    == ["one", "two", "three"]
}

test "separators alone leave nothing" {
  expect parts(each("", " ", "-", ",", "-,-", " , - ")) == []
}

test "no other byte separates" {
  byte = u8(each(0..256))
  expect (split(['a', byte, 'b']).count() == 2) == " \t\n\r\u{c}-,".bytes.has(byte)
}

test "other dashes and commas don't separate" {
  text = "one{each("\u{2010}", "\u{2013}", "\u{2014}", "\u{ff0c}")}two"
  expect parts(text) == [text]
}

test "any text splits as it would with spaces typed" (pieces: List<List<u8>>) {
  text = pieces.join(each("-", ",", " ").bytes)
  expect split(text).list() == text.replace("-", " ").replace(",", " ").words().list()
}
