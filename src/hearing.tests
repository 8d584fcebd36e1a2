fn heard_from(texts: [Str]) -> Heard? {
  var listener = Listener.new()
  for text in texts {
    if not listener.hear(text) { return none }
  }

  listener.finish()
}

test "the places on both sides of plus are gathered from each text in turn" {
  expect heard_from(["dabab-x", "", "fabab, PLUS", "? babab"])
    == Heard { size: 3, spare_count: 2, places: [1, none, 2, none, 0] }
}

test "the longest password is kept whole, and the words of a longer one are only counted" {
  size = longest_password + each(0, 1, 1000)
  places: List<Word?> = if size == longest_password { List.filled(size + 4, 1) } else { [] }
  expect heard_from(["dabab ".repeat(size), "plus", "dabab ".repeat(4)])
    == Heard { size, spare_count: 4, places }
}
