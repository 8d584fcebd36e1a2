import ./examples { hard_spares, hard_words }

test "spare words, worked by hand" {
  // The first is (1 * 2 + 5) * 2 + 27,640, which is 7 more than 27,647.
  expect of([5, 27_640], 4) == [7, 17, 43, 77]
}

test "asking for more spare words keeps the earlier ones" (password: List<Word>) {
  count = each(0..=most)
  expect of(password, count) == of(password, most)[..count]
}

// If these change, the spare words that people have written down no longer work.
test "the spare words stay as they are" {
  password = words.parse(hard_words)
  expect ending(password, 4) == " plus {hard_spares}"
  expect ending(password, 1) == " plus mobup"
  expect ending(password, 0) == ""
}
