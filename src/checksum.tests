import ./examples { checked }

test "a check word, worked by hand" {
  // (1 * 1000 + 5) * 1000 + 17,939 is 37 times 27,647.
  expect checked([5]) == [5, 17_939]
  expect strip([5, 17_939]) == [5]
  expect strip([]) is none
}

test "any two different words that change places are caught" (words: List<Word>) {
  said = checked(words)
  for i in 0..said.size {
    for j in 0..i {
      var heard = copy said
      heard.swap(i, j)
      expect (strip(heard) is none) == (said[i] != said[j])
    }
  }
}

// The word 0, "babab", isn't caught there, since catching it would lose some old passwords.
test "an extra word after the check word is caught, unless it's 0" {
  said = checked([5])
  for extra in 1..word_count { expect strip(said + [extra]) is none }
}

test "no two positions have the same weight" {
  var weight = 1
  for _ in 1..word_count - 1 {
    weight = weight * multiplier % word_count
    expect weight > 1
  }
}
