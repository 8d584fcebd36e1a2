import random
import ./examples { hard, hard_spares, hard_words, mixed_puzzles, checked }
import ./words { word_count }

fn told(mended: Mended) -> List<Text> { mended.mends.map(mend => "{mend}") }

test "a line has spare words if one of its words is plus, in any case" {
  expect has_spares(each("plus", "a PLUS b", "\tPlUs\r", "plus,", "a-plus-b"))
  expect not has_spares(each("", hard_words, "surplus", "plus.", "pl us", "pl-us"))
}

test "each mended place is told, in order, and counted on its own side of plus" {
  heard =
    "?\tKAKOJ lafuk tufub mitur mifoj jozut rumim sulor fabab kizel PLUS mobup pomar dolum babab"
  mended = unpack(heard)
  expect mended.found == hard()
  expect told(mended) == [
    "word 1 is mended to bolud",
    "word 11 is mended to kizol",
    "spare word 4 is mended to falal",
  ]
}

test "plus has to come once, after something and before one to four words" {
  expect unpack(
    each(
      "plus",
      "plus {hard_spares}",
      "{hard_words} plus",
      "{hard_words} plus {hard_spares} babab",
      "{hard_words} plus plus mobup pomar",
      "{hard_words} plus mobup plus",
      "{"babab ".repeat(100)}plus",
    )
  ) fails :wrong_shape
}

test "wrong spare words are refused, though the password would unpack alone" {
  expect unpack(
    "{hard_words} plus {each("mopup", "mopup bomar", "? ? babab")}"
  ) fails :too_many_slips
}

test "a dropped or an extra word isn't mended" {
  heard = each(hard_words[6..], "babab {hard_words}", "{hard_words} babab")
  expect unpack("{heard} plus {hard_spares}") fails :too_many_slips
}

test "words that add up but spell no puzzle are refused, however many there are" {
  said = checked(List.filled(each(20, longest_password - 1, longest_password, 1000), 1))
  expect unpack(words.spell(said) + spares.ending(said, 4)) fails :too_many_slips
}

test "slips within the cost give the puzzle back, and one more wrong word is refused" (seed: u64) {
  set_time_limit(120s)
  var rng = random.new(seed)
  for original in mixed_puzzles(seed) {
    spare_count: SpareCount = 1 + rng.below(4)
    said = password.pack(original, spare_count).words().list().map(word => "{word}")
    size = said.size - spare_count - 1
    var heard = copy said, expected = List<Text>(), cost = 0
    for at, word in said {
      if at == size or cost > spare_count or rng.below(5) > 0 { continue }

      heard[at] = if rng.below(2) == 0 { "?" } else { words.spell([rng.below(word_count)]) }
      if heard[at] == word { continue }

      cost += if heard[at] == "?" { 1 } else { 2 }
      place = if at < size { "word {at + 1}" } else { "spare word {at - size}" }
      expected.push("{place} is mended to {word}")
    }

    if cost <= spare_count {
      mended = unpack(heard.join(" "))
      expect mended.found == original and told(mended) == expected
    } else {
      expect unpack(heard.join(" ")) fails :too_many_slips
    }
  }
}
