import random
import ./examples { cells_where, easy, easy_words, hard, hard_words, random_words, checked }
import ./layout { Layout }
import ./plain
import ./samples { Series }

fn with_clues(solved: Puzzle, is_clue: Layout) -> Puzzle {
  var clues = copy solved.solution
  for cell, is_kept in is_clue {
    if not is_kept { clues[cell] = 0 }
  }

  Puzzle.new(clues, solved.solution)
}

// If these change, the passwords that people have written down no longer work.
test "the format stays as it is" {
  expect pack(easy()) == easy_words
  expect pack(hard()) == hard_words
}

test "samples come back exactly" {
  sample = Series { seed: 3, is_symmetric: each(false, true) }.at(each(0..50))
  expect unpack(pack(sample)) == sample
}

test "any clues come back exactly, even if they allow other solutions" (
  seed: u64,
  is_clue: Layout,
) {
  original = with_clues(Series { seed }.at(0), is_clue)
  expect unpack(pack(original)) == original
}

test "every number of clues comes back exactly, from none to all" {
  count = each(0..=81)
  var is_clue: Layout = cells_where(cell => cell < count), rng = random.new(count)
  rng.shuffle(edit is_clue)
  original = with_clues(hard(), is_clue)
  expect unpack(pack(original)) == original
}

test "after the layout, there's a digit only where the plain version stalls" {
  original = each(easy(), hard())
  var expected = List<Digit>()
  layout.write(cells_where(cell => original.clues[cell] != 0), edit expected)
  for (cell, candidates) in plain.choices(original.clues, original.solution) {
    value = candidates.find(original.solution[cell]) else panic("the solution was ruled out")
    expected.push(Digit { value, base: candidates.size })
  }

  expect digits_of(original) == expected
}

test "any one wrong letter is caught" {
  said = pack(hard())
  for at, letter in said.bytes {
    for wrong in "abcdefghijklmnopqrstuvwxyz ".bytes {
      var heard = copy said.bytes
      heard[at] = wrong
      if wrong != letter { expect unpack(heard) fails _ }
    }
  }
}

test "a word that's dropped or doubled, or a call that's cut off, is caught" {
  said = words.parse(pack(each(easy(), hard())))
  for at in 0..said.size {
    expect unpack(words.spell(said[..at] + said[at + 1..])) fails :wrong_checksum
    expect unpack(words.spell(said[..at + 1] + said[at..])) fails :wrong_checksum
    expect unpack(words.spell(said[..at])) fails :wrong_checksum | :empty
  }
}

test "each way of being wrong has its own failure" {
  expect unpack(" ") fails :empty
  expect unpack("babab hello") fails :not_a_word(2)
  expect unpack("babab babab") fails :wrong_checksum

  said = words.parse(pack(hard()))
  spoken = said[..said.size - 1]
  heard = checked(each(spoken + [0], spoken + [0, 0, 0, 1], List.filled(1000, 1)))
  expect unpack(words.spell(heard)) fails :not_a_puzzle
}

test "random words are refused, or else are the one password of a correct puzzle" {
  var rng = random.new(each(0..5)), accepted = 0
  for _ in 0..300 {
    heard = words.spell(random_words(1 + rng.below(14), 0, edit rng))
    found = unpack(heard) catch :not_a_puzzle { continue }
    expect pack(found) == heard
    accepted += 1
  }

  expect 0 < accepted < 300
}

test "stray bytes are refused, unless they only change the separators" (at: u8, stray: List<u8>) {
  said = pack(easy())
  cut = Int(at) % (said.size + 1)
  heard = concat([said[..cut], stray, said[cut..]])
  if heard.replace("-", " ").replace(",", " ").words().list() == said.bytes.words().list() {
    expect unpack(heard) == easy()
  } else {
    expect unpack(heard) fails _
  }
}
