import ./examples { easy, hard }
import ./plain

test "the plain solver tells one solution from two" {
  expect plain.count_solutions(copy easy().clues[..]) == 1
  expect plain.count_solutions(List.filled(cell_count, u8(0))) == 2
}

test "a sample has exactly one solution" {
  sample = Series { seed: 7, is_symmetric: each(false, true) }.at(each(0..20))
  expect plain.count_solutions(copy sample.clues[..]) == 1
}

test "a sample needs every one of its clues" {
  sample = Series { seed: 8 }.at(each(0..2))
  for cell, clue in sample.clues {
    if clue == 0 { continue }
    var fewer = copy sample.clues[..]
    fewer[cell] = 0
    expect plain.count_solutions(fewer) == 2
  }
}

test "a symmetric sample has a clue opposite each clue" {
  clues = Series { seed: 9, is_symmetric: true }.at(each(0..10)).clues
  for cell, clue in clues { expect (clue == 0) == (clues[80 - cell] == 0) }
}

test "the seed and the index decide the sample" {
  expect Series { seed: 1 }.at(5) == Series { seed: 1 }.at(5)
  expect Series { seed: 1 }.at(5) != Series { seed: 1 }.at(6)
  expect Series { seed: 1 }.at(5) != Series { seed: 2 }.at(5)
}

test "the search solves a puzzle that needs guesses, and finds no second solution" {
  var given = Board.new()
  for cell, clue in hard().clues {
    if clue != 0 { given.place(cell, clue) }
  }

  var other = copy given
  other.exclude(1, hard().solution[1])
  expect is_solvable(edit given) and not is_solvable(edit other)
}
