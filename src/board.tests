import random
import ./examples { easy, hard }
import ./plain
import ./puzzle { Grid }

fn Board.digits_at(self, cell: Cell) -> List<u8> {
  List.filled_by(9, i => u8(i + 1)).filter(digit => @candidates(cell).has(digit))
}

fn board_with(clues: Grid) -> Board {
  var board = Board.new()
  for cell, clue in clues {
    if clue != 0 { board.place(cell, clue) }
  }

  board
}

test "deduction solves an easy puzzle" {
  var board = board_with(easy().clues)
  expect board.deduce()
  for cell, digit in easy().solution { expect board.digits_at(cell) == [digit] }
}

test "deduction stalls on a hard puzzle, and keeps its solution" {
  var board = board_with(hard().clues)
  expect board.deduce()
  expect board.digits_at(1).size > 1
  for cell, digit in hard().solution { expect board.candidates(cell).has(digit) }
}

test "a digit that's twice in a column or a box is a contradiction" {
  var board = Board.new()
  board.place(0, 5)
  board.place(each(10, 72), 5)
  expect not board.deduce()
}

test "the engine leaves the same candidates as the plain version" {
  var rng = random.new(each(0..20)), cells = List.filled_by(81, cell => cell)
  rng.shuffle(edit cells)
  solution = each(easy(), hard()).solution

  var board = Board.new(), notes = plain.Notes.new()
  for revealed in cells[..40] {
    board.place(revealed, solution[revealed])
    notes.place(revealed, solution[revealed])
    expect board.deduce()
    notes.deduce()
    for cell in 0..81 { expect board.digits_at(cell) == notes.candidates(cell) }
  }
}
