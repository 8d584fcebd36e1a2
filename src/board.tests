import random
import ./examples { cells_where, easy, hard }
import ./plain

fn Candidates.list(self) -> List<u8> {
  List.filled_by(9, i => u8(i + 1)).filter(digit => @has(digit))
}

fn Board.digits_at(self, cell: Cell) -> List<u8> { @candidates(cell).list() }

fn board_with(clues: Grid) -> Board {
  var board = Board.new()
  for cell, clue in clues {
    if clue != 0 { board.place(cell, clue) }
  }

  board
}

test "deduction solves an easy puzzle" {
  var board = board_with(easy().clues)
  expect board.deduce()
  for cell, digit in easy().solution { expect board.digits_at(cell) == [digit] }
}

test "deduction stalls on a hard puzzle, and keeps its solution" {
  var board = board_with(hard().clues)
  expect board.deduce()
  expect board.digits_at(1).size > 1
  for cell, digit in hard().solution { expect board.candidates(cell).has(digit) }
}

test "a digit that's twice in a column or a box is a contradiction" {
  var board = Board.new()
  board.place(0, 5)
  board.place(each(10, 72), 5)
  expect not board.deduce()
}

test "the engine leaves the same candidates as the plain version" {
  var rng = random.new(each(0..20)), cells = List.filled_by(81, cell => cell)
  rng.shuffle(edit cells)
  solution = each(easy(), hard()).solution

  var board = Board.new(), notes = plain.Notes.new()
  for revealed in cells[..40] {
    board.place(revealed, solution[revealed])
    notes.place(revealed, solution[revealed])
    expect board.deduce()
    notes.deduce()
    for cell in 0..81 { expect board.digits_at(cell) == notes.candidates(cell) }
  }
}

test "candidates are ranked from the smallest, in every set of them" {
  for bits in u32(1)..512 {
    candidates = Candidates { bits }
    expect candidates.size() == candidates.list().size
    for rank, digit in candidates.list() {
      expect candidates.rank(digit) == rank and candidates.at(rank) == digit
    }
  }
}

test "fill asks only about cells that the plain version can't deduce, and in the same order" {
  solution = each(easy(), hard()).solution
  clues: Grid = each(easy().clues, hard().clues, solution, [0; cell_count])

  var asked = List<(Int, List<u8>)>()
  filled = fill(cells_of(cells_where(cell => clues[cell] != 0)), choice => {
    asked.push((choice.cell, choice.candidates.list()))
    solution[choice.cell]
  })

  expect filled == solution
  expect asked == plain.choices(clues, solution)
}

test "whatever is chosen, fill ends with a correct grid or with none" {
  var rng = random.new(1), dead_ends = 0
  for _ in 0..200 {
    first = cells_of(cells_where(_ => rng.chance(0.4)))
    match fill(first, choice => choice.candidates.at(rng.below(choice.candidates.size()))) {
      some(grid) => _ = puzzle.Puzzle.new(grid, grid)
      none => dead_ends += 1
    }
  }

  expect 0 < dead_ends < 200
}
