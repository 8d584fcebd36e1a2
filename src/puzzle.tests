import ./examples { easy, easy_clues, easy_solution, hard }

const no_clues: Grid = [0; cell_count]

test "a line reads back as it was written" {
  expect easy().line() == "{easy_clues} {easy_solution}"
  expect parse(hard().line()) == hard()
  expect parse(" {easy_clues.replace(".", "0")} \t {easy_solution} ") == easy()
}

test "a line that isn't two grids is refused" {
  expect parse(each("", easy_clues, "1 2 3")) fails :not_two_grids
  expect parse("{easy_clues}. {easy_solution}") fails :wrong_size(82)
  expect parse("{easy_clues} {easy_solution[1..]}") fails :wrong_size(80)
  expect parse("{each("x", "é", "/", ":")}{easy_clues[1..]} {easy_solution}") fails :bad_character
}

test "a solution has to be full, and keep its clues" {
  expect parse("{easy_clues} {easy_clues}") fails :unfilled(2)
  expect Puzzle.new(hard().clues, easy().solution) fails :contradicts_clue(0)
}

test "a digit that repeats in just a row, just a column or just a box is refused" {
  var in_row = easy().solution, in_column = easy().solution, in_box = no_clues
  in_row.swap(0, 9)
  expect Puzzle.new(no_clues, in_row) fails :repeats(0, 3)

  in_column.swap(0, 1)
  expect Puzzle.new(no_clues, in_column) fails :repeats(1, 28)

  // Each row is the one above it, moved along by one.
  for cell in 0..cell_count { in_box[cell] = u8((cell / 9 + cell) % 9 + 1) }
  expect Puzzle.new(no_clues, in_box) fails :repeats(1, 9)
}

test "no cell of a solution can be changed" (cell: Cell, entry: Entry) {
  var changed = hard().solution
  changed[cell] = entry
  if changed != hard().solution { expect Puzzle.new(no_clues, changed) fails _ }
}

test "a refusal counts rows and columns from 1" {
  expect "{Refusal.repeats(1, 80)}"
    == "the solution has the same digit at row 1 column 2 and row 9 column 9"
}
