// Makes up puzzles that have exactly one solution.
import random { Rng }
import ./board { Board, Digit }
import ./puzzle { Cell, Grid, Puzzle, cell_count }

// An endless series of puzzles. The clues of a symmetric one look the same after a half turn.
pub data Series { seed: u64, is_symmetric: Bool = false }

// Takes clues away from a full grid in a random order, and keeps each one that's needed. A puzzle
// doesn't depend on those before it, so several can be made at once.
pub fn Series.at(self, index: Int) -> Puzzle {
  var rng = random.stream(@seed, index)
  solution = random_solution(edit rng)

  var order: [Cell; cell_count] = [0; cell_count]
  for cell in 0..cell_count { order[cell] = cell }
  tried = if @is_symmetric { cell_count / 2 + 1 } else { cell_count }
  rng.shuffle(edit order[..tried])

  var clues = copy solution, given = Board.new()
  for cell, digit in solution { given.place(cell, digit) }
  for cell in order[..tried] {
    opposite = if @is_symmetric { cell_count - 1 - cell } else { cell }
    var fewer = given
    if not take_clue(edit fewer, cell, solution[cell]) { continue }
    if opposite != cell and not take_clue(edit fewer, opposite, solution[opposite]) { continue }
    given = fewer
    clues[cell] = 0
    clues[opposite] = 0
  }

  Puzzle.new(clues, solution) catch _ { panic("the engine made a grid that breaks the rules") }
}

// Few tries reach a dead end, so starting again is simpler than backtracking and as quick.
fn random_solution(edit rng: Rng) -> Grid {
  loop {
    if try_random_solution(edit rng) is some(grid) { return grid }
  }
}

pub fn try_random_solution(edit rng: Rng) -> Grid? {
  board.fill(board.no_cells, choice => choice.candidates.at(rng.below(choice.candidates.size())))
}

// Whether the clues have a solution with another digit in this cell.
pub fn has_other_solution(clues: Grid, cell: Cell, digit: Digit) -> Bool {
  var other = Board.new()
  for given, clue in clues {
    if clue != 0 { other.place(given, clue) }
  }

  other.exclude(cell, digit)
  is_solvable(edit other)
}

// Takes a clue off a board that has one solution, and returns whether it still has only one. Any
// new solution would have another digit in that cell.
fn take_clue(edit given: Board, cell: Cell, clue: Digit) -> Bool {
  given.clear(cell)
  var other = copy given
  other.exclude(cell, clue)
  not is_solvable(edit other)
}

// Each level of the recursion fills a cell, so there are at most 81.
fn is_solvable(edit trial: Board) -> Bool {
  while trial.deduce() {
    choice = trial.next_choice(board.no_cells) else return true
    digit = choice.candidates.at(0)
    var guess = copy trial
    guess.place(choice.cell, digit)
    if is_solvable(edit guess) { return true }
    trial.exclude(choice.cell, digit)
  }

  false
}
