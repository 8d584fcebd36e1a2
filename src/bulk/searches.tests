import random
import ../board
import ../examples { easy, hard, mixed_puzzles }
import ../puzzle { Grid, cell_count }
import ../samples
import ./lanes { each_lane }

type Outcome = solved | impossible | given_up
type Task { clues: Grid, cell: Cell, banned: u8 }

// Runs the tasks in this many lanes, each of which starts another as soon as it can.
fn run(tasks: [Task], lanes_used: Int) -> List<Outcome> {
  var searches = Searches.new(), outcomes = List.filled(tasks.size, Outcome.given_up)
  var doing = List.filled(lanes_used, 0), next = 0, free = lanes.first(lanes_used)
  loop {
    var begun = List<Lane>()
    each_lane(free, lane => {
      if next == tasks.size { return searches.stop(lane) }
      searches.ban(lane, Clue(tasks[next].cell, tasks[next].banned))
      begun.push(lane)
      doing[lane] = next
      next += 1
    })

    searches.restart(no_lanes, free)
    if searches.is_idle() { return outcomes }

    for lane in begun {
      for cell, clue in tasks[doing[lane]].clues {
        if clue != 0 { searches.give(lane, Clue(cell, clue)) }
      }
    }

    ended = searches.step()
    each_lane(ended.solved, lane => { outcomes[doing[lane]] = :solved })
    each_lane(ended.impossible, lane => { outcomes[doing[lane]] = :impossible })
    free = any_of(ended.solved, ended.impossible, ended.given_up)
  }
}

fn task_for(original: puzzle.Puzzle, cell: Cell) -> Task {
  var clues = copy original.clues
  clues[cell] = 0
  Task { clues, cell, banned: original.solution[cell] }
}

fn plain_outcome(task: Task) -> Outcome {
  if samples.has_other_solution(task.clues, task.cell, task.banned) { :solved } else { :impossible }
}

test "in a real puzzle, every cell's search ends as the plain one does" {
  original = each(easy(), samples.Series { seed: 1 }.at(each(0..3)))
  tasks = List.filled_by(cell_count, cell => task_for(original, cell))
  expect run(tasks, each(30, lane_count)) == tasks.map(task => plain_outcome(task))
}

// Whether this many guesses between two candidates can lead to a board with no such guess to make.
fn runs_out_of_guesses(take trial: board.Board, depth: Int) -> Bool {
  if not trial.deduce() { return false }
  choice = trial.next_choice(board.no_cells) else return false
  if choice.candidates.size() > 2 { return true }

  for cell in 0..cell_count {
    if depth == 0 or trial.candidates(cell).size() != 2 { continue }
    for rank in 0..2 {
      var guess = copy trial
      guess.place(cell, trial.candidates(cell).at(rank))
      if runs_out_of_guesses(guess, depth - 1) { return true }
    }
  }

  false
}

test "in the hardest puzzle, a search gives up only if it runs out of cells to guess at" {
  tasks = List.filled_by(cell_count, cell => task_for(hard(), cell))
  for index, outcome in run(tasks, lane_count) {
    if outcome == plain_outcome(tasks[index]) { continue }

    var start = board.Board.new()
    for cell, clue in tasks[index].clues {
      if clue != 0 { start.place(cell, clue) }
    }

    start.exclude(tasks[index].cell, tasks[index].banned)
    expect outcome == :given_up and runs_out_of_guesses(start, 2)
  }
}

test "with any number of clues, a search ends as the plain one does or gives up" (seed: u64) {
  set_time_limit(120s)
  var rng = random.new(seed)
  tasks = mixed_puzzles(seed).map(original => task_for(original, rng.below(cell_count)))
  for index, outcome in run(tasks, 40) {
    expect outcome == :given_up or outcome == plain_outcome(tasks[index])
  }
}

test "a search gives up if no cell has two candidates" {
  expect run([Task { clues: [0; cell_count], cell: 0, banned: 1 }], 1) == [:given_up]
}
