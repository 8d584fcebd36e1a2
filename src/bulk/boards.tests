import random
import ../board
import ../examples { cells_where, mixed_puzzles }
import ../puzzle { Grid, Puzzle }
import ./lanes { Lane, each_lane, has, lane_count }
import ./sheets { Sheet, Sliced }

// A cell that a lane was asked about, its candidates, and the rank that was chosen.
type Question = (Int, List<Int>, Int)

fn members(sets: [Lanes], lane: Lane) -> List<Int> {
  List.filled_by(sets.size, i => i).filter(i => has(sets[i], lane))
}

fn number_in(numbers: Nibbles, lane: Lane) -> Int { members(numbers, lane).sum(bit => 1 << bit) }

fn plain_question(choice: board.Choice, rank: Int) -> Question {
  (
    choice.cell,
    List.filled_by(choice.candidates.size(), i => Int(choice.candidates.at(i)) - 1),
    rank,
  )
}

// The grid has the clues, to be asked about first.
fn first_cells(clues: Grid) -> board.Cells { board.cells_of(cells_where(cell => clues[cell] != 0)) }

fn sliced(originals: [Puzzle]) -> Sliced {
  var batch = Sliced.new()
  batch.load(originals.map(original => sheets.of(original)))
  batch
}

test "each lane is asked what the plain engine asks, and ends at its solution" {
  originals = mixed_puzzles(each(u64(1), 2))
  batch = sliced(originals)
  var questions = List.filled(originals.size, List<Question>()), filled = Sliced.new()
  fill(lanes.first(originals.size), batch.clues, edit filled.solutions, choices => {
    digits = choices.digits_in(batch.solutions)
    (sizes, ranks) = (choices.sizes(), choices.ranks(digits))
    expect choices.at(ranks) == digits
    each_lane(choices.asked, lane => {
      [cell] = members(choices.cells, lane) else panic("a lane has to have one cell")
      expect number_in(sizes, lane) == members(choices.candidates, lane).size
      questions[lane].push((cell, members(choices.candidates, lane), number_in(ranks, lane)))
    })

    digits
  })

  expect filled.solutions == batch.solutions
  for lane, original in originals {
    var expected = List<Question>()
    _ = board.fill(first_cells(original.clues), choice => {
      right = original.solution[choice.cell]
      expected.push(plain_question(choice, choice.candidates.rank(right)))
      right
    })

    expect questions[lane] == expected
  }
}

test "random choices end at the plain engine's grid, or at a dead end if it does" {
  originals = mixed_puzzles(3)
  var batch = sliced(originals), rngs = List.filled_by(originals.size, lane => random.new(lane))
  fill(lanes.first(originals.size), batch.clues, edit batch.solutions, choices => {
    var ranks = [no_lanes; 4]
    each_lane(choices.asked, lane => {
      var one = no_lanes
      lanes.toggle(edit one, lane)
      lanes.write(edit ranks, one, rngs[lane].below(members(choices.candidates, lane).size))
    })

    choices.at(ranks)
  })

  var filled = List.filled(originals.size, sheets.blank), dead_ends = 0
  batch.store(edit filled)
  following = sheets.following_rules(batch.solutions)
  for lane, original in originals {
    var rng = random.new(lane)
    grid = board.fill(first_cells(original.clues), choice => {
      choice.candidates.at(rng.below(choice.candidates.size()))
    })

    expect has(following, lane) == (grid is not none)
    match grid {
      some(digits) => for cell, digit in digits {
        expect sheets.digit_at(filled[lane], cell) == digit
      }
      none => dead_ends += 1
    }
  }

  expect 0 < dead_ends < originals.size
}

test "a lane that chooses a digit that's no candidate ends without a grid" {
  var batch = Sliced.new(), ones = [no_lanes; 9]
  ones[0] = all_lanes
  fill(all_lanes, batch.clues, edit batch.solutions, _ => ones)
  expect is_empty(sheets.following_rules(batch.solutions))
}
