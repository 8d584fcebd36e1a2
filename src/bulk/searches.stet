// A search in each lane, for a solution that keeps the lane's givens and doesn't have one digit in
// one cell.
//
// A search guesses between a cell's two candidates. Lanes can't each have a stack of boards, so at
// a dead end it starts again from the givens, and replays its guesses up to the last one that still
// has a second candidate. Most searches never reach a dead end after a guess.
import ../puzzle { Cell, cell_count }
import ./boards { Boards, Nine, Span, cell_at, has_single, narrow, span_of, tally }
import ./lanes {
  Lane, Lanes, Nibbles, all_lanes, any_of, both, differing, either, no_lanes, others, select,
  toggle, without,
}
import ./sheets { Cells }

// Digits count from 0.
pub type Digit = Int where 0 <= it < 9

// A search gives up if it gets this many guesses deep, or goes 15 sweeps without one, as when no
// cell has just two candidates.
const most_guesses = 32

// A lane guesses once this many boxes in a row have had no naked single. Waiting for deduction to
// stall would save some wrong guesses, but takes more sweeps in all.
const quiet_boxes = 5

pub type Searches {
  boards: Boards,
  givens: Boards,  // A given has its own row and column here, and other digits have none.
  banned_cells: Cells,
  banned_digits: Nine,
  running: Lanes,
  restarting: Lanes,
  takes_second: [Lanes; most_guesses],  // For each guess, whether it takes the larger candidate.
  guesses: [Lanes; most_guesses + 1],  // Item n has the lanes that have made n.
  busy: Nine,  // For each box, whether it had a naked single when it was last swept.
  waited: Nibbles,  // The sweeps since the last guess or start.
}

// The lanes whose searches have just ended, by how.
pub data Ended { solved: Lanes, impossible: Lanes, given_up: Lanes }

pub fn Searches.new() -> Searches {
  nothing: Boards = [[Span { rows: [no_lanes; 3], columns: [no_lanes; 3] }; 9]; 9]
  Searches {
    boards: nothing,
    givens: nothing,
    banned_cells: [no_lanes; cell_count],
    banned_digits: [no_lanes; 9],
    running: no_lanes,
    restarting: all_lanes,
    takes_second: [no_lanes; most_guesses],
    guesses: [no_lanes; most_guesses + 1],
    busy: [no_lanes; 9],
    waited: [no_lanes; 4],
  }
}

pub fn Searches.is_idle(self) -> Bool { lanes.is_empty(@running) }

// Adds a given or takes it away, in a lane that isn't running. No box may have a digit twice.
pub inline fn Searches.toggle_given(edit self, lane: Lane, cell: Cell, digit: Digit) {
  (box, row, column) = positions[cell]
  edit span = @givens[box][digit]
  toggle(edit span.rows[row], lane)
  toggle(edit span.columns[column], lane)
}

type Box = u8 where it < 9
type Line = u8 where it < 3

// Each cell's box, and its row and column in that.
const positions = positions_of_cells()

fn positions_of_cells() -> [(Box, Line, Line); cell_count] {
  var all: [(Box, Line, Line); cell_count] = [(0, 0, 0); cell_count]
  for cell in 0..cell_count {
    all[cell] = (u8(cell / 27 * 3 + cell % 9 / 3), u8(cell / 9 % 3), u8(cell % 3))
  }

  all
}

// Starts a search for a solution without this digit in this cell, in a lane that isn't running.
pub inline fn Searches.start(edit self, lane: Lane, cell: Cell, digit: Digit) {
  toggle(edit @banned_cells[cell], lane)
  toggle(edit @banned_digits[digit], lane)
  toggle(edit @running, lane)
}

// Takes every search one sweep further.
pub simd fn Searches.step(edit self) -> Ended {
  @restart()

  var takes_second = no_lanes
  for guess in 0..most_guesses {
    takes_second = either(takes_second, both(@takes_second[guess], @guesses[guess]))
  }

  swept = @sweep(takes_second)
  for guess in reverse 0..most_guesses {
    @guesses[guess + 1] = select(swept.guessed, @guesses[guess], @guesses[guess + 1])
  }

  @guesses[0] = without(@guesses[0], swept.guessed)
  for bit in 0..4 { @waited[bit] = without(@waited[bit], swept.guessed) }
  lanes.increment(edit @waited, all_lanes)

  stuck = both(@running, swept.stuck)
  alive = without(@running, stuck)
  impossible = @backtrack(stuck)
  solved = without(alive, swept.unfilled)
  given_up =
    both(without(alive, solved), either(@guesses[most_guesses], lanes.equal_to(@waited, 15)))

  @running = without(@running, any_of(solved, impossible, given_up))
  @restarting = either(stuck, others(@running))
  for cell in 0..cell_count { @banned_cells[cell] = both(@banned_cells[cell], @running) }
  for digit in 0..9 {
    @banned_digits[digit] = both(@banned_digits[digit], @running)
  }

  for guess in 0..most_guesses { @takes_second[guess] = both(@takes_second[guess], @running) }
  Ended { solved, impossible, given_up }
}

inline fn Searches.restart(edit self) {
  restarting = @restarting
  for box in 0..9 {
    for digit in 0..9 {
      given = @givens[box][digit]
      edit span = @boards[box][digit]
      for i in 0..3 {
        (second, third) = ((i + 1) % 3, (i + 2) % 3)
        span.rows[i] =
          select(restarting, others(either(given.rows[second], given.rows[third])), span.rows[i])
        span.columns[i] = select(
          restarting,
          others(either(given.columns[second], given.columns[third])),
          span.columns[i],
        )
      }
    }

    @busy[box] = either(@busy[box], restarting)
  }

  for guess in 1..=most_guesses { @guesses[guess] = without(@guesses[guess], restarting) }
  @guesses[0] = either(@guesses[0], restarting)
  for bit in 0..4 { @waited[bit] = without(@waited[bit], restarting) }
}

// Moves the stuck lanes on to their next run of guesses. Returns those that have tried them all.
inline fn Searches.backtrack(edit self, stuck: Lanes) -> Lanes {
  // This adds 1 to the guesses as a binary number, whose lowest bit is the last one made.
  var carry = no_lanes
  for guess in reverse 0..most_guesses {
    carry = either(carry, both(stuck, @guesses[guess + 1]))
    (@takes_second[guess], carry) =
      (differing(@takes_second[guess], carry), both(@takes_second[guess], carry))
  }

  either(carry, both(stuck, @guesses[0]))
}

type Swept { stuck: Lanes, unfilled: Lanes, guessed: Lanes }

// Applies the rules to each box in turn, and makes at most one guess in each lane. A replay makes
// the same guesses, since a lane's sweeps depend on nothing but its own bits.
inline fn Searches.sweep(edit self, takes_second: Lanes) -> Swept {
  var stuck = no_lanes, unfilled = no_lanes, guessed = no_lanes
  var covered = [[no_lanes; 9]; 9]
  var taken = [no_lanes; 9]
  var several = [no_lanes; 9]
  var has_two = [no_lanes; 9]
  for box in 0..9 {
    open = narrow(edit @boards, box)

    // Each digit that isn't open should have taken a cell of its own. Comparing just the parity of
    // their numbers finds most clashes early, and the rest leave a cell uncovered in the end.
    var singles = no_lanes, parity = all_lanes
    for place in 0..9 {
      banned = @banned_cells[cell_at(box, place)]
      count = tally(open, digit => {
        covered[digit][place] =
          without(@boards[box][digit].covers(place), both(banned, @banned_digits[digit]))
        covered[digit][place]
      })

      taken[place] = count.taken
      several[place] = count.has_several()
      has_two[place] = without(count.has_two(), count.taken)
      stuck = either(stuck, others(either(count.odd, several[place])))
      unfilled = either(unfilled, others(count.taken))
      singles = either(singles, others(either(count.taken, several[place])))
      parity = lanes.odd_of(parity, count.taken, open[place])
    }

    stuck = either(stuck, parity)

    var barred = any_of(stuck, guessed, singles), guessing = no_lanes
    for back in 1..=quiet_boxes { barred = either(barred, @busy[(box + 9 - back) % 9]) }

    // The cell to guess at is passed off as a naked single, so both of its digits seem forced.
    for place in 0..9 {
      picked = without(has_two[place], either(barred, guessing))
      several[place] = without(several[place], picked)
      guessing = either(guessing, picked)
    }

    guessed = either(guessed, guessing)
    @busy[box] = either(singles, guessing)

    var passed_over = both(guessing, takes_second)
    for digit in 0..9 {
      var places = [no_lanes; 9]
      for place in 0..9 {
        places[place] = without(covered[digit][place], both(taken[place], open[digit]))
      }

      // In a lane that's guessing, one of the two digits is passed over.
      has_one = both(has_single(places, several), open[digit])
      forced = without(has_one, passed_over)
      passed_over = differing(passed_over, both(has_one, guessing))

      span = span_of(places, several, forced)
      stuck = either(stuck, both(forced, span.is_open()))
      for i in 0..3 {
        @boards[box][digit].rows[i] = span.rows[i]
        @boards[box][digit].columns[i] = span.columns[i]
      }
    }
  }

  Swept { stuck, unfilled, guessed }
}
