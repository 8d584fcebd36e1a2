// A search in each lane, for a solution that keeps the lane's givens and doesn't have one clue.
//
// A search guesses between a cell's two candidates. Lanes can't each have a stack of boards, so at
// a dead end it starts again from the givens, and replays its guesses up to the last one that still
// has a second candidate. Most searches never reach a dead end after a guess.
//
// A caller repeats these in order: `ban` or `stop` in each lane that has ended, `restart`, `give`
// in any lane that was restarted, and `step`.
import masks
import cpu/simd512
import ../puzzle { Cell }
import ./boards { Boards, Nine, Span, each_of_nine, has_single, narrowed, span_of, tally }
import ./lanes {
  Lane, Lanes, Nibbles, all_lanes, any_of, both, differing, either, equal_to, lane_count, no_lanes,
  others, select, without,
}

// A cell's row in the high four bits of `position` and its column in the low four, and the byte
// that the cell has in a sheet.
pub data Clue { position: u8, byte: u8 }

pub inline fn Clue.new(cell: Cell, byte: u8) -> Clue {
  Clue { position: u8(cell / 9 * 16 + cell % 9), byte }
}

pub inline fn Clue.row(self) -> Int { @position >> 4 }
pub inline fn Clue.column(self) -> Int { @position & 15 }
pub inline fn Clue.cell(self) -> Cell { 9 * @row() + @column() }
pub inline fn Clue.digit(self) -> u8 { @byte & 15 }

// A search gives up if it gets this many guesses deep, or goes 15 sweeps without one, as when no
// cell has just two candidates.
const most_guesses = 24

// A lane guesses once this many boxes in a row have had no naked single. Waiting for deduction to
// stall would save some wrong guesses, but takes more sweeps in all.
const quiet_boxes = 6

pub type Searches {
  boards: Boards,
  given: [Nine; 9],  // For each box, which digits are givens. Deduction leaves their spans alone.
  banned_positions: [u8; lane_count],
  banned_bytes: [u8; lane_count],
  banned: Bans,  // The same, as of the last restart.
  restarting: Lanes,
  takes_second: [Lanes; most_guesses],  // For each guess, whether it takes the larger candidate.
  guesses: [Lanes; most_guesses + 1],  // Item n has the lanes that have made n.
  busy: Nine,  // For each box, whether it had a naked single when it was last swept.
  waited: Nibbles,  // The sweeps since the last guess or restart.
  covered: [Nine; 9],  // Scratch space, for each digit's places in the box that's being swept.
}

// The clue that each running lane's solution mustn't have.
type Bans { running: Lanes, rows: Nine, columns: Nine, digits: Nine }

// The lanes whose searches have just ended, by how.
pub data Ended { solved: Lanes, impossible: Lanes, given_up: Lanes }

pub fn Searches.new() -> Searches {
  Searches {
    boards: [[Span { rows: [no_lanes; 3], columns: [no_lanes; 3] }; 9]; 9],
    given: [[no_lanes; 9]; 9],
    banned_positions: [0; lane_count],
    banned_bytes: [0; lane_count],
    banned: Bans {
      running: no_lanes,
      rows: [no_lanes; 9],
      columns: [no_lanes; 9],
      digits: [no_lanes; 9],
    },
    restarting: all_lanes,
    takes_second: [no_lanes; most_guesses],
    guesses: [no_lanes; most_guesses + 1],
    busy: [no_lanes; 9],
    waited: [no_lanes; 4],
    covered: [[no_lanes; 9]; 9],
  }
}

// Whether no lane was running after the last restart.
pub fn Searches.is_idle(self) -> Bool { lanes.is_empty(@banned.running) }

// Has the lane search for a solution without this clue, which stops being a given if it is one.
pub inline fn Searches.ban(edit self, lane: Lane, clue: Clue) {
  @banned_positions[lane] = clue.position
  @banned_bytes[lane] = clue.byte
}

pub inline fn Searches.stop(edit self, lane: Lane) { @banned_bytes[lane] = 0 }

// Adds a given that keeps the rules, and that isn't one already.
pub inline fn Searches.give(edit self, lane: Lane, clue: Clue) {
  at = placings[clue.position]
  edit span = @boards[at.box][clue.digit() - 1]
  for i in 0..2 {
    lanes.remove(edit span.rows[at.other_rows[i]], lane)
    lanes.remove(edit span.columns[at.other_columns[i]], lane)
  }

  lanes.toggle(edit @given[at.box][clue.digit() - 1], lane)
}

type Box = u8 where it < 9
type Line = u8 where it < 3

// A position's box, and the rows and columns of that which it isn't in.
type Placing { box: Box, other_rows: [Line; 2], other_columns: [Line; 2] }

const placings = List.filled_by(9 * 16, position => {
  (row, column) = (u8(position / 16), u8(position % 16 % 9))
  Placing {
    box: row / 3 * 3 + column / 3,
    other_rows: [(row + 1) % 3, (row + 2) % 3],
    other_columns: [(column + 1) % 3, (column + 2) % 3],
  }
})

// Takes the lanes that have ended or are stuck back to their givens. In the `restored` lanes the
// clue that was banned becomes a given again, and the `emptied` ones lose all their givens.
pub simd fn Searches.restart(edit self, restored: Lanes, emptied: Lanes) {
  bans = @bans()
  restarting = @restarting

  // Going backward starts with what the last sweep left in the cache, and ends where the next
  // begins.
  each_of_nine(back => {
    box = 8 - back
    put_back = @banned.span_in(box)
    putting_back = both(without(restored, emptied), put_back.is_anywhere())
    taking = bans.span_in(box).is_anywhere()
    each_of_nine(digit => {
      edit given = @given[box][digit]
      placed = both(putting_back, @banned.digits[digit])
      given = without(given, either(emptied, both(taking, bans.digits[digit])))
      freed = without(restarting, given)
      given = either(given, placed)

      edit span = @boards[box][digit]
      for i in 0..3 {
        span.rows[i] = select(placed, put_back.rows[i], either(span.rows[i], freed))
        span.columns[i] = select(placed, put_back.columns[i], either(span.columns[i], freed))
      }
    })

    @busy[box] = either(@busy[box], restarting)
  })

  @banned.running = bans.running
  for i in 0..9 {
    @banned.rows[i] = bans.rows[i]
    @banned.columns[i] = bans.columns[i]
    @banned.digits[i] = bans.digits[i]
  }

  for guess in 1..=most_guesses { @guesses[guess] = without(@guesses[guess], restarting) }
  @guesses[0] = either(@guesses[0], restarting)
  for bit in 0..4 { @waited[bit] = without(@waited[bit], restarting) }
}

inline fn Searches.bans(self) -> Bans {
  var rows = [no_lanes; 4], columns = [no_lanes; 4], digits = [no_lanes; 4]
  for k in 0..lane_count / 64 {
    for bit in 0..4 {
      rows[bit][k] = masks.bitmask_x64(i => @banned_positions[64 * k + i] & (u8(16) << bit) != 0)
      columns[bit][k] = masks.bitmask_x64(i => @banned_positions[64 * k + i] & (u8(1) << bit) != 0)
      digits[bit][k] = masks.bitmask_x64(i => @banned_bytes[64 * k + i] & (u8(1) << bit) != 0)
    }
  }

  var bans = Bans {
    running: others(equal_to(digits, 0)),
    rows: [no_lanes; 9],
    columns: [no_lanes; 9],
    digits: [no_lanes; 9],
  }

  for i in 0..9 {
    bans.rows[i] = equal_to(rows, i)
    bans.columns[i] = equal_to(columns, i)
    bans.digits[i] = equal_to(digits, i + 1)
  }

  bans
}

// Returns those of the box's rows and columns that the banned cell is in.
inline fn Bans.span_in(self, box: Int) -> Span {
  var span = Span { rows: [no_lanes; 3], columns: [no_lanes; 3] }
  for i in 0..3 {
    span.rows[i] = @rows[box / 3 * 3 + i]
    span.columns[i] = @columns[box % 3 * 3 + i]
  }

  span
}

// Takes every search one sweep further.
pub simd fn Searches.step(edit self) -> Ended {
  simd512.enable()  // Otherwise only `sweep` would use AVX-512.

  var takes_second = no_lanes
  for guess in 0..most_guesses {
    takes_second = either(takes_second, both(@takes_second[guess], @guesses[guess]))
  }

  swept = @sweep(takes_second)
  for guess in reverse 0..most_guesses {
    @guesses[guess + 1] = select(swept.guessed, @guesses[guess], @guesses[guess + 1])
  }

  @guesses[0] = without(@guesses[0], swept.guessed)
  for bit in 0..4 { @waited[bit] = without(@waited[bit], swept.guessed) }
  lanes.increment(edit @waited, all_lanes)

  stuck = both(@banned.running, swept.stuck)
  alive = without(@banned.running, stuck)
  impossible = @backtrack(stuck)
  solved = without(alive, swept.unfilled)
  given_up = both(without(alive, solved), either(@guesses[most_guesses], equal_to(@waited, 15)))

  continuing = without(@banned.running, any_of(solved, impossible, given_up))
  @restarting = either(stuck, others(continuing))
  for guess in 0..most_guesses {
    @takes_second[guess] = both(@takes_second[guess], continuing)
  }

  Ended { solved, impossible, given_up }
}

// Moves the stuck lanes on to their next run of guesses. Returns those that have tried them all.
inline fn Searches.backtrack(edit self, stuck: Lanes) -> Lanes {
  // This adds 1 to the guesses as a binary number, whose lowest bit is the last one made.
  var carry = no_lanes
  for guess in reverse 0..most_guesses {
    carry = either(carry, both(stuck, @guesses[guess + 1]))
    (@takes_second[guess], carry) =
      (differing(@takes_second[guess], carry), both(@takes_second[guess], carry))
  }

  either(carry, both(stuck, @guesses[0]))
}

type Swept { stuck: Lanes, unfilled: Lanes, guessed: Lanes }

// Applies the rules to each box in turn, and makes at most one guess in each lane. A replay makes
// the same guesses, since a lane's sweeps depend on nothing but its own bits.
//
// Inlined, this would have `step` keep the guesses on the stack, which is a little slower.
simd fn Searches.sweep(edit self, takes_second: Lanes) -> Swept {
  var stuck = no_lanes, filled = all_lanes, guessed = no_lanes, open = [no_lanes; 9]
  each_of_nine(box => {
    @narrow(box, edit open)
    var cells = survey(open, @covered)
    filled = both(filled, cells.filled)
    stuck = either(stuck, cells.clashing)

    guessing = cells.pick_guess(without(@quiet_before(box), either(stuck, guessed)))
    guessed = either(guessed, guessing)
    @busy[box] = either(others(cells.no_singles), guessing)
    @tighten(box, open, cells, guessing, takes_second, edit stuck)
  })

  Swept { stuck, unfilled: others(filled), guessed }
}

// Finds each digit's places in the box, less the banned clue, and puts them in `covered`. For each
// digit, `open` gets the lanes where it has several rows or columns left.
inline fn Searches.narrow(edit self, box: Int, edit open: Nine) {
  var banned = [no_lanes; 9]
  for place in 0..9 { banned[place] = @banned.span_in(box).covers(place) }
  each_of_nine(digit => {
    span = narrowed(@boards, box, digit, @given[box][digit])
    open[digit] = span.is_open()
    for place in 0..9 {
      @covered[digit][place] =
        without(span.covers(place), both(banned[place], @banned.digits[digit]))
    }
  })
}

// What a box's digits leave for its cells. Each Nine is by place.
type Survey {
  taken: Nine,
  several: Nine,      // Whether several digits cover the cell.
  has_two: Nine,      // Whether just two do, and neither has taken it.
  filled: Lanes,      // Every cell is taken.
  no_singles: Lanes,  // No cell is a naked single.
  clashing: Lanes,    // The box can't be filled.
}

inline fn survey(open: Nine, covered: [Nine; 9]) -> Survey {
  var taken = [no_lanes; 9], several = [no_lanes; 9], has_two = [no_lanes; 9]
  var all_covered = all_lanes, filled = all_lanes, no_singles = all_lanes
  for place in 0..9 {
    var covering = [no_lanes; 9]
    for digit in 0..9 { covering[digit] = covered[digit][place] }
    count = tally(open, covering)
    taken[place] = count.taken
    several[place] = count.has_several()
    has_two[place] = without(count.has_two(), count.taken)
    all_covered = both(all_covered, either(count.odd, several[place]))
    no_singles = both(no_singles, either(count.taken, several[place]))
    filled = both(filled, count.taken)
  }

  // Each digit that isn't open should have taken a cell of its own, so the open digits and the
  // taken cells add up to nine. Checking just that the sum is odd finds most clashes early, and the
  // rest leave a cell uncovered in the end.
  is_odd = differing(odd_in(open), odd_in(taken))
  Survey {
    taken,
    several,
    has_two,
    filled,
    no_singles,
    clashing: others(both(all_covered, is_odd)),
  }
}

// Returns the lanes that are in an odd number of the nine.
inline fn odd_in(sets: Nine) -> Lanes {
  var odd = sets[0]
  for pair in 0..4 {
    odd = lanes.odd_of(odd, sets[2 * pair + 1], sets[2 * pair + 2])
  }

  odd
}

// Returns the lanes where none of the last `quiet_boxes` before this one had a naked single.
inline fn Searches.quiet_before(self, box: Int) -> Lanes {
  var quiet = all_lanes
  for back in 1..=quiet_boxes { quiet = without(quiet, @busy[(box + 9 - back) % 9]) }
  quiet
}

// Picks the first cell with two candidates, in each of these lanes that has no naked single, and
// returns the lanes that have one. It's passed off as a naked single, so both digits seem forced.
inline fn Survey.pick_guess(edit self, may_guess: Lanes) -> Lanes {
  allowed = both(may_guess, @no_singles)
  var looking = allowed
  for place in 0..9 {
    @several[place] = without(@several[place], both(@has_two[place], looking))
    looking = without(looking, @has_two[place])
  }

  without(allowed, looking)
}

// Takes each open digit out of the cells that are taken, and into any naked single or guess. Adds
// the lanes where a digit is forced into two cells to `stuck`.
inline fn Searches.tighten(
  edit self,
  box: Int,
  open: Nine,
  cells: Survey,
  guessing: Lanes,
  takes_second: Lanes,
  edit stuck: Lanes,
) {
  var passed_over = both(guessing, takes_second)
  each_of_nine(digit => {
    var places = [no_lanes; 9]
    for place in 0..9 {
      places[place] = without(@covered[digit][place], both(cells.taken[place], open[digit]))
    }

    // In a lane that's guessing, one of the two digits is passed over.
    has_one = both(has_single(places, cells.several), open[digit])
    forced = without(has_one, passed_over)
    passed_over = differing(passed_over, both(has_one, guessing))

    span = span_of(places, cells.several, forced)
    stuck = either(stuck, both(forced, span.is_open()))
    @boards[box][digit].set(span)
  })
}
