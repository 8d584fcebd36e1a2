// The deduction engine for a batch, with a board in each lane. It stalls exactly where
// ../board.stet does, unless a board has no solution.
//
// It doesn't keep each cell's candidates. The rules only ever remove a digit from a whole row or
// column of a box, or from a cell that another digit has taken. So a board says which rows and
// columns of each box a digit can still be in, which lets a batch fit in a core's first cache.
//
// Digits count from 0 here, and a box's nine places are in reading order.
import ../puzzle { Cell, cell_count }
import ./lanes {
  Lanes, Nibbles, all_lanes, any_of, both, differing, either, increment, is_empty, most_of,
  no_lanes, odd_of, others, select, without,
}
import ./sheets { Cells, Grids }

// Where a digit can go in a box: in any cell that's in one of the rows and one of the columns, and
// that no other digit has taken. With one row and one column left, the digit has taken that cell.
pub data Span { rows: [Lanes; 3], columns: [Lanes; 3] }

// A span for each box and digit.
pub type Boards = [[Span; 9]; 9]

// For each digit, or each place in a box, the lanes where something holds.
pub type Nine = [Lanes; 9]

pub inline fn cell_at(box: Int, place: Int) -> Cell {
  box / 3 * 27 + place / 3 * 9 + box % 3 * 3 + place % 3
}

pub inline fn Span.covers(self, place: Int) -> Lanes { both(@rows[place / 3], @columns[place % 3]) }

pub inline fn Span.is_anywhere(self) -> Lanes {
  both(any_of(@rows[0], @rows[1], @rows[2]), any_of(@columns[0], @columns[1], @columns[2]))
}

// Returns the lanes where the digit has several rows or columns left.
pub inline fn Span.is_open(self) -> Lanes {
  either(most_of(@rows[0], @rows[1], @rows[2]), most_of(@columns[0], @columns[1], @columns[2]))
}

// Counts from 0 to 8 in a way that the compiler doesn't unroll, as it would `for i in 0..9`.
// Unrolled, the sweeps outgrow the processor's cache of instructions.
pub inline fn each_of_nine(visit: fn(Int)) { lanes.each_bit(0b1_1111_1111, visit) }

// Passes on each digit's span, less each row that wouldn't leave a row for both of the boxes beside
// this one, and likewise each column. That covers a digit's peers, locked candidates and hidden
// singles. A given's span is left whole. `visit` also gets the span on the board, to update.
pub inline fn narrow(
  edit boards: Boards,
  box: Int,
  is_given: fn(Int) -> Lanes,
  visit: fn(Int, Span, edit Span),
) {
  require 0 <= box < 9

  (right, left) = (box / 3 * 3 + (box + 1) % 3, box / 3 * 3 + (box + 2) % 3)
  (below, above) = ((box + 3) % 9, (box + 6) % 9)
  each_of_nine(digit => {
    var span = Span { rows: [no_lanes; 3], columns: [no_lanes; 3] }
    for i in 0..3 {
      room = leaving_room(boards[right][digit].rows, boards[left][digit].rows, i)
      span.rows[i] = both(boards[box][digit].rows[i], either(room, is_given(digit)))
    }

    for i in 0..3 {
      room = leaving_room(boards[below][digit].columns, boards[above][digit].columns, i)
      span.columns[i] = both(boards[box][digit].columns[i], either(room, is_given(digit)))
    }

    visit(digit, span, edit boards[box][digit])
  })
}

pub inline fn Span.set(edit self, other: Span) {
  for i in 0..3 {
    @rows[i] = other.rows[i]
    @columns[i] = other.columns[i]
  }
}

// Returns the lanes where two boxes can share out the two lines other than this one.
inline fn leaving_room(a: [Lanes; 3], b: [Lanes; 3], line: Int) -> Lanes {
  (second, third) = ((line + 1) % 3, (line + 2) % 3)
  either(both(a[second], b[third]), both(a[third], b[second]))
}

// Whether a digit has taken a cell, and how many digits' spans cover it. That number is
// `odd + 2 * pairs[0] + 2 * pairs[1] + 4 * four`.
pub data Tally { taken: Lanes, odd: Lanes, pairs: [Lanes; 2], four: Lanes }

pub inline fn tally(open: Nine, covering: fn(Int) -> Lanes) -> Tally {
  var taken = no_lanes, sums = [no_lanes; 3], carries = [no_lanes; 3]
  for group in 0..3 {
    var covered = [no_lanes; 3]
    for i in 0..3 {
      covered[i] = covering(3 * group + i)
      taken = either(taken, without(covered[i], open[3 * group + i]))
    }

    sums[group] = odd_of(covered[0], covered[1], covered[2])
    carries[group] = most_of(covered[0], covered[1], covered[2])
  }

  Tally {
    taken,
    odd: odd_of(sums[0], sums[1], sums[2]),
    pairs: [most_of(sums[0], sums[1], sums[2]), odd_of(carries[0], carries[1], carries[2])],
    four: most_of(carries[0], carries[1], carries[2]),
  }
}

pub inline fn Tally.has_several(self) -> Lanes { any_of(@pairs[0], @pairs[1], @four) }

pub inline fn Tally.has_two(self) -> Lanes {
  without(differing(@pairs[0], @pairs[1]), either(@odd, @four))
}

// Returns the lanes where one of a digit's places is a naked single.
pub inline fn has_single(places: Nine, several: Nine) -> Lanes {
  var found = no_lanes
  for place in 0..9 {
    found = either(found, without(places[place], several[place]))
  }

  found
}

// Returns the span around a digit's places, which in the `forced` lanes are only its singles.
pub inline fn span_of(places: Nine, several: Nine, forced: Lanes) -> Span {
  var kept = [no_lanes; 9], span = Span { rows: [no_lanes; 3], columns: [no_lanes; 3] }
  for place in 0..9 {
    kept[place] = without(places[place], both(forced, several[place]))
  }

  for i in 0..3 {
    span.rows[i] = any_of(kept[3 * i], kept[3 * i + 1], kept[3 * i + 2])
    span.columns[i] = any_of(kept[i], kept[i + 3], kept[i + 6])
  }

  span
}

// The lanes where deduction has stalled, with the cell that each is asked about and its candidates.
// The other lanes have no cell and no candidates.
pub data Choices { asked: Lanes, cells: Cells, candidates: Nine }

// Fills a grid from nothing in each of the `filling` lanes, as `board.fill` does. `choose` returns
// a digit for every lane that's asked. A lane that reaches a dead end gets a grid with a blank or a
// repeated digit.
//
// No lane waits for another: after each sweep, those that have stalled are asked, and the rest
// carry on.
pub inline fn fill(filling: Lanes, first: Cells, edit grids: Grids, choose: fn(Choices) -> Nine) {
  var boards: Boards = [[Span { rows: [all_lanes; 3], columns: [all_lanes; 3] }; 9]; 9]
  var choices = Choices {
    asked: no_lanes,
    cells: [no_lanes; cell_count],
    candidates: [no_lanes; 9],
  }

  var unfinished = filling
  loop {
    changed = sweep(edit boards, first, unfinished, edit choices)
    unfinished = either(both(unfinished, changed), choices.asked)
    if is_empty(unfinished) { break }
    if is_empty(choices.asked) { continue }

    refused = place(edit boards, choices, choose(choices))
    unfinished = without(unfinished, refused)
  }

  read_grids(boards, edit grids)
}

// The best cell to ask about so far. Keys are compared as numbers, and the lowest is best.
type Best { found: Lanes, key: Nibbles }

// Returns the lanes where the offer is the new best. A tie goes to the earlier one.
inline fn Best.offer(edit self, offered: Lanes, key: Nibbles) -> Lanes {
  var lower = without(@key[0], key[0])
  for bit in 1..4 {
    lower = select(differing(@key[bit], key[bit]), @key[bit], lower)
  }

  better = without(offered, without(@found, lower))
  for bit in 0..4 { @key[bit] = select(better, key[bit], @key[bit]) }
  @found = either(@found, offered)
  better
}

// Applies the rules to each box in turn, and finds the choices of the lanes that have stalled.
// Returns the lanes that need another sweep.
//
// What `narrow` removes doesn't call for one, since it was of no use to the other boxes either.
simd fn sweep(
  edit boards: Boards,
  first: Cells,
  unfinished: Lanes,
  edit choices: Choices,
) -> Lanes {
  var changed = no_lanes, row_bests = [Best { found: no_lanes, key: [no_lanes; 4] }; 9]
  var open = [no_lanes; 9]
  each_of_nine(box => {
    narrow(
      edit boards,
      box,
      _ => no_lanes,
      (digit, narrowed, edit span) => {
        open[digit] = narrowed.is_open()
        span.set(narrowed)
      },
    )

    var taken = [no_lanes; 9], several = [no_lanes; 9]
    for row in 0..3 {
      edit best = row_bests[box / 3 * 3 + row]
      for column in 0..3 {
        (place, cell) = (3 * row + column, cell_at(box, 0) + 9 * row + column)
        count = tally(open, digit => boards[box][digit].covers(place))
        taken[place] = count.taken
        several[place] = count.has_several()
        undecided = without(several[place], count.taken)
        choices.cells[cell] = best.offer(undecided, key_of(count, first[cell]))
      }
    }

    each_of_nine(digit => {
      edit span = boards[box][digit]
      var places = [no_lanes; 9]
      for place in 0..9 { places[place] = without(span.covers(place), taken[place]) }
      left = span_of(places, several, has_single(places, several))

      // A digit that isn't open keeps its span, though its own cell counts as taken.
      for i in 0..3 {
        rows = select(open[digit], left.rows[i], span.rows[i])
        columns = select(open[digit], left.columns[i], span.columns[i])
        changed = either(changed, without(span.rows[i], rows))
        changed = either(changed, without(span.columns[i], columns))
        span.rows[i] = rows
        span.columns[i] = columns
      }
    })
  })

  keep_best_cells(row_bests, without(unfinished, changed), edit choices)
  find_candidates(boards, edit choices)
  changed
}

// Orders undecided cells by whether they aren't in `first`, and then by their number of candidates,
// less 2.
inline fn key_of(count: Tally, is_first: Lanes) -> Nibbles {
  (a, b) = (count.pairs[0], count.pairs[1])
  [count.odd, others(differing(a, b)), both(count.four, either(a, b)), others(is_first)]
}

// On entry, `choices.cells` has each cell that was the best of its row when it was offered.
inline fn keep_best_cells(row_bests: [Best; 9], stalled: Lanes, edit choices: Choices) {
  var best = Best { found: no_lanes, key: [no_lanes; 4] }, was_best = [no_lanes; 9]
  for row in 0..9 {
    was_best[row] = best.offer(row_bests[row].found, row_bests[row].key)
  }

  choices.asked = both(best.found, stalled)

  var looking = stalled
  for row in reverse 0..9 {
    var in_row = both(looking, was_best[row])
    looking = without(looking, was_best[row])
    for column in reverse 0..9 {
      edit chosen = choices.cells[9 * row + column]
      chosen = both(chosen, in_row)
      in_row = without(in_row, chosen)
    }
  }
}

// Returns the row and the column of each lane's cell, if it's in this box.
inline fn span_of_cell(cells: Cells, box: Int) -> Span {
  corner = cell_at(box, 0)
  var span = Span { rows: [no_lanes; 3], columns: [no_lanes; 3] }
  for i in 0..3 {
    (row, column) = (corner + 9 * i, corner + i)
    span.rows[i] = any_of(cells[row], cells[row + 1], cells[row + 2])
    span.columns[i] = any_of(cells[column], cells[column + 9], cells[column + 18])
  }

  span
}

inline fn find_candidates(boards: Boards, edit choices: Choices) {
  var in_row = [no_lanes; 9], in_column = [no_lanes; 9]
  each_of_nine(box => {
    cell = span_of_cell(choices.cells, box)
    for digit in 0..9 {
      for i in 0..3 {
        in_row[digit] = either(in_row[digit], both(boards[box][digit].rows[i], cell.rows[i]))
        in_column[digit] =
          either(in_column[digit], both(boards[box][digit].columns[i], cell.columns[i]))
      }
    }
  })

  for digit in 0..9 {
    choices.candidates[digit] = both(in_row[digit], in_column[digit])
  }
}

// Gives each chosen cell to its digit. Returns the lanes that were asked and chose no candidate.
simd fn place(edit boards: Boards, choices: Choices, digits: Nine) -> Lanes {
  each_of_nine(box => {
    cell = span_of_cell(choices.cells, box)
    in_box = any_of(cell.rows[0], cell.rows[1], cell.rows[2])
    each_of_nine(digit => {
      edit span = boards[box][digit]
      placed = both(in_box, digits[digit])
      for i in 0..3 {
        span.rows[i] = without(span.rows[i], without(placed, cell.rows[i]))
        span.columns[i] = without(span.columns[i], without(placed, cell.columns[i]))
      }
    })
  })

  var refused = choices.asked
  for digit in 0..9 {
    refused = without(refused, both(digits[digit], choices.candidates[digit]))
  }

  refused
}

// A cell is left blank unless exactly one digit covers it.
simd fn read_grids(boards: Boards, edit grids: Grids) {
  each_of_nine(box => {
    for place in 0..9 {
      var digits = [no_lanes; 4], once = no_lanes, twice = no_lanes
      for digit in 0..9 {
        covered = boards[box][digit].covers(place)
        lanes.write(edit digits, covered, digit + 1)
        twice = either(twice, both(once, covered))
        once = either(once, covered)
      }

      for bit in 0..4 {
        grids[cell_at(box, place)][bit] = without(digits[bit], twice)
      }
    }
  })
}

// Returns how many candidates each lane has.
pub inline fn Choices.sizes(self) -> Nibbles {
  var sizes = [no_lanes; 4]
  for digit in 0..9 { increment(edit sizes, @candidates[digit]) }
  sizes
}

// Returns how many of each lane's candidates are smaller than its digit.
pub inline fn Choices.ranks(self, digits: Nine) -> Nibbles {
  var ranks = [no_lanes; 4], larger = no_lanes
  for digit in reverse 0..9 {
    increment(edit ranks, both(@candidates[digit], larger))
    larger = either(larger, digits[digit])
  }

  ranks
}

// Returns the candidates that have these ranks.
pub inline fn Choices.at(self, ranks: Nibbles) -> Nine {
  var digits = [no_lanes; 9], passed = [no_lanes; 4]
  for digit in 0..9 {
    var chosen = @candidates[digit]
    for bit in 0..4 { chosen = without(chosen, differing(passed[bit], ranks[bit])) }
    digits[digit] = chosen
    increment(edit passed, @candidates[digit])
  }

  digits
}

// Returns the digit that each lane's grid has in its chosen cell.
pub inline fn Choices.digits_in(self, grids: Grids) -> Nine {
  var found = [no_lanes; 4], digits = [no_lanes; 9]
  for cell in 0..cell_count {
    for bit in 0..4 {
      found[bit] = either(found[bit], both(@cells[cell], grids[cell][bit]))
    }
  }

  for digit in 0..9 { digits[digit] = lanes.equal_to(found, digit + 1) }
  digits
}
