// The deduction engine for a batch, with a board in each lane. It stalls exactly where
// ../board.stet does, unless a board has no solution.
//
// It doesn't keep each cell's candidates. The rules only ever remove a digit from a whole row or
// column of a box, or from a cell that another digit has taken. So a board says which rows and
// columns of each box a digit can still be in, which lets a batch fit in a core's first cache.
//
// Digits count from 0 here, and a box's nine places are in reading order.
import ../deduction { Third, is_candidate, is_undecided, no_givens }
import ../layout { Layout }
import ../puzzle { Cell, Grid, cell_count, is_solution }
import ./lanes {
  Lane, Lanes, Nibbles, all_lanes, any_of, both, differing, either, holds, increment, is_empty,
  lane_count, most_of, nibble, no_lanes, odd_of, others, select, without,
}
import ./sheets { Cells, Grids, layout_in }
import ./spans { BoardLines, BoxLines, Lines, not_offered }

part proofs/boards

// Where a digit can go in a box: in any cell that's in one of the rows and one of the columns, and
// that no other digit has taken. With one row and one column left, the digit has taken that cell.
pub data Span { rows: [Lanes; 3], columns: [Lanes; 3] }

// A span for each box and digit.
pub type Boards = [[Span; 9]; 9]

// For each digit, or each place in a box, the lanes where something holds.
pub type Nine = [Lanes; 9]

pub inline fn cell_at(box: Int, place: Int) -> Cell {
  box / 3 * 27 + place / 3 * 9 + box % 3 * 3 + place % 3
}

pub inline fn Span.covers(self, place: Int) -> Lanes {
  require 0 <= place < 9
  claim every lane: Lane {
    holds(result, lane) == @at(lane).covers(place / 3, place % 3)
  }

  both(@rows[place / 3], @columns[place % 3])
}

pub inline fn Span.is_anywhere(self) -> Lanes {
  both(any_of(@rows[0], @rows[1], @rows[2]), any_of(@columns[0], @columns[1], @columns[2]))
}

// Returns the lanes where the digit has several rows or columns left.
pub inline fn Span.is_open(self) -> Lanes {
  claim every lane: Lane { holds(result, lane) == @at(lane).is_open() }

  either(most_of(@rows[0], @rows[1], @rows[2]), most_of(@columns[0], @columns[1], @columns[2]))
}

// Unrolled, as `for i in 0..9` would be, the sweeps outgrow the processor's cache of instructions.
pub inline fn each_of_nine(visit: fn(Int)) { lanes.each_below(9, visit) }

// Returns a digit's span, less each row that wouldn't leave a row for both of the boxes beside this
// one, and likewise each column. That covers a digit's peers, locked candidates and hidden singles.
// A given's span is left whole.
pub inline fn narrowed(boards: Boards, box: Int, digit: Int, is_given: Lanes) -> Span {
  require 0 <= box < 9, 0 <= digit < 9
  claim if is_given == no_lanes { is_narrowed(result, boards, box, digit) }

  (right, left) = (box / 3 * 3 + (box + 1) % 3, box / 3 * 3 + (box + 2) % 3)
  (below, above) = ((box + 3) % 9, (box + 6) % 9)
  span = Span {
    rows: leaving_room(
      boards[box][digit].rows,
      boards[right][digit].rows,
      boards[left][digit].rows,
      is_given,
    ),
    columns: leaving_room(
      boards[box][digit].columns,
      boards[below][digit].columns,
      boards[above][digit].columns,
      is_given,
    ),
  }

  prove right == 3 * (box / 3) + deduction.next(box % 3)
    and left == 3 * (box / 3) + deduction.previous(box % 3)
    and below == 3 * deduction.next(box / 3) + box % 3
    and above == 3 * deduction.previous(box / 3) + box % 3

  prove every lane: Lane {
    if is_given == no_lanes {
      span.at(lane) == spans.narrowed(board_at(boards, lane), box / 3, box % 3, digit)
    }
  }

  span
}

pub inline fn Span.set(edit self, other: Span) {
  claim self == other

  for i in 0..3 {
    @rows[i] = other.rows[i]
    @columns[i] = other.columns[i]
  }
}

// Keeps each line in the lanes where two other boxes can share out the other two.
inline fn leaving_room(
  lines: [Lanes; 3],
  a: [Lanes; 3],
  b: [Lanes; 3],
  is_given: Lanes,
) -> [Lanes; 3] {
  claim every lane: Lane {
    if is_given == no_lanes {
      three_at(result, lane)
        == spans.leaving_room(three_at(lines, lane), three_at(a, lane), three_at(b, lane))
    }
  }

  var kept = [no_lanes; 3]
  for line in 0..3 {
    (second, third) = ((line + 1) % 3, (line + 2) % 3)
    room = either(both(a[second], b[third]), both(a[third], b[second]))
    kept[line] = both(lines[line], either(room, is_given))
  }

  kept
}

// Whether a digit has taken a cell, and how many digits' spans cover it. That number is
// `odd + 2 * pairs[0] + 2 * pairs[1] + 4 * four`.
pub data Tally { taken: Lanes, odd: Lanes, pairs: [Lanes; 2], four: Lanes }

pub inline fn tally(open: Nine, covered: Nine) -> Tally {
  claim every lane: Lane {
    holds(result.taken, lane)
      == any digit in 0..9 { holds(covered[digit], lane) and not holds(open[digit], lane) }
  }

  claim every lane: Lane { result.count(lane) == count_below(covered, lane, 9) }

  var taken = no_lanes, sums = [no_lanes; 3], carries = [no_lanes; 3]
  for group in 0..3 {
    for i in 0..3 {
      taken = either(taken, without(covered[3 * group + i], open[3 * group + i]))
    }

    sums[group] = odd_of(covered[3 * group], covered[3 * group + 1], covered[3 * group + 2])
    carries[group] = most_of(covered[3 * group], covered[3 * group + 1], covered[3 * group + 2])
  }

  Tally {
    taken,
    odd: odd_of(sums[0], sums[1], sums[2]),
    pairs: [most_of(sums[0], sums[1], sums[2]), odd_of(carries[0], carries[1], carries[2])],
    four: most_of(carries[0], carries[1], carries[2]),
  }
}

pub inline fn Tally.has_several(self) -> Lanes {
  claim every lane: Lane { holds(result, lane) == (@count(lane) >= 2) }

  any_of(@pairs[0], @pairs[1], @four)
}

pub inline fn Tally.has_two(self) -> Lanes {
  without(differing(@pairs[0], @pairs[1]), either(@odd, @four))
}

// Returns the lanes where one of a digit's places is a naked single.
pub inline fn has_single(places: Nine, several: Nine) -> Lanes {
  claim every lane: Lane {
    holds(result, lane) == any place in 0..9 {
      holds(places[place], lane) and not holds(several[place], lane)
    }
  }

  var found = no_lanes
  for place in 0..9 {
    found = either(found, without(places[place], several[place]))
  }

  found
}

// Returns the span around a digit's places, which in the `forced` lanes are only its singles.
pub inline fn span_of(places: Nine, several: Nine, forced: Lanes) -> Span {
  claim every i in 0..3, lane in 0..lane_count {
    holds(result.rows[i], lane)
        == (is_kept(places, several, forced, 3 * i, lane)
          or is_kept(places, several, forced, 3 * i + 1, lane)
          or is_kept(places, several, forced, 3 * i + 2, lane))
      and holds(result.columns[i], lane)
        == (is_kept(places, several, forced, i, lane)
          or is_kept(places, several, forced, i + 3, lane)
          or is_kept(places, several, forced, i + 6, lane))
  }

  var kept = [no_lanes; 9], span = Span { rows: [no_lanes; 3], columns: [no_lanes; 3] }
  for place in 0..9 {
    kept[place] = without(places[place], both(forced, several[place]))
  }

  for i in 0..3 {
    span.rows[i] = any_of(kept[3 * i], kept[3 * i + 1], kept[3 * i + 2])
    span.columns[i] = any_of(kept[i], kept[i + 3], kept[i + 6])
  }

  span
}

// The lanes where deduction has stalled, with the cell that each is asked about and its candidates.
// The other lanes have no cell and no candidates.
pub data Choices { asked: Lanes, cells: Cells, candidates: Nine }

// Fills a grid from nothing in each of the `filling` lanes, as `board.fill` does. `choose` returns
// a digit for every lane that's asked. A lane that reaches a dead end gets a grid with a blank or a
// repeated digit.
pub inline fn fill(filling: Lanes, first: Cells, edit grids: Grids, choose: fn(Choices) -> Nine) {
  var work = Filling.new(filling)
  while work.next_choices(first) {
    decreases work.sweeps_left

    work.decide(choose(work.choices))
  }

  work.read_grids(edit grids)
}

// A grid in each lane, while it's being filled.
//
// No lane waits for another: after each sweep, those that have stalled are asked, and the rest
// carry on.
pub type Filling {
  boards: Boards,
  pub readonly choices: Choices,
  pub readonly unfinished: Lanes,
  pub readonly sweeps_left: Size,
}

// An unfinished lane loses a row or a column with each sweep, so none needs this many.
pub const most_sweeps = cell_count * 6 + 1

pub spec fn Filling.board(self, lane: Lane) -> BoardLines { board_at(@boards, lane) }

pub inline fn Filling.new(filling: Lanes) -> Filling {
  claim result.unfinished == filling and result.sweeps_left == most_sweeps
  claim every lane: Lane { spans.is_for(result.board(lane), no_givens) }

  Filling {
    boards: [[Span { rows: [all_lanes; 3], columns: [all_lanes; 3] }; 9]; 9],
    choices: Choices { asked: no_lanes, cells: [no_lanes; cell_count], candidates: [no_lanes; 9] },
    unfinished: filling,
    sweeps_left: most_sweeps,
  }
}

// Deduces until some lanes have `choices` to make. Returns false if none is left to ask.
pub inline fn Filling.next_choices(edit self, first: Cells) -> Bool {
  claim if result { @sweeps_left < old @sweeps_left }
  claim every lane: Lane {
    is_advanced(
      (old self).board(lane),
      holds(old @unfinished, lane),
      @board(lane),
      holds(@unfinished, lane),
    )
  }

  claim every lane: Lane {
    if result {
      @choices.is_right(lane, @board(lane), layout_in(first, lane))
    }
  }

  while @sweeps_left > 0 {
    decreases @sweeps_left

    spec (before, was_unfinished) = (@boards, @unfinished)
    @sweeps_left -= 1
    changed = sweep(edit @boards, first, @unfinished, edit @choices)
    @unfinished = either(both(@unfinished, changed), @choices.asked)
    prove every lane: Lane {
      is_advanced(
        (old self).board(lane),
        holds(old @unfinished, lane),
        @board(lane),
        holds(@unfinished, lane),
      ) and @choices.is_right(lane, @board(lane), layout_in(first, lane))
    } by {
      sweep_advances(
        (old self).board(lane),
        holds(old @unfinished, lane),
        board_at(before, lane),
        holds(was_unfinished, lane),
        @board(lane),
        holds(changed, lane),
        @choices,
        layout_in(first, lane),
        lane,
      )
    }

    if is_empty(@unfinished) { break }
    if not is_empty(@choices.asked) { return true }
  }

  false
}

// Gives each chosen cell to its digit. A lane that chose no candidate isn't asked again.
pub inline fn Filling.decide(edit self, digits: Nine) {
  claim @sweeps_left == old @sweeps_left
  claim every lane: Lane {
    is_decided((old self).board(lane), @board(lane), old @choices.cells, digits, lane)
  }

  claim every lane: Lane {
    holds(@unfinished, lane)
      == (holds(old @unfinished, lane) and not (old @choices).is_refused(digits, lane))
  }

  @unfinished = without(@unfinished, place(edit @boards, @choices, digits))
}

// The best cell to ask about so far. Keys are compared as numbers, and the lowest is best.
type Best { found: Lanes, key: Nibbles }

const no_best = Best { found: no_lanes, key: [no_lanes; 4] }

// Returns the lanes where the offer is the new best. A tie goes to the earlier one.
inline fn Best.offer(edit self, offer: Best) -> Lanes {
  claim every lane: Lane {
    holds(result, lane) == (offer.at(lane) < (old self).at(lane))
      and @at(lane) == min(offer.at(lane), (old self).at(lane))
  }

  var lower = without(@key[0], offer.key[0])
  for bit in 1..4 {
    lower = select(differing(@key[bit], offer.key[bit]), @key[bit], lower)
  }

  better = without(offer.found, without(@found, lower))
  for bit in 0..4 { @key[bit] = select(better, offer.key[bit], @key[bit]) }
  @found = either(@found, offer.found)
  better
}

// Applies the rules to each box in turn, and finds the choices of the lanes that have stalled.
// Returns the lanes that need another sweep.
//
// What `narrow` removes doesn't call for one, since it was of no use to the other boxes either.
simd fn sweep(
  edit boards: Boards,
  first: Cells,
  unfinished: Lanes,
  edit choices: Choices,
) -> Lanes {
  claim every lane: Lane {
    is_swept(board_at(old boards, lane), board_at(boards, lane), holds(result, lane), 9)
      and choices.is_best(
        lane,
        board_at(boards, lane),
        layout_in(first, lane),
        holds(unfinished, lane) and not holds(result, lane),
      )
  }

  var changed = no_lanes, row_bests = [no_best; 9], open = [no_lanes; 9]
  spec var offered = boards, bests = [row_bests; 10]
  prove every lane: Lane {
    is_swept(board_at(boards, lane), board_at(boards, lane), false, 0)
  }

  each_of_nine(box => {
    invariant every lane: Lane {
      is_swept(board_at(old boards, lane), board_at(boards, lane), holds(changed, lane), box)
    }

    invariant every done in 0..box { differs_only_in(changed, offered[done], boards[done]) }
    invariant bests[0] == [no_best; 9] and bests[box] == row_bests
    invariant every done in 0..box {
      is_box_offered(
        offered[done],
        done,
        first,
        bests[done],
        bests[done + 1],
        marks_in(choices.cells, done),
      )
    }

    spec (before, had_changed, marked) = (boards, changed, choices.cells)
    narrow(edit boards, box, edit open)
    spec offered[box] = boards[box]
    var taken = [no_lanes; 9], several = [no_lanes; 9]
    offer_box(
      boards[box],
      box,
      open,
      first,
      edit row_bests,
      edit choices.cells,
      edit taken,
      edit several,
    )
    spec bests[box + 1] = row_bests
    tighten(edit boards[box], open, taken, several, edit changed)
    prove every lane: Lane {
      is_swept(board_at(old boards, lane), board_at(boards, lane), holds(changed, lane), box + 1)
    } by {
      one_more_box(
        board_at(old boards, lane),
        before,
        offered[box],
        boards,
        had_changed,
        changed,
        box,
        lane,
      )
    }

    prove every done in 0..box { differs_only_in(changed, offered[done], boards[done]) } by {
      unfold differs_only_in(had_changed, offered[done], before[done])
      unfold differs_only_in(changed, offered[done], boards[done])
    }
  })

  spec marks = choices.cells
  stalled = without(unfinished, changed)
  keep_best_cells(row_bests, stalled, edit choices)
  find_candidates(boards, choices.cells, edit choices.candidates)
  prove every lane: Lane {
    choices.is_best(lane, board_at(boards, lane), layout_in(first, lane), holds(stalled, lane))
  } by {
    if holds(stalled, lane) {
      prove every row in 0..9 {
        is_row_ranked(
          board_at(boards, lane),
          layout_in(first, lane),
          row,
          row_bests[row].at(lane),
          marks,
          lane,
        )
      } by {
        row_is_ranked(boards, offered, changed, first, bests, marks, row, lane)
      }
    }

    best_is_chosen(
      board_at(boards, lane),
      layout_in(first, lane),
      row_bests,
      marks,
      choices,
      holds(stalled, lane),
      lane,
    )
  }

  changed
}

inline fn narrow(edit boards: Boards, box: Int, edit open: Nine) {
  require 0 <= box < 9
  claim every other in 0..9 { other == box or boards[other] == (old boards)[other] }
  claim every digit in 0..9 {
    is_narrowed(boards[box][digit], old boards, box, digit)
      and is_open_in(open[digit], boards[box][digit])
  }

  each_of_nine(digit => {
    invariant every other in 0..9, each in 0..9 {
      (other == box and each < digit) or boards[other][each] == (old boards)[other][each]
    }

    invariant every done in 0..digit {
      is_narrowed(boards[box][done], old boards, box, done)
        and is_open_in(open[done], boards[box][done])
    }

    span = narrowed(boards, box, digit, no_lanes)
    proof other_digits_are_ignored(span, boards, old boards, box, digit)
    open[digit] = span.is_open()
    boards[box][digit].set(span)
  })
}

// Offers each of a box's undecided cells to its row, and marks those that are its best so far.
inline fn offer_box(
  digits: [Span; 9],
  box: Int,
  open: Nine,
  first: Cells,
  edit row_bests: [Best; 9],
  edit marks: Cells,
  edit taken: Nine,
  edit several: Nine,
) {
  require 0 <= box < 9
  proved require every digit in 0..9 { is_open_in(open[digit], digits[digit]) }
  claim every place in 0..9 { is_tallied(digits, place, taken[place], several[place]) }
  claim is_box_offered(digits, box, first, old row_bests, row_bests, marks_in(marks, box))
  claim every other in 0..9 {
    other == box or marks_in(marks, other) == marks_in(old marks, other)
  }

  spec var marked = [no_lanes; 9], bests = [[no_best; 4]; 3]
  for row in 0..3 {
    invariant every other in 0..9 {
      box / 3 * 3 <= other < box / 3 * 3 + row or row_bests[other] == (old row_bests)[other]
    }

    invariant every done in 0..3 * row { is_tallied(digits, done, taken[done], several[done]) }
    invariant are_marked(marks, old marks, box, marked, 3 * row)

    spec bests[row][0] = row_bests[box / 3 * 3 + row]
    for column in 0..3 {
      invariant every other in 0..9 {
        box / 3 * 3 <= other <= box / 3 * 3 + row or row_bests[other] == (old row_bests)[other]
      }

      invariant every done in 0..row {
        bests[done][0] == (old row_bests)[box / 3 * 3 + done]
          and bests[done][3] == row_bests[box / 3 * 3 + done]
      }

      invariant bests[row][0] == (old row_bests)[box / 3 * 3 + row]
        and bests[row][column] == row_bests[box / 3 * 3 + row]
      invariant every done in 0..3, each in 0..3 {
        if 3 * done + each < 3 * row + column {
          is_offered(
            digits,
            3 * done + each,
            first[cell_at(box, 0) + 9 * done + each],
            bests[done][each],
            bests[done][each + 1],
            marked[3 * done + each],
          )
        }
      }

      invariant every done in 0..3 * row + column {
        is_tallied(digits, done, taken[done], several[done])
      }

      invariant are_marked(marks, old marks, box, marked, 3 * row + column)

      (place, cell) = (3 * row + column, cell_at(box, 0) + 9 * row + column)
      (taken[place], several[place], marks[cell]) =
        offer_cell(digits, place, open, first[cell], edit row_bests[box / 3 * 3 + row])
      spec marked[place] = marks[cell]
      spec bests[row][column + 1] = row_bests[box / 3 * 3 + row]
    }
  }

  proof box_is_marked(marks, old marks, box, marked)
  proof box_is_offered(digits, box, first, old row_bests, row_bests, marked, bests)
}

// Returns the lanes where the cell is taken, where several digits cover it, and where it's the new
// best.
inline fn offer_cell(
  digits: [Span; 9],
  place: Int,
  open: Nine,
  is_first: Lanes,
  edit best: Best,
) -> (Lanes, Lanes, Lanes) {
  require 0 <= place < 9
  proved require every digit in 0..9 { is_open_in(open[digit], digits[digit]) }
  claim is_tallied(digits, place, result.0, result.1)
    and is_offered(digits, place, is_first, old best, best, result.2)

  var covered = [no_lanes; 9]
  for digit in 0..9 { covered[digit] = digits[digit].covers(place) }

  count = tally(open, covered)
  prove every lane: Lane {
    holds(count.taken, lane) == spans.is_taken(box_at(digits, lane), place / 3, place % 3)
      and count.count(lane) == spans.covering(box_at(digits, lane), place / 3, place % 3, 9)
  } by {
    tally_is_of_box(digits, place, open, covered, lane)
  }

  offer = offer_of(count, is_first)
  prove every lane: Lane {
    offer.at(lane)
      == spans.key_in(box_at(digits, lane), place / 3, place % 3, holds(is_first, lane))
  } by {
    unfold spans.has_several(box_at(digits, lane), place / 3, place % 3)
  }

  (count.taken, count.has_several(), best.offer(offer))
}

// Orders undecided cells by whether they aren't in `first`, and then by their number of candidates,
// less 2.
inline fn offer_of(count: Tally, is_first: Lanes) -> Best {
  claim every lane: Lane {
    result.at(lane)
      == if holds(count.taken, lane) or count.count(lane) < 2 {
        not_offered
      } else {
        count.count(lane) - 2 + if holds(is_first, lane) { 0 } else { 8 }
      }
  }

  (a, b) = (count.pairs[0], count.pairs[1])
  Best {
    found: without(count.has_several(), count.taken),
    key: [count.odd, others(differing(a, b)), both(count.four, either(a, b)), others(is_first)],
  }
}

// Takes each open digit out of the cells that are taken, and into any naked single. Adds the lanes
// where that removed something to `changed`.
inline fn tighten(
  edit digits: [Span; 9],
  open: Nine,
  taken: Nine,
  several: Nine,
  edit changed: Lanes,
) {
  proved require every digit in 0..9 { is_open_in(open[digit], digits[digit]) }
  proved require every place in 0..9 { is_tallied(digits, place, taken[place], several[place]) }
  claim every digit in 0..9 { is_tightened(digits[digit], old digits, digit) }
  claim every lane: Lane { holds(changed, lane) or not holds(old changed, lane) }
  claim differs_only_in(changed, old digits, digits)

  each_of_nine(digit => {
    invariant every later in digit..9 { digits[later] == (old digits)[later] }
    invariant every done in 0..digit { is_tightened(digits[done], old digits, done) }

    edit span = digits[digit]
    left = span_left(span, taken, several)
    proof span_is_left(left, old digits, digit, taken, several)

    // A digit that isn't open keeps its span, though its own cell counts as taken.
    span.shrink(open[digit], left, edit changed)
    proof span_is_tightened(span, left, old digits, digit, open[digit], changed)
  })
}

// Returns the span around the places that aren't taken, or around any naked singles among them.
inline fn span_left(span: Span, taken: Nine, several: Nine) -> Span {
  claim is_left(result, span, taken, several)

  var places = [no_lanes; 9]
  for place in 0..9 { places[place] = without(span.covers(place), taken[place]) }

  forced = has_single(places, several)
  prove every place in 0..9, lane in 0..lane_count {
    is_kept(places, several, forced, place, lane) == stays(span, taken, several, place, lane)
  }

  span_of(places, several, forced)
}

// Becomes the smaller span in the selected lanes, and adds those that lose a line to `changed`.
inline fn Span.shrink(edit self, selected: Lanes, smaller: Span, edit changed: Lanes) {
  claim every lane: Lane {
    @at(lane) == if holds(selected, lane) { smaller.at(lane) } else { (old self).at(lane) }
  }

  claim every lane: Lane {
    holds(changed, lane)
      == (holds(old changed, lane) or not (old self).at(lane).is_inside(@at(lane)))
  }

  for i in 0..3 {
    rows = select(selected, smaller.rows[i], @rows[i])
    columns = select(selected, smaller.columns[i], @columns[i])
    changed = either(changed, without(@rows[i], rows))
    changed = either(changed, without(@columns[i], columns))
    @rows[i] = rows
    @columns[i] = columns
  }
}

// On entry, `choices.cells` has each cell that was the best of its row when it was offered.
inline fn keep_best_cells(row_bests: [Best; 9], stalled: Lanes, edit choices: Choices) {
  claim every lane: Lane {
    are_best_kept(
      row_bests,
      old choices.cells,
      choices.asked,
      choices.cells,
      holds(stalled, lane),
      lane,
    )
  }

  var best = no_best, was_best = [no_lanes; 9]
  for row in 0..9 {
    invariant every lane: Lane { best.at(lane) == lowest(keys_at(row_bests, lane), row) }
    invariant every done in 0..row, lane in 0..lane_count {
      holds(was_best[done], lane) == is_record(keys_at(row_bests, lane), done)
    }

    was_best[row] = best.offer(row_bests[row])
  }

  choices.asked = both(best.found, stalled)

  var looking = stalled
  for row in reverse 0..9 {
    invariant every cell in 0..9 * row { choices.cells[cell] == (old choices.cells)[cell] }
    invariant every lane: Lane {
      holds(looking, lane)
        == (holds(stalled, lane)
          and last_record(keys_at(row_bests, lane), 9)
            == last_record(keys_at(row_bests, lane), row))
    }

    invariant every cell in 9 * row..cell_count, lane in 0..lane_count {
      holds(choices.cells[cell], lane)
        == is_chosen(row_bests, old choices.cells, holds(stalled, lane), cell, lane)
    }

    in_row = both(looking, was_best[row])
    looking = without(looking, was_best[row])
    spec marks = choices.cells
    keep_last(edit choices.cells, row, in_row)
    prove every lane: Lane {
      holds(in_row, lane)
          == (holds(stalled, lane) and last_record(keys_at(row_bests, lane), 9) == row)
        and holds(looking, lane)
          == (holds(stalled, lane)
            and last_record(keys_at(row_bests, lane), 9)
              == last_record(keys_at(row_bests, lane), row))
    }

    prove every cell in 9 * row..9 * row + 9, lane in 0..lane_count {
      holds(choices.cells[cell], lane)
        == is_chosen(row_bests, old choices.cells, holds(stalled, lane), cell, lane)
    } by {
      unfold is_chosen(row_bests, old choices.cells, holds(stalled, lane), cell, lane)
    }
  }
}

// Keeps the last of a row's cells in the selected lanes, and none in the rest.
inline fn keep_last(edit cells: Cells, row: Int, selected: Lanes) {
  require 0 <= row < 9
  claim every cell in 0..cell_count {
    9 * row <= cell < 9 * row + 9 or cells[cell] == (old cells)[cell]
  }

  claim every cell in 9 * row..9 * row + 9, lane in 0..lane_count {
    holds(cells[cell], lane)
      == (holds(selected, lane)
        and holds((old cells)[cell], lane)
        and has_none(old cells, cell + 1, 9 * row + 9, lane))
  }

  var looking = selected
  for column in reverse 0..9 {
    invariant every lane: Lane {
      holds(looking, lane)
        == (holds(selected, lane) and has_none(old cells, 9 * row + column, 9 * row + 9, lane))
    }

    invariant every cell in 9 * row + column..9 * row + 9, lane in 0..lane_count {
      holds(cells[cell], lane)
        == (holds(selected, lane)
          and holds((old cells)[cell], lane)
          and has_none(old cells, cell + 1, 9 * row + 9, lane))
    }

    edit chosen = cells[9 * row + column]
    chosen = both(chosen, looking)
    looking = without(looking, chosen)
  }
}

// Returns the row and the column of each lane's cell, if it's in this box.
inline fn span_of_cell(cells: Cells, box: Int) -> Span {
  require 0 <= box < 9
  claim every lane: Lane {
    if is_single(cells, lane) { result.at(lane) == lines_of(chosen(cells, lane), box) }
  }

  corner = cell_at(box, 0)
  var span = Span { rows: [no_lanes; 3], columns: [no_lanes; 3] }
  for i in 0..3 {
    (row, column) = (corner + 9 * i, corner + i)
    span.rows[i] = any_of(cells[row], cells[row + 1], cells[row + 2])
    span.columns[i] = any_of(cells[column], cells[column + 9], cells[column + 18])
  }

  prove every lane: Lane {
    if is_single(cells, lane) { span.at(lane) == lines_of(chosen(cells, lane), box) }
  } by {
    lines_by_corner(chosen(cells, lane), box)
  }

  span
}

inline fn find_candidates(boards: Boards, cells: Cells, edit candidates: Nine) {
  claim every lane: Lane {
    if is_single(cells, lane) {
      are_covering(candidates, lane, board_at(boards, lane), chosen(cells, lane))
    }
  }

  var in_row = [no_lanes; 9], in_column = [no_lanes; 9]
  each_of_nine(box => {
    invariant every digit in 0..9 {
      is_found(in_row[digit], in_column[digit], boards, cells, digit, box)
    }

    cell = span_of_cell(cells, box)
    for digit in 0..9 {
      invariant every other in 0..9 {
        is_found(in_row[other], in_column[other], boards, cells, other, box + Int(other < digit))
      }

      spec (had_row, had_column) = (in_row[digit], in_column[digit])
      in_row[digit] = with_shared(in_row[digit], boards[box][digit].rows, cell.rows)
      in_column[digit] = with_shared(in_column[digit], boards[box][digit].columns, cell.columns)
      proof one_more_found(
        had_row,
        had_column,
        in_row[digit],
        in_column[digit],
        boards,
        cells,
        cell,
        digit,
        box,
      )
    }
  })

  for digit in 0..9 {
    invariant every done in 0..digit, lane in 0..lane_count {
      holds(candidates[done], lane) == (holds(in_row[done], lane) and holds(in_column[done], lane))
    }

    candidates[digit] = both(in_row[digit], in_column[digit])
  }

  prove every digit in 0..9, lane in 0..lane_count {
    if is_single(cells, lane) {
      holds(candidates[digit], lane)
        == (chosen(cells, lane) >= 0
          and spans.covers_cell(board_at(boards, lane), digit, chosen(cells, lane)))
    }
  } by {
    unfold is_found(in_row[digit], in_column[digit], boards, cells, digit, 9)
  }
}

// Adds the lanes where two sets of lines have one in common.
inline fn with_shared(found: Lanes, a: [Lanes; 3], b: [Lanes; 3]) -> Lanes {
  claim every lane: Lane {
    holds(result, lane) == (holds(found, lane) or share_one(three_at(a, lane), three_at(b, lane)))
  }

  var more = found
  for i in 0..3 { more = either(more, both(a[i], b[i])) }
  more
}

// Gives each chosen cell to its digit. Returns the lanes that were asked and chose no candidate.
simd fn place(edit boards: Boards, choices: Choices, digits: Nine) -> Lanes {
  claim every lane: Lane {
    is_decided(board_at(old boards, lane), board_at(boards, lane), choices.cells, digits, lane)
  }

  claim every lane: Lane { holds(result, lane) == choices.is_refused(digits, lane) }

  spec var spots = [boards[0][0]; 9]
  each_of_nine(box => {
    invariant every later in box..9 { boards[later] == (old boards)[later] }
    invariant every done in 0..box {
      is_spot(spots[done], choices.cells, done)
        and is_box_confined(boards[done], (old boards)[done], spots[done], digits)
    }

    cell = span_of_cell(choices.cells, box)
    spec spots[box] = cell
    place_in_box(edit boards[box], cell, digits)
  })

  prove every lane: Lane {
    is_decided(board_at(old boards, lane), board_at(boards, lane), choices.cells, digits, lane)
  } by {
    confining_decides(old boards, boards, spots, choices.cells, digits, lane)
  }

  var refused = choices.asked
  for digit in 0..9 {
    invariant every lane: Lane {
      holds(refused, lane)
        == (holds(choices.asked, lane) and every done in 0..digit {
          not (holds(digits[done], lane) and holds(choices.candidates[done], lane))
        })
    }

    refused = without(refused, both(digits[digit], choices.candidates[digit]))
  }

  refused
}

inline fn place_in_box(edit box: [Span; 9], cell: Span, digits: Nine) {
  claim is_box_confined(box, old box, cell, digits)

  in_box = any_of(cell.rows[0], cell.rows[1], cell.rows[2])
  each_of_nine(digit => {
    invariant every later in digit..9 { box[later] == (old box)[later] }
    invariant every done in 0..digit { is_confined(box[done], (old box)[done], cell, digits[done]) }

    edit span = box[digit]
    placed = both(in_box, digits[digit])
    for i in 0..3 {
      span.rows[i] = without(span.rows[i], without(placed, cell.rows[i]))
      span.columns[i] = without(span.columns[i], without(placed, cell.columns[i]))
    }

    prove is_confined(span, (old box)[digit], cell, digits[digit])
  })
}

// A cell is left blank unless exactly one digit covers it.
pub simd fn Filling.read_grids(self, edit grids: Grids) {
  claim every cell in 0..cell_count, lane in 0..lane_count {
    entry = nibble(grids[cell], lane)
    entry == 0 or (entry <= 9 and spans.covers_cell(@board(lane), entry - 1, cell))
  }

  each_of_nine(box => {
    invariant every cell in 0..cell_count {
      if box_of(cell) < box { is_read(grids[cell], @boards[box_of(cell)], place_of(cell)) }
    }

    for place in 0..9 {
      invariant every cell in 0..cell_count {
        if 9 * box_of(cell) + place_of(cell) < 9 * box + place {
          is_read(grids[cell], @boards[box_of(cell)], place_of(cell))
        }
      }

      proof cell_is_at(box, place)
      digits = read_cell(@boards[box], place)
      for bit in 0..4 { grids[cell_at(box, place)][bit] = digits[bit] }
      prove grids[cell_at(box, place)] == digits
    }
  })

  prove every cell in 0..cell_count, lane in 0..lane_count {
    entry = nibble(grids[cell], lane)
    entry == 0 or (entry <= 9 and spans.covers_cell(@board(lane), entry - 1, cell))
  } by {
    unfold is_read(grids[cell], @boards[box_of(cell)], place_of(cell))
  }
}

inline fn read_cell(box: [Span; 9], place: Int) -> Nibbles {
  require 0 <= place < 9
  claim is_read(result, box, place)

  var digits = [no_lanes; 4], once = no_lanes, twice = no_lanes
  for digit in 0..9 {
    invariant every lane: Lane { holds(once, lane) or nibble(digits, lane) == 0 }
    invariant every lane: Lane {
      holds(twice, lane) or is_entry_of(box, place, nibble(digits, lane), lane)
    }

    covered = box[digit].covers(place)
    lanes.write(edit digits, covered, digit + 1)
    twice = either(twice, both(once, covered))
    once = either(once, covered)
  }

  spec found = digits
  for bit in 0..4 { digits[bit] = without(digits[bit], twice) }
  prove every lane: Lane {
    nibble(digits, lane) == if holds(twice, lane) { 0 } else { nibble(found, lane) }
  }

  digits
}

// Returns how many candidates each lane has.
pub inline fn Choices.sizes(self) -> Nibbles {
  claim every lane: Lane { nibble(result, lane) == count_below(@candidates, lane, 9) }

  var sizes = [no_lanes; 4]
  for digit in 0..9 { increment(edit sizes, @candidates[digit]) }

  sizes
}

// Returns how many of each lane's candidates are smaller than its digit.
pub inline fn Choices.ranks(self, digits: Nine) -> Nibbles {
  claim every lane: Lane { nibble(result, lane) <= count_below(@candidates, lane, 9) }
  claim every pick in 0..9, lane in 0..lane_count {
    if is_only(digits, pick, lane) { nibble(result, lane) == count_below(@candidates, lane, pick) }
  }

  var ranks = [no_lanes; 4], larger = no_lanes
  for digit in reverse 0..9 {
    invariant every lane: Lane { holds(larger, lane) == has_from(digits, lane, digit) }
    invariant every lane: Lane {
      nibble(ranks, lane) == passed_from(@candidates, digits, lane, digit)
    }

    increment(edit ranks, both(@candidates[digit], larger))
    larger = either(larger, digits[digit])
  }

  ranks
}

// Returns the candidates that have these ranks.
pub inline fn Choices.at(self, ranks: Nibbles) -> Nine {
  claim every digit in 0..9, lane in 0..lane_count {
    holds(result[digit], lane)
      == (holds(@candidates[digit], lane)
        and count_below(@candidates, lane, digit) == nibble(ranks, lane))
  }

  var digits = [no_lanes; 9], passed = [no_lanes; 4]
  for digit in 0..9 {
    invariant every lane: Lane {
      nibble(passed, lane) == count_below(@candidates, lane, digit)
    }

    digits[digit] = lanes.where_equal(@candidates[digit], passed, ranks)
    increment(edit passed, @candidates[digit])
  }

  digits
}

// Returns the digit that each lane's grid has in its chosen cell.
pub inline fn Choices.digits_in(self, grids: Grids) -> Nine {
  claim every digit in 0..9, lane in 0..lane_count {
    if is_single(@cells, lane) and chosen(@cells, lane) >= 0 {
      holds(result[digit], lane) == (nibble(grids[chosen(@cells, lane)], lane) == digit + 1)
    }
  }

  var found = [no_lanes; 4], digits = [no_lanes; 9]
  for cell in 0..cell_count {
    invariant every lane: Lane {
      if is_single(@cells, lane) {
        nibble(found, lane)
          == if 0 <= chosen(@cells, lane) < cell {
            nibble(grids[chosen(@cells, lane)], lane)
          } else {
            0
          }
      }
    }

    lanes.write_each(edit found, @cells[cell], grids[cell])
  }

  for digit in 0..9 {
    invariant every done in 0..digit, lane in 0..lane_count {
      holds(digits[done], lane) == (nibble(found, lane) == done + 1)
    }

    digits[digit] = lanes.equal_to(found, digit + 1)
  }

  digits
}
