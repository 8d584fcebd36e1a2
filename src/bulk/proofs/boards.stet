// What the engine's vectors hold in one lane, in the terms of ../spans.stet.
part of boards

spec fn three_at(lines: [Lanes; 3], lane: Lane) -> [Bool; 3] {
  [holds(lines[0], lane), holds(lines[1], lane), holds(lines[2], lane)]
}

spec fn Span.at(self, lane: Lane) -> Lines {
  Lines { rows: three_at(@rows, lane), columns: three_at(@columns, lane) }
}

spec fn box_at(box: [Span; 9], lane: Lane) -> BoxLines {
  opaque

  claim every digit in 0..9 { result[digit] == box[digit].at(lane) }

  var lines = [box[0].at(lane); 9]
  for digit in 0..9 { lines[digit] = box[digit].at(lane) }
  lines
}

spec fn board_at(boards: Boards, lane: Lane) -> BoardLines {
  opaque

  claim every band in 0..3, stack in 0..3 {
    result[band][stack] == box_at(boards[3 * band + stack], lane)
  } by {
    cases band, stack
  }

  [
    [box_at(boards[0], lane), box_at(boards[1], lane), box_at(boards[2], lane)],
    [box_at(boards[3], lane), box_at(boards[4], lane), box_at(boards[5], lane)],
    [box_at(boards[6], lane), box_at(boards[7], lane), box_at(boards[8], lane)],
  ]
}

spec fn box_of(cell: Cell) -> Int { cell / 27 * 3 + cell % 9 / 3 }
spec fn place_of(cell: Cell) -> Int { cell % 27 / 9 * 3 + cell % 3 }

proof fn cell_is_at(box: Int, place: Int) {
  require 0 <= box < 9, 0 <= place < 9
  claim every cell in 0..cell_count {
    (cell == cell_at(box, place)) == (box_of(cell) == box and place_of(cell) == place)
  }
}

// How many of the first sets have the lane.
pub spec fn count_below(sets: Nine, lane: Lane, count: Int) -> Int {
  require 0 <= count <= 9
  claim 0 <= result <= count

  if count == 0 {
    0
  } else {
    count_below(sets, lane, count - 1) + Int(holds(sets[count - 1], lane))
  }
}

// The two steps for a box

spec fn is_narrowed(span: Span, boards: Boards, box: Int, digit: Int) -> Bool {
  opaque

  require 0 <= box < 9, 0 <= digit < 9

  every lane: Lane {
    span.at(lane) == spans.narrowed(board_at(boards, lane), box / 3, box % 3, digit)
  }
}

proof fn other_digits_are_ignored(
  span: Span,
  boards: Boards,
  others: Boards,
  box: Int,
  digit: Int,
) {
  require 0 <= box < 9,
    0 <= digit < 9,
    is_narrowed(span, boards, box, digit),
    every each in 0..9 { boards[each][digit] == others[each][digit] }
  claim is_narrowed(span, others, box, digit)

  prove every lane: Lane {
    spans.narrowed(board_at(boards, lane), box / 3, box % 3, digit)
      == spans.narrowed(board_at(others, lane), box / 3, box % 3, digit)
  } by {
    prove every band in 0..3, stack in 0..3 {
      board_at(boards, lane)[band][stack][digit] == board_at(others, lane)[band][stack][digit]
    }
  }
}

spec fn is_open_in(open: Lanes, span: Span) -> Bool {
  opaque
  every lane: Lane { holds(open, lane) == span.at(lane).is_open() }
}

spec fn Tally.count(self, lane: Lane) -> Int {
  Int(holds(@odd, lane))
    + 2 * Int(holds(@pairs[0], lane))
    + 2 * Int(holds(@pairs[1], lane))
    + 4 * Int(holds(@four, lane))
}

proof fn tally_is_of_box(box: [Span; 9], place: Int, open: Nine, covered: Nine, lane: Lane) {
  require 0 <= place < 9, every digit in 0..9 { is_open_in(open[digit], box[digit]) }
  require every digit in 0..9 {
    holds(covered[digit], lane) == box[digit].at(lane).covers(place / 3, place % 3)
  }

  claim spans.is_taken(box_at(box, lane), place / 3, place % 3)
    == any digit in 0..9 { holds(covered[digit], lane) and not holds(open[digit], lane) }
  claim count_below(covered, lane, 9) == spans.covering(box_at(box, lane), place / 3, place % 3, 9)

  prove every digit in 0..9 {
    holds(open[digit], lane) == box_at(box, lane)[digit].is_open()
      and holds(covered[digit], lane) == box_at(box, lane)[digit].covers(place / 3, place % 3)
  }
}

proof fn counts_agree(
  box: BoxLines,
  row: Third,
  column: Third,
  covered: Nine,
  lane: Lane,
  count: Int,
) {
  require 0 <= count <= 9,
    every digit in 0..9 {
      holds(covered[digit], lane) == box[digit].covers(row, column)
    }

  claim count_below(covered, lane, count) == spans.covering(box, row, column, count)

  if count > 0 { counts_agree(box, row, column, covered, lane, count - 1) }
}

spec fn is_tallied(box: [Span; 9], place: Int, taken: Lanes, several: Lanes) -> Bool {
  opaque

  require 0 <= place < 9

  every lane: Lane {
    holds(taken, lane) == spans.is_taken(box_at(box, lane), place / 3, place % 3)
      and holds(several, lane) == spans.has_several(box_at(box, lane), place / 3, place % 3)
  }
}

spec fn is_kept(places: Nine, several: Nine, forced: Lanes, place: Int, lane: Lane) -> Bool {
  require 0 <= place < 9

  holds(places[place], lane) and not (holds(forced, lane) and holds(several[place], lane))
}

spec fn is_free(span: Span, taken: Nine, place: Int, lane: Lane) -> Bool {
  require 0 <= place < 9

  span.at(lane).covers(place / 3, place % 3) and not holds(taken[place], lane)
}

spec fn stays(span: Span, taken: Nine, several: Nine, place: Int, lane: Lane) -> Bool {
  opaque

  require 0 <= place < 9

  is_forced = any other in 0..9 {
    is_free(span, taken, other, lane) and not holds(several[other], lane)
  }

  is_free(span, taken, place, lane) and not (is_forced and holds(several[place], lane))
}

spec fn is_left(left: Span, span: Span, taken: Nine, several: Nine) -> Bool {
  opaque

  every i in 0..3, lane in 0..lane_count {
    holds(left.rows[i], lane)
        == (stays(span, taken, several, 3 * i, lane)
          or stays(span, taken, several, 3 * i + 1, lane)
          or stays(span, taken, several, 3 * i + 2, lane))
      and holds(left.columns[i], lane)
        == (stays(span, taken, several, i, lane)
          or stays(span, taken, several, i + 3, lane)
          or stays(span, taken, several, i + 6, lane))
  }
}

proof fn staying_is_keeping(box: [Span; 9], digit: Int, taken: Nine, several: Nine, lane: Lane) {
  spec lines = box_at(box, lane)

  require 0 <= digit < 9,
    every place in 0..9 { is_tallied(box, place, taken[place], several[place]) }

  claim every row in 0..3, column in 0..3 {
    stays(box[digit], taken, several, 3 * row + column, lane)
      == spans.keeps(lines, digit, row, column)
  }

  prove every place in 0..9 {
    is_free(box[digit], taken, place, lane) == spans.is_free(lines, digit, place / 3, place % 3)
      and holds(several[place], lane) == spans.has_several(lines, place / 3, place % 3)
  }

  prove every row in 0..3, column in 0..3 {
    is_free(box[digit], taken, 3 * row + column, lane) == spans.is_free(lines, digit, row, column)
      and holds(several[3 * row + column], lane) == spans.has_several(lines, row, column)
  }

  prove spans.is_forced(lines, digit) == any other in 0..9 {
    is_free(box[digit], taken, other, lane) and not holds(several[other], lane)
  } by {
    unfold spans.is_forced(lines, digit)
  }
}

spec fn is_left_of(left: Span, box: [Span; 9], digit: Int) -> Bool {
  opaque

  require 0 <= digit < 9

  every lane: Lane {
    if box[digit].at(lane).is_open() { left.at(lane) == spans.tightened(box_at(box, lane), digit) }
  }
}

proof fn span_is_left(left: Span, box: [Span; 9], digit: Int, taken: Nine, several: Nine) {
  require 0 <= digit < 9,
    is_left(left, box[digit], taken, several),
    every place in 0..9 { is_tallied(box, place, taken[place], several[place]) }
  claim is_left_of(left, box, digit)

  prove every lane: Lane {
    if box[digit].at(lane).is_open() { left.at(lane) == spans.tightened(box_at(box, lane), digit) }
  } by {
    staying_is_keeping(box, digit, taken, several, lane)
  }
}

spec fn is_tightened(span: Span, box: [Span; 9], digit: Int) -> Bool {
  opaque

  require 0 <= digit < 9

  every lane: Lane { span.at(lane) == spans.tightened(box_at(box, lane), digit) }
}

proof fn span_is_tightened(
  span: Span,
  left: Span,
  box: [Span; 9],
  digit: Int,
  open: Lanes,
  changed: Lanes,
) {
  require 0 <= digit < 9, is_left_of(left, box, digit), is_open_in(open, box[digit])
  require every lane: Lane {
    span.at(lane) == if holds(open, lane) { left.at(lane) } else { box[digit].at(lane) }
  }

  require every lane: Lane {
    holds(changed, lane) or box[digit].at(lane).is_inside(span.at(lane))
  }

  claim is_tightened(span, box, digit)
  claim every lane: Lane { holds(changed, lane) or span.at(lane) == box[digit].at(lane) } by {
    spans.tightening_only_removes(box_at(box, lane), digit)
  }
}

spec fn differs_only_in(changed: Lanes, a: [Span; 9], b: [Span; 9]) -> Bool {
  opaque

  every lane: Lane { holds(changed, lane) or box_at(a, lane) == box_at(b, lane) }
}

// What's known of a lane once this many boxes have been swept.
spec fn is_swept(before: BoardLines, after: BoardLines, is_changed: Bool, boxes: Int) -> Bool {
  spans.is_deduced(before, after) and (is_changed or spans.is_stalled(after, boxes))
}

proof fn one_more_box(
  start: BoardLines,
  before: Boards,
  middle: [Span; 9],
  after: Boards,
  had_changed: Lanes,
  changed: Lanes,
  box: Int,
  lane: Lane,
) {
  require 0 <= box < 9, is_swept(start, board_at(before, lane), holds(had_changed, lane), box)
  require every other in 0..9 { other == box or after[other] == before[other] }
  require every digit in 0..9 {
    is_narrowed(middle[digit], before, box, digit)
      and is_tightened(after[box][digit], middle, digit)
  }

  require differs_only_in(changed, middle, after[box]),
    holds(changed, lane) or not holds(had_changed, lane)
  claim is_swept(start, board_at(after, lane), holds(changed, lane), box + 1)

  (was, now) = (board_at(before, lane), board_at(after, lane))
  prove now[box / 3][box % 3] == box_at(after[box], lane)
  prove every digit in 0..9 {
    box_at(middle, lane)[digit] == spans.narrowed(was, box / 3, box % 3, digit)
      and now[box / 3][box % 3][digit] == spans.tightened(box_at(middle, lane), digit)
  } by {
    unfold is_narrowed(middle[digit], before, box, digit)
  }

  spans.sweeping_deduces(was, box_at(middle, lane), now, box / 3, box % 3)
  spans.deductions_add_up(start, was, now)
  if not holds(changed, lane) { spans.idle_box_is_stalled(was, now, box / 3, box % 3) }
}

// The best cell

spec fn Best.at(self, lane: Lane) -> Int {
  opaque

  claim 0 <= result <= not_offered
  claim if self == no_best { result == not_offered }

  if holds(@found, lane) { nibble(@key, lane) } else { not_offered }
}

spec fn is_offered(
  box: [Span; 9],
  place: Int,
  is_first: Lanes,
  before: Best,
  after: Best,
  mark: Lanes,
) -> Bool {
  opaque

  require 0 <= place < 9

  every lane: Lane {
    key = spans.key_in(box_at(box, lane), place / 3, place % 3, holds(is_first, lane))
    holds(mark, lane) == (key < before.at(lane)) and after.at(lane) == min(key, before.at(lane))
  }
}

spec fn marks_in(marks: Cells, box: Int) -> Nine {
  opaque

  require 0 <= box < 9
  claim every place in 0..9 { result[place] == marks[cell_at(box, place)] }

  var in_box = [no_lanes; 9]
  for place in 0..9 { in_box[place] = marks[cell_at(box, place)] }
  in_box
}

// Whether only the box's first places have changed, to these marks.
spec fn are_marked(marks: Cells, before: Cells, box: Int, in_box: Nine, count: Int) -> Bool {
  opaque

  every cell in 0..cell_count {
    marks[cell]
      == if box_of(cell) == box and place_of(cell) < count {
        in_box[place_of(cell)]
      } else {
        before[cell]
      }
  }
}

proof fn box_is_marked(marks: Cells, before: Cells, box: Int, in_box: Nine) {
  require 0 <= box < 9, are_marked(marks, before, box, in_box, 9)
  claim marks_in(marks, box) == in_box
  claim every other in 0..9 {
    other == box or marks_in(marks, other) == marks_in(before, other)
  }
}

spec fn key_of(
  digits: [Span; 9],
  box: Int,
  first: Cells,
  row: Third,
  column: Third,
  lane: Lane,
) -> Int {
  require 0 <= box < 9

  spans.key_in(
    box_at(digits, lane),
    row,
    column,
    holds(first[cell_at(box, 0) + 9 * row + column], lane),
  )
}

// Whether three keys were offered in turn.
spec fn are_offered(a: Int, b: Int, c: Int, before: Int, after: Int, marks: [Bool; 3]) -> Bool {
  marks[0] == (a < before)
    and marks[1] == (b < min(a, before))
    and marks[2] == (c < min(b, min(a, before)))
    and after == min(c, min(b, min(a, before)))
}

spec fn is_row_offered(
  digits: [Span; 9],
  box: Int,
  first: Cells,
  before: Best,
  after: Best,
  marks: Nine,
  row: Third,
  lane: Lane,
) -> Bool {
  require 0 <= box < 9

  are_offered(
    key_of(digits, box, first, row, 0, lane),
    key_of(digits, box, first, row, 1, lane),
    key_of(digits, box, first, row, 2, lane),
    before.at(lane),
    after.at(lane),
    [holds(marks[3 * row], lane), holds(marks[3 * row + 1], lane), holds(marks[3 * row + 2], lane)],
  )
}

spec fn is_box_offered(
  digits: [Span; 9],
  box: Int,
  first: Cells,
  before: [Best; 9],
  after: [Best; 9],
  marks: Nine,
) -> Bool {
  opaque

  require 0 <= box < 9

  (every row in 0..9 { row / 3 == box / 3 or after[row] == before[row] })
    and every row in 0..3, lane in 0..lane_count {
      is_row_offered(
        digits,
        box,
        first,
        before[box / 3 * 3 + row],
        after[box / 3 * 3 + row],
        marks,
        row,
        lane,
      )
    }
}

proof fn box_is_offered(
  digits: [Span; 9],
  box: Int,
  first: Cells,
  before: [Best; 9],
  after: [Best; 9],
  marks: Nine,
  bests: [[Best; 4]; 3],
) {
  require 0 <= box < 9, every row in 0..9 { row / 3 == box / 3 or after[row] == before[row] }
  require every row in 0..3 {
    bests[row][0] == before[box / 3 * 3 + row] and bests[row][3] == after[box / 3 * 3 + row]
  }

  require every row in 0..3, column in 0..3 {
    is_offered(
      digits,
      3 * row + column,
      first[cell_at(box, 0) + 9 * row + column],
      bests[row][column],
      bests[row][column + 1],
      marks[3 * row + column],
    )
  }

  claim is_box_offered(digits, box, first, before, after, marks)

  prove every row in 0..3, lane in 0..lane_count {
    is_row_offered(
      digits,
      box,
      first,
      before[box / 3 * 3 + row],
      after[box / 3 * 3 + row],
      marks,
      row,
      lane,
    )
  } by {
    offered_at(
      digits,
      row,
      0,
      first[cell_at(box, 0) + 9 * row],
      bests[row][0],
      bests[row][1],
      marks[3 * row],
      lane,
    )
    offered_at(
      digits,
      row,
      1,
      first[cell_at(box, 0) + 9 * row + 1],
      bests[row][1],
      bests[row][2],
      marks[3 * row + 1],
      lane,
    )
    offered_at(
      digits,
      row,
      2,
      first[cell_at(box, 0) + 9 * row + 2],
      bests[row][2],
      bests[row][3],
      marks[3 * row + 2],
      lane,
    )
  }
}

proof fn offered_at(
  digits: [Span; 9],
  row: Third,
  column: Third,
  is_first: Lanes,
  before: Best,
  after: Best,
  mark: Lanes,
  lane: Lane,
) {
  spec key = spans.key_in(box_at(digits, lane), row, column, holds(is_first, lane))

  require is_offered(digits, 3 * row + column, is_first, before, after, mark)

  claim holds(mark, lane) == (key < before.at(lane)) and after.at(lane) == min(key, before.at(lane))
}

// The lowest of the first keys.
spec fn lowest(keys: [Int; 9], count: Int) -> Int {
  require 0 <= count <= 9
  claim result <= not_offered and every at in 0..count { result <= keys[at] }

  if count == 0 { not_offered } else { min(keys[count - 1], lowest(keys, count - 1)) }
}

spec fn is_record(keys: [Int; 9], at: Int) -> Bool {
  require 0 <= at < 9

  keys[at] < lowest(keys, at)
}

// The last of the first keys that was lower than all before it, or -1.
spec fn last_record(keys: [Int; 9], count: Int) -> Int {
  require 0 <= count <= 9
  claim -1 <= result < count and (result == -1) == (lowest(keys, count) == not_offered)
  claim if result >= 0 {
    is_record(keys, result) and keys[result] == lowest(keys, count)
  }

  claim every at in result + 1..count { not is_record(keys, at) }

  if count == 0 {
    -1
  } else if is_record(keys, count - 1) {
    count - 1
  } else {
    last_record(keys, count - 1)
  }
}

spec fn keys_at(row_bests: [Best; 9], lane: Lane) -> [Int; 9] {
  opaque

  claim every row in 0..9 { result[row] == row_bests[row].at(lane) }

  var keys = [0; 9]
  for row in 0..9 { keys[row] = row_bests[row].at(lane) }
  keys
}

spec fn keys_of_row(board: BoardLines, is_clue: Layout, row: Int) -> [Int; 9] {
  opaque

  require 0 <= row < 9
  claim every column in 0..9 {
    result[column] == spans.key_at(board, is_clue, 9 * row + column)
  }

  var keys = [0; 9]
  for column in 0..9 {
    keys[column] = spans.key_at(board, is_clue, 9 * row + column)
  }

  keys
}

// Whether a row's best has its lowest key, and its marks are where that fell.
spec fn is_row_ranked(
  board: BoardLines,
  is_clue: Layout,
  row: Int,
  best: Int,
  marks: Cells,
  lane: Lane,
) -> Bool {
  opaque

  require 0 <= row < 9

  keys = keys_of_row(board, is_clue, row)
  best == lowest(keys, 9) and every column in 0..9 {
    holds(marks[9 * row + column], lane) == is_record(keys, column)
  }
}

proof fn other_boxes_leave_row(
  offered: Boards,
  first: Cells,
  bests: [[Best; 9]; 10],
  marks: Cells,
  row: Int,
  from: Int,
  to: Int,
) {
  require 0 <= row < 9, 0 <= from <= to <= 9, to <= row / 3 * 3 or from >= row / 3 * 3 + 3
  require every box in 0..9 {
    is_box_offered(offered[box], box, first, bests[box], bests[box + 1], marks_in(marks, box))
  }

  decreases to
  claim bests[to][row] == bests[from][row]

  if from < to {
    other_boxes_leave_row(offered, first, bests, marks, row, from, to - 1)
  }
}

proof fn key_is_of_cell(
  boards: Boards,
  first: Cells,
  band: Third,
  row: Third,
  stack: Third,
  column: Third,
  marks: Cells,
  lane: Lane,
) {
  spec cell = 27 * band + 9 * row + 3 * stack + column
  claim key_of(boards[3 * band + stack], 3 * band + stack, first, row, column, lane)
    == keys_of_row(board_at(boards, lane), layout_in(first, lane), 3 * band + row)[3 * stack
      + column]
  claim marks_in(marks, 3 * band + stack)[3 * row + column] == marks[cell]

  prove band == cell / 27 and row == cell % 27 / 9 and stack == cell % 9 / 3 and column == cell % 3
}

proof fn third_is_ranked(
  boards: Boards,
  offered: [Span; 9],
  first: Cells,
  before: [Best; 9],
  after: [Best; 9],
  marks: Cells,
  band: Third,
  row: Third,
  stack: Third,
  lane: Lane,
) {
  spec box = 3 * band + stack
  spec keys = keys_of_row(board_at(boards, lane), layout_in(first, lane), 3 * band + row)

  require is_box_offered(offered, box, first, before, after, marks_in(marks, box)),
    box_at(offered, lane) == box_at(boards[box], lane)
  require before[3 * band + row].at(lane) == lowest(keys, 3 * stack)

  claim after[3 * band + row].at(lane) == lowest(keys, 3 * stack + 3)
  claim every column in 3 * stack..3 * stack + 3 {
    holds(marks[27 * band + 9 * row + column], lane) == is_record(keys, column)
  }

  prove is_row_offered(
    offered,
    box,
    first,
    before[3 * band + row],
    after[3 * band + row],
    marks_in(marks, box),
    row,
    lane,
  )
  key_is_of_cell(boards, first, band, row, stack, 0, marks, lane)
  key_is_of_cell(boards, first, band, row, stack, 1, marks, lane)
  key_is_of_cell(boards, first, band, row, stack, 2, marks, lane)
}

proof fn row_is_ranked(
  boards: Boards,
  offered: Boards,
  changed: Lanes,
  first: Cells,
  bests: [[Best; 9]; 10],
  marks: Cells,
  row: Int,
  lane: Lane,
) {
  require 0 <= row < 9, bests[0] == [no_best; 9], not holds(changed, lane)
  require every box in 0..9 { differs_only_in(changed, offered[box], boards[box]) }
  require every box in 0..9 {
    is_box_offered(offered[box], box, first, bests[box], bests[box + 1], marks_in(marks, box))
  }

  claim is_row_ranked(
    board_at(boards, lane),
    layout_in(first, lane),
    row,
    bests[9][row].at(lane),
    marks,
    lane,
  )

  start = row / 3 * 3

  other_boxes_leave_row(offered, first, bests, marks, row, 0, start)
  third_is_ranked(
    boards,
    offered[start],
    first,
    bests[start],
    bests[start + 1],
    marks,
    row / 3,
    row % 3,
    0,
    lane,
  )
  third_is_ranked(
    boards,
    offered[start + 1],
    first,
    bests[start + 1],
    bests[start + 2],
    marks,
    row / 3,
    row % 3,
    1,
    lane,
  )
  third_is_ranked(
    boards,
    offered[start + 2],
    first,
    bests[start + 2],
    bests[start + 3],
    marks,
    row / 3,
    row % 3,
    2,
    lane,
  )
  other_boxes_leave_row(offered, first, bests, marks, row, start + 3, 9)
}

spec fn has_none(cells: Cells, from: Int, to: Int, lane: Lane) -> Bool {
  require 0 <= from, to <= cell_count

  every cell in from..to { not holds(cells[cell], lane) }
}

spec fn is_chosen(
  row_bests: [Best; 9],
  marks: Cells,
  is_stalled: Bool,
  cell: Cell,
  lane: Lane,
) -> Bool {
  opaque

  is_stalled
    and last_record(keys_at(row_bests, lane), 9) == cell / 9
    and holds(marks[cell], lane)
    and has_none(marks, cell + 1, cell / 9 * 9 + 9, lane)
}

spec fn are_best_kept(
  row_bests: [Best; 9],
  marks: Cells,
  asked: Lanes,
  cells: Cells,
  is_stalled: Bool,
  lane: Lane,
) -> Bool {
  holds(asked, lane) == (is_stalled and lowest(keys_at(row_bests, lane), 9) < not_offered)
    and every cell in 0..cell_count {
      holds(cells[cell], lane) == is_chosen(row_bests, marks, is_stalled, cell, lane)
    }
}

// The lane's first cell, or -1.
pub spec fn chosen(cells: Cells, lane: Lane) -> Int {
  opaque

  claim -1 <= result < cell_count
  claim if result >= 0 {
    holds(cells[result], lane)
  } else {
    every cell in 0..cell_count { not holds(cells[cell], lane) }
  }

  range_list(0, cell_count).find_where(cell => holds(cells[cell], lane)) else -1
}

pub spec fn is_single(cells: Cells, lane: Lane) -> Bool {
  opaque

  every cell in 0..cell_count { holds(cells[cell], lane) == (cell == chosen(cells, lane)) }
}

spec fn are_covering(candidates: Nine, lane: Lane, board: BoardLines, cell: Int) -> Bool {
  every digit in 0..9 {
    holds(candidates[digit], lane)
      == (0 <= cell < cell_count and spans.covers_cell(board, digit, cell))
  }
}

// Whether the lane is asked just if it has stalled with cells undecided, and about the best of
// them.
spec fn Choices.is_best(
  self,
  lane: Lane,
  board: BoardLines,
  is_clue: Layout,
  is_stalled: Bool,
) -> Bool {
  opaque

  cell = chosen(@cells, lane)
  is_single(@cells, lane)
    and holds(@asked, lane) == (cell >= 0)
    and are_covering(@candidates, lane, board, cell)
    and if cell >= 0 {
      is_stalled and spans.is_best(board, is_clue, cell)
    } else {
      not is_stalled
        or every other in 0..cell_count { spans.key_at(board, is_clue, other) == not_offered }
    }
}

proof fn ranked_at(
  board: BoardLines,
  is_clue: Layout,
  best: Int,
  marks: Cells,
  cell: Cell,
  lane: Lane,
) {
  spec keys = keys_of_row(board, is_clue, cell / 9)

  require is_row_ranked(board, is_clue, cell / 9, best, marks, lane)

  claim best == lowest(keys, 9)
    and keys[cell % 9] == spans.key_at(board, is_clue, cell)
    and holds(marks[cell], lane) == is_record(keys, cell % 9)
}

proof fn winner_is_best(
  board: BoardLines,
  is_clue: Layout,
  row_bests: [Best; 9],
  marks: Cells,
  row: Int,
  winner: Cell,
  lane: Lane,
) {
  require every each in 0..9 {
    is_row_ranked(board, is_clue, each, row_bests[each].at(lane), marks, lane)
  }

  require 0 <= row < 9, row == last_record(keys_at(row_bests, lane), 9)
  require winner / 9 == row, winner % 9 == last_record(keys_of_row(board, is_clue, row), 9)
  claim spans.is_best(board, is_clue, winner)
  claim every cell in 0..cell_count {
    is_chosen(row_bests, marks, true, cell, lane) == (cell == winner)
  }

  ranked_at(board, is_clue, row_bests[row].at(lane), marks, winner, lane)
  prove every other in 0..cell_count {
    spans.key_at(board, is_clue, winner) + Int(other < winner)
      <= spans.key_at(board, is_clue, other)
  } by {
    ranked_at(board, is_clue, row_bests[other / 9].at(lane), marks, other, lane)
    prove keys_at(row_bests, lane)[other / 9] <= spans.key_at(board, is_clue, other)
  }

  prove every later in winner + 1..9 * row + 9 { not holds(marks[later], lane) } by {
    ranked_at(board, is_clue, row_bests[row].at(lane), marks, later, lane)
  }

  prove every cell in 0..cell_count {
    is_chosen(row_bests, marks, true, cell, lane) == (cell == winner)
  } by {
    unfold is_chosen(row_bests, marks, true, cell, lane)
  }
}

proof fn best_is_chosen(
  board: BoardLines,
  is_clue: Layout,
  row_bests: [Best; 9],
  marks: Cells,
  choices: Choices,
  is_stalled: Bool,
  lane: Lane,
) {
  require not is_stalled or every row in 0..9 {
    is_row_ranked(board, is_clue, row, row_bests[row].at(lane), marks, lane)
  }

  require are_best_kept(row_bests, marks, choices.asked, choices.cells, is_stalled, lane)
  require not is_single(choices.cells, lane)
    or are_covering(choices.candidates, lane, board, chosen(choices.cells, lane))
  claim choices.is_best(lane, board, is_clue, is_stalled)

  row = last_record(keys_at(row_bests, lane), 9)
  if is_stalled and row >= 0 {
    ranked_at(board, is_clue, row_bests[row].at(lane), marks, 9 * row, lane)
    winner = 9 * row + last_record(keys_of_row(board, is_clue, row), 9)
    winner_is_best(board, is_clue, row_bests, marks, row, winner, lane)
    prove holds(choices.cells[winner], lane)
  } else {
    prove every cell in 0..cell_count {
      not is_stalled or spans.key_at(board, is_clue, cell) == not_offered
    } by {
      ranked_at(board, is_clue, row_bests[cell / 9].at(lane), marks, cell, lane)
    }
  }
}

// The chosen cell's candidates, and its digit

// The cell's row and column if it's in the box, and otherwise none.
spec fn lines_of(cell: Int, box: Int) -> Lines {
  if 0 <= cell < cell_count and box_of(cell) == box {
    spans.only(cell % 27 / 9, cell % 3)
  } else {
    Lines { rows: [false; 3], columns: [false; 3] }
  }
}

proof fn lines_by_corner(cell: Int, box: Int) {
  spec at = cell - cell_at(box, 0)

  require -1 <= cell < cell_count, 0 <= box < 9

  claim lines_of(cell, box).rows == [at is 0 | 1 | 2, at is 9 | 10 | 11, at is 18 | 19 | 20]

  claim lines_of(cell, box).columns == [at is 0 | 9 | 18, at is 1 | 10 | 19, at is 2 | 11 | 20]
}

spec fn share_one(a: [Bool; 3], b: [Bool; 3]) -> Bool {
  (a[0] and b[0]) or (a[1] and b[1]) or (a[2] and b[2])
}

// Whether these are the lanes whose cells are in the first boxes, and in the digit's rows or
// columns.
spec fn is_found(
  in_row: Lanes,
  in_column: Lanes,
  boards: Boards,
  cells: Cells,
  digit: Int,
  boxes: Int,
) -> Bool {
  opaque

  require 0 <= digit < 9
  claim if boxes == 0 and in_row == no_lanes and in_column == no_lanes { result }

  every lane: Lane {
    if is_single(cells, lane) {
      is_found_at(
        holds(in_row, lane),
        holds(in_column, lane),
        board_at(boards, lane),
        chosen(cells, lane),
        digit,
        boxes,
      )
    }
  }
}

spec fn is_found_at(
  in_row: Bool,
  in_column: Bool,
  board: BoardLines,
  cell: Int,
  digit: Int,
  boxes: Int,
) -> Bool {
  require 0 <= digit < 9, cell < cell_count

  if cell < 0 or box_of(cell) >= boxes { return not in_row and not in_column }
  lines = board[cell / 27][cell % 9 / 3][digit]
  in_row == lines.rows[cell % 27 / 9] and in_column == lines.columns[cell % 3]
}

proof fn one_more_found(
  had_row: Lanes,
  had_column: Lanes,
  in_row: Lanes,
  in_column: Lanes,
  boards: Boards,
  cells: Cells,
  spot: Span,
  digit: Int,
  box: Int,
) {
  require 0 <= digit < 9,
    0 <= box < 9,
    is_found(had_row, had_column, boards, cells, digit, box),
    is_spot(spot, cells, box)
  require every lane: Lane {
    holds(in_row, lane)
      == (holds(had_row, lane)
        or share_one(three_at(boards[box][digit].rows, lane), three_at(spot.rows, lane)))
  }

  require every lane: Lane {
    holds(in_column, lane)
      == (holds(had_column, lane)
        or share_one(three_at(boards[box][digit].columns, lane), three_at(spot.columns, lane)))
  }

  claim is_found(in_row, in_column, boards, cells, digit, box + 1)

  prove every lane: Lane {
    if is_single(cells, lane) {
      is_found_at(
        holds(in_row, lane),
        holds(in_column, lane),
        board_at(boards, lane),
        chosen(cells, lane),
        digit,
        box + 1,
      )
    }
  } by {
    cell = chosen(cells, lane)

    prove spot.at(lane) == lines_of(cell, box)
    if cell >= 0 and box_of(cell) == box {
      prove board_at(boards, lane)[cell / 27][cell % 9 / 3][digit] == boards[box][digit].at(lane)
      cases cell % 27 / 9, cell % 3
    }
  }
}

spec fn is_spot(spot: Span, cells: Cells, box: Int) -> Bool {
  opaque

  every lane: Lane {
    if is_single(cells, lane) { spot.at(lane) == lines_of(chosen(cells, lane), box) }
  }
}

spec fn confined(lines: Lines, spot: Lines, is_chosen: Bool) -> Lines {
  if not is_chosen or not (spot.rows[0] or spot.rows[1] or spot.rows[2]) { return lines }
  Lines {
    rows: [
      lines.rows[0] and spot.rows[0],
      lines.rows[1] and spot.rows[1],
      lines.rows[2] and spot.rows[2],
    ],
    columns: [
      lines.columns[0] and spot.columns[0],
      lines.columns[1] and spot.columns[1],
      lines.columns[2] and spot.columns[2],
    ],
  }
}

spec fn is_confined(after: Span, before: Span, spot: Span, selected: Lanes) -> Bool {
  opaque

  every lane: Lane {
    after.at(lane) == confined(before.at(lane), spot.at(lane), holds(selected, lane))
  }
}

spec fn is_box_confined(after: [Span; 9], before: [Span; 9], spot: Span, digits: Nine) -> Bool {
  every digit in 0..9 {
    is_confined(after[digit], before[digit], spot, digits[digit])
  }
}

// Whether a lane that has a cell has given it to its digit, and any other is as it was.
pub spec fn is_decided(
  before: BoardLines,
  after: BoardLines,
  cells: Cells,
  digits: Nine,
  lane: Lane,
) -> Bool {
  opaque

  cell = chosen(cells, lane)
  not is_single(cells, lane)
    or if cell < 0 {
      after == before
    } else {
      every digit in 0..9 {
        if is_only(digits, digit, lane) { spans.is_placed(before, after, cell, digit) }
      }
    }
}

pub spec fn is_only(digits: Nine, digit: Int, lane: Lane) -> Bool {
  every other in 0..9 { holds(digits[other], lane) == (other == digit) }
}

proof fn confining_decides(
  before: Boards,
  after: Boards,
  spots: [Span; 9],
  cells: Cells,
  digits: Nine,
  lane: Lane,
) {
  require every box in 0..9 {
    is_spot(spots[box], cells, box) and is_box_confined(after[box], before[box], spots[box], digits)
  }

  claim is_decided(board_at(before, lane), board_at(after, lane), cells, digits, lane)

  (was, now, cell) = (board_at(before, lane), board_at(after, lane), chosen(cells, lane))
  if is_single(cells, lane) {
    prove every band in 0..3, stack in 0..3, digit in 0..9 {
      now[band][stack][digit] == confined(
        was[band][stack][digit],
        lines_of(cell, 3 * band + stack),
        holds(digits[digit], lane),
      )
    } by {
      box = 3 * band + stack
      prove is_confined(after[box][digit], before[box][digit], spots[box], digits[digit])
    }

    if cell < 0 {
      prove now == was
    } else {
      prove every digit in 0..9 {
        if is_only(digits, digit, lane) { spans.is_placed(was, now, cell, digit) }
      } by {
        confining_places(was, now, cell, digit)
      }
    }
  }
}

proof fn confining_places(was: BoardLines, now: BoardLines, cell: Cell, digit: Int) {
  require every band in 0..3, stack in 0..3, other in 0..9 {
    now[band][stack][other]
      == confined(was[band][stack][other], lines_of(cell, 3 * band + stack), other == digit)
  }

  claim spans.is_placed(was, now, cell, digit)
}

pub spec fn Choices.is_refused(self, digits: Nine, lane: Lane) -> Bool {
  holds(@asked, lane) and every digit in 0..9 {
    not (holds(digits[digit], lane) and holds(@candidates[digit], lane))
  }
}

spec fn is_entry_of(box: [Span; 9], place: Int, entry: Int, lane: Lane) -> Bool {
  require 0 <= place < 9

  entry == 0 or (1 <= entry <= 9 and box[entry - 1].at(lane).covers(place / 3, place % 3))
}

spec fn is_read(entries: Nibbles, box: [Span; 9], place: Int) -> Bool {
  opaque

  require 0 <= place < 9

  every lane: Lane { is_entry_of(box, place, nibble(entries, lane), lane) }
}

// From one round of choices to the next

// Whether the lane has only deduced, and has only finished if it had nothing left to choose.
pub spec fn is_advanced(
  before: BoardLines,
  was_unfinished: Bool,
  after: BoardLines,
  is_unfinished: Bool,
) -> Bool {
  opaque

  spans.is_deduced(before, after)
    and (was_unfinished or not is_unfinished)
    and every given: Grid, solution: Grid {
      if was_unfinished
          and not is_unfinished
          and spans.is_for(before, given)
          and is_solution(solution, given) {
        every cell in 0..cell_count { not is_undecided(given, cell) }
      }
    }
}

// Whether a lane that's asked is asked what ../../deduction.stet says, and any other has no cell.
pub spec fn Choices.is_right(self, lane: Lane, board: BoardLines, is_clue: Layout) -> Bool {
  opaque

  cell = chosen(@cells, lane)
  is_single(@cells, lane)
    and holds(@asked, lane) == (cell >= 0)
    and if cell < 0 {
      every digit in 0..9 { not holds(@candidates[digit], lane) }
    } else {
      count_below(@candidates, lane, 9) >= 2 and every given: Grid, solution: Grid {
        if spans.is_for(board, given) and is_solution(solution, given) {
          deduction.is_next(given, is_clue, cell) and every digit in 0..9 {
            holds(@candidates[digit], lane) == is_candidate(given, cell, digit)
          }
        }
      }
    }
}

proof fn best_is_right(
  board: BoardLines,
  choices: Choices,
  is_clue: Layout,
  is_stalled: Bool,
  lane: Lane,
) {
  require choices.is_best(lane, board, is_clue, is_stalled),
    not is_stalled or spans.is_stalled(board, 9)
  claim choices.is_right(lane, board, is_clue)

  cell = chosen(choices.cells, lane)
  if cell >= 0 {
    (box, row, column) = (board[cell / 27][cell % 9 / 3], cell % 27 / 9, cell % 3)
    counts_agree(box, row, column, choices.candidates, lane, 9)
    unfold spans.key_at(board, is_clue, cell)
    unfold spans.key_in(box, row, column, is_clue[cell])
    prove every given: Grid, solution: Grid {
      if spans.is_for(board, given) and is_solution(solution, given) {
        deduction.is_next(given, is_clue, cell) and every digit in 0..9 {
          holds(choices.candidates[digit], lane) == is_candidate(given, cell, digit)
        }
      }
    } by {
      spans.best_is_next(board, is_clue, given, solution, cell)
    }
  }
}

proof fn sweep_advances(
  start: BoardLines,
  began_unfinished: Bool,
  before: BoardLines,
  was_unfinished: Bool,
  after: BoardLines,
  is_changed: Bool,
  choices: Choices,
  is_clue: Layout,
  lane: Lane,
) {
  spec is_unfinished = (was_unfinished and is_changed) or holds(choices.asked, lane)

  require is_advanced(start, began_unfinished, before, was_unfinished),
    is_swept(before, after, is_changed, 9)
  require choices.is_best(lane, after, is_clue, was_unfinished and not is_changed)

  claim is_advanced(start, began_unfinished, after, is_unfinished)
    and choices.is_right(lane, after, is_clue)

  best_is_right(after, choices, is_clue, was_unfinished and not is_changed, lane)
  spans.deductions_add_up(start, before, after)
  if was_unfinished and not is_unfinished {
    prove every given: Grid, solution: Grid {
      if spans.is_for(start, given) and is_solution(solution, given) {
        every cell in 0..cell_count { not is_undecided(given, cell) }
      }
    } by {
      spans.deducing_keeps_givens(start, after, given)
      prove every cell in 0..cell_count { not is_undecided(given, cell) } by {
        spans.key_at_stall(after, is_clue, given, solution, cell)
      }
    }
  }
}

// Ranking a lane's digit

spec fn has_from(digits: Nine, lane: Lane, from: Int) -> Bool {
  require 0 <= from <= 9
  decreases 9 - from

  from < 9 and (holds(digits[from], lane) or has_from(digits, lane, from + 1))
}

// How many of the candidates from this one up are below one of the digits.
spec fn passed_from(candidates: Nine, digits: Nine, lane: Lane, from: Int) -> Int {
  require 0 <= from <= 9
  decreases 9 - from
  claim 0 <= result <= 9 - from
  claim result <= count_below(candidates, lane, 9) - count_below(candidates, lane, from)

  if from == 9 { return 0 }
  passed_from(candidates, digits, lane, from + 1)
    + Int(holds(candidates[from], lane) and has_from(digits, lane, from + 1))
}
