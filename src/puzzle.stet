// The rules of the grid, which are Sudoku's, and how a puzzle is written as text.
import ./spacing

pub const cell_count = 81

// Cells are numbered in reading order.
pub type Cell = Int where 0 <= it < cell_count

// A digit from 1 to 9, or 0 for a blank.
pub type Entry = u8 where it <= 9
pub type Grid = [Entry; cell_count]

// Only `Puzzle.new` makes one, so whatever is packed, unpacked or printed follows the rules.
pub type Puzzle { pub readonly clues: Grid, pub readonly solution: Grid }
  claim is_solution(@solution, @clues)

pub Puzzle is Equal

// Whether the grid is full, keeps each clue, and has no digit twice in a row, a column or a box.
pub spec fn is_solution(grid: Grid, clues: Grid) -> Bool {
  every cell in 0..81 {
    grid[cell] != 0 and (clues[cell] == 0 or clues[cell] == grid[cell]) and every other in 0..cell {
      if are_peers(cell, other) { grid[cell] != grid[other] }
    }
  }
}

pub spec fn are_peers(a: Int, b: Int) -> Bool {
  a / 9 == b / 9 or a % 9 == b % 9 or (a / 27 == b / 27 and a % 9 / 3 == b % 9 / 3)
}

pub type Refusal =
  | not_two_grids
  | wrong_size(Size)
  | bad_character
  | unfilled(Cell)
  | contradicts_clue(Cell)
  | repeats(Cell, Cell)

pub Refusal is Shown {
  fn text(self) -> Text {
    match self {
      :not_two_grids => "expected the clues and the solution, with a space between them"
      :wrong_size(size) => "a grid has 81 cells, but this one has {size}"
      :bad_character => "a cell has to be a digit, or a dot for a blank"
      :unfilled(cell) => "the solution has a blank at {position(cell)}"
      :contradicts_clue(cell) => "the solution contradicts the clue at {position(cell)}"
      :repeats(a, b) => "the solution has the same digit at {position(a)} and {position(b)}"
    }
  }
}

fn position(cell: Cell) -> Text { "row {cell / 9 + 1} column {cell % 9 + 1}" }

pub fn Puzzle.new(clues: Grid, solution: Grid) -> Puzzle fails Refusal {
  claim succeeds == is_solution(solution, clues)
  claim if succeeds { result.clues == clues and result.solution == solution }

  // For each of the 27 rows, columns and boxes, this has the cell where each digit was seen.
  var seen: [[u8; 10]; 27] = [[nowhere; 10]; 27]
  for cell, digit in solution {
    invariant every done in 0..cell {
      (row, column, box) = units_of(done)
      seen[row][solution[done]] == done
        and seen[column][solution[done]] == done
        and seen[box][solution[done]] == done
    }

    invariant every unit in 0..27, entry in 0..10 {
      holder = Int(seen[unit][entry])
      holder == nowhere or (holder < cell and solution[holder] == entry and is_in(unit, holder))
    }

    if digit == 0 { fail :unfilled(cell) }
    if clues[cell] != 0 and clues[cell] != digit { fail :contradicts_clue(cell) }

    (row, column, box) = units_of(cell)
    earlier = min(seen[row][digit], min(seen[column][digit], seen[box][digit]))
    if earlier < nowhere { fail :repeats(earlier, cell) }
    seen[row][digit] = u8(cell)
    seen[column][digit] = u8(cell)
    seen[box][digit] = u8(cell)
  }

  Puzzle { clues, solution }
}

const nowhere: u8 = cell_count

// Numbers the rows from 0, the columns from 9 and the boxes from 18.
fn units_of(cell: Cell) -> (Int, Int, Int) {
  (cell / 9, 9 + cell % 9, 18 + cell / 27 * 3 + cell % 9 / 3)
}

spec fn is_in(unit: Int, cell: Cell) -> Bool {
  (row, column, box) = units_of(cell)
  unit == row or unit == column or unit == box
}

// Whether the text is this grid. A blank is a dot or a 0.
pub spec fn is_written(text: [u8], grid: Grid) -> Bool {
  text.size == cell_count and every cell in 0..cell_count {
    text[cell] == '0' + grid[cell] or (text[cell] == '.' and grid[cell] == 0)
  }
}

// Whether the line is these two grids, with any whitespace around them.
pub spec fn has_grids(line: [u8], clues: Grid, solution: Grid) -> Bool {
  fields = line.word_list()
  fields.size == 2 and is_written(fields[0], clues) and is_written(fields[1], solution)
}

// Reads the clues and then the solution.
pub fn parse(line: [u8]) -> Puzzle fails Refusal {
  claim never panics
  claim terminates
  claim if succeeds { has_grids(line, result.clues, result.solution) }
  claim every clues: Grid, solution: Grid {
    if has_grids(line, clues, solution) {
      succeeds == is_solution(solution, clues)
        and if succeeds { result.clues == clues and result.solution == solution }
    }
  }

  var fields = line.words()
  (some(clues), some(solution), none) =
    (fields.next(), fields.next(), fields.next()) else fail :not_two_grids
  Puzzle.new(parse_grid(clues), parse_grid(solution))
}

pub fn parse_grid(text: [u8]) -> Grid fails Refusal {
  claim if succeeds { is_written(text, result) }
  claim every written: Grid {
    if is_written(text, written) { succeeds and result == written }
  }

  if not text.all(byte => byte is '.' | '0'..='9') { fail :bad_character }
  if text.size != cell_count { fail :wrong_size(text.size) }

  var grid: Grid = [0; cell_count]
  for cell, byte in text {
    if byte != '.' { grid[cell] = byte - '0' }
  }

  grid
}

// The clues and the solution, with a dot for each blank.
pub spec fn line_of(original: Puzzle) -> [u8] {
  opaque

  claim result.size == 2 * cell_count + 1
  claim every at in 0..result.size { result[at] == symbol_at(original, at) }

  range_list(0, 2 * cell_count + 1).map(at => symbol_at(original, at))
}

pub spec fn symbol_at(original: Puzzle, at: Int) -> u8 {
  if original.clues.get(at) is some(clue) {
    return if clue == 0 { '.' } else { '0' + clue }
  }

  if original.solution.get(at - cell_count - 1) is some(digit) { '0' + digit } else { ' ' }
}

pub fn Puzzle.line(self) -> Text {
  claim never panics
  claim result == line_of(self)
  claim has_grids(result, @clues, @solution) by { line_reads_back(self) }

  var line = ""
  write_grid(@clues, edit line)
  line.push(' ')
  write_grid(@solution, edit line)
  line
}

fn write_grid(grid: Grid, edit line: Text) {
  claim line.size == old line.size + cell_count and line[..old line.size] == old line
  claim every at in old line.size..line.size { line[at] == symbol(grid[at - old line.size]) }

  for entry in grid { line.push(symbol(entry)) }
}

proof fn line_reads_back(original: Puzzle) {
  claim has_grids(line_of(original), original.clues, original.solution)

  spacing.two_words(line_of(original), cell_count, cell_count + 1)
}

// Draws the clues, with the solution beside them. The last line ends with a newline too.
pub fn Puzzle.drawing(self) -> Text {
  rule = "------+-------+------"
  var drawing = ""
  for row in 0..9 {
    if row is 3 | 6 { drawing.add("{rule}     {rule}\n") }
    drawing.add("{draw_row(@clues, row)}     {draw_row(@solution, row)}\n")
  }

  drawing
}

fn draw_row(grid: Grid, row: Int) -> Text {
  var text = ""
  for column, entry in grid[row * 9..row * 9 + 9] {
    if column > 0 {
      text.add(if column % 3 == 0 { " | " } else { " " })
    }

    text.push(symbol(entry))
  }

  text
}

fn symbol(entry: Entry) -> u8 {
  if entry == 0 { '.' } else { '0' + entry }
}

// Nine different digits are all of them.
pub proof fn nine_different_have_all(entries: [Int], digit: Int) {
  require entries.size == 9, 1 <= digit <= 9, every entry in entries { 1 <= entry <= 9 }
  require every a in 0..9, b in 0..9 {
    if a != b { entries[a] != entries[b] }
  }

  claim any at in 0..9 { entries[at] == digit }

  if not entries.has(digit) {
    pigeonhole_in_range(entries + [digit], entry => entry, 1, 10)
  }
}

// And nine entries that have every digit are different digits.
pub proof fn all_nine_are_different(entries: [Int], a: Int, b: Int) {
  require entries.size == 9, 0 <= a < 9, 0 <= b < 9, every digit in 0..9 { entries.has(digit + 1) }
  claim entries[a] != 0 and (a == b or entries[a] != entries[b])

  places = range_list(0, 9).map(digit => 1 + (entries.find(digit + 1) else 0))

  nine_different_have_all(places, a + 1)
  nine_different_have_all(places, b + 1)
}
