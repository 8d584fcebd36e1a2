// Why a sheet has the puzzle that its line has, and why its grid follows the rules.
part of sheets

spec fn is_cell_read(byte: u8, clue: u8, symbol: u8) -> Bool {
  opaque

  '1' <= symbol <= '9'
    and (clue == symbol or clue is '.' | '0')
    and Int(byte) == Int(symbol) - '0' + if clue == symbol { clue_flag } else { 0 }
}

proof fn line_is_read(line: [u8], text: [u8], sheet: Sheet) {
  spec start = text.size - cell_count

  require text == line.trim(),
    text.size >= line_size,
    every byte in text[cell_count..start] { byte.is_space() }
  require every cell in 0..cell_count {
    is_cell_read(sheet[cell], text[..cell_count][cell], text[start..][cell])
  }

  claim is_read_from(sheet, line)

  (clues, solution) = (text[..cell_count], text[start..])

  spacing.two_words(text, cell_count, start)
  spacing.trimming_keeps_words(line)

  prove every original: Puzzle {
    if is_sheet_of(sheet, original) { puzzle.has_grids(line, original.clues, original.solution) }
  } by {
    grids_are_read(clues, solution, sheet, original)
  }
}

proof fn grids_are_read(clues: [u8], solution: [u8], sheet: Sheet, original: Puzzle) {
  require clues.size == cell_count, solution.size == cell_count, is_sheet_of(sheet, original)
  require every cell in 0..cell_count { is_cell_read(sheet[cell], clues[cell], solution[cell]) }
  claim puzzle.is_written(clues, original.clues) and puzzle.is_written(solution, original.solution)
}

spec fn symbol_at(sheet: Sheet, at: Int) -> u8 {
  opaque

  if 0 <= at < cell_count {
    return if sheet[at] >= clue_flag { '0' | (sheet[at] & 15) } else { '.' }
  }

  if cell_count < at < line_size { '0' | (sheet[at - cell_count - 1] & 15) } else { ' ' }
}

// Slicing

spec fn is_cell(byte: u8, digits: Nibbles, clues: Lanes, lane: Lane) -> Bool {
  opaque

  byte == nibble(digits, lane) + if holds(clues, lane) { clue_flag } else { 0 }
}

spec fn has_byte(bits: [Lanes; 64], byte: Int, digits: Nibbles, clues: Lanes) -> Bool {
  require 0 <= byte < 8

  bits[8 * byte] == digits[0]
    and bits[8 * byte + 1] == digits[1]
    and bits[8 * byte + 2] == digits[2]
    and bits[8 * byte + 3] == digits[3]
    and bits[8 * byte + clue_bit] == clues
}

spec fn nibble_at(word: u64, bit: Int) -> Int {
  Int(has_bit(word, bit))
    + 2 * Int(has_bit(word, bit + 1))
    + 4 * Int(has_bit(word, bit + 2))
    + 8 * Int(has_bit(word, bit + 3))
}

proof fn byte_has_bits(word: u64, byte: Int) {
  require 0 <= byte < 8
  claim byte_of(word, byte) == nibble_at(word, 8 * byte) + 16 * nibble_at(word, 8 * byte + 4) by {
    cases byte
  }
}

spec fn Sliced.is_stored(self, lane: Lane, sheet: Sheet, words: Int) -> Bool {
  opaque

  claim result or words > 0

  every cell in 0..min(8 * words, cell_count) {
    is_cell(sheet[cell], @solutions[cell], @clues[cell], lane)
  }
}

proof fn byte_is_stored(
  bits: [Lanes; 64],
  bytes: u64,
  byte: Int,
  digits: Nibbles,
  clues: Lanes,
  lane: Lane,
) {
  require 0 <= byte < 8, has_byte(bits, byte, digits, clues)
  require every bit in 0..64 { bit % 8 <= clue_bit or bits[bit] == no_lanes }
  require every bit in 0..64 { has_bit(bytes, bit) == holds(bits[bit], lane) }
  claim is_cell(byte_of(bytes, byte), digits, clues, lane)

  byte_has_bits(bytes, byte)
}

proof fn one_more_word(
  sliced: Sliced,
  bits: [Lanes; 64],
  bytes: u64,
  before: Sheet,
  after: Sheet,
  word: Int,
  lane: Lane,
) {
  require 0 <= word < sheet_words, sliced.is_stored(lane, before, word)
  require every byte in 0..min(8, cell_count - 8 * word) {
    has_byte(bits, byte, sliced.solutions[8 * word + byte], sliced.clues[8 * word + byte])
  }

  require every bit in 0..64 { bit % 8 <= clue_bit or bits[bit] == no_lanes }
  require every bit in 0..64 { has_bit(bytes, bit) == holds(bits[bit], lane) }
  require every cell in 0..8 * word { after[cell] == before[cell] }
  require every byte in 0..8 { after[8 * word + byte] == byte_of(bytes, byte) }
  claim sliced.is_stored(lane, after, word + 1)

  prove every cell in 8 * word..min(8 * word + 8, cell_count) {
    is_cell(after[cell], sliced.solutions[cell], sliced.clues[cell], lane)
  } by {
    byte = cell - 8 * word
    byte_is_stored(
      bits,
      bytes,
      byte,
      sliced.solutions[8 * word + byte],
      sliced.clues[8 * word + byte],
      lane,
    )
  }
}

spec fn is_loaded(sheets: [Sheet], cell: Cell, digits: Nibbles, clues: Lanes) -> Bool {
  opaque

  every lane in 0..min(sheets.size, lane_count) {
    if sheets[lane][cell] < 2 * clue_flag { is_cell(sheets[lane][cell], digits, clues, lane) }
  }
}

proof fn byte_is_loaded(
  bits: [Lanes; 64],
  bytes: u64,
  byte: Int,
  digits: Nibbles,
  clues: Lanes,
  lane: Lane,
) {
  require 0 <= byte < 8, has_byte(bits, byte, digits, clues), byte_of(bytes, byte) < 2 * clue_flag
  require every bit in 0..64 { has_bit(bytes, bit) == holds(bits[bit], lane) }
  claim is_cell(byte_of(bytes, byte), digits, clues, lane)

  byte_has_bits(bytes, byte)
}

proof fn cell_is_loaded(
  sheets: [Sheet],
  bits: [Lanes; 64],
  word: Int,
  byte: Int,
  digits: Nibbles,
  clues: Lanes,
) {
  spec cell = 8 * word + byte

  require sheets.size <= lane_count,
    0 <= word,
    0 <= byte < 8,
    cell < cell_count,
    has_byte(bits, byte, digits, clues)
  require every lane in 0..sheets.size, bit in 0..64 {
    holds(bits[bit], lane) == has_bit(sheets[lane].load_le64(8 * word), bit)
  }

  claim is_loaded(sheets, cell, digits, clues)

  prove every lane in 0..sheets.size {
    if sheets[lane][cell] < 2 * clue_flag { is_cell(sheets[lane][cell], digits, clues, lane) }
  } by {
    loaded_word_has_bytes(sheets[lane], 8 * word)
    byte_is_loaded(bits, sheets[lane].load_le64(8 * word), byte, digits, clues, lane)
  }
}

pub proof fn lane_has_layout(sliced: Sliced, lane: Lane, sheet: Sheet) {
  require sliced.has(lane, sheet)
  claim layout_of(sheet) == layout_in(sliced.clues, lane)
}

pub proof fn lane_has_puzzle(sliced: Sliced, lane: Lane, sheet: Sheet, original: Puzzle) {
  require sliced.has(lane, sheet), original.solution == grid_in(sliced.solutions, lane)
  require layout.of(original.clues) == layout_in(sliced.clues, lane)
  claim is_sheet_of(sheet, original)
}

// The rules

spec fn in_third(grid: Grid, digit: Int, row: Int, box: Int) -> Bool {
  opaque

  require 0 <= row < 9, 0 <= box < 3

  first = 9 * row + 3 * box
  grid[first] == digit + 1 or grid[first + 1] == digit + 1 or grid[first + 2] == digit + 1
}

spec fn is_in_column(grid: Grid, digit: Int, column: Int, rows: Int) -> Bool {
  require 0 <= column < 9, 0 <= rows <= 9

  rows > 0
    and (grid[9 * (rows - 1) + column] == digit + 1 or is_in_column(grid, digit, column, rows - 1))
}

spec fn are_seen(seen: [Lanes; 9], grids: Grids, digit: Int, rows: Int) -> Bool {
  opaque

  require 0 <= rows <= 9
  claim if seen == [no_lanes; 9] { result }

  every column in 0..9, lane in 0..lane_count {
    if holds(seen[column], lane) { is_in_column(grid_in(grids, lane), digit, column, rows) }
  }
}

spec fn fills_band(grid: Grid, digit: Int, band: Int) -> Bool {
  opaque

  require 0 <= band < 3

  every i in 0..3 {
    (in_third(grid, digit, 3 * band + i, 0)
        or in_third(grid, digit, 3 * band + i, 1)
        or in_third(grid, digit, 3 * band + i, 2))
      and (in_third(grid, digit, 3 * band, i)
        or in_third(grid, digit, 3 * band + 1, i)
        or in_third(grid, digit, 3 * band + 2, i))
  }
}

// Whether the first bands have every digit, and the next has the first digits.
spec fn fills_bands(grid: Grid, bands: Int, digits: Int) -> Bool {
  every band in 0..3, digit in 0..9 {
    if band < bands or (band == bands and digit < digits) { fills_band(grid, digit, band) }
  }
}

spec fn fills_columns(grid: Grid, digit: Int) -> Bool {
  opaque

  every column in 0..9 { is_in_column(grid, digit, column, 9) }
}

proof fn row_is_different(grid: Grid, row: Int, a: Int, b: Int) {
  require fills_bands(grid, 3, 0), 0 <= row < 9, 0 <= a < 9, 0 <= b < 9
  claim grid[9 * row + a] != 0 and (a == b or grid[9 * row + a] != grid[9 * row + b])

  entries = range_list(0, 9).map(column => Int(grid[9 * row + column]))
  prove every digit in 0..9, box in 0..3 {
    if in_third(grid, digit, row, box) { entries.has(digit + 1) }
  } by {
    prove entries[3 * box] == digit + 1
      or entries[3 * box + 1] == digit + 1
      or entries[3 * box + 2] == digit + 1
  }

  prove every digit in 0..9 { entries.has(digit + 1) } by {
    unfold fills_band(grid, digit, row / 3)
  }

  puzzle.all_nine_are_different(entries, a, b)
}

proof fn box_is_different(grid: Grid, band: Int, box: Int, a: Int, b: Int) {
  spec corner = 27 * band + 3 * box

  require fills_bands(grid, 3, 0), 0 <= band < 3, 0 <= box < 3, 0 <= a < 9, 0 <= b < 9

  claim a == b or grid[corner + a / 3 * 9 + a % 3] != grid[corner + b / 3 * 9 + b % 3]

  entries = range_list(0, 9).map(place => Int(grid[corner + place / 3 * 9 + place % 3]))
  prove every digit in 0..9, row in 3 * band..3 * band + 3 {
    if in_third(grid, digit, row, box) { entries.has(digit + 1) }
  } by {
    first = 3 * (row - 3 * band)
    prove entries[first] == digit + 1
      or entries[first + 1] == digit + 1
      or entries[first + 2] == digit + 1
  }

  prove every digit in 0..9 { entries.has(digit + 1) } by { unfold fills_band(grid, digit, band) }

  puzzle.all_nine_are_different(entries, a, b)
}

proof fn column_is_different(grid: Grid, column: Int, a: Int, b: Int) {
  require 0 <= column < 9,
    0 <= a < 9,
    0 <= b < 9,
    every digit in 0..9 { fills_columns(grid, digit) }
  claim a == b or grid[9 * a + column] != grid[9 * b + column]

  entries = range_list(0, 9).map(row => Int(grid[9 * row + column]))
  prove every digit in 0..9 { entries.has(digit + 1) } by {
    column_has_digit(grid, entries, digit, column, 9)
  }

  puzzle.all_nine_are_different(entries, a, b)
}

proof fn column_has_digit(grid: Grid, entries: [Int], digit: Int, column: Int, rows: Int) {
  require 0 <= column < 9, 0 <= rows <= 9, is_in_column(grid, digit, column, rows)
  require entries.size == 9, every row in 0..9 { entries[row] == grid[9 * row + column] }
  claim entries.has(digit + 1)

  if entries[rows - 1] != digit + 1 { column_has_digit(grid, entries, digit, column, rows - 1) }
}

proof fn full_units_solve(grid: Grid) {
  require fills_bands(grid, 3, 0), every digit in 0..9 { fills_columns(grid, digit) }
  claim is_solution(grid, no_givens)

  prove every cell in 0..cell_count { grid[cell] != 0 } by {
    row_is_different(grid, cell / 9, cell % 9, 0)
  }

  prove every a in 0..cell_count, b in 0..cell_count {
    if a != b and puzzle.are_peers(a, b) { grid[a] != grid[b] }
  } by {
    if a / 9 == b / 9 {
      row_is_different(grid, a / 9, a % 9, b % 9)
    } else if a % 9 == b % 9 {
      column_is_different(grid, a % 9, a / 9, b / 9)
    } else {
      box_is_different(grid, a / 27, a % 9 / 3, place_of(a), place_of(b))
    }
  }
}

spec fn place_of(cell: Cell) -> Int {
  opaque

  claim 0 <= result < 9
      and cell == 27 * (cell / 27) + 3 * (cell % 9 / 3) + result / 3 * 9 + result % 3 by {
    cases cell
  }

  cell % 27 / 9 * 3 + cell % 3
}
