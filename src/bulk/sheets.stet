// A puzzle in the form that's quickest to read, to print and to slice, and the grid's rules for a
// whole batch of them.
import masks
import ../deduction { no_givens }
import ../layout { Layout }
import ../puzzle { Cell, Entry, Grid, Puzzle, Refusal, cell_count, is_solution }
import ../spacing
import ./lanes {
  Lane, Lanes, Nibbles, all_lanes, any_of, both, either, equal_to, holds, lane_count, nibble,
  no_lanes,
}

part proofs/sheets

// Each cell's byte has the solution's digit, plus `clue_flag` if that's a clue. The bytes after the
// cells are 0, and fill the last word. Unlike a Puzzle, a sheet may break the rules.
pub type Sheet = [u8; 8 * sheet_words]

const sheet_words = 11
const clue_bit = 4

pub const clue_flag: u8 = 1 << clue_bit
pub const blank: Sheet = [0; 8 * sheet_words]

// The size of a puzzle as it's printed, without the line feed.
pub const line_size = 2 * cell_count + 1

pub inline fn digit_at(sheet: Sheet, cell: Cell) -> u8 { sheet[cell] & 15 }

pub spec fn is_sheet_of(sheet: Sheet, original: Puzzle) -> Bool {
  opaque

  every cell in 0..cell_count {
    sheet[cell] == original.solution[cell] + if original.clues[cell] == 0 { 0 } else { clue_flag }
  }
}

pub spec fn layout_of(sheet: Sheet) -> Layout {
  opaque

  claim every cell in 0..cell_count { result[cell] == (sheet[cell] >= clue_flag) }

  var is_clue = [false; cell_count]
  for cell in 0..cell_count { is_clue[cell] = sheet[cell] >= clue_flag }
  is_clue
}

// Whether each cell has only a digit and the flag.
pub spec fn is_tidy(sheet: Sheet) -> Bool {
  opaque

  every cell in 0..cell_count { sheet[cell] < 2 * clue_flag }
}

// Whether the line has the sheet's puzzle, if the sheet has one.
pub spec fn is_read_from(sheet: Sheet, line: [u8]) -> Bool {
  opaque

  is_tidy(sheet) and every original: Puzzle {
    if is_sheet_of(sheet, original) { puzzle.has_grids(line, original.clues, original.solution) }
  }
}

pub fn of(original: Puzzle) -> Sheet {
  var sheet = blank
  for cell, digit in original.solution {
    sheet[cell] = if original.clues[cell] == 0 { digit } else { digit | clue_flag }
  }

  sheet
}

pub simd fn clue_count(sheet: Sheet) -> Int {
  // The last 32 cells overlap the first 64, so the ones in both are shifted out.
  first = masks.bitmask_x64(k => sheet[k] >= clue_flag)
  last = masks.bitmask_x32(k => sheet[cell_count - 32 + k] >= clue_flag)
  first.count_ones() + (u64(last) >> (96 - cell_count)).count_ones()
}

pub fn puzzle_of(sheet: Sheet) -> Puzzle fails Refusal {
  claim never panics
  claim every original: Puzzle {
    if is_sheet_of(sheet, original) { succeeds and result == original }
  }

  var clues: Grid = [0; cell_count], solution: Grid = [0; cell_count]
  for cell in 0..cell_count {
    solution[cell] = Entry.of(digit_at(sheet, cell)) else fail :bad_character
    clues[cell] = if sheet[cell] >= clue_flag { solution[cell] } else { 0 }
  }

  Puzzle.new(clues, solution)
}

// Reads the clues and the solution, with any whitespace around them. Returns false unless the
// solution is full and keeps its clues, but leaves repeated digits to `following_rules`.
pub simd fn read(line: [u8], edit sheet: Sheet) -> Bool {
  claim never panics
  claim if result { is_read_from(sheet, line) }

  text = line.trim()
  if text.size < line_size { return false }

  (clues, solution) = (text[..cell_count], text[text.size - cell_count..])
  if not text[cell_count..text.size - cell_count].all(byte => byte.is_space()) { return false }
  if not read_cells(clues, solution, edit sheet) { return false }
  proof line_is_read(line, text, sheet)
  true
}

inline fn read_cells(clues: [u8], solution: [u8], edit sheet: Sheet) -> Bool {
  require clues.size == cell_count, solution.size == cell_count
  claim if result {
    every cell in 0..cell_count { is_cell_read(sheet[cell], clues[cell], solution[cell]) }
  }

  var faults = [u8(0); 32]
  for part in 0..3 {
    invariant if every fault in faults { fault == 0 } {
      every cell in 0..min(32 * part, cell_count) {
        is_cell_read(sheet[cell], clues[cell], solution[cell])
      }
    }

    // The last part overlaps the one before it.
    start = min(32 * part, cell_count - 32)
    var cells = [u8(0); 32]
    for k in 0..32 {
      invariant every i in 0..k {
        faults[i] != 0 or is_cell_read(cells[i], clues[start + i], solution[start + i])
      }

      (clue, symbol) = (clues[start + k], solution[start + k])
      faults[k] |= if (symbol >= '1') & (symbol <= '9') { 0 } else { 1 }
      faults[k] |= if (clue == symbol) | (clue == '.') | (clue == '0') { 0 } else { 1 }
      cells[k] = (symbol & 15) | (if clue == symbol { clue_flag } else { 0 })
    }

    put(cells, start, edit sheet)
  }

  var fault = u8(0)
  for k in 0..32 {
    invariant fault != 0 or every i in 0..k { faults[i] == 0 }

    fault |= faults[k]
  }

  fault == 0
}

// Adds what `Puzzle.line` would return, and a line feed.
pub simd fn write(sheet: Sheet, edit text: List<u8>) {
  claim text.size == old text.size + line_size + 1
  claim every original: Puzzle {
    if is_sheet_of(sheet, original) { text == old text + puzzle.line_of(original) + ['\n'] }
  }

  text.grow_by(line_size + 1, '\n')
  write_cells(sheet, edit text.last_items(line_size + 1))
}

inline fn write_cells(sheet: Sheet, edit line: [u8]) {
  require line.size == line_size + 1
  claim line[line_size] == old line[line_size]
    and every at in 0..line_size { line[at] == symbol_at(sheet, at) }

  for part in 0..3 {
    invariant every at in 0..min(32 * part, cell_count) { line[at] == symbol_at(sheet, at) }
    invariant every at in cell_count + 1..cell_count + 1 + min(32 * part, cell_count) {
      line[at] == symbol_at(sheet, at)
    }

    start = min(32 * part, cell_count - 32)
    var clues = [u8(0); 32], solution = [u8(0); 32]
    for k in 0..32 {
      solution[k] = '0' | (sheet[start + k] & 15)
      clues[k] = if sheet[start + k] >= clue_flag { solution[k] } else { '.' }
    }

    put(clues, start, edit line)
    put(solution, cell_count + 1 + start, edit line)
  }

  line[cell_count] = ' '
}

inline fn put(part: [u8; 32], start: Int, edit bytes: [u8]) {
  require 0 <= start <= bytes.size - 32
  claim every at in 0..bytes.size {
    bytes[at] == if start <= at < start + 32 { part[at - start] } else { (old bytes)[at] }
  }

  for k in 0..32 { bytes[start + k] = part[k] }
}

// A digit in each cell of each lane's grid, and a set of cells for each lane.
pub type Grids = [Nibbles; cell_count]
pub type Cells = [Lanes; cell_count]

// The cells that are in one lane's set.
pub spec fn layout_in(cells: Cells, lane: Lane) -> Layout {
  opaque

  claim every cell in 0..cell_count { result[cell] == holds(cells[cell], lane) }

  var is_in = [false; cell_count]
  for cell in 0..cell_count { is_in[cell] = holds(cells[cell], lane) }
  is_in
}

// One lane's grid, with a blank for whatever isn't a digit.
pub spec fn grid_in(grids: Grids, lane: Lane) -> Grid {
  opaque

  claim every cell in 0..cell_count { result[cell] == entry_of(nibble(grids[cell], lane)) }

  var grid: Grid = [0; cell_count]
  for cell in 0..cell_count { grid[cell] = entry_of(nibble(grids[cell], lane)) }
  grid
}

pub spec fn entry_of(digit: Int) -> Entry {
  if 0 <= digit <= 9 { u8(digit) } else { 0 }
}

// A batch of sheets, with one in each lane.
pub data Sliced { solutions: Grids, clues: Cells }

// Whether the lane has this sheet's cells.
pub spec fn Sliced.has(self, lane: Lane, sheet: Sheet) -> Bool {
  opaque

  every cell in 0..cell_count { is_cell(sheet[cell], @solutions[cell], @clues[cell], lane) }
}

pub fn Sliced.new() -> Sliced {
  Sliced { solutions: [[no_lanes; 4]; cell_count], clues: [no_lanes; cell_count] }
}

// The lanes that get no sheet are left blank.
pub simd fn Sliced.load(edit self, sheets: [Sheet]) {
  require sheets.size <= lane_count
  claim every lane in 0..sheets.size {
    if is_tidy(sheets[lane]) { @has(lane, sheets[lane]) }
  }

  for word in 0..sheet_words {
    invariant every cell in 0..min(8 * word, cell_count) {
      is_loaded(sheets, cell, @solutions[cell], @clues[cell])
    }

    bits = lanes.slice(sheets.size, lane => sheets[lane].load_le64(8 * word))
    for byte in 0..min(8, cell_count - 8 * word) {
      invariant every cell in 0..8 * word + byte {
        is_loaded(sheets, cell, @solutions[cell], @clues[cell])
      }

      load_cell(bits, byte, edit @solutions[8 * word + byte], edit @clues[8 * word + byte])
      proof cell_is_loaded(
        sheets,
        bits,
        word,
        byte,
        @solutions[8 * word + byte],
        @clues[8 * word + byte],
      )
    }
  }
}

inline fn load_cell(bits: [Lanes; 64], byte: Int, edit digits: Nibbles, edit clues: Lanes) {
  require 0 <= byte < 8
  claim has_byte(bits, byte, digits, clues)

  for bit in 0..4 { digits[bit] = bits[8 * byte + bit] }
  clues = bits[8 * byte + clue_bit]
}

pub simd fn Sliced.store(self, edit sheets: [Sheet]) {
  require sheets.size <= lane_count
  claim every lane in 0..sheets.size { @has(lane, sheets[lane]) }

  for word in 0..sheet_words {
    var bits = @bits_of(word)
    spec sliced = bits
    lanes.unslice(edit bits)
    for lane in 0..sheets.size {
      invariant every other in 0..sheets.size {
        @is_stored(other, sheets[other], word + Int(other < lane))
      }

      spec had = sheets[lane]
      store_word(edit sheets[lane], word, lanes.word_for(bits, lane))
      proof one_more_word(self, sliced, lanes.word_for(bits, lane), had, sheets[lane], word, lane)
    }
  }
}

// Returns the bits that are in this word of each sheet.
inline fn Sliced.bits_of(self, word: Int) -> [Lanes; 64] {
  require 0 <= word < sheet_words
  claim every byte in 0..min(8, cell_count - 8 * word) {
    has_byte(result, byte, @solutions[8 * word + byte], @clues[8 * word + byte])
  }

  claim every bit in 0..64 { bit % 8 <= clue_bit or result[bit] == no_lanes }

  var bits = [no_lanes; 64]
  for byte in 0..min(8, cell_count - 8 * word) {
    for bit in 0..4 { bits[8 * byte + bit] = @solutions[8 * word + byte][bit] }
    bits[8 * byte + clue_bit] = @clues[8 * word + byte]
  }

  bits
}

inline fn store_word(edit sheet: Sheet, word: Int, bytes: u64) {
  require 0 <= word < sheet_words
  claim every cell in 0..8 * word { sheet[cell] == (old sheet)[cell] }
  claim every byte in 0..8 { sheet[8 * word + byte] == byte_of(bytes, byte) }

  sheet.store_le64(8 * word, bytes)
}

// Returns the lanes whose grids have all nine digits in every row, column and box.
pub simd fn following_rules(grids: Grids) -> Lanes {
  claim every lane: Lane {
    if holds(result, lane) { is_solution(grid_in(grids, lane), no_givens) }
  } by {
    if holds(result, lane) { full_units_solve(grid_in(grids, lane)) }
  }

  var following = all_lanes, in_column = [[no_lanes; 9]; 9]
  for band in 0..3 {
    invariant every digit in 0..9 { are_seen(in_column[digit], grids, digit, 3 * band) }

    for digit in 0..9 {
      invariant every other in 0..9 {
        are_seen(in_column[other], grids, other, 3 * (band + Int(other < digit)))
      }

      invariant every lane: Lane {
        if holds(following, lane) { fills_bands(grid_in(grids, lane), band, digit) }
      }

      following = both(following, look_in_band(grids, band, digit, edit in_column[digit]))
    }
  }

  for digit in 0..9 {
    invariant every lane: Lane {
      if holds(following, lane) {
        fills_bands(grid_in(grids, lane), 3, 0)
          and every done in 0..digit { fills_columns(grid_in(grids, lane), done) }
      }
    }

    following = both(following, in_all(in_column[digit]))
    prove every lane: Lane {
      if holds(following, lane) { fills_columns(grid_in(grids, lane), digit) }
    }
  }

  following
}

// Returns the lanes where each row and box of the band has the digit, which counts from 0. Adds
// those where each column has it to `in_column`.
inline fn look_in_band(grids: Grids, band: Int, digit: Int, edit in_column: [Lanes; 9]) -> Lanes {
  require 0 <= band < 3, 0 <= digit < 9
  proved require are_seen(in_column, grids, digit, 3 * band)
  claim are_seen(in_column, grids, digit, 3 * band + 3)
  claim every lane: Lane {
    if holds(result, lane) { fills_band(grid_in(grids, lane), digit, band) }
  } by {
    unfold fills_band(grid_in(grids, lane), digit, band)
  }

  top = look_in_row(grids, 3 * band, digit, edit in_column)
  middle = look_in_row(grids, 3 * band + 1, digit, edit in_column)
  bottom = look_in_row(grids, 3 * band + 2, digit, edit in_column)
  var following = any_of(top[0], top[1], top[2])
  following = both(following, any_of(middle[0], middle[1], middle[2]))
  following = both(following, any_of(bottom[0], bottom[1], bottom[2]))
  for box in 0..3 {
    following = both(following, any_of(top[box], middle[box], bottom[box]))
  }

  following
}

// Returns the lanes where each third of the row has the digit.
inline fn look_in_row(
  grids: Grids,
  row: Int,
  digit: Int,
  edit in_column: [Lanes; 9],
) -> [Lanes; 3] {
  require 0 <= row < 9, 0 <= digit < 9
  proved require are_seen(in_column, grids, digit, row)
  claim are_seen(in_column, grids, digit, row + 1)
  claim every box in 0..3, lane in 0..lane_count {
    holds(result[box], lane) == in_third(grid_in(grids, lane), digit, row, box)
  }

  var found = [no_lanes; 9], thirds = [no_lanes; 3]
  for column in 0..9 {
    invariant every done in 0..column, lane in 0..lane_count {
      holds(found[done], lane) == (grid_in(grids, lane)[9 * row + done] == digit + 1)
        and holds(in_column[done], lane)
          == (holds((old in_column)[done], lane) or holds(found[done], lane))
    }

    found[column] = equal_to(grids[9 * row + column], digit + 1)
    in_column[column] = either(in_column[column], found[column])
  }

  for box in 0..3 {
    thirds[box] = any_of(found[3 * box], found[3 * box + 1], found[3 * box + 2])
  }

  thirds
}

inline fn in_all(sets: [Lanes; 9]) -> Lanes {
  claim every at in 0..9, lane in 0..lane_count { holds(sets[at], lane) or not holds(result, lane) }

  var shared = all_lanes
  for at in 0..9 { shared = both(shared, sets[at]) }

  shared
}
