// Why a sheet has the puzzle that its line has, and why its grid follows the rules.
part of sheets

pub proof fn blank_is_no_puzzle(line: [u8]) {
  claim is_read_from(blank, line)

  prove every original: Puzzle { not is_sheet_of(blank, original) } by {
    unfold is_sheet_of(blank, original)
    prove original.solution[0] != 0
  }

  unfold is_tidy(blank)
  unfold is_read_from(blank, line)
}

spec fn is_cell_read(byte: u8, clue: u8, symbol: u8) -> Bool {
  opaque

  '1' <= symbol <= '9'
    and (clue == symbol or clue is '.' | '0')
    and Int(byte) == Int(symbol) - '0' + if clue == symbol { clue_flag } else { 0 }
}

proof fn line_is_read(line: [u8], text: [u8], sheet: Sheet) {
  spec start = text.size - cell_count

  require text == line.trim(),
    text.size >= line_size,
    every byte in text[cell_count..start] { byte.is_space() }
  require every cell in 0..cell_count {
    is_cell_read(sheet[cell], text[..cell_count][cell], text[start..][cell])
  }

  claim is_read_from(sheet, line)

  (clues, solution) = (text[..cell_count], text[start..])
  prove every at in 0..text.size { text[at].is_space() == (cell_count <= at < start) } by {
    if cell_count <= at < start {
      prove text[cell_count..start][at - cell_count].is_space()
    } else {
      cell = if at < cell_count { at } else { at - start }
      unfold is_cell_read(sheet[cell], clues[cell], solution[cell])
    }
  }

  spacing.two_words(text, cell_count, start)
  spacing.trimming_keeps_words(line)
  prove every cell in 0..cell_count { sheet[cell] < 2 * clue_flag } by {
    unfold is_cell_read(sheet[cell], clues[cell], solution[cell])
  }

  prove every original: Puzzle {
    if is_sheet_of(sheet, original) { puzzle.has_grids(line, original.clues, original.solution) }
  } by {
    grids_are_read(clues, solution, sheet, original)
  }

  unfold is_tidy(sheet)
  unfold is_read_from(sheet, line)
}

proof fn grids_are_read(clues: [u8], solution: [u8], sheet: Sheet, original: Puzzle) {
  require clues.size == cell_count, solution.size == cell_count, is_sheet_of(sheet, original)
  require every cell in 0..cell_count { is_cell_read(sheet[cell], clues[cell], solution[cell]) }
  claim puzzle.is_written(clues, original.clues) and puzzle.is_written(solution, original.solution)

  unfold is_sheet_of(sheet, original)
  prove every cell in 0..cell_count {
    solution[cell] == '0' + original.solution[cell]
      and (clues[cell] == '0' + original.clues[cell]
        or (clues[cell] == '.' and original.clues[cell] == 0))
  } by {
    unfold is_cell_read(sheet[cell], clues[cell], solution[cell])
  }
}

spec fn symbol_at(sheet: Sheet, at: Int) -> u8 {
  opaque

  if 0 <= at < cell_count {
    return if sheet[at] >= clue_flag { '0' | (sheet[at] & 15) } else { '.' }
  }

  if cell_count < at < line_size { '0' | (sheet[at - cell_count - 1] & 15) } else { ' ' }
}

proof fn sheet_has_symbols(sheet: Sheet, original: Puzzle) {
  require is_sheet_of(sheet, original)
  claim every at in 0..line_size { symbol_at(sheet, at) == puzzle.line_of(original)[at] } by {
    unfold is_sheet_of(sheet, original)
    unfold symbol_at(sheet, at)
  }
}
