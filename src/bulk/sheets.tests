import ../examples { easy, easy_clues, easy_solution, hard }

// Reads the lines as a batch. Each gets its sheet, or none if it's refused.
fn read_all(lines: [List<u8>]) -> List<Sheet?> {
  var sheets = List.filled(lines.size, blank), sliced = Sliced.new()
  were_read = List.filled_by(lines.size, lane => read(lines[lane], edit sheets[lane]))
  sliced.load(sheets)
  following = following_rules(sliced.solutions)
  List.filled_by(lines.size, lane => {
    if were_read[lane] and lanes.has(following, lane) { sheets[lane] } else { none }
  })
}

fn plain_read(line: [u8]) -> Sheet? {
  of(puzzle.parse(line) catch _ { return none })
}

fn expect_plain_reading(lines: [List<u8>]) {
  for batch in lines.chunks(lane_count) {
    expect read_all(batch) == batch.map(line => plain_read(line))
  }
}

test "a sheet is written as its puzzle is" {
  original = each(easy(), hard())
  var text = List<u8>()
  write(of(original), edit text)
  expect text == "{original.line()}\n".bytes
  expect puzzle_of(of(original)) == original
}

test "blanks and whitespace are read as the plain version reads them" {
  expect_plain_reading(
    [
      "{easy_clues} {easy_solution}",
      " {easy_clues.replace(".", "0")} \t {easy_solution}\r",
      "{easy_clues}{easy_solution}",
      "{easy_clues}. {easy_solution}",
      "{easy_clues} 1 {easy_solution}",
      "{easy_clues[1..]}  {easy_solution}",
      "{easy_clues} {easy_clues}",
      "",
    ].map(line => copy line.bytes)
  )
}

test "a line with any one byte changed is read as the plain version reads it" {
  line = copy easy().line().bytes
  symbols = copy " \t\u{b}\0./0159:A\u{7f}".bytes
  expect_plain_reading(List.filled_by(line_size * symbols.size, i => {
    var changed = copy line
    changed[i % line_size] = symbols[i / line_size]
    changed
  }))
}

test "a grid that breaks the rules in just its rows, its columns or its boxes is refused" {
  var in_rows = of(easy()), in_columns = of(easy()), in_boxes = blank, sliced = Sliced.new()
  in_rows.swap(0, 9)
  in_columns.swap(79, 80)

  // Each row is the one above it, moved along by one.
  for cell in 0..cell_count { in_boxes[cell] = u8((cell / 9 + cell) % 9 + 1) }
  sliced.load([of(easy()), in_rows, in_columns, in_boxes, blank, of(hard())])
  expect following_rules(sliced.solutions) == [0b100001, 0, 0, 0, 0, 0, 0, 0]
}

test "sheets come back from their lanes" {
  sheets = List.filled_by(each(1, 100, lane_count), lane => {
    var sheet = of(if lane % 3 == 0 { easy() } else { hard() })
    sheet[..cell_count].rotate_left(lane % cell_count)
    sheet
  })

  var sliced = Sliced.new(), again = List.filled(sheets.size, blank)
  sliced.load(sheets)
  sliced.store(edit again)
  expect again == sheets
}
