import ../examples { mixed_puzzles }

// The answers would be right even if every puzzle were left to the plain version.
test "every correct puzzle is packed in bulk, and a blank sheet isn't" {
  batch = mixed_puzzles(4).map(original => sheets.of(original)) + [sheets.blank]
  packed = pack(batch).map(whole => whole is not none)
  expect packed == List.filled(batch.size - 1, true) + [false]
}

test "every good password is unpacked in bulk, and a misheard one isn't" {
  originals = mixed_puzzles(5)
  heard = originals.map(original => password.pack(original)) + ["babab babab"]
  var found = List.filled(heard.size, sheets.blank)
  unpacked = unpack(heard.map(text => text.bytes), edit found)
  for lane, original in originals {
    expect has(unpacked, lane) and found[lane] == sheets.of(original)
  }

  expect not has(unpacked, originals.size)
}

test "every correct puzzle's password is confirmed, and a blank sheet has none" {
  batch = mixed_puzzles(6).map(original => sheets.of(original)) + [sheets.blank]
  spelled = spell(batch)
  expect giving_back(spelled.list(), batch) == lanes.first(batch.size - 1)
  expect spelled.list()[batch.size - 1].is_empty()
}

test "a password isn't confirmed if it's misspelled, or has another layout or solution" {
  originals = mixed_puzzles(7)
  (no_clues, all_clues) = (originals[12], originals[originals.size - 1])
  same_clues = puzzle.Puzzle.new(no_clues.clues, all_clues.solution)
  same_solution = puzzle.Puzzle.new(no_clues.solution, no_clues.solution)
  right = password.pack(no_clues)
  spoken = [right[6..], password.pack(same_clues), right, password.pack(same_solution), ""]
  batch = List.filled(spoken.size, sheets.of(no_clues))
  expect giving_back(spoken.map(text => text.bytes), batch) == [0b00100, 0, 0, 0, 0, 0, 0, 0]
}
