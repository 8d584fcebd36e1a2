import ../examples { mixed_puzzles }

// The answers would be right even if every puzzle were left to the plain version.
test "every correct puzzle is packed in bulk, and a blank sheet isn't" {
  batch = mixed_puzzles(4).map(original => sheets.of(original)) + [sheets.blank]
  packed = pack(batch).map(whole => whole is not none)
  expect packed == List.filled(batch.size - 1, true) + [false]
}

test "every good password is unpacked in bulk, and a misheard one isn't" {
  originals = mixed_puzzles(5)
  between = each(" ", "-", ", ")
  heard = originals.map(original => password.pack(original).replace(" ", between)) + ["babab babab"]
  var found = List.filled(heard.size, sheets.blank)
  unpacked = unpack(heard.map(text => text.bytes), edit found)
  for lane, original in originals {
    expect has(unpacked, lane) and found[lane] == sheets.of(original)
  }

  expect not has(unpacked, originals.size)
}
