import ../examples { mixed_puzzles }

// The answers would be right even if every puzzle were left to the plain version.
test "every correct puzzle is packed in bulk, and a blank sheet isn't" {
  batch = mixed_puzzles(4).map(original => sheets.of(original)) + [sheets.blank]
  var packed = List<Bool>()
  pack(batch, (_, whole) => packed.push(whole is not none))
  expect packed == List.filled(batch.size - 1, true) + [false]
}
