test "a report, worked by hand" {
  var report = Report { seed: 7, clues: 111, making: 1.5s, packing: 20ms, unpacking: 10ms }
  report.add_passwords(9, 2)
  report.add_passwords(12, 1)
  report.add_passwords(9, 1)
  expect report.lines() == [
    "Samples    4 from seed 7, and all came back exactly",
    "Clues      27.8 on average",
    "Time       1500 ms to make, 20 ms to pack, 10 ms to unpack",
    "Passwords  9.8 words on average, of five letters each",
    "   9 words 3 ##############################",
    "  12 words 1 ##########",
  ]
}

test "a run counts each sample's clues and password once" {
  (series, count) = (Series { seed: 2 }, each(1, 20, 600))
  made = List.filled_by(count, index => series.at(index))
  lengths = made.map(sample => password.pack(sample).words().count())
  report = run(series, count)
  expect report.clues == made.sum(sample => sample.clues.count(clue => clue != 0))
  expect report.by_length.sum() == count
  for length, total in report.by_length { expect total == lengths.count(each => each == length) }
}
