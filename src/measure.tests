import ./examples { easy, hard }

test "a report, worked by hand" {
  // The easy puzzle has 30 clues, and the hard one 21.
  var report = Report { seed: 7, making: 1.5s, packing: 20ms, unpacking: 10ms }
  for _ in 0..3 { report.add(easy(), "dabab ".repeat(9)) }
  report.add(hard(), "dabab ".repeat(12))
  expect report.lines() == [
    "Samples    4 from seed 7, and all came back exactly",
    "Clues      27.8 on average",
    "Time       1500 ms to make, 20 ms to pack, 10 ms to unpack",
    "Passwords  9.8 words on average, of five letters each",
    "   9 words 3 ##############################",
    "  12 words 1 ##########",
  ]
}

test "a run counts each sample's password once" {
  series = Series { seed: 2 }
  lengths = List.filled_by(20, index => password.pack(series.at(index)).words().count())
  report = run(series, 20)
  expect report.by_length.sum() == 20
  for length, count in report.by_length { expect count == lengths.count(each => each == length) }
}
