import ../plain

fn plain_in_order(series: Series, start: Int, count: Int) -> List<Sheet> {
  List.filled_by(count, i => sheets.of(series.at(start + i)))
}

test "any series has the plain version's samples" (series: Series, start: u32) {
  set_time_limit(120s)
  expect in_order(series, start, smallest_batch) == plain_in_order(series, start, smallest_batch)
}

test "a run that's too short for the lanes has the plain version's samples" {
  count = each(0, 1, smallest_batch - 1)
  expect in_order(Series { seed: 1 }, 3, count) == plain_in_order(Series { seed: 1 }, 3, count)
}

// About one grid in 80 reaches a dead end, and one sample in 200 has a search that gives up.
test "lanes that go on to further samples make the plain version's" {
  set_time_limit(120s)
  series = Series { seed: 1, is_symmetric: each(false, true) }
  expect in_order(series, 0, 1100) == plain_in_order(series, 0, 1100)
}

test "any series has samples with exactly one solution" (series: Series, start: u32) {
  set_time_limit(120s)
  for sheet in in_order(series, start, smallest_batch)[..4] {
    expect plain.count_solutions(copy sheets.puzzle_of(sheet).clues[..]) == 1
  }
}
