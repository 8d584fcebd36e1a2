fn drafts_of(series: Series, start: Int, count: Int) -> List<Draft> {
  var supply = Supply.new(series), all = List<Draft>(), draft = Draft.new()
  var stock = Stock { start, end: start + count }
  while supply.next(edit draft, wanted => stock.deal(wanted)) { all.push(draft) }
  all.sorted_by(each => each.index)
}

test "each sample gets one draft, with the plain version's solution" {
  series = Series { seed: 1, is_symmetric: each(false, true) }
  made = drafts_of(series, 7, 200)
  expect made.map(draft => draft.index) == List.filled_by(200, i => 7 + i)
  for draft in made {
    expect draft.sheet()[..cell_count] == series.at(draft.index).solution[..]
  }
}

test "the clues that go without a search aren't needed, and are a good many" (series: Series) {
  set_time_limit(120s)
  made = drafts_of(series, 0, 10)
  for draft in made {
    for at in 0..draft.obvious_clue_count() { expect not draft.needs(at) }
  }

  expect made.sum(draft => Int(draft.obvious_clue_count())) > 10 * 15
}

test "the plain search keeps the clues that the plain version does" {
  series = Series { seed: 2 }
  var made = drafts_of(series, 0, 3)
  for edit draft in made {
    for at in 0..cell_count {
      if draft.needs(at) { draft.clues[at].byte |= clue_flag }
    }

    expect draft.sheet() == sheets.of(series.at(draft.index))
  }
}
