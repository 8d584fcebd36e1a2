// Why the search finds the words that were said, and no others.
part of slips

// Whether these words were said with no wrong ones but the suspects, who are few enough to mend.
spec fn explains(heard: [Word?], said: [Word], spare_count: SpareCount, suspects: [Int]) -> Bool {
  is_reading(said, spare_count)
    and said.size == heard.size
    and missing_in(heard) + 2 * suspects.size <= spare_count
    and every at in 0..heard.size { suspects.has(at) or not is_wrong(heard, said, at) }
}

spec fn is_ruled_out(heard: [Word?], spare_count: SpareCount, suspects: [Int]) -> Bool {
  opaque

  every said: List<Word> { not explains(heard, said, spare_count, suspects) }
}

// Whether every way to suspect up to two places before `end` is ruled out.
spec fn is_searched(heard: [Word?], spare_count: SpareCount, end: Int) -> Bool {
  is_ruled_out(heard, spare_count, []) and every last in 0..end {
    is_ruled_out(heard, spare_count, [last])
      and every first in 0..last { is_ruled_out(heard, spare_count, [first, last]) }
  }
}

spec fn wrong_places(heard: [Word?], said: [Word], end: Int) -> [Int] {
  decreases max(end, 0)
  claim result.size == range_list(0, end).count(at => is_wrong(heard, said, at))
  claim every at in 0..end { result.has(at) or not is_wrong(heard, said, at) }
  claim every place in result { 0 <= place < end }
  claim every at in 1..result.size { result[at - 1] < result[at] }

  if end <= 0 { return [] }
  earlier = wrong_places(heard, said, end - 1)
  if is_wrong(heard, said, end - 1) { earlier + [end - 1] } else { earlier }
}

proof fn few_are_wrong(heard: [Word?], said: List<Word>, spare_count: SpareCount) {
  require is_within(heard, said, spare_count, spare_count)
  require heard.size - spare_count <= longest_password
  claim not is_searched(heard, spare_count, heard.size)

  wrong = wrong_places(heard, said, heard.size)
  if wrong.size == 0 {
    prove explains(heard, said, spare_count, [])
  } else if wrong.size == 1 {
    prove explains(heard, said, spare_count, [wrong[0]])
  } else {
    prove wrong == [wrong[0], wrong[1]]
    prove explains(heard, said, spare_count, [wrong[0], wrong[1]])
    prove not is_ruled_out(heard, spare_count, [wrong[0], wrong[1]])
  }
}

proof fn wrong_words_were_gaps(heard: [Word?], trusted: [Word?], said: [Word], end: Int) {
  require 0 <= end <= heard.size, heard.size == trusted.size, completes(said, trusted)
  require every at in 0..heard.size { trusted[at] is none or trusted[at] == heard[at] }
  decreases end
  claim missing_in(heard[..end]) + range_list(0, end).count(at => is_wrong(heard, said, at))
    <= missing_in(trusted[..end])

  if end > 0 { wrong_words_were_gaps(heard, trusted, said, end - 1) }
}

// If both were this near, then the places where they differ would be few enough to fill as gaps,
// and each would be the one way to fill them.
pub proof fn readings_are_far_apart(
  heard: [Word?],
  a: List<Word>,
  b: List<Word>,
  spare_count: SpareCount,
) {
  require is_within(heard, a, spare_count, spare_count)
  require is_within(heard, b, spare_count, spare_count + 2)
  require heard.size - spare_count <= longest_password
  claim a == b

  common = range_list(0, a.size).map(at => if a[at] == b[at] { some(a[at]) } else { none })
  each_difference_costs_two(heard, a, b, common, heard.size)

  // That's half of their two costs together.
  prove missing_in(common) <= spare_count + 1
  prove completes(a, common) and completes(b, common)
  prove gaps.fill(common, spare_count) == a and gaps.fill(common, spare_count) == b
}

proof fn each_difference_costs_two(
  heard: [Word?],
  a: [Word],
  b: [Word],
  common: [Word?],
  end: Int,
) {
  require 0 <= end <= heard.size,
    heard.size == a.size,
    heard.size == b.size,
    heard.size == common.size
  require every at in 0..heard.size { common[at] is not none or a[at] != b[at] }
  decreases end
  claim missing_in(common[..end])
    <= missing_in(heard[..end])
      + range_list(0, end).count(at => is_wrong(heard, a, at))
      + range_list(0, end).count(at => is_wrong(heard, b, at))

  if end > 0 { each_difference_costs_two(heard, a, b, common, end - 1) }
}

pub proof fn no_slips_cost_nothing(heard: [Word?], said: [Word]) {
  require heard.size == said.size, every at, word in said { heard[at] == word }
  claim cost_of(heard, said) == 0
}

pub proof fn every_slip_costs(heard: [Word?], said: [Word]) {
  require heard.size == said.size, cost_of(heard, said) <= 0
  claim every at, word in said { heard[at] == word }
}
