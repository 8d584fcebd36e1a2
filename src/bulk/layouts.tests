import random
import ../examples { cells_where }
import ../layout { Layout }

fn expect_plain_digits(is_clue: Layout) {
  var sheet = sheets.blank, expected = List<Digit>()
  for cell in 0..cell_count {
    sheet[cell] = if is_clue[cell] { clue_flag | 1 } else { 9 }
  }

  layout.write(is_clue, edit expected)
  (first, second) = digits_of(sheet)
  rest = Digit { value: 1234, base: 10_000 }
  expect number.fold([first, second, rest]) == number.fold(expected + [rest])
}

test "any layout has the plain version's digits" (is_clue: Layout) { expect_plain_digits(is_clue) }

test "layouts of every number of clues have the plain version's digits" {
  count = each(0..=cell_count)
  var is_clue: Layout = cells_where(cell => cell < count), rng = random.new(count)
  expect_plain_digits(is_clue)
  is_clue.reverse()
  expect_plain_digits(is_clue)
  rng.shuffle(edit is_clue)
  expect_plain_digits(is_clue)
}

fn expect_plain_layouts(wholes: [Number]) {
  var left = copy wholes, clues = [lanes.no_lanes; cell_count]
  read(edit left, edit clues)
  for lane, whole in wholes {
    var expected = copy whole
    expect layout.read(edit expected) == cells_where(cell => lanes.has(clues[cell], lane))
    expect left[lane] == expected
  }
}

test "any numbers are read as the plain version reads them" (wholes: List<Number>) {
  expect_plain_layouts(wholes.first_items(lane_count))
}

test "a full batch of numbers is read as the plain version reads them" {
  var rng = random.new(1)
  expect_plain_layouts(
    List.filled_by(lane_count, lane => Number.of(rng.next(), rng.next() >> (lane % 64)))
  )
  expect_plain_layouts(List.filled_by(lane_count, lane => Number.of(u64(lane), 0)))
}
