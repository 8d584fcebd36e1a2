import random
import ./examples { cells_where }

fn digits_of(layout: Layout) -> List<Digit> {
  var digits = List<Digit>()
  write(layout, edit digits)
  digits
}

fn bits_for(layout: Layout) -> F64 { digits_of(layout).sum(digit => F64(digit.base).log2()) }

fn expect_round_trip(layout: Layout) {
  // What follows the layout's digits has to be left as it was.
  rest = Digit { value: 1234, base: 10_000 }
  var folded = number.fold(digits_of(layout) + [rest]) else panic("too large")
  expect read(edit folded) == layout
  expect folded == number.fold([rest])
  expect bits_for(layout) <= 92.0
}

test "any layout reads back" (layout: Layout) { expect_round_trip(layout) }

test "layouts of every number of clues read back" {
  count = each(0..=cell_count)
  var layout: Layout = cells_where(cell => cell < count), rng = random.new(count)
  expect_round_trip(layout)
  layout.reverse()
  expect_round_trip(layout)
  rng.shuffle(edit layout)
  expect_round_trip(layout)
}

test "any number gives a layout that's written as that number" (before: Number) {
  var after = copy before, again = copy before
  for digit in digits_of(read(edit after)) { expect again.pop(digit.base) == digit.value }
  expect again == after
}

test "a symmetric layout takes little more than half as many bits" {
  expect bits_for(cells_where(cell => cell < 26)) > 70.0
  expect bits_for(cells_where(cell => cell < 13 or cell > 67)) < 46.0
}

expect binomials[40][20] == 137_846_528_820 and binomials[3][4] == 0
