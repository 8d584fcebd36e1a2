import random
import ../number { Digit }
import ./lanes { has }

const count = 70

fn sliced(digits: [Digit]) -> Digits {
  var all = Digits { values: [no_lanes; 4], bases: [no_lanes; 4] }
  for lane in 0..lanes.lane_count {
    digit = if lane < digits.size { digits[lane] } else { Digit { value: 0, base: 1 } }
    var one = no_lanes
    lanes.toggle(edit one, lane)
    lanes.write(edit all.values, one, digit.value)
    lanes.write(edit all.bases, one, digit.base)
  }

  all
}

fn random_digit(edit rng: random.Rng) -> Digit {
  base = 1 + rng.below(9)
  Digit { value: rng.below(base), base }
}

test "pushing gives each lane the plain version's number" {
  var rng = random.new(each(0..3)), all = Numbers.new(), expected = List.filled(count, Number.new())
  for _ in 0..40 {
    digits = List.filled_by(count, _ => random_digit(edit rng))
    expect is_empty(all.push(sliced(digits)))
    for lane, digit in digits { expect expected[lane].push(digit) }
    expect all.list(count) == expected
  }
}

test "a lane overflows at its 129th bit, and the others don't" {
  digits = sliced([Digit { value: 1, base: 2 }, Digit { value: 0, base: 1 }])
  var all = Numbers.new()
  for _ in 0..128 { expect is_empty(all.push(digits)) }
  overflowed = all.push(digits)
  expect has(overflowed, 0) and not has(overflowed, 1)
}

test "popping gives each lane the plain version's digits" {
  var rng = random.new(each(0..3)), all = Numbers.new()
  words = List.filled_by(count, lane => (rng.next(), rng.next() >> (lane % 64)))
  var expected = words.map(((low, high)) => Number.of(low, high))
  all.load(words)
  for _ in 0..80 {
    bases = List.filled_by(count, _ => random_digit(edit rng).base)
    digits = sliced(List.filled_by(count, lane => Digit {
      value: expected[lane].pop(bases[lane]),
      base: bases[lane],
    }))

    expect all.pop(digits.bases) == digits.values
    for lane, whole in expected { expect has(all.nonzero(), lane) != whole.is_zero() }
  }

  expect all.list(count) == expected
}
