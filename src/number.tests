import big

fn Number.exact(self) -> big.Integer {
  var total = big.Integer.from_int(0)
  for limb in reverse @limbs { total = total.shl(64).add(big.Integer.from_i128(limb)) }

  total
}

test "the first digit is the least significant" {
  // 2 hours, 3 minutes and 4 seconds.
  digits = [
    Digit { value: 4, base: 60 },
    Digit { value: 3, base: 60 },
    Digit { value: 2, base: 24 },
  ]
  expect fold(digits) == Number { limbs: [7384, 0, 0, 0, 0, 0] }
}

test "push and pop agree with the library's integers" (before: Number, digit: Digit) {
  var number = copy before
  expected = number.exact().mul_int(digit.base).add_int(digit.value)
  fits = expected.shr(384).is_zero()
  expect number.push(digit) == fits
  if fits {
    expect number.exact() == expected
    expect number.pop(digit.base) == digit.value and number == before
  }
}

test "digits come back in order, and leave nothing" (digits: List<Digit>) {
  // Six digits of any base fit.
  var number = fold(digits.first_items(6)) else panic("too large")
  for digit in digits.first_items(6) { expect number.pop(digit.base) == digit.value }
  expect number.is_zero()
}

test "a number holds exactly 384 bits" {
  one = Digit { value: 1, base: 2 }
  expect fold(List.filled(384, one)) == Number { limbs: [u64.max_value(); limb_count] }
  expect fold(List.filled(385, one)) is none
}
