// Why canceling places out of the equations finds the missing values.
part of equations

spec fn is_canceled(equations: Equations, place: Int) -> Bool {
  require 0 <= place < width

  every row in 0..equation_count { equations[row][place] == 0 }
}

// Whether any `count` places from `start` on can be canceled in turn, with a pivot for each.
spec fn decides_any(equations: Equations, start: Int, count: Int) -> Bool {
  every place in start..width { decides_from(equations, place, count) }
}

// The same, if this place is the first of them.
spec fn decides_from(equations: Equations, place: Int, count: Int) -> Bool {
  decreases max(count, 0)

  0 <= place < width
    and not is_canceled(equations, place)
    and (count <= 1 or every next in place + 1..width {
      decides_from(without(equations, place), next, count - 1)
    })
}

// Whether this is the only place that the equation weighs where they may differ.
spec fn differ_only_at(equation: Equation, a: Values, b: Values, place: Int) -> Bool {
  every at in 0..width { at == place or equation[at] == 0 or a[at] == b[at] }
}

proof fn mixing_mixes_sums(
  mixed: Equation,
  a: Equation,
  a_scale: Int,
  b: Equation,
  b_scale: Int,
  values: Values,
  end: Int,
) {
  require 0 <= end <= width, a_scale >= 0, b_scale >= 0
  require every at in 0..width {
    mixed[at] == (a[at] * a_scale + b[at] * b_scale) % word_count
  }

  decreases end
  claim weighted(mixed, values, end) % word_count
    == (weighted(a, values, end) * a_scale + weighted(b, values, end) * b_scale) % word_count

  if end > 0 {
    mixing_mixes_sums(mixed, a, a_scale, b, b_scale, values, end - 1)
  }
}

proof fn one_value_is_left_out(
  equation: Equation,
  values: Values,
  answer: Values,
  place: Int,
  end: Int,
) {
  require 0 <= place < width, 0 <= end <= width
  require values[place] == 0, differ_only_at(equation, values, answer, place)
  decreases end
  claim weighted(equation, answer, end)
    == weighted(equation, values, end)
      + if place < end { equation[place] * answer[place] } else { 0 }

  if end > 0 {
    one_value_is_left_out(equation, values, answer, place, end - 1)
  }
}

proof fn division_undoes(rest: Int, weight: Word, inverse: Int, value: Word) {
  require rest >= 0, inverse >= 0
  require weight * inverse % word_count == 1, (rest + weight * value) % word_count == 0
  claim (word_count - rest % word_count) * inverse % word_count == value
}
