// Finds the missing values in five linear equations, modulo the prime number of words.
import ./spares
import ./words { Word, longest_password, word_count }

part proofs/equations

// The check word gives one equation, and so does each spare word.
pub const equation_count = 1 + spares.most

// There's a place for the 1 that each sum starts from, and for each word. ./gaps.stet fills them.
pub const width = 1 + longest_password + spares.most

// Each place has a weight, and the values times their weights add up to 0.
pub type Equation = [Word; width]
pub type Equations = [Equation; equation_count]

pub type Values = [Word; width]
pub type PartialValues = [Word?; width]

// The values before `end`, times their weights.
pub spec fn weighted(equation: Equation, values: Values, end: Int) -> Int {
  require 0 <= end <= width
  claim result >= 0

  if end == 0 { return 0 }
  weighted(equation, values, end - 1) + equation[end - 1] * values[end - 1]
}

pub spec fn holds(equation: Equation, values: Values) -> Bool {
  opaque

  weighted(equation, values, width) % word_count == 0
}

pub spec fn all_hold(equations: Equations, values: Values) -> Bool {
  every row in 0..equation_count { holds(equations[row], values) }
}

// Whether these are the values that are given, with something for each that's missing.
pub spec fn completes(values: [Word], given: [Word?]) -> Bool {
  values.size == given.size
    and every at in 0..given.size { given[at] is none or given[at] == values[at] }
}

pub spec fn missing_in(given: [Word?]) -> Int { given.count(value => value is none) }

// Equations that decide any five values from the rest, apart from the first, which is always given.
pub type System { pub readonly equations: Equations }
  claim decides_any(@equations, 1, equation_count)

// This tries every five places, so it's for constants.
pub fn System.new(equations: Equations) -> System? {
  claim if result is some(system) { system.equations == equations }

  if try_all(equations, 1, equation_count) { System { equations } } else { none }
}

fn try_all(equations: Equations, start: Int, count: Int) -> Bool {
  require start >= 0
  claim if result { decides_any(equations, start, count) }

  for place in start..width {
    if pivot_for(equations, place) is none { return false }
    if count > 1 and not try_all(without(equations, place), place + 1, count - 1) { return false }
  }

  true
}

// If any values satisfy the equations and agree with those that are given, these are they.
pub fn System.solve(self, given: PartialValues) -> Values {
  require given[0] is not none, given.count(value => value is none) <= equation_count
  claim completes(result, given)
  claim every answer: Values {
    if all_hold(@equations, answer) and completes(answer, given) { result == answer }
  }

  var values: Values = [0; width]
  for place, value in given { values[place] = value else 0 }

  // Each missing value comes from an equation that has none of the earlier ones in it.
  for place in reverse 0..width {
    invariant every at in 0..width {
      if at < place or given[at] is not none { values[at] == (given[at] else 0) }
    }

    invariant every answer: Values {
      if all_hold(@equations, answer) and completes(answer, given) {
        every at in place..width { values[at] == answer[at] }
      }
    }

    if given[place] is none {
      values[place] = solve_for(@last_unknown(given, place), values, place)
    }
  }

  values
}

// Returns an equation that weighs this place, and no earlier one whose value is missing.
fn System.last_unknown(self, given: PartialValues, place: Int) -> Equation {
  proved require given[0] is not none, missing_in(given) <= equation_count
  proved require 0 <= place < width, given[place] is none
  claim never panics
  claim result[place] != 0 and every at in 0..place { given[at] is not none or result[at] == 0 }
  claim every answer: Values {
    if all_hold(@equations, answer) { holds(result, answer) }
  }

  var left = copy @equations
  for earlier in 0..place {
    invariant decides_any(left, max(earlier, 1), equation_count - missing_in(given[..earlier]))
    invariant every at in 0..earlier { given[at] is not none or is_canceled(left, at) }

    if given[earlier] is none {
      prove decides_from(left, earlier, equation_count - missing_in(given[..earlier]))
      left = without(left, earlier)
    }
  }

  prove decides_from(left, place, equation_count - missing_in(given[..place]))
  left[pivot_for(left, place) else panic("a system decides any five values")]
}

// Returns the first equation that weighs this place.
fn pivot_for(equations: Equations, place: Int) -> Int? {
  require 0 <= place < width
  claim (result is none) == is_canceled(equations, place)
  claim if result is some(pivot) {
    0 <= pivot < equation_count
      and equations[pivot][place] != 0
      and every row in 0..pivot { equations[row][place] == 0 }
  }

  equations.find_where(equation => equation[place] != 0)
}

// Cancels the place out of every equation. That uses one of them up, and leaves it all zeros.
fn without(equations: Equations, place: Int) -> Equations {
  require 0 <= place < width
  claim never panics
  claim terminates
  claim every at in 0..width {
    if at == place or is_canceled(equations, at) { is_canceled(result, at) }
  }

  claim every values: Values {
    if all_hold(equations, values) { all_hold(result, values) }
  }

  var left = copy equations
  pivot = pivot_for(equations, place) else return left
  for row in pivot..equation_count {
    invariant every done in 0..row { left[done][place] == 0 }
    invariant every at in 0..width {
      if is_canceled(equations, at) { is_canceled(left, at) }
    }

    if equations[row][place] != 0 {
      left[row] = canceled(equations[row], equations[pivot], place)
    }
  }

  left
}

fn canceled(equation: Equation, pivot: Equation, place: Int) -> Equation {
  require 0 <= place < width
  claim result[place] == 0
  claim every at in 0..width {
    if equation[at] == 0 and pivot[at] == 0 { result[at] == 0 }
  }

  claim every values: Values {
    if holds(equation, values) and holds(pivot, values) { holds(result, values) }
  } by {
    mixing_mixes_sums(
      result,
      equation,
      pivot[place],
      pivot,
      word_count - equation[place],
      values,
      width,
    )
  }

  var mixed: Equation = [0; width]
  (scale, pivot_scale) = (pivot[place], word_count - equation[place])
  for at in 0..width {
    mixed[at] = (equation[at] * scale + pivot[at] * pivot_scale) % word_count
  }

  mixed
}

// Returns the value that satisfies the equation in place of the 0 that's there.
fn solve_for(equation: Equation, values: Values, place: Int) -> Word {
  proved require 0 <= place < width, equation[place] != 0, values[place] == 0
  claim every answer: Values {
    if holds(equation, answer) and differ_only_at(equation, values, answer, place) {
      result == answer[place]
    }
  } by {
    one_value_is_left_out(equation, values, answer, place, width)
    division_undoes(
      weighted(equation, values, width),
      equation[place],
      inverses.of[equation[place]],
      answer[place],
    )
  }

  var total = 0
  for at in 0..width {
    invariant total == weighted(equation, values, at)

    total += equation[at] * values[at]
  }

  (word_count - total % word_count) * inverses.of[equation[place]] % word_count
}

// What each weight but 0 has to be multiplied by to make 1.
type Inverses { of: [u16; word_count] }
  claim every weight in 1..word_count { weight * @of[weight] % word_count == 1 }

const inverses = all_inverses()

fn all_inverses() -> Inverses {
  var of = [u16(1); word_count]
  for weight in 2..word_count {
    of[weight] = u16((word_count - word_count / weight) * of[word_count % weight] % word_count)
  }

  for weight in 1..word_count {
    if weight * of[weight] % word_count != 1 { panic("the number of words isn't prime") }
  }

  Inverses { of }
}
