// Finds the missing values in five linear equations, modulo the prime number of words.
import ./words { Word, word_count }

pub const equation_count = 5
pub const width = 33

// Each place has a weight, and the values times their weights add up to 0.
pub type Equation = [Word; width]
pub type Equations = [Equation; equation_count]

pub type Values = [Word; width]
pub type PartialValues = [Word?; width]

// Equations that decide any five values from the rest, apart from the first, which is always given.
pub type System { pub readonly equations: Equations }

// This tries every five places, so it's for constants.
pub fn System.new(equations: Equations) -> System? {
  if try_all(equations, 1, equation_count) { System { equations } } else { none }
}

fn try_all(equations: Equations, start: Int, count: Int) -> Bool {
  for place in start..width {
    if pivot_for(equations, place) is none { return false }
    if count > 1 and not try_all(without(equations, place), place + 1, count - 1) { return false }
  }

  true
}

// If any values satisfy the equations and agree with those that are given, these are they.
pub fn System.solve(self, given: PartialValues) -> Values {
  require given[0] is not none, given.count(value => value is none) <= equation_count

  var values: Values = [0; width]
  for place, value in given { values[place] = value else 0 }

  // Each missing value comes from an equation that has none of the earlier ones in it.
  for place in reverse 0..width {
    if given[place] is none {
      values[place] = solve_for(@last_unknown(given, place), values, place)
    }
  }

  values
}

// Returns an equation that weighs this place, and no earlier one whose value is missing.
fn System.last_unknown(self, given: PartialValues, place: Int) -> Equation {
  var left = copy @equations
  for earlier in 0..place {
    if given[earlier] is none { left = without(left, earlier) }
  }

  left[pivot_for(left, place) else panic("a system decides any five values")]
}

// Returns the first equation that weighs this place.
fn pivot_for(equations: Equations, place: Int) -> Int? {
  equations.find_where(equation => equation[place] != 0)
}

// Cancels the place out of every equation. That uses one of them up, and leaves it all zeros.
fn without(equations: Equations, place: Int) -> Equations {
  var left = copy equations
  pivot = pivot_for(equations, place) else return left
  for row in pivot..equation_count {
    if equations[row][place] != 0 {
      left[row] = canceled(equations[row], equations[pivot], place)
    }
  }

  left
}

fn canceled(equation: Equation, pivot: Equation, place: Int) -> Equation {
  var mixed: Equation = [0; width]
  (scale, pivot_scale) = (pivot[place], word_count - equation[place])
  for at in 0..width {
    mixed[at] = (equation[at] * scale + pivot[at] * pivot_scale) % word_count
  }

  mixed
}

// Returns the value that satisfies the equation in place of the 0 that's there.
fn solve_for(equation: Equation, values: Values, place: Int) -> Word {
  var total = 0
  for at in 0..width { total += equation[at] * values[at] }
  (word_count - total % word_count) * inverses[equation[place]] % word_count
}

// What each weight but 0 has to be multiplied by to make 1.
const inverses = all_inverses()

fn all_inverses() -> [u16; word_count] {
  var of = [u16(1); word_count]
  for weight in 2..word_count {
    of[weight] = u16((word_count - word_count / weight) * of[word_count % weight] % word_count)
  }

  of
}
