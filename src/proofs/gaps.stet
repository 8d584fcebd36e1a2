// Why a password and its spare words satisfy the equations.
part of gaps

spec fn has_powers(equation: Equation, multiplier: Word) -> Bool {
  equation[first_spare - 1] == 1
    and every at in 1..first_spare { equation[at - 1] == equation[at] * multiplier % word_count }
}

// The first equation is the check word's, and each of the others takes away its own spare word.
spec fn is_equation(equation: Equation, row: Int) -> Bool {
  require 0 <= row <= spares.most

  has_powers(equation, multiplier_for(row)) and every at in 0..spares.most {
    equation[first_spare + at] == if at == row - 1 { word_count - 1 } else { 0 }
  }
}

spec fn multiplier_for(row: Int) -> Word {
  require 0 <= row <= spares.most

  if row == 0 { checksum.multiplier } else { spares.multipliers[row - 1] }
}

spec fn are_the_equations(all: Equations) -> Bool {
  every row in 0..equations.equation_count { is_equation(all[row], row) }
}

spec fn word_at(password: [Word], place: Int) -> Word {
  require password.size <= longest_password, 0 <= place < width

  start = first_spare - password.size
  if place < start {
    return if place == start - 1 { 1 } else { 0 }
  }

  if place < first_spare { return password[place - start] }
  checksum.value_at(password, spares.multipliers[place - first_spare])
}

// The password and all of its spare words, in the equations' places.
spec fn placed(password: [Word]) -> Values {
  opaque

  require password.size <= longest_password
  claim every place in 0..width { result[place] == word_at(password, place) }

  var values: Values = [0; width]
  for place in 0..width { values[place] = word_at(password, place) }
  values
}

proof fn zeros_add_nothing(equation: Equation, values: Values, end: Int) {
  require 0 <= end <= width, every at in 0..end { values[at] == 0 }
  claim weighted(equation, values, end) == 0
}

// Weighing each word by a power comes to the same as multiplying before each word is added.
proof fn powers_add_up(equation: Equation, multiplier: Word, password: [Word], count: Int) {
  spec end = first_spare - password.size + count

  require has_powers(equation, multiplier), 0 <= count <= password.size <= longest_password
  decreases count

  claim weighted(equation, placed(password), end) % word_count
    == equation[end - 1] * checksum.value_at(password[..count], multiplier) % word_count

  if count == 0 {
    zeros_add_nothing(equation, placed(password), end - 1)
  } else {
    powers_add_up(equation, multiplier, password, count - 1)
    prove placed(password)[end - 1] == password[count - 1]
    prove equation[end - 2] == equation[end - 1] * multiplier % word_count
  }
}

proof fn password_meets_equation(equation: Equation, row: Int, password: [Word]) {
  require 0 <= row <= spares.most, is_equation(equation, row)
  require password.size <= longest_password, checksum.value_of(password) == 0
  claim equations.holds(equation, placed(password))

  powers_add_up(equation, multiplier_for(row), password, password.size)
}

proof fn password_meets_equations(all: Equations, password: [Word]) {
  require are_the_equations(all)
  require password.size <= longest_password, checksum.value_of(password) == 0
  claim equations.all_hold(all, placed(password))

  prove every row in 0..equations.equation_count {
    equations.holds(all[row], placed(password))
  } by {
    password_meets_equation(all[row], row, password)
  }
}
