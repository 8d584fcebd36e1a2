// Fills the gaps in a password and its spare words. The check word and each spare word give one
// equation, so together they fill one gap more than there are spare words.
import ./checksum
import ./equations {
  Equation, Equations, PartialValues, System, Values, completes, missing_in, weighted, width,
}
import ./spares { SpareCount, is_reading }
import ./words { Word, longest_password, word_count }

part proofs/gaps

// The equations' places have zeros, the 1 that each sum starts from, the password, and from here
// the spare words. That way the same equations suit a password of any length.
const first_spare = longest_password + 1

// This wouldn't build if a password could be one word longer.
const system = System.new(all_equations()) else panic("some five gaps can't be filled")

fn all_equations() -> Equations {
  claim are_the_equations(result)

  var all: Equations = [powers_of(checksum.multiplier); equations.equation_count]
  for at, multiplier in spares.multipliers {
    all[at + 1] = powers_of(multiplier)
    all[at + 1][first_spare + at] = word_count - 1
  }

  all
}

fn powers_of(multiplier: Word) -> Equation {
  claim has_powers(result, multiplier) and every at in first_spare..width { result[at] == 0 }

  var weights: Equation = [0; width], power: Word = 1
  for place in reverse 0..first_spare {
    weights[place] = power
    power = power * multiplier % word_count
  }

  weights
}

pub fn count_in(heard: [Word?]) -> Int { heard.count(word => word is none) }

// If any password and its spare words agree with the words that were heard, these are they.
pub fn fill(heard: [Word?], spare_count: SpareCount) -> List<Word> {
  require 0 <= heard.size - spare_count <= longest_password, count_in(heard) <= spare_count + 1
  claim never panics
  claim terminates
  claim completes(result, heard)
  claim every said: List<Word> {
    if is_reading(said, spare_count) and completes(said, heard) { result == said }
  } by {
    if is_reading(said, spare_count) and completes(said, heard) {
      password = said[..said.size - spare_count]
      password_meets_equations(system.equations, password)
      prove completes(placed(password), lined_up(heard, first_spare - password.size))
    }
  }

  start = first_spare - (heard.size - spare_count)
  copy system.solve(lined_up(heard, start))[start..start + heard.size]
}

// Spare words that weren't said are left as gaps.
fn lined_up(heard: [Word?], start: Int) -> PartialValues {
  require 1 <= start <= width - heard.size
  claim every place in 0..start {
    result[place] == if place == start - 1 { 1 } else { 0 }
  }

  claim every place in start..width {
    result[place] == if place < start + heard.size { heard[place - start] } else { none }
  }

  claim missing_in(result) == missing_in(heard) + width - start - heard.size

  var given: PartialValues = [none; width]
  for place in 0..start {
    given[place] = if place == start - 1 { 1 } else { 0 }
  }

  for at, word in heard { given[start + at] = word }
  prove given[start..start + heard.size] == heard
  prove missing_in(given[start + heard.size..]) == width - start - heard.size
  given
}
