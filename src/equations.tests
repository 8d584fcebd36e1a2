// Each place has its own point, and the equations weigh it by that point's powers.
fn powers_at(point_of: fn(Int) -> Int) -> Equations {
  var equations: Equations = [[1; width]; equation_count]
  for row in 1..equation_count {
    for place in 0..width {
      equations[row][place] = equations[row - 1][place] * point_of(place) % word_count
    }
  }

  equations
}

test "equations that can't tell two places apart aren't a system" {
  expect System.new(powers_at(place => place)) is not none
  expect System.new(powers_at(place => min(place, width - 2))) is none
}

test "every weight but 0 has its inverse" {
  for weight in 1..word_count { expect weight * inverses.of[weight] % word_count == 1 }
}
