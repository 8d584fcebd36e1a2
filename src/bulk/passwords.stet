// Turns a batch of puzzles into the numbers that their passwords spell, as ../password.stet does
// for one.
import ../number { Number }
import ./boards { Choices }
import ./lanes { Lanes, Nibbles, differing, either, has, others, without }
import ./layouts
import ./numbers { Digits, Numbers }
import ./sheets { Sheet, Sliced }
import ../puzzle

// Passes on each sheet's number in order, or none if the sheet breaks the rules.
pub inline fn pack(batch: [Sheet], visit: fn(Int, Number?)) {
  var chosen = Numbers.new()
  packed = fold_choices(batch, edit chosen)
  chosen.each(batch.size, (lane, low, high) => {
    visit(
      lane,
      if has(packed, lane) { with_layout(Number.of(low, high), batch[lane]) } else { none },
    )
  })
}

// Returns the lanes that have a number.
simd fn fold_choices(batch: [Sheet], edit chosen: Numbers) -> Lanes {
  var given = Sliced.new()
  var filled = [[lanes.no_lanes; 4]; puzzle.cell_count]
  var digits = List<Digits>()
  given.load(batch)
  var packed = sheets.following_rules(given.solutions)
  boards.fill(packed, given.clues, edit filled, choices => {
    right = choices.digits_in(given.solutions)
    digits.push(Digits { values: choices.ranks(right), bases: bases_of(choices) })
    right
  })

  // The decoder will make the same choices, so this is the grid that it will get.
  for cell, digit in filled {
    for bit in 0..4 {
      packed = without(packed, differing(digit[bit], given.solutions[cell][bit]))
    }
  }

  for digit in reverse digits { packed = without(packed, chosen.push(digit)) }
  packed
}

// A lane that isn't asked has the base 1, which leaves its number as it is.
inline fn bases_of(choices: Choices) -> Nibbles {
  var bases = choices.sizes()
  bases[0] = either(bases[0], others(choices.asked))
  bases
}

fn with_layout(take whole: Number, sheet: Sheet) -> Number? {
  (first, second) = layouts.digits_of(sheet)
  if whole.push(second) and whole.push(first) { whole } else { none }
}
