// Turns a batch of puzzles into the numbers that their passwords spell, and back, as
// ../password.stet does for one.
import ../number { Number }
import ../puzzle { cell_count }
import ./boards { Choices }
import ./lanes { Lanes, Nibbles, both, differing, either, has, is_empty, others, without }
import ./layouts
import ./numbers { Digits, Numbers }
import ./sheets { Cells, Sheet, Sliced }
import ./spelling

// A batch's passwords, back to back. Each of `ends` is just past one.
pub type Spelled { pub readonly text: List<u8>, ends: List<Size> }

pub fn Spelled.list(self) -> List<[u8]> {
  List.filled_by(
    @ends.size,
    lane => @text[if lane == 0 { 0 } else { @ends[lane - 1] }..@ends[lane]],
  )
}

// Twelve words, which few passwords exceed.
const usual_password_size = 72

// A sheet that `pack` leaves out gets an empty password.
pub fn spell(batch: [Sheet]) -> Spelled {
  var text = List<u8>(), ends = List<Size>()
  text.reserve_exact(batch.size * usual_password_size)
  ends.reserve_exact(batch.size)
  pack(batch, (_, packed) => {
    if packed is some(whole) { spelling.write(whole, edit text) }
    ends.push(text.size)
  })

  Spelled { text, ends }
}

// Returns the lanes whose passwords unpack to exactly their sheets.
pub fn giving_back(spoken: [[u8]], batch: [Sheet]) -> Lanes {
  require batch.size == spoken.size

  var found = List.filled(batch.size, sheets.blank)
  var confirmed = unpack(spoken, edit found)
  for lane, sheet in batch {
    if found[lane] != sheet { lanes.remove(edit confirmed, lane) }
  }

  confirmed
}

// Passes on each sheet's number in order, or none if the sheet breaks the rules or its choices
// are too many for `Numbers`.
pub inline fn pack(batch: [Sheet], visit: fn(Int, Number?)) {
  var chosen = Numbers.new()
  packed = fold_choices(batch, edit chosen)
  chosen.each(batch.size, (lane, low, high) => {
    visit(
      lane,
      if has(packed, lane) { with_layout(Number.of(low, high), batch[lane]) } else { none },
    )
  })
}

// Few batches stall more often than this.
const usual_steps = 72

// Returns the lanes that have a number.
simd fn fold_choices(batch: [Sheet], edit chosen: Numbers) -> Lanes {
  var given = Sliced.new()
  var filled = [[lanes.no_lanes; 4]; cell_count]
  var digits = List<Digits>()
  digits.reserve_exact(usual_steps)
  given.load(batch)
  var packed = sheets.following_rules(given.solutions)
  boards.fill(packed, given.clues, edit filled, choices => {
    right = choices.digits_in(given.solutions)
    digits.push(Digits { values: choices.ranks(right), bases: bases_of(choices) })
    right
  })

  // The decoder will make the same choices, so this is the grid that it will get.
  for cell, digit in filled {
    for bit in 0..4 {
      packed = without(packed, differing(digit[bit], given.solutions[cell][bit]))
    }
  }

  for digit in reverse digits { packed = without(packed, chosen.push(digit)) }
  packed
}

// Fills in a sheet for each password, and returns the lanes of those that were good. As in
// `pack`, one with too many choices is left out.
pub simd fn unpack(heard: [[u8]], edit batch: [Sheet]) -> Lanes {
  require batch.size == heard.size

  var found = Sliced.new(), chosen = Numbers.new()
  filling = read_numbers(heard, edit found.clues, edit chosen)
  if is_empty(filling) { return filling }

  boards.fill(filling, found.clues, edit found.solutions, choices => {
    choices.at(chosen.pop(bases_of(choices)))
  })

  found.store(edit batch)
  without(both(filling, sheets.following_rules(found.solutions)), chosen.nonzero())
}

// Splits each password's number into its layout and its choices. Returns the lanes that have those.
simd fn read_numbers(heard: [[u8]], edit clues: Cells, edit chosen: Numbers) -> Lanes {
  var wholes = List.filled(heard.size, Number.new()), readable = lanes.no_lanes
  for lane, password in heard {
    wholes[lane] = spelling.read(password) else continue
    lanes.toggle(edit readable, lane)
  }

  if is_empty(readable) { return readable }
  layouts.read(edit wholes, edit clues)

  // A number that's too large isn't 0, so its lane was readable until now.
  var choices = List.filled(heard.size, (u64(0), u64(0)))
  for lane, whole in wholes {
    match whole.two_words() {
      some(words) => choices[lane] = words
      none => lanes.toggle(edit readable, lane)
    }
  }

  chosen.load(choices)
  readable
}

// A lane that isn't asked has the base 1, which leaves its number as it is.
inline fn bases_of(choices: Choices) -> Nibbles {
  var bases = choices.sizes()
  bases[0] = either(bases[0], others(choices.asked))
  bases
}

fn with_layout(take whole: Number, sheet: Sheet) -> Number? {
  (first, second) = layouts.digits_of(sheet)
  if whole.push(second) and whole.push(first) { whole } else { none }
}
