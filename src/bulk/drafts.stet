// The start of each sample: a full grid, and the order in which its clues are tried.
import random { Rng }
import ../layout { center }
import ../puzzle { Grid, cell_count }
import ../samples { Series }
import ./boards { Choices }
import ./lanes { Nibbles, each_lane, has, lane_count, no_lanes }
import ./searches { Clue }
import ./sheets { Sheet, Sliced, clue_flag }

// `clues` has every cell, in the order that they're tried, and each gets the `clue_flag` if it's
// kept. In a symmetric sample, each cell before the center is followed by its opposite.
pub data Draft { index: Int, clues: [Clue; cell_count] }

pub fn Draft.new() -> Draft {
  Draft { index: 0, clues: [Clue { position: 0, byte: 0 }; cell_count] }
}

pub simd fn Draft.sheet(self) -> Sheet {
  var sheet = sheets.blank
  for clue in @clues { sheet[clue.cell()] = clue.byte }
  sheet
}

// Decides by the plain search whether a clue is needed, once those before it have been decided.
pub fn Draft.needs(self, at: Int) -> Bool {
  var given: Grid = [0; cell_count]
  for index, clue in @clues {
    if index > at or clue.byte >= clue_flag { given[clue.cell()] = clue.digit() }
  }

  samples.has_other_solution(given, @clues[at].cell(), @clues[at].digit())
}

// A set of digits has bit n for the digit n, so bit 0 isn't used.
const all_digits: u32 = 0b11_1111_1110

// Returns how many of the first clues can go without a search, because each is a naked single, or a
// hidden one in its box, among those after it. That's usually about 30.
pub simd fn Draft.obvious_clue_count(self) -> u8 {
  // As the clues go, these are the digits that each unit has left, the lines that each digit has
  // gone from, and each box's blanks.
  var in_row = [all_digits; 16], in_column = [all_digits; 16], in_box = [all_digits; 9]
  var rows_without = [u32(0); 16], columns_without = [u32(0); 16], blanks = [u32(0); 9]
  for index, clue in @clues {
    (row, column, digit) = (clue.row(), clue.column(), clue.digit())
    box = row / 3 * 3 + column / 3
    rows_without[digit] |= u32(1) << row
    columns_without[digit] |= u32(1) << column
    is_naked_single = in_row[row] | in_column[column] | in_box[box] == all_digits
    if not is_naked_single {
      // It's a hidden single unless the digit could go in another of the box's blanks.
      rows = (rows_without[digit] >> (row / 3 * 3)) & 7
      columns = (columns_without[digit] >> (column / 3 * 3)) & 7
      if blanks[box] & places_at(rows, columns) != 0 { return u8(index) }
    }

    in_row[row] ^= u32(1) << digit
    in_column[column] ^= u32(1) << digit
    in_box[box] ^= u32(1) << digit
    blanks[box] |= u32(1) << (row % 3 * 3 + column % 3)
  }

  panic("a grid with no clues has many solutions")
}

// Returns a bit for each of a box's nine places that's in one of these rows and one of these
// columns.
inline fn places_at(rows: u32, columns: u32) -> u32 {
  // This has the first place of each row, so multiplying by it copies the columns into those rows.
  row_starts = (rows & 1) | ((rows & 2) << 2) | ((rows & 4) << 4)
  columns * row_starts
}

// A sample's index, and its generator.
type Ticket { index: Int, rng: Rng }

// The indexes of the samples that nobody has begun.
pub data Stock { start: Int, end: Int }

pub fn Stock.size(self) -> Int { @end - @start }

// Removes and returns the first `count`, or as many as there are.
pub fn Stock.deal(edit self, count: Int) -> Stock {
  start = @start
  @start += min(count, @size())
  Stock { start, end: @start }
}

// Makes drafts, in no fixed order. `grids` has a full grid for each of `ready`, and `retries` are
// the samples whose last grids came to a dead end.
pub type Supply {
  series: Series,
  ready: List<Ticket> = [],
  grids: List<Sheet> = [],
  retries: List<Ticket> = [],
}

pub fn Supply.new(series: Series) -> Supply { Supply { series } }

// Returns false if there are no more. It calls `deal` for more samples as it needs them.
pub inline fn Supply.next(edit self, edit draft: Draft, deal: fn(Int) -> Stock) -> Bool {
  while @ready.is_empty() {
    dealt = deal(lane_count - @retries.size)
    if dealt.size() == 0 and @retries.is_empty() { return false }
    @fill_grids(dealt)
  }

  @shuffle_next(edit draft)
  true
}

simd fn Supply.shuffle_next(edit self, edit draft: Draft) {
  var ticket = @ready.remove(@ready.size - 1)
  grid = @grids[@ready.size]
  var clues = in_reading_order
  for cell in 0..cell_count { clues[cell].byte = grid[cell] }

  draft.index = ticket.index
  if @series.is_symmetric {
    ticket.rng.shuffle(edit clues[..=center])
    var at = 0
    for clue in clues[..=center] {
      draft.clues[at] = clue
      at += Int(clue.cell() != center)
      opposite = cell_count - 1 - clue.cell()
      draft.clues[at] = Clue { position: in_reading_order[opposite].position, byte: grid[opposite] }
      at += 1
    }
  } else {
    ticket.rng.shuffle(edit clues)
    draft.clues = clues
  }
}

const in_reading_order = cells_in_reading_order()

fn cells_in_reading_order() -> [Clue; cell_count] {
  var clues = Draft.new().clues
  for cell in 0..cell_count { clues[cell] = Clue.new(cell, 0) }
  clues
}

simd fn Supply.fill_grids(edit self, dealt: Stock) {
  var tickets = @retries.take()
  tickets.reserve_exact(dealt.size())
  for index in dealt.start..dealt.end {
    tickets.push(Ticket { index, rng: random.stream(@series.seed, index) })
  }

  @ready.extend(tickets)

  var full = Sliced.new()
  filling = lanes.first(tickets.size)
  boards.fill(filling, full.clues, edit full.solutions, choices => {
    choices.at(random_ranks(choices, edit @ready))
  })

  @grids.grow_to(tickets.size, sheets.blank)
  full.store(edit @grids[..tickets.size])

  // The two engines may notice a dead end at different choices, and so use up different amounts of
  // randomness. So the plain one goes down each again, to leave the generator where it would.
  dead_ends = lanes.without(filling, sheets.following_rules(full.solutions))
  for lane in reverse 0..tickets.size {
    if not has(dead_ends, lane) { continue }

    var ticket = tickets[lane]
    if samples.try_random_solution(edit ticket.rng) is not none { panic("the engines disagree") }
    @retries.push(ticket)
    @ready.swap_remove(lane)
    @grids.swap(lane, @ready.size)
  }
}

inline fn random_ranks(choices: Choices, edit tickets: [Ticket]) -> Nibbles {
  sizes = choices.sizes()
  var having = [no_lanes; 9], ranks = [no_lanes; 4]
  for size in 2..=9 {
    each_lane(lanes.equal_to(sizes, size), lane => {
      lanes.toggle(edit having[tickets[lane].rng.below(size)], lane)
    })
  }

  for rank in 1..9 { lanes.write(edit ranks, having[rank], rank) }
  ranks
}
