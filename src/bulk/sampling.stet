// Makes the same puzzles as ../samples.stet, 512 at a time.
import random { Rng }
import ../puzzle { Cell, Grid, cell_count }
import ../samples { Series }
import ./boards { Choices }
import ./lanes { Lane, Nibbles, each_lane, has, lane_count, no_lanes }
import ./searches { Searches }
import ./sheets { Sheet, Sliced, clue_flag, digit_at }

// The lanes take about as long however few are in use, so fewer samples than this are quicker one
// at a time.
const smallest_batch = 16

pub fn in_order(series: Series, start: Int, count: Int) -> List<Sheet> {
  var made = List.filled(count, sheets.blank)
  each_sample(series, start, count, (index, sheet) => { made[index - start] = sheet })
  made
}

// Passes on `count` samples from `start` on, with their indexes, in the order that they're
// finished. A lane that finishes one goes straight on to another.
pub inline fn each_sample(series: Series, start: Int, count: Int, visit: fn(Int, Sheet)) {
  if count < smallest_batch {
    for index in start..start + count { visit(index, sheets.of(series.at(index))) }
    return
  }

  var supply = Supply { series, next: start, end: start + count }, trials = Searches.new()
  var drafts = List<Draft>()
  while drafts.size < lane_count and supply.draft() is some(draft) { drafts.push(draft) }
  for lane, edit draft in drafts { draft.begin(lane, edit trials) }

  while not trials.is_idle() {
    each_lane(step(edit drafts, edit trials), lane => {
      edit draft = drafts[lane]
      visit(draft.index, draft.sheet)
      draft.toggle_clues(lane, edit trials)
      if supply.draft() is some(next) {
        draft = next
        draft.begin(lane, edit trials)
      }
    })
  }
}

// Takes every lane's trial a step further, and returns the lanes whose samples are finished.
simd fn step(edit drafts: [Draft], edit trials: Searches) -> lanes.Lanes {
  ended = trials.step()
  each_lane(ended.solved, lane => drafts[lane].put_back(lane, edit trials))
  each_lane(ended.given_up, lane => {
    if drafts[lane].is_clue_needed() { drafts[lane].put_back(lane, edit trials) }
  })

  var finished = no_lanes
  each_lane(lanes.any_of(ended.solved, ended.impossible, ended.given_up), lane => {
    edit draft = drafts[lane]
    if draft.tried == cell_count {
      lanes.toggle(edit finished, lane)
    } else {
      draft.try_next(lane, edit trials)
    }
  })

  finished
}

type SmallCell = u8 where it < cell_count

// A sample whose clues are being taken away in `order`, each on trial. In a symmetric one, each
// cell of the order but the center is followed by its opposite.
type Draft {
  index: Int,
  is_symmetric: Bool,
  tried: u8,
  order: [SmallCell; cell_count],
  sheet: Sheet,
}

const center = cell_count / 2

inline fn Draft.on_trial(self) -> Cell { @order[@tried - 1] }

inline fn Draft.toggle_clue(edit self, cell: Cell, lane: Lane, edit trials: Searches) {
  @sheet[cell] ^= clue_flag
  trials.toggle_given(lane, cell, digit_at(@sheet, cell) - 1)
}

// Gives an empty lane the draft's clues, or takes them off again.
simd fn Draft.toggle_clues(self, lane: Lane, edit trials: Searches) {
  sheets.each_clue(@sheet, cell => trials.toggle_given(lane, cell, digit_at(@sheet, cell) - 1))
}

inline fn Draft.begin(edit self, lane: Lane, edit trials: Searches) {
  @toggle_clues(lane, edit trials)
  @try_next(lane, edit trials)
}

// Takes away the next clue, and starts to search for a solution with another digit there.
inline fn Draft.try_next(edit self, lane: Lane, edit trials: Searches) {
  cell = @order[@tried]
  @tried += 1
  @toggle_clue(cell, lane, edit trials)
  trials.start(lane, cell, digit_at(@sheet, cell) - 1)
}

// Keeps the clue that's on trial. Its opposite is kept with it, whether it was tried or was next.
inline fn Draft.put_back(edit self, lane: Lane, edit trials: Searches) {
  cell = @on_trial()
  @toggle_clue(cell, lane, edit trials)
  if @is_symmetric and cell < center { @tried += 1 }
  if @is_symmetric and cell > center { @toggle_clue(cell_count - 1 - cell, lane, edit trials) }
}

// Decides the trial by the plain search.
fn Draft.is_clue_needed(self) -> Bool {
  samples.has_other_solution(sheets.clues_of(@sheet), @on_trial(), digit_at(@sheet, @on_trial()))
}

// Makes full grids a batch at a time. The samples from `next` up to `end` are still to be handed
// out, and `grids[used]` is the next one's. `rngs` has each grid's generator, as it was left.
type Supply {
  series: Series,
  next: Int,
  end: Int,
  grids: List<Sheet> = [],
  rngs: List<Rng> = [],
  used: Size = 0,
}

fn Supply.draft(edit self) -> Draft? {
  if @next == @end { return none }
  if @used == @grids.size { @fill_grids() }

  var draft = Draft {
    index: @next,
    is_symmetric: @series.is_symmetric,
    tried: 0,
    order: in_reading_order,
    sheet: @grids[@used],
  }

  if draft.is_symmetric {
    var firsts = in_reading_order, at = 0
    @rngs[@used].shuffle(edit firsts[..=center])
    for cell in firsts[..=center] {
      draft.order[at] = cell
      at += Int(cell != center)
      draft.order[at] = cell_count - 1 - cell
      at += 1
    }
  } else {
    @rngs[@used].shuffle(edit draft.order)
  }

  @next += 1
  @used += 1
  draft
}

const in_reading_order = cells_in_reading_order()

fn cells_in_reading_order() -> [SmallCell; cell_count] {
  var cells: [SmallCell; cell_count] = [0; cell_count]
  for cell in 0..cell_count { cells[cell] = u8(cell) }
  cells
}

simd fn Supply.fill_grids(edit self) {
  count = min(@end - @next, lane_count)
  @rngs = List.filled_by(count, lane => random.stream(@series.seed, @next + lane))
  @used = 0

  var full = Sliced.new()
  boards.fill(lanes.first(count), full.clues, edit full.solutions, choices => {
    choices.at(random_ranks(choices, edit @rngs))
  })

  full.clues.fill(lanes.all_lanes)
  @grids.clear()
  @grids.grow_by(count, sheets.blank)
  full.store(edit @grids)

  // The two engines may notice a dead end at different choices, and so use up different numbers of
  // random numbers. So the plain one makes those grids again from the start.
  each_lane(lanes.without(lanes.first(count), sheets.following_rules(full.solutions)), lane => {
    @rngs[lane] = random.stream(@series.seed, @next + lane)
    for cell, digit in samples.random_solution(edit @rngs[lane]) {
      @grids[lane][cell] = digit | clue_flag
    }
  })
}

inline fn random_ranks(choices: Choices, edit rngs: [Rng]) -> Nibbles {
  sizes = choices.sizes()
  var having = [no_lanes; 9], ranks = [no_lanes; 4]
  for size in 2..=9 {
    each_lane(
      lanes.equal_to(sizes, size),
      lane => lanes.toggle(edit having[rngs[lane].below(size)], lane),
    )
  }

  for rank in 1..9 { lanes.write(edit ranks, having[rank], rank) }
  ranks
}
