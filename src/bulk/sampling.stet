// Makes the same puzzles as ../samples.stet, 512 at a time.
import ../puzzle { cell_count }
import ../samples { Series }
import ../layout { center }
import ./drafts { Draft, Stock, Supply }
import ./lanes { Lane, Lanes, each_lane, lane_count, no_lanes, toggle }
import ./searches { Clue, Searches }
import ./sheets { Sheet, clue_flag }

// The lanes take about as long however few are in use, so fewer samples than this are quicker one
// at a time.
const smallest_batch = 32

pub fn in_order(series: Series, start: Int, count: Int) -> List<Sheet> {
  var made = List.filled(count, sheets.blank), stock = Stock { start, end: start + count }
  each_sample(
    series,
    count,
    wanted => stock.deal(wanted),
    (index, sheet) => { made[index - start] = sheet },
  )
  made
}

// Passes on each sample that it gets from `deal`, with its index, in the order that they're
// finished. A lane that finishes one goes straight on to another. There are at most `count`.
pub inline fn each_sample(
  series: Series,
  count: Int,
  deal: fn(Int) -> Stock,
  visit: fn(Int, Sheet),
) {
  if count < smallest_batch {
    dealt = deal(count)
    for index in dealt.start..dealt.end { visit(index, sheets.of(series.at(index))) }
    return
  }

  var supply = Supply.new(series), trials = Trials.new(series, min(count, lane_count))
  var verdicts = Verdicts { needed: no_lanes, finished: lanes.first(trials.drafts.size) }
  loop {
    trials.restart(verdicts, (edit draft) => supply.next(edit draft, deal))
    if trials.searches.is_idle() { return }

    verdicts = trials.step()
    each_lane(
      verdicts.finished,
      lane => visit(trials.drafts[lane].index, trials.drafts[lane].sheet()),
    )
  }
}

// A draft in each lane. One of its clues is on trial, and is needed if there's a solution without
// it.
type Trials {
  searches: Searches,
  is_symmetric: Bool,
  drafts: List<Draft>,
  on_trial: [u8; lane_count],  // The clue's index in the draft.
  also_needed: List<(Lane, Clue)>,
}

// The lanes whose clues turned out to be needed, and those that have no more to try.
type Verdicts { needed: Lanes, finished: Lanes }

fn Trials.new(series: Series, lanes_used: Int) -> Trials {
  Trials {
    searches: Searches.new(),
    is_symmetric: series.is_symmetric,
    drafts: List.filled(lanes_used, Draft.new()),
    on_trial: [0; lane_count],
    also_needed: [],
  }
}

// Takes every trial a step further, and puts the next clue on trial wherever one has ended.
simd fn Trials.step(edit self) -> Verdicts {
  ended = @searches.step()
  var needed = ended.solved, finished = no_lanes
  each_lane(ended.given_up, lane => {
    if @drafts[lane].needs(@on_trial[lane]) { toggle(edit needed, lane) }
  })

  if @is_symmetric { each_lane(needed, lane => @keep_opposite(lane)) }

  each_lane(lanes.any_of(ended.solved, ended.impossible, ended.given_up), lane => {
    edit clues = @drafts[lane].clues
    at = @on_trial[lane]
    clues[at].byte |= clue_flag * u8(Int(lanes.has(needed, lane)))
    if at + 1 < cell_count {
      @on_trial[lane] = at + 1
      @searches.ban(lane, clues[at + 1])
    } else {
      toggle(edit finished, lane)
    }
  })

  Verdicts { needed, finished }
}

// Keeps the clue that faces the one on trial. If that was to be tried next, it's skipped.
inline fn Trials.keep_opposite(edit self, lane: Lane) {
  edit clues = @drafts[lane].clues
  at = @on_trial[lane]
  if clues[at].cell() < center {
    clues[at].byte |= clue_flag
    @on_trial[lane] += 1
  } else if clues[at].cell() > center {
    clues[at - 1].byte |= clue_flag
    if at + 1 < cell_count { @also_needed.push((lane, clues[at - 1])) }
  }
}

// Gives each lane that has finished a new draft, and starts the searches that are due.
simd fn Trials.restart(edit self, verdicts: Verdicts, next_draft: fn(edit Draft) -> Bool) {
  var begun = no_lanes
  each_lane(verdicts.finished, lane => {
    if next_draft(edit @drafts[lane]) {
      @on_trial[lane] = @drafts[lane].obvious_clue_count()
      @searches.ban(lane, @drafts[lane].clues[@on_trial[lane]])
      toggle(edit begun, lane)
    } else {
      @searches.stop(lane)
    }
  })

  @searches.restart(verdicts.needed, verdicts.finished)
  each_lane(begun, lane => {
    for clue in @drafts[lane].clues[@on_trial[lane] + 1..] { @searches.give(lane, clue) }
  })

  for (lane, clue) in @also_needed { @searches.give(lane, clue) }
  @also_needed.clear()
}
