// Packs and unpacks a run of samples, and reports how long the passwords came out.
import cores
import ./bulk/drafts { Stock }
import ./bulk/lanes { lane_count }
import ./bulk/passwords
import ./bulk/sampling
import ./bulk/sheets { Sheet }
import ./bulk/spelling
import ./password
import ./samples { Series }

pub type Report {
  seed: u64,
  clues: Int = 0,
  by_length: List<Int> = [],  // For each number of words, how many passwords had that many.
  making: Duration = 0s,
  packing: Duration = 0s,
  unpacking: Duration = 0s,
}

// The cores take samples as they need them, so that a slow core doesn't hold up the rest.
locked port Samples = Stock { deal }

// The times are the cores' average.
pub fn run(series: Series, count: Int) -> Report {
  workers = List.filled(min(cores.count(), count.ceil_div(lane_count)), series)
  parts = with Samples = Stock { start: 0, end: count } {
    cores.map(workers, worker => run_share(worker, count))
  }

  var total = Report { seed: series.seed }
  for part in parts {
    total.clues += part.clues
    for length, passwords in part.by_length { total.add_passwords(length, passwords) }
    total.making += part.making / parts.size
    total.packing += part.packing / parts.size
    total.unpacking += part.unpacking / parts.size
  }

  total
}

fn run_share(series: Series, count: Int) -> Report {
  var report = Report { seed: series.seed }, mark = Clock.monotonic(), batch = List<Sheet>()
  batch.reserve_exact(min(count, lane_count))
  sampling.each_sample(
    series,
    count,
    wanted => Samples.deal(wanted),
    (_, sample) => {
      batch.push(sample)
      if batch.size == lane_count {
        report.add_batch(batch, edit mark)
        batch.clear()
      }
    },
  )

  report.add_batch(batch, edit mark)
  report
}

// Spells out each sample's password, and reads it back from the text. As in ./answers.stet, one
// that the bulk code doesn't take is done singly.
fn Report.add_batch(edit self, batch: [Sheet], edit mark: MonotonicTime) {
  @making += lap(edit mark)

  var text = List<u8>(), bounds: List<Size> = [0]
  for lane, packed in passwords.pack(batch) {
    match packed {
      some(whole) => spelling.write(whole, edit text)
      none => text.extend(password.pack(sheets.puzzle_of(batch[lane]) catch _ {
        panic("a sample breaks the rules")
      }))
    }

    bounds.push(text.size)
  }

  @packing += lap(edit mark)

  var found = List.filled(batch.size, sheets.blank)
  spoken = List.filled_by(batch.size, lane => text[bounds[lane]..bounds[lane + 1]])
  unpacked = passwords.unpack(spoken, edit found)
  lanes.each_lane(lanes.without(lanes.first(batch.size), unpacked), lane => {
    found[lane] =
      sheets.of(password.unpack(spoken[lane]) catch _ { panic("a sample's password was refused") })
  })

  @unpacking += lap(edit mark)

  if found != batch { panic("a sample didn't come back exactly") }
  for lane, sample in batch {
    @clues += sheets.clue_count(sample)
    @add_passwords(spoken[lane].size.ceil_div(spelling.word_size), 1)
  }
}

// Returns the time since the mark, and moves the mark to now.
fn lap(edit mark: MonotonicTime) -> Duration {
  start = replace(edit mark, Clock.monotonic())
  mark - start
}

fn Report.add_passwords(edit self, length: Int, count: Int) {
  if @by_length.size <= length { @by_length.grow_to(length + 1, 0) }
  @by_length[length] += count
}

const bar_width = 40

// There has to have been at least one sample.
pub fn Report.lines(self) -> List<Text> {
  count = @by_length.sum()
  var words = 0
  for length, passwords in @by_length { words += length * passwords }

  var lines: List<Text> = [
    "Samples    {count.with_commas()} from seed {@seed}, and all came back exactly",
    "Clues      {average(@clues, count)} on average",
    "Time       {@making.ms()} ms to make, {@packing.ms()} ms to pack, {@unpacking.ms()} ms to unpack",
    "Passwords  {average(words, count)} words on average, of five letters each",
  ]

  for length, passwords in @by_length {
    if passwords == 0 { continue }
    label = "{length} words".pad_start(10)
    bar = "#".repeat((passwords * bar_width).ceil_div(count))
    lines.push("{label} {passwords.with_commas().pad_start(count.with_commas().size)} {bar}")
  }

  lines
}

fn average(total: Int, count: Int) -> Text { (F64(total) / F64(count)).to_fixed(1) }
