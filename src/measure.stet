// Packs and unpacks a run of samples, and reports how long the passwords came out.
import parallel
import ./password
import ./puzzle { Puzzle }
import ./samples { Series }

pub type Report {
  seed: u64,
  clues: Int = 0,
  by_length: List<Int> = [],  // For each number of words, how many passwords had that many.
  making: Duration = 0s,
  packing: Duration = 0s,
  unpacking: Duration = 0s,
}

pub fn run(series: Series, count: Int) -> Report {
  var report = Report { seed: series.seed }, mark = Clock.monotonic()
  series.each_batch(count, batch => {
    report.making += lap(edit mark)
    passwords = parallel.map(batch, sample => password.pack(sample))
    report.packing += lap(edit mark)
    unpacked = parallel.map(passwords, spoken => password.unpack(spoken)) catch _ {
      panic("a sample's password was refused")
    }

    report.unpacking += lap(edit mark)

    if unpacked != batch { panic("a sample didn't come back exactly") }
    for i, sample in batch { report.add(sample, passwords[i]) }
  })

  report
}

// Returns the time since the mark, and moves the mark to now.
fn lap(edit mark: MonotonicTime) -> Duration {
  start = replace(edit mark, Clock.monotonic())
  mark - start
}

fn Report.add(edit self, sample: Puzzle, spoken: Str) {
  @clues += sample.clues.count(clue => clue != 0)
  length = spoken.words().count()
  if @by_length.size <= length { @by_length.grow_to(length + 1, 0) }
  @by_length[length] += 1
}

const bar_width = 40

// There has to have been at least one sample.
pub fn Report.lines(self) -> List<Text> {
  count = @by_length.sum()
  var words = 0
  for length, passwords in @by_length { words += length * passwords }

  var lines: List<Text> = [
    "Samples    {count.with_commas()} from seed {@seed}, and all came back exactly",
    "Clues      {average(@clues, count)} on average",
    "Time       {@making.ms()} ms to make, {@packing.ms()} ms to pack, {@unpacking.ms()} ms to unpack",
    "Passwords  {average(words, count)} words on average, of five letters each",
  ]

  for length, passwords in @by_length {
    if passwords == 0 { continue }
    label = "{length} words".pad_start(10)
    bar = "#".repeat((passwords * bar_width).ceil_div(count))
    lines.push("{label} {passwords.with_commas().pad_start(count.with_commas().size)} {bar}")
  }

  lines
}

fn average(total: Int, count: Int) -> Text { (F64(total) / F64(count)).to_fixed(1) }
