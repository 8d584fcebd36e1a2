// Converts standard input a batch of lines at a time, on all cores, and prints the answers in
// order.
import cores
import io
import system { FsError, Stdin, Stdout }
import tasks

// What to print for a line that's accepted. The notices are for standard error.
pub data Answer { text: Text, notices: List<Text> = [] }

// What to print for a batch: an answer or a blank line for each of its lines, and remarks on some.
pub data Answers { text: List<u8> = [], remarks: List<Remark> = [] }

// One of an answer's notices, or why a line was refused. `index` counts the batch's lines from 0,
// and `at` is where this one's answer or blank line is in the text.
pub data Remark { index: Int, at: Size, message: Text, is_refusal: Bool }

pub fn Answers.reusing(take room: List<u8>) -> Answers {
  room.clear()
  Answers { text: room }
}

// Whether these are the earlier answers and then one more line, with no remark on it.
pub spec fn Answers.has_added(self, earlier: Answers, line: [u8]) -> Bool {
  @text == earlier.text + line + ['\n'] and @remarks == earlier.remarks
}

// The same, but with these notices on the line, in order, and no refusal.
pub spec fn Answers.has_told(
  self,
  earlier: Answers,
  index: Int,
  line: [u8],
  notices: [Text],
) -> Bool {
  @text == earlier.text + line + ['\n']
    and earlier.remarks.is_prefix_of(@remarks)
    and @remarks.size == earlier.remarks.size + notices.size
    and every i in 0..notices.size {
      @remarks[earlier.remarks.size + i].is_notice(index, earlier.text.size, notices[i])
    }
}

pub spec fn Remark.is_notice(self, index: Int, at: Int, message: [u8]) -> Bool {
  @index == index and @at == at and @message == message and not @is_refusal
}

// Whether these are the earlier answers and then a blank line, with a refusal unless the line that
// it answers was blank too.
pub spec fn Answers.has_refused(self, earlier: Answers, index: Int, line: [u8]) -> Bool {
  @text == earlier.text + ['\n']
    and earlier.remarks.is_prefix_of(@remarks)
    and if line.trim().is_empty() {
      @remarks.size == earlier.remarks.size
    } else {
      @remarks.size == earlier.remarks.size + 1
        and @remarks[earlier.remarks.size].is_refusal
        and @remarks[earlier.remarks.size].index == index
        and @remarks[earlier.remarks.size].at == earlier.text.size
    }
}

// Adds the answer to one line. A line that's blank or refused gets a blank line, so that the output
// lines up with the input.
pub fn Answers.add<E: Shown>(
  edit self,
  index: Int,
  line: [u8],
  answer_for: fn([u8]) -> Answer fails E,
) {
  if not line.trim().is_empty() {
    at = @text.size
    answer = answer_for(line) catch e {
      @remarks.push(Remark { index, at, message: "{e}", is_refusal: true })
      Answer { text: "" }
    }

    for message in answer.notices {
      @remarks.push(Remark { index, at, message, is_refusal: false })
    }

    @text.extend(answer.text)
  }

  @text.push('\n')
}

// Texts that have been printed, to be filled again. Memory that one core allocates and another
// frees takes a long while to be reused.
type SpareTexts { texts: List<List<u8>> = [] }

fn SpareTexts.get(edit self) -> List<u8> { @texts.pop() else [] }

fn SpareTexts.put(edit self, take text: List<u8>) { @texts.push(text) }

locked port Spares = SpareTexts { get, put }

// Returns whether every line was accepted. `answers_for` gets a batch and a list whose memory it
// can reuse. `tell` gets each remark and its line's number, from 1, once the answers before that
// line have been printed.
pub fn convert(
  batch_size: Int,
  answers_for: concurrent fn([[u8]], take List<u8>) -> Answers,
  tell: concurrent fn(Int, Str),
) -> Bool {
  (all_accepted, _) = with Spares = SpareTexts {} {
    cores.fold_stream(
      Input { batch_size, bytes_left: input_size() },
      Input.next,
      :in_order,
      true,
      batch => (batch.first_number, answers_for(batch.lines(), Spares.get())),
      (edit all_accepted, take answered) => {
        (first_number, answers) = take answered
        print(answers, (index, message) => tell(first_number + index, message))
        all_accepted &= not answers.remarks.any(remark => remark.is_refusal)
        Spares.put(take answers.text)
      },
    )
  }

  all_accepted
}

fn print(answers: Answers, tell: fn(Int, Str)) {
  var printed = 0
  for remark in answers.remarks {
    Stdout.write(answers.text[printed..remark.at])
    tell(remark.index, remark.message)
    printed = remark.at
  }

  // Another core may already be waiting for input that only comes once this has been read.
  Stdout.write(answers.text[printed..])
  _ = Stdout.flush()
}

// Each of `ends` is just past a line's line feed, if it has one.
type Batch { first_number: Int, text: List<u8>, ends: List<Size> }

const byte_order_mark: [u8; 3] = [0xef, 0xbb, 0xbf]

// The lines come without their line feeds.
fn Batch.lines(self) -> List<[u8]> {
  var start = if @first_number == 1 and @text.starts_with(byte_order_mark) { 3 } else { 0 }
  var lines = List<[u8]>()
  lines.reserve_exact(@ends.size)
  for end in @ends {
    lines.push(@text[start..end - Int(@text[end - 1] == '\n')])
    start = end
  }

  lines
}

// A file is only read as far as its size now, since the answers may be appended to it.
fn input_size() -> Int? {
  if Stdin.stat_file() is :ok(file) { file.size } else { none }
}

// `bytes_left` is none for a stream. `rest` has what has been read beyond the last batch.
type Input {
  batch_size: Int,
  bytes_left: Int?,
  lines_read: Int = 0,
  rest: List<u8> = [],
  last_read_size: Int = 0,
  has_ended: Bool = false,
  failure: FsError? = none,
}

// A batch ends early once it's this large, so that very long lines aren't all held at once.
const enough_bytes = 128 * 1024

// Reads are small, so that little is left over to copy into the next batch.
const read_bytes = 32 * 1024

// Someone who sends less than this at a time is probably waiting for the answer.
const stream_bytes = 4096

// How long a batch that has some lines waits for more.
const patience = 2ms

fn Input.next(edit self) -> Batch? fails io.Error {
  var text = List<u8>(), ends = List<Size>(), searched: Size = 0
  text.reserve_exact(enough_bytes)
  text.extend(@rest)
  ends.reserve_exact(@batch_size)
  while ends.size < @batch_size and (ends.is_empty() or searched < enough_bytes) {
    if text[searched..].find('\n') is some(offset) {
      searched += offset + 1
      ends.push(searched)
      continue
    }

    searched = text.size
    if not ends.is_empty() {
      if @last_read_size < stream_bytes { break }
      if not tasks.limit_waits(patience, () => @read_more(edit text)) { break }
    } else if not @read_more(edit text) {
      // The lines before a failure have all been passed on by now.
      if not @has_ended {
        fail io.Error { path: "standard input", reason: @failure else :canceled }
      }

      if text.is_empty() { return none }
      ends.push(text.size)
      break
    }
  }

  @rest.clear()
  @rest.extend(text[ends[ends.size - 1]..])
  first_number = @lines_read + 1
  @lines_read += ends.size
  Batch { first_number, text, ends }
}

// Returns false if the input has ended or failed, or nothing came in time.
fn Input.read_more(edit self, edit text: List<u8>) -> Bool {
  wanted = if @bytes_left is some(left) { min(left, read_bytes) } else { read_bytes }
  if wanted == 0 { @has_ended = true }
  if @has_ended or @failure is not none { return false }

  had = text.size
  @last_read_size = 0
  text.grow_by(wanted, 0)
  match Stdin.read_into(edit text[had..]) {
    :ok(size) => @last_read_size = size
    :closed => @has_ended = true
    :failed(reason) => @failure = reason
    :malformed => @failure = :other
    :timed_out | :canceled => {}
  }

  @bytes_left = @bytes_left.map(left => left - @last_read_size)
  text.truncate(had + @last_read_size)
  @last_read_size > 0
}
