// Reads standard input, and splits it into batches of lines.
import io
import system { FsError, Stdin }
import tasks

// Each of `ends` is just past a line's line feed, if it has one.
pub type Batch { pub readonly first_number: Int, text: List<u8>, ends: List<Size> }

const byte_order_mark: [u8; 3] = [0xef, 0xbb, 0xbf]

// The lines come without their line feeds.
pub fn Batch.lines(self) -> List<[u8]> {
  var start = if @first_number == 1 and @text.starts_with(byte_order_mark) { 3 } else { 0 }
  var lines = List<[u8]>()
  lines.reserve_exact(@ends.size)
  for end in @ends {
    lines.push(@text[start..end - Int(@text[end - 1] == '\n')])
    start = end
  }

  lines
}

// `bytes_left` is none for a stream. `rest` has what has been read beyond the last batch.
pub type Input {
  batch_size: Int,
  bytes_left: Int?,
  lines_read: Int = 0,
  rest: List<u8> = [],
  last_read_size: Int = 0,
  has_ended: Bool = false,
  failure: FsError? = none,
}

// A batch ends early once it's this large, so that very long lines aren't all held at once.
const enough_bytes = 128 * 1024

// Reads are small, so that little is left over to copy into the next batch.
const read_bytes = 32 * 1024

// Someone who sends less than this at a time is probably waiting for the answer.
const stream_bytes = 4096

// How long a batch that has some lines waits for more.
const patience = 2ms

// A file is only read as far as its size now, since the answers may be appended to it.
pub fn Input.new(batch_size: Int) -> Input {
  Input { batch_size, bytes_left: if Stdin.stat_file() is :ok(file) { file.size } else { none } }
}

pub fn Input.next(edit self) -> Batch? fails io.Error {
  var text = List<u8>(), ends = List<Size>(), searched: Size = 0
  text.reserve_exact(enough_bytes)
  text.extend(@rest)
  ends.reserve_exact(@batch_size)
  while ends.size < @batch_size and (ends.is_empty() or searched < enough_bytes) {
    if text[searched..].find('\n') is some(offset) {
      searched += offset + 1
      ends.push(searched)
      continue
    }

    searched = text.size
    if not ends.is_empty() {
      if @last_read_size < stream_bytes { break }
      if not tasks.limit_waits(patience, () => @read_more(edit text)) { break }
    } else if not @read_more(edit text) {
      // The lines before a failure have all been passed on by now.
      if not @has_ended {
        fail io.Error { path: "standard input", reason: @failure else :canceled }
      }

      if text.is_empty() { return none }
      ends.push(text.size)
      break
    }
  }

  @rest.clear()
  @rest.extend(text[ends[ends.size - 1]..])
  first_number = @lines_read + 1
  @lines_read += ends.size
  Batch { first_number, text, ends }
}

// Returns false if the input has ended or failed, or nothing came in time.
fn Input.read_more(edit self, edit text: List<u8>) -> Bool {
  wanted = if @bytes_left is some(left) { min(left, read_bytes) } else { read_bytes }
  if wanted == 0 { @has_ended = true }
  if @has_ended or @failure is not none { return false }

  had = text.size
  @last_read_size = 0
  text.grow_by(wanted, 0)
  match Stdin.read_into(edit text[had..]) {
    :ok(size) => @last_read_size = size
    :closed => @has_ended = true
    :failed(reason) => @failure = reason
    :malformed => @failure = :other
    :timed_out | :canceled => {}
  }

  @bytes_left = @bytes_left.map(left => left - @last_read_size)
  text.truncate(had + @last_read_size)
  @last_read_size > 0
}
