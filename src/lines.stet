// Converts standard input a batch of lines at a time, on all cores, and prints the answers in
// order.
import cores
import system { Stdout }
import ./input { Input }
import ./output { Answers }

// Buffers that have been printed, to be filled again. Memory that one core allocates and another
// frees takes a long while to be reused.
type BufferPool { buffers: List<List<u8>> = [] }

fn BufferPool.get(edit self) -> List<u8> { @buffers.pop() else [] }

fn BufferPool.put(edit self, take buffer: List<u8>) { @buffers.push(buffer) }

locked port Buffers = BufferPool { get, put }

// Returns whether every line was accepted. `answers_for` gets a batch and a list whose memory it
// can reuse. `tell` gets each remark and its line's number, from 1, once the answers before that
// line have been printed.
pub fn convert(
  batch_size: Int,
  answers_for: concurrent fn([[u8]], take List<u8>) -> Answers,
  tell: concurrent fn(Int, Str),
) -> Bool {
  (all_accepted, _) = with Buffers = BufferPool {} {
    cores.fold_stream(
      Input.new(batch_size),
      Input.next,
      :in_order,
      true,
      batch => (batch.first_number, answers_for(batch.lines(), Buffers.get())),
      (edit all_accepted, take answered) => {
        (first_number, answers) = take answered
        print(answers, (index, message) => tell(first_number + index, message))
        all_accepted &= not answers.remarks.any(remark => remark.is_refusal)
        Buffers.put(take answers.text)
      },
    )
  }

  all_accepted
}

fn print(answers: Answers, tell: fn(Int, Str)) {
  var printed = 0
  for remark in answers.remarks {
    Stdout.write(answers.text[printed..remark.at])
    tell(remark.index, remark.message)
    printed = remark.at
  }

  // Another core may already be waiting for input that only comes once this has been read.
  Stdout.write(answers.text[printed..])
  _ = Stdout.flush()
}
