import system { FakeStdin, FakeStdout, FileTime, Stat }
import ./lines { convert }
import ./output { Answers }

// Answers each line with itself.
fn echo(batch: [[u8]], take room: List<u8>) -> Answers {
  var answers = Answers.reusing(room)
  for line in batch { answers.text.extend(concat([line, "\n"])) }
  answers
}

fn file_of(size: Size) -> Stat {
  Stat { kind: :file, size, modified: FileTime.from_seconds(0), device: 0, inode: 0 }
}

// The file ends anywhere in a line, and on each side of where a read does.
test "only what a file held at the start is converted, whatever is added" (added: List<u8>)
    with Stdin = FakeStdin.new([]), Stdout = FakeStdout.new() {
  size = each(0, 80, read_bytes - 2, 2 * read_bytes) + each(0..4)
  held = "{"ab".repeat(40)}\n".repeat(size / 81 + 1).bytes[..size]
  Stdin.input = concat([held, added])
  Stdin.stat_file.answer_next(:ok(file_of(size)))

  expect convert(100, echo, (_, _) => {})
  expect Stdout.out == concat([held, if size % 81 == 0 { "" } else { "\n" }])
}

test "a file that has shrunk is converted as far as it goes"
    with Stdin = FakeStdin.new("one\ntwo\n"), Stdout = FakeStdout.new() {
  Stdin.stat_file.answer_next(:ok(file_of(100)))
  expect convert(100, echo, (_, _) => {})
  expect Stdout.out == "one\ntwo\n".bytes
}
