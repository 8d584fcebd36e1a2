import unix { FakeStderr }

test "a lost message is remembered, and later ones are still written"
    with Stderr = FakeStderr.new() {
  Messages.tell("one")
  expect Messages.are_all_written()

  Stderr.write.answer_next(:failed(:full))
  Messages.tell("two")
  Messages.tell("three")
  expect not Messages.are_all_written()
  expect Stderr.bytes == "sudospeak: one\nsudospeak: three\n".bytes
}
