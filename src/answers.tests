import random
import ./examples { easy_clues, easy_solution, hard_clues, hard_solution, mixed_puzzles }

fn batch_of(texts: [Text]) -> List<[u8]> { texts.map(text => text.bytes) }

test "a batch is packed as its lines are singly" (seed: u64) {
  var texts = mixed_puzzles(seed).map(original => original.line()), rng = random.new(seed)
  texts.extend([
    "",
    " \r",
    "{easy_clues}\t {easy_solution}\r",
    "{hard_clues.replace(".", "0")} {hard_solution}",
    "{hard_clues} {easy_solution}",
    "{easy_clues} {easy_clues}",
    "{".".repeat(81)} {easy_solution[1..]}5",
    easy_clues,
  ])

  rng.shuffle(edit texts)
  expect pack(batch_of(texts)) == pack_singly(batch_of(texts))
}

test "a full batch is packed as its lines are singly" {
  originals = mixed_puzzles(1)
  texts = List.filled_by(batch_size, index => originals[index % originals.size].line())
  expect pack(batch_of(texts)) == pack_singly(batch_of(texts))
}
