import random
import ./examples {
  easy_clues, easy_solution, hard_clues, hard_solution, mixed_puzzles, random_words,
}

fn batch_of(texts: [Text]) -> List<[u8]> { texts.map(text => text.bytes) }

test "a batch is packed as its lines are singly" (seed: u64, spare_count: SpareCount) {
  set_time_limit(120s)
  var texts = mixed_puzzles(seed).map(original => original.line()), rng = random.new(seed)
  texts.extend([
    "",
    " \r",
    "{easy_clues}\t {easy_solution}\r",
    "{hard_clues.replace(".", "0")} {hard_solution}",
    "{hard_clues} {easy_solution}",
    "{easy_clues} {easy_clues}",
    "{".".repeat(81)} {easy_solution[1..]}5",
    easy_clues,
  ])

  rng.shuffle(edit texts)
  expect pack(batch_of(texts), 0) == pack_singly(batch_of(texts), 0)
  expect pack(batch_of(texts), spare_count) == pack_singly(batch_of(texts), spare_count)
}

test "a full batch is packed as its lines are singly" {
  originals = mixed_puzzles(1)
  texts = List.filled_by(batch_size, index => originals[index % originals.size].line())
  expect pack(batch_of(texts), 0) == pack_singly(batch_of(texts), 0)
}

test "a batch is unpacked as its lines are singly" (seed: u64, is_drawn: Bool) {
  set_time_limit(120s)
  var texts = mixed_puzzles(seed).map(original => password.pack(original)), rng = random.new(seed)
  said = copy texts[0]
  texts.extend([
    "",
    " \r",
    " {said.upper_ascii().replace(" ", " \t")}\r",
    said[6..],
    said.replace("a", "e"),
    said.replace("a", "o"),
    password.pack(examples.hard(), 2).replace("mitur", "midur"),
    password.pack(examples.easy(), 4),
    "{said} plus babab",
    "{said} plus",
    "-{said.replace(" ", ", ")},",
    "{said.replace(" ", "-")}-plus-babab",
    "-,-",
  ])

  rng.shuffle(edit texts)
  expect unpack(batch_of(texts), is_drawn) == unpack_singly(batch_of(texts), is_drawn)
}

test "a packed line comes back with a hyphen or a comma for every space, singly and in bulk" {
  (between, spare_count) = (each("-", ","), each(0, 1, 4))
  originals = mixed_puzzles(6)
  texts = originals.map(original => password.pack(original, spare_count).replace(" ", between))
  expected = printed(originals.map(original => original.line()))
  expect unpack_singly(batch_of(texts), false) == expected
  expect unpack(batch_of(texts), false) == expected
}

test "separators get the answers that spaces do, but beside a slip a dash alone is x" (seed: u64) {
  set_time_limit(120s)
  var rng = random.new(seed), with_spaces = List<Text>(), with_others = List<Text>()
  (runs, slips) = (["-", ",", ", ", " - ", "--", " ,\t-", " "], ["?", "babab", "plus", ""])
  for original in [examples.easy(), examples.hard()].repeat(smallest_batch) {
    var spaced = "", other = if rng.below(2) == 0 { "" } else { "{runs[rng.below(runs.size)]}" }
    for said in password.pack(original, rng.below(5)).words() {
      heard = if rng.below(12) == 0 { slips[rng.below(slips.size)] } else { said }
      spaced.add("{heard} ")
      other.add("{heard}{runs[rng.below(runs.size)]}")
    }

    is_exact = any count in 1..=4 {
      spaced.words().list().join(" ") == password.pack(original, count)
    }

    if spaced.contains("plus") and not is_exact {
      // Only the words and "plus" have letters.
      retyped: List<Text> = other.words().map(piece => {
        if piece.bytes.any(byte => byte.is_letter()) {
          piece.replace("-", " ").replace(",", " ")
        } else {
          "x"
        }
      })

      spaced = retyped.join(" ")
    }

    with_spaces.push(spaced)
    with_others.push(other)
  }

  expect unpack(batch_of(with_others), false) == unpack_singly(batch_of(with_spaces), false)
}

test "whatever is typed for a missed word, it's answered as x would be" (seed: u64) {
  set_time_limit(120s)
  var rng = random.new(seed), with_x = List<Text>(), with_others = List<Text>()
  scraps = ["-", "-", "-", ",", "x", "?", "la", "kol", "pl", "zuzuz", "\u{2013}"]
  for original in [examples.easy(), examples.hard()].repeat(smallest_batch) {
    var meant = "", typed = ""
    said = password.pack(original, 1 + rng.below(4)).words().list().map(word => "{word}")

    // A dash for the last spare word alone would leave a line with no slip, so it's never missed.
    for at, word in said {
      if word != "plus" and at < said.size - 1 and rng.below(7) == 0 {
        piece = List.filled_by(1 + rng.below(3), _ => scraps[rng.below(scraps.size)])
        meant.add("x ")
        typed.add("{piece.join(if rng.below(2) == 0 { "-" } else { "," })} ")
      } else {
        heard = if word != "plus" and rng.below(30) == 0 { "babab" } else { word }
        meant.add("{heard} ")
        typed.add("{heard}{[" ", ", ", "\t"][rng.below(3)]}")
      }
    }

    with_x.push(meant)
    with_others.push(typed)
  }

  expect unpack(batch_of(with_others), false) == unpack_singly(batch_of(with_x), false)
}

test "a full batch of random words is unpacked as its lines are singly" {
  var rng = random.new(each(0..3))
  texts = List.filled_by(batch_size, index => {
    size = if index % 2 == 0 { 11 } else { 1 + rng.below(30) }
    words.spell(random_words(size, 0, edit rng))
  })

  answers = unpack(batch_of(texts), false)
  expect answers == unpack_singly(batch_of(texts), false)
  expect 0 < answers.remarks.count(remark => remark.is_refusal) < batch_size
}

test "a batch with nothing to convert is answered as its lines are singly" {
  texts: List<Text> = List.filled(smallest_batch, each("", "babab", easy_clues))
  expect pack(batch_of(texts), 0) == pack_singly(batch_of(texts), 0)
  expect unpack(batch_of(texts), false) == unpack_singly(batch_of(texts), false)
}

test "a batch that's just too small or too large for the lanes is answered too" {
  count = each(smallest_batch - 1, smallest_batch, batch_size + 1)
  line = "{easy_clues} {easy_solution}"
  (puzzles, spoken) = (List.filled(count, line), List.filled(count, pack_one(line)))
  expect pack(batch_of(puzzles), 0) == printed(spoken)
  expect unpack(batch_of(spoken), false) == printed(puzzles)
}

// Each line is CLUES SOLUTION PASSWORD, as the first version packed it. They have no clues, all the
// clues, every number in between, and the layouts whose digits are the smallest and the largest. If
// one has to change, the passwords that people have written down no longer work.
const old_passwords: [u8] = embed "golden/passwords.txt"

test "old passwords are packed and unpacked as pinned, singly and in bulk" {
  rows = (old_passwords.utf8() else panic("not text")).lines()
  puzzles: List<Text> = rows.map(row => row[..sheets.line_size])
  spoken: List<Text> = rows.map(row => row[sheets.line_size + 1..])
  for count in 0..=81 { expect puzzles.any(line => line[..81].count(".") == count) }

  expect pack_singly(batch_of(puzzles), 0) == printed(spoken)
  expect pack(batch_of(puzzles), 0) == printed(spoken)
  expect unpack_singly(batch_of(spoken), false) == printed(puzzles)
  expect unpack(batch_of(spoken), false) == printed(puzzles)

  // None of them was left to the plain version.
  var found = read_sheets(batch_of(puzzles))
  expect passwords.pack(found).all(whole => whole is not none)
  expect passwords.unpack(batch_of(spoken), edit found) == lanes.first(rows.size)
}

fn printed(texts: [Text]) -> Answers { Answers { text: "{texts.join("\n")}\n".into_bytes() } }
