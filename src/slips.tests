import random
import ./examples { random_words }
import ./words { word_count }

// The first of the places get wrong words, and the rest get gaps.
fn misheard(said: [Word], places: [Int], wrong_count: Int, edit rng: random.Rng) -> List<Word?> {
  var heard: List<Word?> = said.map(word => some(word))
  for at, place in places {
    wrong: Word = (said[place] + 1 + rng.below(word_count - 1)) % word_count
    heard[place] = if at < wrong_count { wrong } else { none }
  }

  heard
}

test "two wrong words are mended wherever they fall" {
  var rng = random.new(1)
  said = random_words(each(1, 11, longest_password), 4, edit rng)
  for last in 0..said.size {
    for first in 0..last {
      expect mend(misheard(said, [first, last], 2, edit rng), 4) == said
    }
  }
}

test "slips within the cost are mended, and one more wrong word is refused" (seed: u64) {
  var rng = random.new(seed)
  for spare_count in 1..=spares.most {
    said = random_words(1 + rng.below(longest_password), spare_count, edit rng)
    var places = List.filled_by(said.size, place => place)
    for cost in 0..=spare_count + 2 {
      for wrong_count in 0..=cost / 2 {
        rng.shuffle(edit places)
        if cost - wrong_count > said.size { continue }

        heard = misheard(said, places[..cost - wrong_count], wrong_count, edit rng)
        expect mend(heard, spare_count) == if cost <= spare_count { some(said) } else { none }
      }
    }
  }
}
