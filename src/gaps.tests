import random
import ./examples { random_words }

test "gaps are filled wherever they fall, for any length and any number of spare words" (
  seed: u64,
) {
  var rng = random.new(seed)
  for size in 1..=longest_password {
    for spare_count in 0..=spares.most {
      said = random_words(size, spare_count, edit rng)
      var heard: List<Word?> = said.map(word => some(word))
      for _ in 0..=spare_count {
        heard[rng.below(heard.size)] = none
        expect fill(heard, spare_count) == said
      }
    }
  }
}
