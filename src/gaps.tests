import random

test "gaps are filled wherever they fall, for any length and any number of spare words" (
  seed: u64,
) {
  var rng = random.new(seed)
  for size in 1..=longest_password {
    for spare_count in 0..=spares.most {
      var said: List<Word> = List.filled_by(size - 1, _ => rng.below(word_count))
      checksum.append(edit said)
      said += spares.of(said, spare_count)

      var heard: List<Word?> = said.map(word => some(word))
      for _ in 0..=spare_count {
        heard[rng.below(heard.size)] = none
        expect fill(heard, spare_count) == said
      }
    }
  }
}
