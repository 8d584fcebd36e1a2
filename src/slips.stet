// Finds the password and spare words that were said, from words that were heard with a few slips.
//
// A wrong word is a gap whose place isn't known. At most two can be mended, so each place and each
// pair of places is tried as gaps.
import ./checksum
import ./gaps { longest_password }
import ./spares { SpareCount }
import ./words { Word }

// Returns the words that cost no more than the number of spare words, if there are any.
pub fn mend(heard: [Word?], spare_count: SpareCount) -> List<Word>? {
  require 0 <= heard.size - spare_count <= longest_password

  if mend_at(heard, spare_count, []) is some(said) { return said }
  for last in 0..heard.size {
    if mend_at(heard, spare_count, [last]) is some(said) { return said }
    for first in 0..last {
      if mend_at(heard, spare_count, [first, last]) is some(said) { return said }
    }
  }

  none
}

// Supposes that the wrong words are in these places.
fn mend_at(heard: [Word?], spare_count: SpareCount, suspects: [Int]) -> List<Word>? {
  require 0 <= heard.size - spare_count <= longest_password
  require every place in suspects { 0 <= place < heard.size }

  if gaps.count_in(heard) + 2 * suspects.size > spare_count { return none }

  var trusted = copy heard
  for place in suspects { trusted[place] = none }
  said = gaps.fill(trusted, spare_count)
  if adds_up(said, spare_count) { said } else { none }
}

fn adds_up(said: [Word], spare_count: SpareCount) -> Bool {
  require said.size >= spare_count

  password = said[..said.size - spare_count]
  checksum.strip(password) is not none and spares.of(password, spare_count) == said[password.size..]
}
