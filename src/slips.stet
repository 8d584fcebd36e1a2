// Finds the password and spare words that were said, from words that were heard with a few slips.
//
// A wrong word is a gap whose place isn't known. At most two can be mended, so each place and each
// pair of places is tried as gaps.
import ./checksum
import ./equations { completes, missing_in }
import ./gaps
import ./spares { SpareCount, is_reading }
import ./words { Word, longest_password }

part proofs/slips

pub spec fn is_wrong(heard: [Word?], said: [Word], at: Int) -> Bool {
  0 <= at < heard.size and heard[at] is some(word) and said.get(at) != word
}

// A gap costs 1, and a wrong word costs 2.
pub spec fn cost_of(heard: [Word?], said: [Word]) -> Int {
  missing_in(heard) + 2 * range_list(0, heard.size).count(at => is_wrong(heard, said, at))
}

// Whether a password and its spare words could be heard this way, for no more than this cost.
pub spec fn is_within(heard: [Word?], said: [Word], spare_count: SpareCount, cost: Int) -> Bool {
  is_reading(said, spare_count) and said.size == heard.size and cost_of(heard, said) <= cost
}

// Returns the words that cost no more than the number of spare words, if there are any.
pub fn mend(heard: [Word?], spare_count: SpareCount) -> List<Word>? {
  require 0 <= heard.size - spare_count <= longest_password
  claim never panics
  claim terminates
  claim if result is some(said) { is_within(heard, said, spare_count, spare_count) }
  claim every said: List<Word> {
    if is_within(heard, said, spare_count, spare_count) { result is not none }
  } by {
    if is_within(heard, said, spare_count, spare_count) { few_are_wrong(heard, said, spare_count) }
  }

  // Even with one more wrong word than can be mended, no other words are found.
  claim every said: List<Word> {
    if result is some(found) and is_within(heard, said, spare_count, spare_count + 2) {
      found == said
    }
  } by {
    if result is some(found) and is_within(heard, said, spare_count, spare_count + 2) {
      readings_are_far_apart(heard, found, said, spare_count)
    }
  }

  if mend_at(heard, spare_count, []) is some(said) { return said }
  for last in 0..heard.size {
    invariant is_searched(heard, spare_count, last)

    if mend_at(heard, spare_count, [last]) is some(said) { return said }
    for first in 0..last {
      invariant every earlier in 0..first { is_ruled_out(heard, spare_count, [earlier, last]) }

      if mend_at(heard, spare_count, [first, last]) is some(said) { return said }
    }
  }

  none
}

// Returns the words as they were heard, or none if there's any slip.
pub fn confirm(heard: [Word?], spare_count: SpareCount) -> List<Word>? {
  require heard.size >= spare_count
  claim if result is some(said) { is_within(heard, said, spare_count, 0) }
  claim every said: List<Word> {
    if is_within(heard, said, spare_count, 0) { result == said }
  } by {
    if is_within(heard, said, spare_count, 0) { every_slip_costs(heard, said) }
  }

  var said = List<Word>()
  for word in heard { said.push(try word) }
  proof no_slips_cost_nothing(heard, said)
  if adds_up(said, spare_count) { said } else { none }
}

// Supposes that the wrong words are in these places.
fn mend_at(heard: [Word?], spare_count: SpareCount, suspects: [Int]) -> List<Word>? {
  require 0 <= heard.size - spare_count <= longest_password
  require every place in suspects { 0 <= place < heard.size }
  claim if result is some(said) { is_within(heard, said, spare_count, spare_count) }
  claim if result is none { is_ruled_out(heard, spare_count, suspects) }

  if gaps.count_in(heard) + 2 * suspects.size > spare_count { return none }

  var trusted = copy heard
  for done, place in suspects {
    invariant missing_in(trusted) <= missing_in(heard) + done
    invariant every at in 0..heard.size {
      trusted[at] == if suspects[..done].has(at) { none } else { heard[at] }
    }

    trusted[place] = none
  }

  said = gaps.fill(trusted, spare_count)
  proof wrong_words_were_gaps(heard, trusted, said, heard.size)
  prove every other: List<Word> {
    if explains(heard, other, spare_count, suspects) { completes(other, trusted) and other == said }
  }

  if adds_up(said, spare_count) { said } else { none }
}

fn adds_up(said: [Word], spare_count: SpareCount) -> Bool {
  require said.size >= spare_count
  claim result == is_reading(said, spare_count)

  password = said[..said.size - spare_count]
  checksum.strip(password) is not none and spares.of(password, spare_count) == said[password.size..]
}
