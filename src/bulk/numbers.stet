// A number in each lane, for the digits that say which candidates were chosen.
import ./lanes {
  Lanes, Nibbles, any_of, both, differing, either, is_empty, most_of, no_lanes, odd_of, others,
  select, without,
}

// A puzzle's choices take about 75 bits. One that needed more than this would be left to the plain
// version.
const capacity = 128

// Item n of `bits` has bit n of every number, and those from `width` on are empty.
pub type Numbers { bits: [Lanes; capacity], width: Int } where 0 <= width <= capacity

// A digit in each lane, whose base is from 1 to 9.
pub data Digits { values: Nibbles, bases: Nibbles }

pub fn Numbers.new() -> Numbers { Numbers { bits: [no_lanes; capacity], width: 0 } }

// Gives the first lanes these numbers, as low and high words.
pub simd fn Numbers.load(edit self, words: [(u64, u64)]) {
  @bits[..64].copy_from(lanes.slice(words.size, lane => words[lane].0))
  @bits[64..].copy_from(lanes.slice(words.size, lane => words[lane].1))
  @width = capacity
  @trim()
}

pub inline fn Numbers.nonzero(self) -> Lanes {
  var nonzero = no_lanes
  for at in 0..@width { nonzero = either(nonzero, @bits[at]) }
  nonzero
}

// Passes on the low and high words of the first `count` numbers.
pub inline fn Numbers.each(self, count: Int, visit: fn(Int, u64, u64)) {
  var half = [no_lanes; 64], lows = [u64(0); lanes.lane_count]
  half.copy_from(@bits[..64])
  lanes.unslice(edit half, count, (lane, low) => { lows[lane] = low })
  half.copy_from(@bits[64..])
  lanes.unslice(edit half, count, (lane, high) => visit(lane, lows[lane], high))
}

// Multiplies by the digits' bases and adds their values. Returns the lanes that overflowed.
pub simd fn Numbers.push(edit self, digits: Digits) -> Lanes {
  var carries = digits.values
  @width = min(@width + 4, capacity)
  for at in 0..@width {
    // Add the base if this bit is set. The sum's lowest bit replaces it, and the rest is carried.
    var sum = [no_lanes; 4], carry = no_lanes
    for bit in 0..4 {
      added = both(@bits[at], digits.bases[bit])
      sum[bit] = odd_of(carries[bit], added, carry)
      carry = most_of(carries[bit], added, carry)
    }

    @bits[at] = sum[0]
    for bit in 0..3 { carries[bit] = sum[bit + 1] }
    carries[3] = carry
  }

  @trim()
  either(carries[0], any_of(carries[1], carries[2], carries[3]))
}

// Divides by the bases, and returns the remainders.
pub simd fn Numbers.pop(edit self, bases: Nibbles) -> Nibbles {
  var remainders = [no_lanes; 4]
  for at in reverse 0..@width {
    // Bring down this bit, and subtract the base wherever it fits.
    var doubled = [no_lanes; 4], reduced = [no_lanes; 4], borrow = no_lanes
    doubled[0] = @bits[at]
    for bit in 0..3 { doubled[bit + 1] = remainders[bit] }
    for bit in 0..4 {
      reduced[bit] = odd_of(doubled[bit], bases[bit], borrow)
      borrow = select(differing(doubled[bit], bases[bit]), bases[bit], borrow)
    }

    short = without(borrow, remainders[3])
    @bits[at] = others(short)
    for bit in 0..4 { remainders[bit] = select(short, doubled[bit], reduced[bit]) }
  }

  @trim()
  remainders
}

inline fn Numbers.trim(edit self) {
  while @width > 0 and is_empty(@bits[@width - 1]) { @width -= 1 }
}
