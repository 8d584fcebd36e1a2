import random

test "slicing gives each lane's bits, and unslicing gives back its word" {
  count = each(0, 1, 65, lane_count)
  var rng = random.new(count)
  words = List.filled_by(count, _ => rng.next())
  var bits = slice(count, lane => words[lane])
  for lane in 0..lane_count {
    word = if lane < count { words[lane] } else { 0 }
    for bit in 0..64 { expect has(bits[bit], lane) == ((word >> bit) & 1 == 1) }
  }

  unslice(edit bits)
  expect List.filled_by(count, lane => word_for(bits, lane)) == words
}

test "a set has the lanes that were toggled" (toggled: List<Lane>) {
  var set = no_lanes, visited = List<Int>()
  for lane in toggled { toggle(edit set, lane) }
  each_lane(set, lane => visited.push(lane))
  expect visited == List
    .filled_by(lane_count, lane => lane)
    .filter(lane => toggled.count(t => t == lane) % 2 == 1)
  expect is_empty(set) == visited.is_empty()
}

test "a number that's written equals only itself" (selected: Lanes) {
  number = each(1..16)
  var numbers = [no_lanes; 4]
  write(edit numbers, selected, number)
  for other in 1..16 {
    expect equal_to(numbers, other) == if other == number { selected } else { no_lanes }
  }
}
