// Why the masks are those of the layout whose digits ../../layout.stet defines.
part of layouts

spec fn Ranked.fits(self, items: Int) -> Bool {
  0 <= @count <= items and 0 <= @rank < ways(items, @count)
}

spec fn with_subset(
  subsets: [Ranked; lane_count],
  lane: Lane,
  subset: Ranked,
) -> [Ranked; lane_count] {
  var more = subsets
  more[lane] = subset
  more
}

// Whether a number has these digits, and then those of `above`.
spec fn are_digits(
  whole: Int,
  singles: Ranked,
  sides: u64,
  doubles: Ranked,
  center_bit: u64,
  above: Int,
) -> Bool {
  opaque

  rest = pair_count - singles.count
  singles.fits(pair_count)
    and doubles.fits(rest)
    and sides < 1 << singles.count
    and center_bit <= 1
    and whole
      == singles.count + (pair_count + 1) * (
        singles.rank + ways(pair_count, singles.count) * (
          sides + (1 << singles.count) * (
            doubles.count
              + (rest + 1) * (doubles.rank + ways(rest, doubles.count) * (center_bit + 2 * above))
          )
        )
      )
}

proof fn middle_splits(middle: Int, singles: Int, whole: Int, above: Int) {
  spec counts = pair_count - singles + 1

  require 0 <= singles <= pair_count,
    0 <= middle < counts << singles,
    whole == middle + (counts << singles) * above

  claim 0 <= middle >> singles < counts and 0 <= middle & ((1 << singles) - 1) < 1 << singles

  claim whole
    == (middle & ((1 << singles) - 1)) + (1 << singles) * ((middle >> singles) + counts * above)
}

proof fn ways_grow(items: Int, more: Int, members: Int) {
  require 0 <= items <= more <= pair_count, 0 <= members <= pair_count
  decreases more
  claim ways(items, members) <= ways(more, members)

  if items < more {
    ways_grow(items, more - 1, members)
    layout.pascals_rule(more - 1, members)
  }
}

// Finding a subset from its rank

// The members that are still to find, their rank, and those that have been found.
spec data Walk { left: Int, rank: Int, found: u64 }

// Where the search is once the items from this one up have been decided.
spec fn walked(subset: Ranked, item: Int) -> Walk {
  opaque

  require 0 <= item <= pair_count
  decreases pair_count - item

  if item == pair_count {
    return Walk { left: subset.count, rank: subset.rank, found: 0 }
  }

  walk = walked(subset, item + 1)
  if walk.rank < ways(item, walk.left) { return walk }
  Walk {
    left: walk.left - 1,
    rank: walk.rank - ways(item, walk.left),
    found: walk.found | (u64(1) << item),
  }
}

spec fn is_walked(left: F64, rank: F64, below: F64, found: u64, subset: Ranked, item: Int) -> Bool {
  opaque

  0 <= item <= pair_count and is_exact(left, rank, below, found, walked(subset, item), item)
}

spec fn is_exact(left: F64, rank: F64, below: F64, found: u64, walk: Walk, item: Int) -> Bool {
  0 <= walk.left <= item <= pair_count
    and 0 <= walk.rank < ways(item, walk.left)
    and found == walk.found
    and is_float_of(left, walk.left)
    and is_float_of(rank, walk.rank)
    and (item == 0 or is_float_of(below, ways(item - 1, walk.left)))
}

spec fn is_float_of(float: F64, whole: Int) -> Bool {
  opaque
  0 <= whole < 1 << 43 and identical(float, F64(whole))
}

proof fn floats_subtract(a: F64, b: F64, whole_a: Int, whole_b: Int) {
  require is_float_of(a, whole_a), is_float_of(b, whole_b)
  claim (a >= b) == (whole_a >= whole_b)
  claim if whole_a >= whole_b { is_float_of(a - b, whole_a - whole_b) }

  if whole_a >= whole_b {
    prove identical(F64(whole_a) - F64(whole_b), F64(whole_a - whole_b))
  }
}

proof fn next_ways_is_exact(
  tried: Inverses,
  below: F64,
  left: F64,
  is_member: Bool,
  item: Int,
  members: Int,
) {
  require 1 <= item < pair_count,
    0 <= members - Int(is_member) <= item,
    is_float_of(below, ways(item, members)),
    is_float_of(left, members)
  claim is_float_of(
    next_ways(below, left, is_member, F64(item), tried.of[item]),
    ways(item - 1, members - Int(is_member)),
  )

  layout.pascals_rule(item - 1, members - Int(is_member))
}

proof fn walk_goes_on(left: F64, rank: F64, below: F64, found: u64, subset: Ranked, item: Int) {
  spec is_member = rank >= below
  spec less = left - if is_member { 1.0 } else { 0.0 }
  spec lower = rank - if is_member { below } else { 0.0 }
  spec fewer = next_ways(below, left, is_member, F64(item), inverses.of[item])
  spec more = found | if is_member { u64(1) << item } else { 0 }

  require 0 <= item < pair_count, is_walked(left, rank, below, found, subset, item + 1)

  claim is_walked(less, lower, fewer, more, subset, item)

  walk = walked(subset, item + 1)
  layout.pascals_rule(item, walk.left)
  floats_subtract(rank, below, walk.rank, ways(item, walk.left))
  floats_subtract(rank, 0.0, walk.rank, 0)
  floats_subtract(left, 0.0, walk.left, 0)
  floats_subtract(left, 1.0, walk.left, 1)
  if item > 0 {
    next_ways_is_exact(inverses, below, left, is_member, item, walk.left)
  }

  prove is_exact(less, lower, fewer, more, walked(subset, item), item)
}

spec fn bits_of(mask: u64, count: Int) -> [Bool] {
  opaque

  claim result.size == max(count, 0) and every at in 0..count { result[at] == has_bit(mask, at) }

  range_list(0, count).map(at => has_bit(mask, at))
}

// A rank that's for fewer items is too small to have any of the others.
proof fn walk_skips(subset: Ranked, items: Int, item: Int) {
  require 0 <= items <= item <= pair_count, subset.fits(items)
  decreases pair_count - item
  claim walked(subset, item) == Walk { left: subset.count, rank: subset.rank, found: 0 }

  if item < pair_count {
    walk_skips(subset, items, item + 1)
    ways_grow(items, item, subset.count)
  }
}

proof fn walk_has_rank(subset: Ranked, items: Int, item: Int) {
  spec walk = walked(subset, item)
  spec decided = bits_of(walk.found, items)[item..]

  require 0 <= item <= items <= pair_count, subset.fits(items)
  decreases items - item

  claim 0 <= walk.left <= item and 0 <= walk.rank < ways(item, walk.left)
  claim every at in 0..64 { item <= at < items or not has_bit(walk.found, at) }
  claim walk.left + size_of(decided) == subset.count
    and walk.rank + rank_of(decided, item, walk.left) == subset.rank

  if item == items {
    walk_skips(subset, items, item)
  } else {
    before = walked(subset, item + 1)
    walk_has_rank(subset, items, item + 1)
    layout.pascals_rule(item, before.left)
    prove decided == [decided[0]] + decided[1..]
  }
}

// Merging the masks

spec fn ones_below(mask: u64, count: Int) -> Int {
  claim 0 <= result <= max(count, 0)
  decreases max(count, 0)

  if count <= 0 { 0 } else { ones_below(mask, count - 1) + Int(has_bit(mask, count - 1)) }
}

proof fn ones_are_members(mask: u64, count: Int) {
  require 0 <= count <= pair_count
  claim ones_below(mask, count) == size_of(bits_of(mask, pair_count)[..count])

  if count > 0 { ones_are_members(mask, count - 1) }
}

spec fn is_near(has_one: u64, has_two: u64, sides: u64, pair: Int) -> Bool {
  opaque

  if has_bit(has_one, pair) {
    has_bit(sides, ones_below(has_one, pair))
  } else {
    has_bit(has_two, pair - ones_below(has_one, pair))
  }
}

spec fn is_merged(near: u64, has_one: u64, has_two: u64, sides: u64, count: Int) -> Bool {
  opaque

  every pair in 0..64 {
    has_bit(near, pair) == (pair < count and is_near(has_one, has_two, sides, pair))
  }
}

spec fn is_merging(
  near: u64,
  twos_left: u64,
  sides_left: u64,
  has_one: u64,
  has_two: u64,
  sides: u64,
  count: Int,
) -> Bool {
  opaque

  0 <= count <= pair_count
    and is_merged(near, has_one, has_two, sides, count)
    and sides_left == sides >> ones_below(has_one, count)
    and twos_left == has_two >> (count - ones_below(has_one, count))
}

proof fn one_more_shift(word: u64, count: Int) {
  require 0 <= count < 63
  claim (word >> count) >> 1 == word >> (count + 1)
    and (word >> count) & 1 == Int(has_bit(word, count))

  claim (word & (u64(1) << count) != 0) == has_bit(word, count)
}

proof fn merging_goes_on(
  near: u64,
  twos_left: u64,
  sides_left: u64,
  has_one: u64,
  has_two: u64,
  sides: u64,
  pair: Int,
) {
  spec is_single = has_one & (u64(1) << pair) != 0
  spec more = near | (((if is_single { sides_left } else { twos_left }) & 1) <<% pair)

  require 0 <= pair < pair_count,
    is_merging(near, twos_left, sides_left, has_one, has_two, sides, pair)

  claim is_merging(
    more,
    if is_single { twos_left } else { twos_left >> 1 },
    if is_single { sides_left >> 1 } else { sides_left },
    has_one,
    has_two,
    sides,
    pair + 1,
  )

  unfold is_merging(near, twos_left, sides_left, has_one, has_two, sides, pair)
  one_more_shift(sides, ones_below(has_one, pair))
  one_more_shift(has_two, pair - ones_below(has_one, pair))
}

proof fn center_is_its_own_bit(near: u64, center_bit: u64, pair: Int) {
  require center_bit <= 1, 0 <= pair <= center
  claim has_bit(near | (center_bit <<% center), pair)
    == (has_bit(near, pair) or (pair == center and center_bit == 1))
}

proof fn masks_make_layout(
  is_clue: Layout,
  singles: Ranked,
  sides: u64,
  doubles: Ranked,
  center_bit: u64,
  near: u64,
  whole: Int,
  above: Int,
) {
  spec has_one = walked(singles, 0).found
  spec has_two = walked(doubles, 0).found
  spec firsts = near | (center_bit <<% center)

  require are_digits(whole, singles, sides, doubles, center_bit, above),
    is_merged(near, has_one, has_two, sides, pair_count)
  require every pair in 0..pair_count { is_clue[pair] == has_bit(firsts, pair) }
  require every pair in 0..center + 1 {
    is_clue[cell_count - 1 - pair] == (has_bit(firsts, pair) != has_bit(has_one, pair))
  }

  claim whole == layout.value_with(is_clue, above)

  rest = pair_count - singles.count
  (ones, twos) = (bits_of(has_one, pair_count), bits_of(has_two, rest))
  unfold are_digits(whole, singles, sides, doubles, center_bit, above)
  unfold is_merged(near, has_one, has_two, sides, pair_count)
  layout.pascals_rule(0, 0)
  walk_has_rank(singles, pair_count, 0)
  walk_has_rank(doubles, rest, 0)
  prove size_of(ones) == singles.count and rank_of(ones, 0, 0) == singles.rank
  prove size_of(twos) == doubles.count and rank_of(twos, 0, 0) == doubles.rank
  prove Int(is_clue[center]) == center_bit by { center_is_its_own_bit(near, center_bit, center) }

  prove every pair in 0..pair_count { layout.has_pair(is_clue, pair, ones, sides, twos) } by {
    center_is_its_own_bit(near, center_bit, pair)
    ones_are_members(has_one, pair)
    layout.sizes_add_up(ones, pair)
  }

  layout.is_made_of(is_clue, ones, sides, twos, above)
}

// Going through a mask's pairs

spec fn lowest(mask: u64) -> Int { min(mask.trailing_zeros(), pair_count) }

// Whether `left` is the mask's pairs from one of them on.
spec fn is_rest(left: u64, mask: u64) -> Bool {
  opaque

  every bit in 0..64 {
    has_bit(left, bit) == (lowest(left) <= bit < pair_count and has_bit(mask, bit))
  }
}

proof fn lowest_is_first(mask: u64, bit: Int) {
  require 0 <= bit < 64
  claim if bit <= mask.trailing_zeros() {
    has_bit(mask, bit) == (bit == mask.trailing_zeros())
  } by bits

  claim if mask != 0 {
    has_bit(mask & (mask - 1), bit) == (has_bit(mask, bit) and bit != mask.trailing_zeros())
  } by bits
}

proof fn rest_goes_on(left: u64, mask: u64, less: u64) {
  spec pair = left.trailing_zeros()

  require is_rest(left, mask), left != 0, less == left & (left - 1)

  claim pair < lowest(less) and has_bit(mask, pair) and is_rest(less, mask)
  claim every bit in pair + 1..lowest(less) { not has_bit(mask, bit) }

  unfold is_rest(left, mask)
  lowest_is_first(left, pair)
  prove every bit in 0..64 {
    has_bit(less, bit) == (pair < bit < pair_count and has_bit(mask, bit))
  }
}

// Ranking the pairs

spec fn has_singles(mask: u64, is_clue: Layout) -> Bool {
  opaque

  every pair in 0..64 {
    has_bit(mask, pair) == (pair < pair_count and singles_of(is_clue)[pair])
  }
}

spec fn has_doubles(mask: u64, is_clue: Layout) -> Bool {
  opaque

  every pair in 0..64 {
    has_bit(mask, pair) == (pair < pair_count and is_clue[pair] and not singles_of(is_clue)[pair])
  }
}

// Whether these are the digits of the first pairs that have one clue.
spec fn are_singles(count: Int, rank: Int, sides: Int, is_clue: Layout, pairs: Int) -> Bool {
  opaque

  require 0 <= pairs <= pair_count

  count == size_of(singles_of(is_clue)[..pairs])
    and rank == rank_of(singles_of(is_clue)[..pairs], 0, 0)
    and sides == sides_below(is_clue, pairs)
}

spec fn are_doubles(count: Int, rank: Int, is_clue: Layout, pairs: Int) -> Bool {
  opaque

  require 0 <= pairs <= pair_count

  count == size_of(doubles_below(is_clue, pairs))
    and rank == rank_of(doubles_below(is_clue, pairs), 0, 0)
}

proof fn subset_fits(is_member: [Bool]) {
  require is_member.size <= pair_count
  claim 0 <= size_of(is_member) <= is_member.size
    and 0 <= rank_of(is_member, 0, 0) < ways(is_member.size, size_of(is_member)) < 1 << 38

  layout.rank_fits(is_member, 0, 0, 0)
}

proof fn one_more_single(count: Int, rank: Int, sides: Int, is_clue: Layout, pair: Int) {
  require 0 <= pair < pair_count, are_singles(count, rank, sides, is_clue, pair)
  claim 0 <= count <= pair and 0 <= rank < 1 << 38 and 0 <= sides < 1 << pair_count
  claim if singles_of(is_clue)[pair] {
    are_singles(
      count + 1,
      rank + ways(pair, count + 1),
      sides + (Int(is_clue[pair]) << count),
      is_clue,
      pair + 1,
    )
  } else {
    are_singles(count, rank, sides, is_clue, pair + 1)
  }

  all = singles_of(is_clue)
  subset_fits(all[..pair])
  layout.one_more_item(all[..pair], all[pair], 0, 0)
}

proof fn singles_skip(
  count: Int,
  rank: Int,
  sides: Int,
  has_one: u64,
  is_clue: Layout,
  from: Int,
  to: Int,
) {
  require 0 <= from <= to <= pair_count,
    are_singles(count, rank, sides, is_clue, from),
    has_singles(has_one, is_clue)
  require every pair in from..to { not has_bit(has_one, pair) }
  decreases to - from
  claim are_singles(count, rank, sides, is_clue, to)

  if from < to {
    one_more_single(count, rank, sides, is_clue, from)
    singles_skip(count, rank, sides, has_one, is_clue, from + 1, to)
  }
}

proof fn singles_start(has_one: u64, is_clue: Layout) {
  require has_singles(has_one, is_clue)
  claim is_rest(has_one, has_one) and are_singles(0, 0, 0, is_clue, lowest(has_one))

  singles_skip(0, 0, 0, has_one, is_clue, 0, lowest(has_one))
}

proof fn singles_go_on(
  count: Int,
  rank: Int,
  sides: Int,
  left: u64,
  has_one: u64,
  is_clue: Layout,
) {
  spec pair = left.trailing_zeros()

  require left != 0,
    is_rest(left, has_one),
    has_singles(has_one, is_clue),
    are_singles(count, rank, sides, is_clue, lowest(left))

  claim 0 <= count <= pair < lowest(left & (left - 1)) and is_rest(left & (left - 1), has_one)
  claim 0 <= rank < 1 << 38 and 0 <= sides < 1 << pair_count
  claim are_singles(
    count + 1,
    rank + binomials[pair][count + 1],
    sides + (Int(is_clue[pair]) << count),
    is_clue,
    lowest(left & (left - 1)),
  )

  rest_goes_on(left, has_one, left & (left - 1))
  prove singles_of(is_clue)[pair]
  one_more_single(count, rank, sides, is_clue, pair)
  singles_skip(
    count + 1,
    rank + ways(pair, count + 1),
    sides + (Int(is_clue[pair]) << count),
    has_one,
    is_clue,
    pair + 1,
    lowest(left & (left - 1)),
  )
}

proof fn one_more_double(count: Int, rank: Int, is_clue: Layout, pair: Int) {
  require 0 <= pair < pair_count, are_doubles(count, rank, is_clue, pair)
  claim 0 <= count <= pair and 0 <= rank < 1 << 38
  claim if is_clue[pair] and not singles_of(is_clue)[pair] {
    are_doubles(
      count + 1,
      rank + ways(doubles_below(is_clue, pair).size, count + 1),
      is_clue,
      pair + 1,
    )
  } else {
    are_doubles(count, rank, is_clue, pair + 1)
  }

  subset_fits(doubles_below(is_clue, pair))
  layout.one_more_item(doubles_below(is_clue, pair), is_clue[pair], 0, 0)
  unfold are_doubles(count, rank, is_clue, pair + 1)
}

proof fn doubles_skip(count: Int, rank: Int, has_two: u64, is_clue: Layout, from: Int, to: Int) {
  require 0 <= from <= to <= pair_count,
    are_doubles(count, rank, is_clue, from),
    has_doubles(has_two, is_clue)
  require every pair in from..to { not has_bit(has_two, pair) }
  decreases to - from
  claim are_doubles(count, rank, is_clue, to)

  if from < to {
    one_more_double(count, rank, is_clue, from)
    doubles_skip(count, rank, has_two, is_clue, from + 1, to)
  }
}

proof fn doubles_start(has_two: u64, is_clue: Layout) {
  require has_doubles(has_two, is_clue)
  claim is_rest(has_two, has_two) and are_doubles(0, 0, is_clue, lowest(has_two))

  doubles_skip(0, 0, has_two, is_clue, 0, lowest(has_two))
}

proof fn ones_are_counted(mask: u64, count: Int) {
  require 0 <= count <= pair_count
  claim (mask & ((u64(1) << count) - 1)).count_ones() == ones_below(mask, count)

  if count > 0 {
    ones_are_counted(mask, count - 1)
    one_more_one(mask, count - 1)
  }
}

proof fn one_more_one(mask: u64, count: Int) {
  require 0 <= count < pair_count
  claim (mask & ((u64(1) << (count + 1)) - 1)).count_ones()
    == (mask & ((u64(1) << count) - 1)).count_ones() + Int(has_bit(mask, count))
}

proof fn borrow_reaches_lowest(left: u64) {
  require left != 0, left.trailing_zeros() < pair_count
  claim left ^ (left - 1) == (u64(1) << (left.trailing_zeros() + 1)) - 1 by bits
}

proof fn doubles_go_on(
  count: Int,
  rank: Int,
  left: u64,
  has_one: u64,
  has_two: u64,
  is_clue: Layout,
) {
  require left != 0,
    is_rest(left, has_two),
    has_singles(has_one, is_clue),
    has_doubles(has_two, is_clue),
    are_doubles(count, rank, is_clue, lowest(left))

  spec pair = left.trailing_zeros()
  spec item = pair - (has_one & (left ^ (left - 1))).count_ones()
  claim 0 <= count <= pair < lowest(left & (left - 1)) and is_rest(left & (left - 1), has_two)
  claim 0 <= rank < 1 << 38 and 0 <= item <= pair
  claim are_doubles(
    count + 1,
    rank + binomials[item][count + 1],
    is_clue,
    lowest(left & (left - 1)),
  )

  rest_goes_on(left, has_two, left & (left - 1))
  prove is_clue[pair] and not singles_of(is_clue)[pair]
  prove item == doubles_below(is_clue, pair).size by {
    borrow_reaches_lowest(left)
    ones_are_counted(has_one, pair + 1)
    ones_are_members(has_one, pair + 1)
    prove bits_of(has_one, pair_count) == singles_of(is_clue) by {
      unfold has_singles(has_one, is_clue)
    }

    layout.sizes_add_up(singles_of(is_clue), pair)
  }

  one_more_double(count, rank, is_clue, pair)
  doubles_skip(
    count + 1,
    rank + ways(item, count + 1),
    has_two,
    is_clue,
    pair + 1,
    lowest(left & (left - 1)),
  )
}

// Joining the digits

proof fn parts_fit(singles: Ranked, sides: Int, doubles: Ranked, is_clue: Layout) {
  spec rest = pair_count - singles.count

  require are_singles(singles.count, singles.rank, sides, is_clue, pair_count),
    are_doubles(doubles.count, doubles.rank, is_clue, pair_count)

  claim singles.fits(pair_count) and doubles.fits(rest) and 0 <= sides < 1 << singles.count
  claim binomials[pair_count][singles.count] == ways(pair_count, singles.count) < 1 << 38
  claim binomials[rest][doubles.count] == ways(rest, doubles.count) < 1 << 38

  subset_fits(singles_of(is_clue)[..pair_count])
  subset_fits(doubles_below(is_clue, pair_count))
  layout.pascals_rule(rest, doubles.count)
}

proof fn second_digit_fits(singles: Int, doubles: Int) {
  spec rest = pair_count - singles

  require 0 <= singles <= pair_count, 0 <= doubles <= rest

  claim (1 << singles) * ((rest + 1) * (2 * ways(rest, doubles))) < 1 << 62
}

proof fn parts_join(
  singles: Ranked,
  sides: Int,
  doubles: Ranked,
  upper: Digit,
  middle: Digit,
  first: Digit,
  second: Digit,
  is_clue: Layout,
) {
  spec rest = pair_count - singles.count

  require are_singles(singles.count, singles.rank, sides, is_clue, pair_count),
    are_doubles(doubles.count, doubles.rank, is_clue, pair_count)
  require 0 <= singles.count <= pair_count
  require upper.value
      == doubles.rank + (if is_clue[center] { ways(rest, doubles.count) } else { 0 }),
    upper.base == 2 * ways(rest, doubles.count)
  require middle.value == doubles.count + (rest + 1) * upper.value,
    middle.base == (rest + 1) * upper.base
  require second.value == sides + (1 << singles.count) * middle.value,
    second.base == (1 << singles.count) * middle.base
  require first.value == singles.count + (pair_count + 1) * singles.rank,
    first.base == (pair_count + 1) * ways(pair_count, singles.count)

  claim are_joined(first, second, is_clue)

  unfold are_singles(singles.count, singles.rank, sides, is_clue, pair_count)
  unfold are_doubles(doubles.count, doubles.rank, is_clue, pair_count)
  prove every above: Number {
    layout.value_with(is_clue, above.value())
      == (above.value() * second.base + second.value) * first.base + first.value
  } by {
    last = Int(is_clue[center]) + 2 * above.value()

    twos = layout.subset_with(doubles_below(is_clue, pair_count), last)
    prove twos == middle.value + middle.base * above.value()
    prove layout.value_with(is_clue, above.value())
      == layout.subset_with(singles_of(is_clue), second.value + second.base * above.value())
  }
}
