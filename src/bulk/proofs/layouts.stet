// Why the masks are those of the layout whose digits ../../layout.stet defines.
part of layouts

spec fn Ranked.fits(self, items: Int) -> Bool {
  0 <= @count <= items and 0 <= @rank < ways(items, @count)
}

spec fn with_subset(
  subsets: [Ranked; lane_count],
  lane: Lane,
  subset: Ranked,
) -> [Ranked; lane_count] {
  var more = subsets
  more[lane] = subset
  more
}

// Whether a number has these digits, and then those of `above`.
spec fn are_digits(
  whole: Int,
  singles: Ranked,
  sides: u64,
  doubles: Ranked,
  center_bit: u64,
  above: Int,
) -> Bool {
  opaque

  rest = pair_count - singles.count
  singles.fits(pair_count)
    and doubles.fits(rest)
    and sides < 1 << singles.count
    and center_bit <= 1
    and whole
      == singles.count + (pair_count + 1) * (
        singles.rank + ways(pair_count, singles.count) * (
          sides + (1 << singles.count) * (
            doubles.count
              + (rest + 1) * (doubles.rank + ways(rest, doubles.count) * (center_bit + 2 * above))
          )
        )
      )
}

proof fn middle_splits(middle: Int, singles: Int, whole: Int, above: Int) {
  spec counts = pair_count - singles + 1

  require 0 <= singles <= pair_count,
    0 <= middle < counts << singles,
    whole == middle + (counts << singles) * above

  claim 0 <= middle >> singles < counts and 0 <= middle & ((1 << singles) - 1) < 1 << singles by {
    cases singles
  }

  claim whole
      == (middle & ((1 << singles) - 1))
        + (1 << singles) * ((middle >> singles) + counts * above) by {
    cases singles
  }
}

proof fn ways_grow(items: Int, more: Int, members: Int) {
  require 0 <= items <= more <= pair_count, 0 <= members <= pair_count
  decreases more
  claim ways(items, members) <= ways(more, members)

  if items < more {
    ways_grow(items, more - 1, members)
    layout.pascals_rule(more - 1, members)
  }
}

// Finding a subset from its rank

// The members that are still to find, their rank, and those that have been found.
spec data Walk { left: Int, rank: Int, found: u64 }

// Where the search is once the items from this one up have been decided.
spec fn walked(subset: Ranked, item: Int) -> Walk {
  opaque

  require 0 <= item <= pair_count
  decreases pair_count - item

  if item == pair_count {
    return Walk { left: subset.count, rank: subset.rank, found: 0 }
  }

  walk = walked(subset, item + 1)
  if walk.rank < ways(item, walk.left) { return walk }
  Walk {
    left: walk.left - 1,
    rank: walk.rank - ways(item, walk.left),
    found: walk.found | (u64(1) << item),
  }
}

spec fn is_walked(left: F64, rank: F64, below: F64, found: u64, subset: Ranked, item: Int) -> Bool {
  opaque

  0 <= item <= pair_count and is_exact(left, rank, below, found, walked(subset, item), item)
}

spec fn is_exact(left: F64, rank: F64, below: F64, found: u64, walk: Walk, item: Int) -> Bool {
  0 <= walk.left <= item <= pair_count
    and 0 <= walk.rank < ways(item, walk.left)
    and found == walk.found
    and is_float_of(left, walk.left)
    and is_float_of(rank, walk.rank)
    and (item == 0 or is_float_of(below, ways(item - 1, walk.left)))
}

spec fn is_float_of(float: F64, whole: Int) -> Bool {
  opaque
  0 <= whole < 1 << 43 and identical(float, F64(whole))
}

proof fn floats_subtract(a: F64, b: F64, whole_a: Int, whole_b: Int) {
  require is_float_of(a, whole_a), is_float_of(b, whole_b)
  claim (a >= b) == (whole_a >= whole_b)
  claim if whole_a >= whole_b { is_float_of(a - b, whole_a - whole_b) }

  unfold is_float_of(a, whole_a)
  unfold is_float_of(b, whole_b)
  if whole_a >= whole_b {
    prove identical(F64(whole_a) - F64(whole_b), F64(whole_a - whole_b))
  }
}

proof fn next_ways_is_exact(
  tried: Inverses,
  below: F64,
  left: F64,
  is_member: Bool,
  item: Int,
  members: Int,
) {
  require 1 <= item < pair_count,
    0 <= members - Int(is_member) <= item,
    is_float_of(below, ways(item, members)),
    is_float_of(left, members)
  claim is_float_of(
    next_ways(below, left, is_member, F64(item), tried.of[item]),
    ways(item - 1, members - Int(is_member)),
  )

  prove gives_ways(item, members, false, tried.of[item])
    and gives_ways(item, members, true, tried.of[item])
  prove gives_ways(item, members, is_member, tried.of[item]) by { cases is_member }

  layout.pascals_rule(item, members)
  layout.pascals_rule(item - 1, members - Int(is_member))
  unfold is_float_of(below, ways(item, members))
  unfold is_float_of(left, members)
}

proof fn walk_starts(subset: Ranked) {
  require subset.count == 0 and subset.rank == 0 or subset.fits(pair_count)
  claim is_walked(
    F64(subset.count),
    F64(subset.rank),
    F64(binomials[pair_count - 1][subset.count]),
    0,
    subset,
    pair_count,
  )

  layout.pascals_rule(pair_count, subset.count)
  layout.pascals_rule(pair_count - 1, subset.count)
  unfold walked(subset, pair_count)
}

proof fn walk_goes_on(left: F64, rank: F64, below: F64, found: u64, subset: Ranked, item: Int) {
  spec is_member = rank >= below
  spec less = left - if is_member { 1.0 } else { 0.0 }
  spec lower = rank - if is_member { below } else { 0.0 }
  spec fewer = next_ways(below, left, is_member, F64(item), inverses.of[item])
  spec more = found | if is_member { u64(1) << item } else { 0 }

  require 0 <= item < pair_count, is_walked(left, rank, below, found, subset, item + 1)

  claim is_walked(less, lower, fewer, more, subset, item)

  walk = walked(subset, item + 1)
  unfold is_walked(left, rank, below, found, subset, item + 1)
  unfold walked(subset, item)
  layout.pascals_rule(item, walk.left)
  prove is_float_of(0.0, 0) and is_float_of(1.0, 1)
  floats_subtract(rank, below, walk.rank, ways(item, walk.left))
  floats_subtract(rank, 0.0, walk.rank, 0)
  floats_subtract(left, 0.0, walk.left, 0)
  floats_subtract(left, 1.0, walk.left, 1)
  if item > 0 {
    next_ways_is_exact(inverses, below, left, is_member, item, walk.left)
  }

  prove is_exact(less, lower, fewer, more, walked(subset, item), item) by { cases is_member }
  unfold is_walked(less, lower, fewer, more, subset, item)
}

spec fn bits_of(mask: u64, count: Int) -> [Bool] {
  opaque

  claim result.size == max(count, 0) and every at in 0..count { result[at] == has_bit(mask, at) }

  range_list(0, count).map(at => has_bit(mask, at))
}

// A rank that's for fewer items is too small to have any of the others.
proof fn walk_skips(subset: Ranked, items: Int, item: Int) {
  require 0 <= items <= item <= pair_count, subset.fits(items)
  decreases pair_count - item
  claim walked(subset, item) == Walk { left: subset.count, rank: subset.rank, found: 0 }

  unfold walked(subset, item)
  if item < pair_count {
    walk_skips(subset, items, item + 1)
    ways_grow(items, item, subset.count)
  }
}

proof fn walk_has_rank(subset: Ranked, items: Int, item: Int) {
  spec walk = walked(subset, item)
  spec decided = bits_of(walk.found, items)[item..]

  require 0 <= item <= items <= pair_count, subset.fits(items)
  decreases items - item

  claim 0 <= walk.left <= item and 0 <= walk.rank < ways(item, walk.left)
  claim every at in 0..64 { item <= at < items or not has_bit(walk.found, at) }
  claim walk.left + size_of(decided) == subset.count
    and walk.rank + rank_of(decided, item, walk.left) == subset.rank

  if item == items {
    walk_skips(subset, items, item)
    zero_has_no_bits()
  } else {
    before = walked(subset, item + 1)
    walk_has_rank(subset, items, item + 1)
    unfold walked(subset, item)
    layout.pascals_rule(item, before.left)
    set_bit_if(before.found, item, true)
    prove decided[1..] == bits_of(before.found, items)[item + 1..]
    prove decided[0] == (before.rank >= ways(item, before.left))
    prove decided == [decided[0]] + decided[1..]
    prove size_of(decided) == Int(decided[0]) + size_of(decided[1..])
    unfold rank_of(decided, item, walk.left)
  }
}

// Merging the masks

spec fn ones_below(mask: u64, count: Int) -> Int {
  claim 0 <= result <= max(count, 0)
  decreases max(count, 0)

  if count <= 0 { 0 } else { ones_below(mask, count - 1) + Int(has_bit(mask, count - 1)) }
}

proof fn ones_are_members(mask: u64, count: Int) {
  require 0 <= count <= pair_count
  claim ones_below(mask, count) == size_of(bits_of(mask, pair_count)[..count])

  if count > 0 {
    ones_are_members(mask, count - 1)
    layout.sizes_add_up(bits_of(mask, pair_count), count - 1)
  }
}

spec fn is_near(has_one: u64, has_two: u64, sides: u64, pair: Int) -> Bool {
  opaque

  if has_bit(has_one, pair) {
    has_bit(sides, ones_below(has_one, pair))
  } else {
    has_bit(has_two, pair - ones_below(has_one, pair))
  }
}

spec fn is_merged(near: u64, has_one: u64, has_two: u64, sides: u64, count: Int) -> Bool {
  opaque

  every pair in 0..64 {
    has_bit(near, pair) == (pair < count and is_near(has_one, has_two, sides, pair))
  }
}

spec fn is_merging(
  near: u64,
  twos_left: u64,
  sides_left: u64,
  has_one: u64,
  has_two: u64,
  sides: u64,
  count: Int,
) -> Bool {
  opaque

  0 <= count <= pair_count
    and is_merged(near, has_one, has_two, sides, count)
    and sides_left == sides >> ones_below(has_one, count)
    and twos_left == has_two >> (count - ones_below(has_one, count))
}

proof fn merging_starts(has_one: u64, has_two: u64, sides: u64) {
  claim is_merging(0, has_two, sides, has_one, has_two, sides, 0)

  zero_has_no_bits()
  unfold is_merged(0, has_one, has_two, sides, 0)
}

proof fn one_more_shift(word: u64, count: Int) {
  require 0 <= count < 63
  claim (word >> count) >> 1 == word >> (count + 1)
      and (word >> count) & 1 == Int(has_bit(word, count)) by {
    cases count
  }

  claim (word & (u64(1) << count) != 0) == has_bit(word, count) by { cases count }
}

proof fn merging_goes_on(
  near: u64,
  twos_left: u64,
  sides_left: u64,
  has_one: u64,
  has_two: u64,
  sides: u64,
  pair: Int,
) {
  spec is_single = has_one & (u64(1) << pair) != 0
  spec more = near | (((if is_single { sides_left } else { twos_left }) & 1) <<% pair)

  require 0 <= pair < pair_count,
    is_merging(near, twos_left, sides_left, has_one, has_two, sides, pair)

  claim is_merging(
    more,
    if is_single { twos_left } else { twos_left >> 1 },
    if is_single { sides_left >> 1 } else { sides_left },
    has_one,
    has_two,
    sides,
    pair + 1,
  )

  unfold is_merging(near, twos_left, sides_left, has_one, has_two, sides, pair)
  one_more_shift(has_one, pair)
  one_more_shift(sides, ones_below(has_one, pair))
  one_more_shift(has_two, pair - ones_below(has_one, pair))
  unfold is_near(has_one, has_two, sides, pair)
  prove more == near | if is_near(has_one, has_two, sides, pair) { u64(1) <<% pair } else { 0 }
  prove is_merged(more, has_one, has_two, sides, pair + 1) by {
    set_bit_if(near, pair, is_near(has_one, has_two, sides, pair))
    unfold is_merged(near, has_one, has_two, sides, pair)
    unfold is_merged(more, has_one, has_two, sides, pair + 1)
  }
}

proof fn center_is_its_own_bit(near: u64, center_bit: u64, pair: Int) {
  require center_bit <= 1, 0 <= pair <= center
  claim has_bit(near | (center_bit <<% center), pair)
    == (has_bit(near, pair) or (pair == center and center_bit == 1))
}

proof fn masks_make_layout(
  is_clue: Layout,
  singles: Ranked,
  sides: u64,
  doubles: Ranked,
  center_bit: u64,
  near: u64,
  whole: Int,
  above: Int,
) {
  spec has_one = walked(singles, 0).found
  spec has_two = walked(doubles, 0).found
  spec firsts = near | (center_bit <<% center)

  require are_digits(whole, singles, sides, doubles, center_bit, above),
    is_merged(near, has_one, has_two, sides, pair_count)
  require every pair in 0..pair_count { is_clue[pair] == has_bit(firsts, pair) }
  require every pair in 0..center + 1 {
    is_clue[cell_count - 1 - pair] == (has_bit(firsts, pair) != has_bit(has_one, pair))
  }

  claim whole == layout.value_with(is_clue, above)

  rest = pair_count - singles.count
  (ones, twos) = (bits_of(has_one, pair_count), bits_of(has_two, rest))
  unfold are_digits(whole, singles, sides, doubles, center_bit, above)
  unfold is_merged(near, has_one, has_two, sides, pair_count)
  layout.pascals_rule(0, 0)
  walk_has_rank(singles, pair_count, 0)
  walk_has_rank(doubles, rest, 0)
  prove size_of(ones) == singles.count and rank_of(ones, 0, 0) == singles.rank
  prove size_of(twos) == doubles.count and rank_of(twos, 0, 0) == doubles.rank
  prove Int(is_clue[center]) == center_bit by {
    center_is_its_own_bit(near, center_bit, center)
    prove is_clue[cell_count - 1 - center] == (has_bit(firsts, center) != has_bit(has_one, center))
  }

  prove every pair in 0..pair_count { layout.has_pair(is_clue, pair, ones, sides, twos) } by {
    center_is_its_own_bit(near, center_bit, pair)
    ones_are_members(has_one, pair)
    layout.sizes_add_up(ones, pair)
    prove is_clue[cell_count - 1 - pair] == (is_clue[pair] != ones[pair])
    prove is_clue[pair] == is_near(has_one, has_two, sides, pair)
    unfold is_near(has_one, has_two, sides, pair)
  }

  layout.is_made_of(is_clue, ones, sides, twos, above)
}
