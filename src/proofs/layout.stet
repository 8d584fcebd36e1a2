// Why a layout reads back from its digits.
part of layout

// The largest binomial.
const most_ways = 137_846_528_820

const is_pascals_triangle: Bool = every n in 0..=pair_count, k in 0..=pair_count {
  binomials[n][k] <= most_ways
    and (binomials[n][k] > 0) == (k <= n)
    and if k == 0 {
      binomials[n][k] == 1
    } else {
      n == 0 or binomials[n][k] == binomials[n - 1][k - 1] + binomials[n - 1][k]
    }
}

pub proof fn pascals_rule(items: Int, members: Int) {
  require 0 <= items <= pair_count, 0 <= members <= pair_count
  claim ways(items, members) == binomials[items][members]
  claim ways(items, members) <= most_ways and (ways(items, members) > 0) == (members <= items)
  claim ways(items, 0) == 1
  claim if items < pair_count {
    ways(items + 1, members) == ways(items, members - 1) + ways(items, members)
  }

  prove is_pascals_triangle
}

pub proof fn sizes_add_up(is_member: [Bool], at: Int) {
  require 0 <= at < is_member.size
  claim size_of(is_member[..at + 1]) == size_of(is_member[..at]) + Int(is_member[at])
  claim 0 <= size_of(is_member) - size_of(is_member[..at + 1]) < is_member.size - at
}

pub proof fn one_more_item(is_member: [Bool], is_in: Bool, items: Int, members: Int) {
  claim rank_of(is_member + [is_in], items, members)
    == rank_of(is_member, items, members)
      + if is_in {
        ways(items + is_member.size, members + size_of(is_member) + 1)
      } else {
        0
      }

  if is_member.size > 0 {
    one_more_item(is_member[1..], is_in, items + 1, members + Int(is_member[0]))
  }
}

pub proof fn rank_fits(is_member: [Bool], items: Int, members: Int, rank: Int) {
  require 0 <= members <= items, items + is_member.size <= pair_count, rank < ways(items, members)
  claim rank + rank_of(is_member, items, members)
    < ways(items + is_member.size, members + size_of(is_member))

  if is_member.first() is some(is_in) {
    pascals_rule(items, members + Int(is_in))
    rank_fits(
      is_member[1..],
      items + 1,
      members + Int(is_in),
      rank + if is_in { ways(items, members + 1) } else { 0 },
    )
  }
}

// Two subsets that end up with the same size and rank had them all along.
proof fn rank_decides(
  a: [Bool],
  b: [Bool],
  items: Int,
  a_members: Int,
  b_members: Int,
  a_rank: Int,
  b_rank: Int,
) {
  require a.size == b.size,
    items + a.size <= pair_count,
    0 <= a_members <= items,
    0 <= b_members <= items
  require 0 <= a_rank < ways(items, a_members), 0 <= b_rank < ways(items, b_members)
  require a_members + size_of(a) == b_members + size_of(b)
  require a_rank + rank_of(a, items, a_members) == b_rank + rank_of(b, items, b_members)
  claim a == b and a_members == b_members and a_rank == b_rank

  if a.size > 0 {
    pascals_rule(items, a_members + Int(a[0]))
    pascals_rule(items, b_members + Int(b[0]))
    rank_decides(
      a[1..],
      b[1..],
      items + 1,
      a_members + Int(a[0]),
      b_members + Int(b[0]),
      a_rank + if a[0] { ways(items, a_members + 1) } else { 0 },
      b_rank + if b[0] { ways(items, b_members + 1) } else { 0 },
    )
  }
}

proof fn subset_reads_back(a: [Bool], b: [Bool], a_above: Int, b_above: Int) {
  require a.size == b.size <= pair_count, subset_with(a, a_above) == subset_with(b, b_above)
  claim a == b and a_above == b_above

  rank_fits(a, 0, 0, 0)
  rank_fits(b, 0, 0, 0)
  number.one_way_to_split(
    a.size + 1,
    size_of(a),
    rank_of(a, 0, 0) + ways(a.size, size_of(a)) * a_above,
    size_of(b),
    rank_of(b, 0, 0) + ways(b.size, size_of(b)) * b_above,
  )
  rank_decides(a, b, 0, 0, 0, 0, 0)
}

spec fn is_subset_at(digits: [Digit], at: Int, is_member: [Bool]) -> Bool {
  0 <= at <= digits.size - 2
    and digits[at].value == size_of(is_member)
    and digits[at].base == is_member.size + 1
    and digits[at + 1].value == rank_of(is_member, 0, 0)
    and digits[at + 1].base == ways(is_member.size, size_of(is_member))
}

pub spec fn are_digits_of(digits: [Digit], layout: Layout) -> Bool {
  digits.size == 6
    and is_subset_at(digits, 0, singles_of(layout))
    and digits[2].value == sides_below(layout, pair_count)
    and digits[2].base == 1 << size_of(singles_of(layout))
    and is_subset_at(digits, 3, doubles_below(layout, pair_count))
    and digits[5].value == Int(layout[center])
    and digits[5].base == 2
}

pub proof fn digits_have_value(digits: [Digit], layout: Layout, above: Int) {
  require are_digits_of(digits, layout)
  claim number.value_of(digits, above) == value_with(layout, above)

  unfold number.value_of(digits, above) 7
  unfold value_with(layout, above)
}

// Whether a pair's cells are what these parts of a layout say.
pub spec fn has_pair(
  layout: Layout,
  pair: Int,
  has_one: [Bool],
  sides: Int,
  has_two: [Bool],
) -> Bool {
  require 0 <= pair < pair_count, has_one.size == pair_count

  singles = size_of(has_one[..pair])
  (layout[pair] != layout[last_cell - pair]) == has_one[pair]
    and if has_one[pair] {
      layout[pair] == ((sides >> singles) & 1 == 1)
    } else {
      has_two.get(pair - singles) == layout[pair]
    }
}

pub proof fn is_made_of(layout: Layout, has_one: [Bool], sides: Int, has_two: [Bool], above: Int) {
  require has_one.size == pair_count, has_two.size == pair_count - size_of(has_one)
  require 0 <= sides < 1 << size_of(has_one)
  require every pair in 0..pair_count { has_pair(layout, pair, has_one, sides, has_two) }
  claim value_with(layout, above) == subset_with(
    has_one,
    sides + (1 << size_of(has_one)) * subset_with(has_two, Int(layout[center]) + 2 * above),
  )

  prove every pair in 0..pair_count { singles_of(layout)[pair] == has_one[pair] } by {
    prove has_pair(layout, pair, has_one, sides, has_two)
  }

  prove singles_of(layout) == has_one

  starts_with_parts(layout, sides, has_two, pair_count)
  unfold value_with(layout, above)
}

proof fn starts_with_parts(layout: Layout, sides: Int, has_two: [Bool], count: Int) {
  require 0 <= count <= pair_count, 0 <= sides < 1 << pair_count
  require every pair in 0..count { has_pair(layout, pair, singles_of(layout), sides, has_two) }
  claim doubles_below(layout, count).is_prefix_of(has_two)
  claim sides_below(layout, count) == sides % (1 << size_of(singles_of(layout)[..count]))

  if count > 0 {
    starts_with_parts(layout, sides, has_two, count - 1)
    one_more_bit(sides, size_of(singles_of(layout)[..count - 1]))
  }
}

proof fn one_more_bit(bits: Int, count: Int) {
  require 0 <= bits < 1 << pair_count, 0 <= count < pair_count
  claim bits % (1 << (count + 1))
    == bits % (1 << count) + if (bits >> count) & 1 == 1 { 1 << count } else { 0 }
}

proof fn parts_decide(a: Layout, b: Layout, count: Int) {
  require 0 <= count <= pair_count, singles_of(a) == singles_of(b)
  require sides_below(a, count) == sides_below(b, count),
    doubles_below(a, count) == doubles_below(b, count)
  claim every pair in 0..count { a[pair] == b[pair] }

  if count > 0 { parts_decide(a, b, count - 1) }
}

// No number starts with two layouts.
pub proof fn layout_reads_back(a: Layout, b: Layout, a_above: Int, b_above: Int) {
  require value_with(a, a_above) == value_with(b, b_above)
  claim a == b and a_above == b_above

  (a_doubles, b_doubles) = (doubles_below(a, pair_count), doubles_below(b, pair_count))
  (a_sides, b_sides) = (sides_below(a, pair_count), sides_below(b, pair_count))
  (a_last, b_last) = (Int(a[center]) + 2 * a_above, Int(b[center]) + 2 * b_above)
  (a_upper, b_upper) = (subset_with(a_doubles, a_last), subset_with(b_doubles, b_last))
  subset_reads_back(
    singles_of(a),
    singles_of(b),
    a_sides + (1 << size_of(singles_of(a))) * a_upper,
    b_sides + (1 << size_of(singles_of(b))) * b_upper,
  )
  number.one_way_to_split(1 << size_of(singles_of(a)), a_sides, a_upper, b_sides, b_upper)
  subset_reads_back(a_doubles, b_doubles, a_last, b_last)
  parts_decide(a, b, pair_count)
}

// A digit and what's above it stay under the product of their limits.
pub proof fn stays_below(digit: Int, base: Int, most: Int, above: Int, limit: Int) {
  require 0 <= digit < base <= most, 0 <= above < limit
  claim 0 <= digit + base * above < most * limit
}

proof fn subset_is_short(is_member: [Bool], above: Int, limit: Int) {
  require is_member.size <= pair_count, 0 <= above < limit
  claim 0 <= subset_with(is_member, above) < 41 * most_ways * limit

  (count, rank) = (size_of(is_member), rank_of(is_member, 0, 0))
  pascals_rule(is_member.size, count)
  rank_fits(is_member, 0, 0, 0)
}

pub proof fn layout_is_short(layout: Layout, above: Int, limit: Int) {
  require 0 <= above < limit
  claim 0 <= value_with(layout, above) < limit * (1 << 126)

  (doubles, last) = (doubles_below(layout, pair_count), Int(layout[center]) + 2 * above)
  (sides, base) = (sides_below(layout, pair_count), 1 << size_of(singles_of(layout)))
  subset_is_short(doubles, last, 2 * limit)
  stays_below(sides, base, 1 << 40, subset_with(doubles, last), 82 * most_ways * limit)
  subset_is_short(
    singles_of(layout),
    sides + base * subset_with(doubles, last),
    (1 << 40) * 82 * most_ways * limit,
  )
}
