// Why reversing each run of ties, and then all of the numbers, is a stable sort in the other order.

part of turning

// The first `count` values are numbers, and the rest are NaNs.
spec fn are_numbers_up_to<T: Half>(values: [T], count: Int, order: Order) -> Bool {
  0 <= count <= values.size
    and every i in 0..values.size { (key(values[i], order) != nan_key) == (i < count) }
}

spec fn ends_run(all_keys: [Int], at: Int) -> Bool {
  0 <= at < all_keys.size and (at == all_keys.size - 1 or all_keys[at] != all_keys[at + 1])
}

// The run before `start` is over, and no other ends before `end`.
spec fn is_in_run(all_keys: [Int], start: Int, end: Int) -> Bool {
  start <= end
    and (start == 0 or ends_run(all_keys, start - 1))
    and every i in start..end { not ends_run(all_keys, i) }
}

// Where each of some rising keys goes when its run is reversed.
spec fn mirrors(all_keys: [Int]) -> [Int] {
  opaque

  claim result.size == all_keys.size

  range_list(0, all_keys.size).map(i => {
    this = all_keys.get(i) else 0
    count_below(all_keys, this) + count_below(all_keys, this + 1) - 1 - i
  })
}

// The runs before `end` have been reversed, and the rest are as they were.
spec fn are_reversed<I: Exact>(before: [I], after: [I], all_keys: [Int], end: Int) -> Bool {
  0 <= end <= all_keys.size
    and before.size == all_keys.size
    and after.size == all_keys.size
    and (every i in end..all_keys.size { identical(after[i], before[i]) })
    and every i in 0..end {
      0 <= mirrors(all_keys)[i] < end and identical(after[mirrors(all_keys)[i]], before[i])
    }
}

pub proof fn rising_is_ordered(all_keys: [Int]) {
  require are_rising(all_keys)
  claim every j in 0..all_keys.size {
    every i in 0..j { all_keys[i] <= all_keys[j] }
  }
}

pub proof fn rising_keys_stay(all_keys: [Int]) {
  require are_rising(all_keys)
  claim places(all_keys) == range_list(0, all_keys.size)

  stable.stable_order_is_unique(all_keys, range_list(0, all_keys.size))
}

proof fn lower_keys_are_first(all_keys: [Int], limit: Int) {
  require are_rising(all_keys)
  claim every i in 0..all_keys.size { (all_keys[i] < limit) == (i < count_below(all_keys, limit)) }

  rising_keys_stay(all_keys)
  stable.places_split_at(all_keys, limit)
}

proof fn run_is_mirrored(all_keys: [Int], start: Int, end: Int) {
  require are_rising(all_keys), 0 <= start < end
  require is_in_run(all_keys, start, end - 1), ends_run(all_keys, end - 1)
  claim every i in start..end { mirrors(all_keys)[i] == start + end - 1 - i }

  lower_keys_are_first(all_keys, all_keys[start])
  lower_keys_are_first(all_keys, all_keys[start] + 1)
}

proof fn mirror_is_a_tie(all_keys: [Int], i: Int) {
  spec mirror = mirrors(all_keys)[i]

  require are_rising(all_keys), 0 <= i < all_keys.size

  claim 0 <= mirror < all_keys.size and all_keys[mirror] == all_keys[i]

  lower_keys_are_first(all_keys, all_keys[i])
  lower_keys_are_first(all_keys, all_keys[i] + 1)
}

proof fn mirrors_swap_only_ties(all_keys: [Int], i: Int, j: Int) {
  require are_rising(all_keys), 0 <= i < all_keys.size, 0 <= j < all_keys.size
  claim if all_keys[i] == all_keys[j] { mirrors(all_keys)[i] + i == mirrors(all_keys)[j] + j }
  claim if all_keys[i] < all_keys[j] { mirrors(all_keys)[i] < mirrors(all_keys)[j] }

  mirror_is_a_tie(all_keys, i)
  mirror_is_a_tie(all_keys, j)
}

// The two reversals give a stable order by the other keys, and there's only one.
proof fn places_are_mirrored<T: Half>(values: [T], count: Int, order: Order) {
  spec other_keys = keys_of(values, other_order(order))
  spec number_keys = keys_of(values[..count], order)

  require are_numbers_up_to(values, count, order), are_rising(keys_of(values, order))

  claim every i in 0..values.size {
    places(other_keys)[i] == if i < count { count - 1 - mirrors(number_keys)[i] } else { i }
  }

  prove every i in 0..values.size {
    if i < count {
      other_keys[i] == 0xffff - number_keys[i] and other_keys[i] < nan_key
    } else {
      other_keys[i] == nan_key
    }
  } by {
    keys.other_order_flips_keys(values[i], order)
  }

  mirrors_give_places(number_keys, other_keys)
}

proof fn mirrors_give_places(number_keys: [Int], other_keys: [Int]) {
  spec count = number_keys.size

  require are_rising(number_keys), count <= other_keys.size
  require every i in 0..count {
    other_keys[i] == 0xffff - number_keys[i] and other_keys[i] < nan_key
  }

  require every i in count..other_keys.size { other_keys[i] == nan_key }

  claim every i in 0..other_keys.size {
    places(other_keys)[i] == if i < count { count - 1 - mirrors(number_keys)[i] } else { i }
  }

  turned = range_list(0, other_keys.size)
    .map(i => if 0 <= i < count { count - 1 - mirrors(number_keys)[i] } else { i })
  prove every i in 0..count { 0 <= turned[i] < count } by { mirror_is_a_tie(number_keys, i) }
  prove every i in 0..count {
    every j in 0..count {
      if stable.goes_before(other_keys, i, j) { turned[i] < turned[j] }
    }
  } by {
    mirrors_swap_only_ties(number_keys, j, i)
  }

  stable.stable_order_is_unique(other_keys, turned)
}

// Numbers that tie have the same bits, so the values need only the second reversal.
proof fn numbers_are_turned<T: Half>(before: [T], after: [T], count: Int, order: Order) {
  spec number_keys = keys_of(before[..count], order)

  require are_numbers_up_to(before, count, order), are_rising(keys_of(before, order))
  require identical(after, before[..count].reversed() + before[count..])

  claim is_moved(before, after, places(keys_of(before, other_order(order))))

  places_are_mirrored(before, count, order)
  prove every i in 0..count {
    0 <= mirrors(number_keys)[i] < count and identical(before[mirrors(number_keys)[i]], before[i])
  } by {
    mirror_is_a_tie(number_keys, i)
    keys.numbers_are_rebuilt(before[i], order)
  }
}

// Turning twice keeps ties in their order, so it's a stable sort of what was already sorted.
pub proof fn turning_back_undoes<T: Half>(values: [T], turned: [T], order: Order) {
  spec (all_keys, other_keys) = (keys_of(values, order), keys_of(values, other_order(order)))
  spec (there, back) = (places(other_keys), places(keys_of(turned, order)))

  require are_rising(all_keys), is_moved(values, turned, there)

  claim are_rising(keys_of(turned, other_order(order)))
  claim every i in 0..values.size { back[there[i]] == i }

  stable.moving_sorts(other_keys, keys_of(turned, other_order(order)))
  prove every i in 0..values.size {
    other_keys[i] == if all_keys[i] == nan_key { nan_key } else { 0xffff - all_keys[i] }
  }

  stable.first_sort_is_undone(all_keys, other_keys, keys_of(turned, order))
  rising_keys_stay(all_keys)
}
