// Why the NaNs that were gathered, and the numbers that are written from counts, end up where a
// stable sort would put them.

part of long_sort

// Each key was either added to a bucket, or dropped and counted as a zero.
spec fn are_accounted_for(all_keys: [Int], added: [Int], zero_key: Int, zero_count: Int) -> Bool {
  opaque

  added.size + zero_count == all_keys.size and every key in 0..1 << 16 {
    all_keys.count_of(key) == added.count_of(key) + if key == zero_key { zero_count } else { 0 }
  }
}

// Of the first `at` values, the NaNs are at the front, in order. Those after `at` are untouched.
spec fn are_nans_gathered<T: Exact>(
  input: [T],
  values: [T],
  all_keys: [Int],
  at: Int,
  count: Int,
) -> Bool {
  opaque

  input.size == all_keys.size and has_gathered(input, values, 0, all_keys, at, 0, count)
}

// The NaNs among the first `done` values of the block at `at` have been put from `start` to `end`.
spec fn has_gathered<T: Exact>(
  before: [T],
  values: [T],
  at: Int,
  block_keys: [Int],
  done: Int,
  start: Int,
  end: Int,
) -> Bool {
  0 <= start <= at
    and 0 <= done <= block_keys.size
    and at + done <= values.size
    and before.size == values.size
    and end == start + block_keys[..done].count_of(nan_key)
    and (every i in 0..values.size { start <= i < at + done or identical(values[i], before[i]) })
    and every k in 0..done {
      to = start + block_keys[..k].count_of(nan_key)
      if block_keys[k] == nan_key { to < end and identical(values[to], before[at + k]) }
    }
}

proof fn block_is_unread<T: Half>(
  input: [T],
  values: [T],
  at: Int,
  end: Int,
  count: Int,
  order: Order,
) {
  require are_nans_gathered(input, values, keys_of(input, order), at, count),
    0 <= at <= end <= input.size
  claim count <= at
    and values.size == input.size
    and keys_of(values[at..end], order) == keys_of(input, order)[at..end]
}

proof fn block_is_gathered<T: Exact>(
  input: [T],
  before: [T],
  values: [T],
  all_keys: [Int],
  at: Int,
  block_keys: [Int],
  start: Int,
  end: Int,
) {
  require are_nans_gathered(input, before, all_keys, at, start)
  require 0 <= at,
    at + block_keys.size <= all_keys.size,
    block_keys == all_keys[at..at + block_keys.size]
  require has_gathered(before, values, at, block_keys, block_keys.size, start, end)
    or (identical(values, before) and end == start and block_keys.all(key => key != nan_key))
  claim are_nans_gathered(input, values, all_keys, at + block_keys.size, end)

  prove every i in at..at + block_keys.size + 1 {
    all_keys[..i].count_of(nan_key) == start + block_keys[..i - at].count_of(nan_key)
  }
}

proof fn block_is_accounted_for(
  all_keys: [Int],
  at: Int,
  end: Int,
  added: [Int],
  kept: [Int],
  zero_key: Int,
  zero_count: Int,
) {
  require 0 <= at <= end <= all_keys.size,
    are_accounted_for(all_keys[..at], added, zero_key, zero_count)
  require kept == all_keys[at..end] or kept == all_keys[at..end].filter(key => key != zero_key)
  claim are_accounted_for(
    all_keys[..end],
    added + kept,
    zero_key,
    zero_count + (end - at) - kept.size,
  )
  claim added.size + zero_count == at and kept.size <= end - at

  key_blocks.only_copies_are_dropped(all_keys[at..end], all_keys[at..end], zero_key)
}

proof fn nans_come_last<T: Exact>(input: [T], values: [T], all_keys: [Int], count: Int) {
  require are_nans_gathered(input, values, all_keys, input.size, count),
    all_keys.all(key => key <= nan_key)
  claim 0 <= count and count_below(all_keys, nan_key) == input.size - count
}

// Where a bucket's numbers begin. The last bucket ends before the NaNs.
spec fn first_key(high: Int) -> Int { min(256 * high, nan_key) }

// Each number whose key is below the limit is at its place.
spec fn are_written_below<T: Half>(out: [T], all_keys: [Int], limit: Int, order: Order) -> Bool {
  limit <= nan_key and every i in 0..all_keys.size {
    at = places(all_keys)[i]
    if 0 <= all_keys[i] < limit {
      0 <= at < out.size and identical(out[at], keys.number_with<T>(u16(all_keys[i]), order))
    }
  }
}

spec fn are_bucket_counts(counts: Table, all_keys: [Int], high: Int) -> Bool {
  every low in 0..256 {
    counts[low] == if 256 * high + low == nan_key { 0 } else { all_keys.count_of(256 * high + low) }
  }
}

proof fn empty_bucket_is_written<T: Half>(out: [T], all_keys: [Int], high: Int, order: Order) {
  require 0 <= high < 256, are_written_below(out, all_keys, first_key(high), order)
  require every low in 0..256 { all_keys.count_of(256 * high + low) == 0 }
  claim count_below(all_keys, first_key(high + 1)) == count_below(all_keys, first_key(high))
  claim are_written_below(out, all_keys, first_key(high + 1), order)

  prove every i in 0..all_keys.size {
    all_keys[i] < 256 * high or all_keys[i] >= 256 * high + 256
  } by {
    prove all_keys.count_of(256 * high + (all_keys[i] - 256 * high)) > 0
  }
}

proof fn bucket_fits(counts: Table, all_keys: [Int], high: Int) {
  require 0 <= high < 256, are_bucket_counts(counts, all_keys, high)

  spec end = count_below(all_keys, first_key(high + 1))
  claim count_below(all_keys, first_key(high)) + sum_below(counts, 256) == end
  claim end <= count_below(all_keys, nan_key)

  tables.sums_count_keys(counts, all_keys, 256 * high, first_key(high + 1) - 256 * high)
}

proof fn bucket_is_written<T: Half>(
  before: [T],
  out: [T],
  all_keys: [Int],
  counts: Table,
  high: Int,
  order: Order,
) {
  spec (start, end) =
    (count_below(all_keys, first_key(high)), count_below(all_keys, first_key(high + 1)))

  require 0 <= high < 256, are_bucket_counts(counts, all_keys, high)
  require are_written_below(before, all_keys, first_key(high), order)
  require start <= end <= out.size,
    before.size == out.size,
    every i in 0..start { identical(out[i], before[i]) }

  spec lowest = keys.number_with<T>(u16(high << 8), order)

  require runs.are_written(out[start..end], lowest, counts, 256)

  claim are_written_below(out, all_keys, first_key(high + 1), order)

  stable.places_split_at(all_keys, first_key(high))
  runs.are_in_place(
    out[start..end],
    lowest,
    counts,
    all_keys,
    256 * high,
    first_key(high + 1) - 256 * high,
  )
  prove every i in 0..all_keys.size {
    at = places(all_keys)[i]
    if 256 * high <= all_keys[i] < first_key(high + 1) {
      0 <= at < out.size and identical(out[at], keys.number_with<T>(u16(all_keys[i]), order))
    }
  } by {
    keys.steps_follow_keys<T>(u8(high), u8.wrap(all_keys[i]), order)
  }
}

proof fn all_are_in_place<T: Half>(
  input: [T],
  gathered: [T],
  values: [T],
  nan_count: Int,
  order: Order,
) {
  spec all_keys = keys_of(input, order)
  spec number_count = count_below(all_keys, nan_key)

  require are_nans_gathered(input, gathered, all_keys, input.size, nan_count)
  require values.size == input.size,
    gathered.size == input.size,
    number_count + nan_count == input.size
  require identical(values[number_count..], gathered[..nan_count])
  require are_written_below(values[..number_count], all_keys, nan_key, order)

  claim is_moved(input, values, places(all_keys))

  prove every i in 0..input.size {
    0 <= places(all_keys)[i] < input.size and identical(values[places(all_keys)[i]], input[i])
  } by {
    if all_keys[i] != nan_key { keys.numbers_are_rebuilt(input[i], order) }
  }
}
