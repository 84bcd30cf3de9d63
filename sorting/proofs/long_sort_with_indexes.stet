// Why sorting by the high byte, and then each bucket by the low byte, sorts by the whole key.

part of long_sort_with_indexes

// The keys are grouped by high byte, with each group where a sort of `highs` would put it.
spec fn are_in_buckets(all_keys: [Int], highs: [Int]) -> Bool {
  opaque

  all_keys.size == highs.size and highs.all(high => 0 <= high < 256) and every high in 0..257 {
    every p in 0..all_keys.size { (all_keys[p] < 256 * high) == (p < count_below(highs, high)) }
  }
}

spec fn all_have_high_byte<T: Half>(values: [T], high: Int, order: Order) -> Bool {
  every i in 0..values.size { keys.digit(values[i], :high, order) == high }
}

spec fn steps_of<T: Half>(values: [T], lowest: T) -> [Int] {
  values.map(value => Int(keys.steps_from(lowest, value)))
}

spec fn are_rebuilt_from_steps<T: Half>(values: [T], lowest: T) -> Bool {
  every i in 0..values.size {
    identical(keys.after_steps(lowest, keys.steps_from(lowest, values[i])), values[i])
  }
}

// The first pass groups the values, and sorting what it leaves is the same as sorting its input.
proof fn after_first_pass<T: Half>(values: [T], halfway: [T], order: Order) {
  spec highs = digits_of(values, :high, order)
  spec (all_keys, moved) = (keys_of(values, order), keys_of(halfway, order))

  require is_moved(values, halfway, places(highs))

  claim are_in_buckets(moved, highs)
  claim every i in 0..values.size { places(moved)[places(highs)[i]] == places(all_keys)[i] }

  first_pass_groups(all_keys, highs, moved)
  stable.first_sort_is_undone(all_keys, highs, moved)  // Keys that tie have the same high byte.
}

proof fn first_pass_groups(all_keys: [Int], highs: [Int], moved: [Int]) {
  require is_moved(all_keys, moved, places(highs))
  require every i in 0..highs.size { highs[i] == all_keys[i] / 256 and 0 <= all_keys[i] < 65_536 }
  claim are_in_buckets(moved, highs)

  places_are_stable_order(highs)
  stable.every_position_is_filled(highs, places(highs))
  prove every high in 0..257 {
    every p in 0..moved.size { (moved[p] < 256 * high) == (p < count_below(highs, high)) }
  } by {
    stable.places_split_at(highs, high)
  }
}

// A bucket's values go to its own part of the output, in order of their low bytes.
spec fn is_apart(all_keys: [Int], lows: [Int], start: Int, end: Int) -> Bool {
  0 <= start <= end <= all_keys.size
    and lows.size == end - start
    and (every p in 0..start { places(all_keys)[p] < start })
    and every p in start..end { places(all_keys)[p] == start + places(lows)[p - start] }
}

proof fn bucket_is_apart<T: Half>(
  values: [T],
  highs: [Int],
  high: Int,
  start: Int,
  end: Int,
  order: Order,
) {
  spec all_keys = keys_of(values, order)

  require are_in_buckets(all_keys, highs), 0 <= high < 256
  require start == count_below(highs, high),
    end == count_below(highs, high + 1),
    0 <= start <= end <= values.size

  claim all_have_high_byte(values[start..end], high, order)
  claim is_apart(all_keys, digits_of(values[start..end], :low, order), start, end)

  lows = digits_of(values[start..end], :low, order)
  keys_are_apart(all_keys, lows, 256 * high, start, end)
}

proof fn keys_are_apart(all_keys: [Int], lows: [Int], base: Int, start: Int, end: Int) {
  require 0 <= start <= end <= all_keys.size, lows.size == end - start
  require every p in 0..all_keys.size {
    (all_keys[p] < base) == (p < start) and (all_keys[p] < base + 256) == (p < end)
  }

  require every p in start..end { all_keys[p] == base + lows[p - start] }
  claim is_apart(all_keys, lows, start, end)

  stable.places_split_at(all_keys, base)
  prove every p in start..end { places(all_keys)[p] == start + places(lows)[p - start] } by {
    counts_in_bucket(all_keys, lows, base, start, end, lows[p - start], all_keys.size)
    counts_in_bucket(all_keys, lows, base, start, end, lows[p - start], p)
  }
}

proof fn counts_in_bucket(
  all_keys: [Int],
  lows: [Int],
  base: Int,
  start: Int,
  end: Int,
  low: Int,
  n: Int,
) {
  require 0 <= start <= end <= all_keys.size,
    lows.size == end - start,
    0 <= low < 256,
    0 <= n <= all_keys.size
  require every p in 0..all_keys.size {
    (all_keys[p] < base) == (p < start) and (all_keys[p] < base + 256) == (p < end)
  }

  require every p in start..end { all_keys[p] == base + lows[p - start] }
  decreases n

  spec seen = lows[..max(min(n, end) - start, 0)]
  claim count_below(all_keys[..n], base + low) == min(n, start) + count_below(seen, low)
  claim all_keys[..n].count_of(base + low) == seen.count_of(low)

  if n > 0 {
    counts_in_bucket(all_keys, lows, base, start, end, low, n - 1)
  }
}

proof fn steps_are_lows<T: Half>(values: [T], high: u8, order: Order) {
  spec lowest = keys.number_with<T>(u16(high) << 8, order)

  require all_have_high_byte(values, high, order), high != keys.nan_key >> 8

  claim steps_of(values, lowest) == digits_of(values, :low, order)
  claim are_rebuilt_from_steps(values, lowest)

  prove every i in 0..values.size {
    keys.steps_from(lowest, values[i]) == keys.digit(values[i], :low, order)
      and identical(keys.after_steps(lowest, keys.digit(values[i], :low, order)), values[i])
  } by {
    keys.steps_are_low_bytes(values[i], order)
  }
}

proof fn runs_are_the_values<T: Half>(values: [T], out: [T], lowest: T, counts: Table) {
  spec digits = steps_of(values, lowest)

  require are_rebuilt_from_steps(values, lowest), tables.are_counts_of(counts, digits)
  require out.size == values.size, runs.are_written(out, lowest, counts, 256)

  claim is_moved(values, out, places(digits))

  runs.are_in_place(out, lowest, counts, digits, 0, 256)
}
