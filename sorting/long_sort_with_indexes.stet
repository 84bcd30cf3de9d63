// The two passes for a long array with indexes. They go by the high byte first, and then by the low
// byte within each bucket. Real data has few high bytes, so the first pass has few runs of writes
// to keep in the cache, and the second mostly has only the indexes to move.

part proofs/long_sort_with_indexes

import ../order/keys { Half, Order, digits_of, keys_of }
import ../order/stable { count_below, is_moved, is_moved_up_to, places, places_are_stable_order }
import ../passes/cache { read_ahead }
import ../passes/tables { Table, max_size }
import ./runs
import ./short

// Below this, setting up each bucket costs more than these passes save.
pub const min_size = 1 << 14

// From this size, writing a bucket's values as 256 runs is quicker than moving each of them.
const min_fill_size = 1500

pub fn sort<T: Half, I: Plain>(
  edit values: [T],
  edit indexes: [I],
  edit scratch: [T],
  edit index_scratch: [I],
  order: Order,
) {
  require values.size <= max_size, indexes.size == values.size
  require scratch.size >= values.size, index_scratch.size >= values.size
  claim is_moved(old values, values, places(keys_of(old values, order)))
  claim is_moved(old indexes, indexes, places(keys_of(old values, order)))
  claim never panics

  edit halfway = scratch[..values.size]
  edit carried = index_scratch[..values.size]
  spec highs = digits_of(values, :high, order)
  counts = move_by_high_byte(values, indexes, edit halfway, edit carried, order)
  proof after_first_pass(values, halfway, order)
  sort_buckets(halfway, carried, edit values, edit indexes, counts, order, proof_only(highs))
}

// The second pass. `highs` has the high bytes in the order that the first pass met them.
inline fn sort_buckets<T: Half, I: Plain>(
  values: [T],
  indexes: [I],
  edit out: [T],
  edit out_indexes: [I],
  counts: Table,
  order: Order,
  highs: ProofOnly<List<Int>>,
) {
  spec all_keys = keys_of(values, order)

  require values.size <= max_size
  require indexes.size == values.size, out.size == values.size, out_indexes.size == values.size
  proved require tables.are_counts_of(counts, highs) and are_in_buckets(all_keys, highs)
  claim is_moved(values, out, places(all_keys)) and is_moved(indexes, out_indexes, places(all_keys))
  claim never panics

  var start = 0
  for high, count in counts {
    // This bucket follows those of all the lower high bytes.
    invariant start == count_below(highs, high)

    // The buckets so far are sorted, and so are their indexes.
    invariant is_moved_up_to(values, out, places(all_keys), start)
      and is_moved_up_to(indexes, out_indexes, places(all_keys), start)

    proof stable.next_bucket(highs, high)  // The next one starts `count` further on.
    if count == 0 { continue }
    end = start + count
    proof bucket_is_apart(values, highs, high, start, end, order)
    sort_bucket(
      values[start..end],
      indexes[start..end],
      edit out[start..end],
      edit out_indexes[start..end],
      u8(high),
      order,
    )
    start = end
  }
}

inline fn sort_bucket<T: Half, I: Plain>(
  values: [T],
  indexes: [I],
  edit out: [T],
  edit out_indexes: [I],
  high: u8,
  order: Order,
) {
  spec lows = digits_of(values, :low, order)

  require values.size <= max_size
  require indexes.size == values.size, out.size == values.size, out_indexes.size == values.size
  proved require all_have_high_byte(values, high, order)
  claim is_moved(values, out, places(lows)) and is_moved(indexes, out_indexes, places(lows))
  claim never panics

  if values.size <= short.max_size {
    short.move_by_low_byte(values, indexes, edit out, edit out_indexes, order)
  } else if values.size < min_fill_size or high == keys.nan_key >> 8 {
    move_by_low_byte(values, indexes, edit out, edit out_indexes, order)
  } else {
    lowest = keys.number_with<T>(u16(high) << 8, order)
    proof steps_are_lows(values, high, order)
    fill_by_low_byte(values, indexes, edit out, edit out_indexes, lowest)
  }
}

// Returns the size of each bucket.
simd fn move_by_high_byte<T: Half, I: Plain>(
  values: [T],
  indexes: [I],
  edit out: [T],
  edit out_indexes: [I],
  order: Order,
) -> Table {
  spec digits = digits_of(values, :high, order)

  require values.size <= max_size
  require indexes.size == values.size, out.size == values.size, out_indexes.size == values.size
  claim is_moved(values, out, places(digits)) and is_moved(indexes, out_indexes, places(digits))
  claim tables.are_counts_of(result, digits)
  claim never panics

  counts = tables.count<T, 8>(values, value => keys.digit(value, :high, order))
  proof places_are_stable_order(digits)
  spec var done = 0
  tables.distribute(
    values,
    counts,
    value => keys.digit(value, :high, order),
    (from, to, is_first) => {
      invariant is_moved_up_to(values, out, places(digits), done)
      invariant is_moved_up_to(indexes, out_indexes, places(digits), done)

      prove from == done and to == places(digits)[from]
      if is_first { indexes.prefetch(from + read_ahead) }
      store(edit out, to, values[from])
      store(edit out_indexes, to, indexes[from])
      spec done += 1
    },
  )

  prove done == values.size
  counts
}

simd fn move_by_low_byte<T: Half, I: Plain>(
  values: [T],
  indexes: [I],
  edit out: [T],
  edit out_indexes: [I],
  order: Order,
) {
  spec digits = digits_of(values, :low, order)

  require values.size <= max_size
  require indexes.size == values.size, out.size == values.size, out_indexes.size == values.size
  claim is_moved(values, out, places(digits)) and is_moved(indexes, out_indexes, places(digits))
  claim never panics

  counts = tables.count<T, 2>(values, value => keys.digit(value, :low, order))
  proof places_are_stable_order(digits)
  spec var done = 0
  tables.distribute(
    values,
    counts,
    value => keys.digit(value, :low, order),
    (from, to, _) => {
      invariant is_moved_up_to(values, out, places(digits), done)
      invariant is_moved_up_to(indexes, out_indexes, places(digits), done)

      prove from == done and to == places(digits)[from]
      out[to] = values[from]
      out_indexes[to] = indexes[from]
      spec done += 1
    },
  )

  prove done == values.size
}

// The second pass for a bucket with no NaNs, where `lowest` is the number whose key's low byte
// is 0. Numbers that tie have the same bits, so the values can be written from their counts.
simd fn fill_by_low_byte<T: Half, I: Plain>(
  values: [T],
  indexes: [I],
  edit out: [T],
  edit out_indexes: [I],
  lowest: T,
) {
  spec digits = steps_of(values, lowest)

  require values.size <= max_size
  require indexes.size == values.size, out.size == values.size, out_indexes.size == values.size
  proved require are_rebuilt_from_steps(values, lowest)
  claim is_moved(values, out, places(digits)) and is_moved(indexes, out_indexes, places(digits))
  claim never panics

  counts = tables.count<T, 8>(values, value => keys.steps_from(lowest, value))
  proof tables.counts_add_up(counts, digits)
  runs.write(edit out, lowest, counts)
  proof runs_are_the_values(values, out, lowest, counts)
  proof places_are_stable_order(digits)
  spec var done = 0
  tables.distribute(
    values,
    counts,
    value => keys.steps_from(lowest, value),
    (from, to, is_first) => {
      invariant is_moved_up_to(indexes, out_indexes, places(digits), done)

      prove from == done and to == places(digits)[from]
      if is_first { indexes.prefetch(from + read_ahead) }
      store(edit out_indexes, to, indexes[from])
      spec done += 1
    },
  )

  prove done == values.size
}

// How far past each write to prefetch, in items. A prefetch starts at once, while a write waits for
// all the earlier ones, so it helps even this close. Going further crowds the cache.
const write_ahead = 4

inline fn store<T: Plain>(edit out: [T], to: Int, item: T) {
  out[to] = item
  out.prefetch(to + write_ahead)
}
