// The two passes for a long array with indexes. They go by the high byte first, and then by the low
// byte within each bucket. Real data has few high bytes, so the first pass has few runs of writes
// to keep in the cache, and the second mostly has only the indexes to move.

import ./keys { Half, Order }
import ./runs
import ./short
import ./tables { Table, max_size, read_ahead }

// Below this, setting up each bucket costs more than these passes save.
pub const min_size = 1 << 14

// From this size, writing a bucket's values as 256 runs is quicker than moving each of them.
const min_fill_size = 1500

pub fn sort<T: Half, I: Plain>(
  edit values: [T],
  edit indexes: [I],
  edit scratch: [T],
  edit index_scratch: [I],
  order: Order,
) {
  require values.size <= max_size, indexes.size == values.size
  require scratch.size >= values.size, index_scratch.size >= values.size

  edit halfway = scratch[..values.size]
  edit carried = index_scratch[..values.size]
  counts = move_by_high_byte(values, indexes, edit halfway, edit carried, order)
  var start = 0
  for high, count in counts {
    if count == 0 { continue }
    end = start + count
    (bucket, bucket_indexes) = (halfway[start..end], carried[start..end])
    edit out = values[start..end]
    edit out_indexes = indexes[start..end]
    if count <= short.max_size {
      short.move_by_low_byte(bucket, bucket_indexes, edit out, edit out_indexes, order)
    } else if count < min_fill_size or high == keys.nan_key >> 8 {
      move_by_low_byte(bucket, bucket_indexes, edit out, edit out_indexes, order)
    } else {
      lowest = keys.number_with<T>(u16(high << 8), order)
      fill_by_low_byte(bucket, bucket_indexes, edit out, edit out_indexes, lowest)
    }

    start = end
  }
}

// Returns the size of each bucket.
simd fn move_by_high_byte<T: Half, I: Plain>(
  values: [T],
  indexes: [I],
  edit out: [T],
  edit out_indexes: [I],
  order: Order,
) -> Table {
  require values.size <= max_size
  require indexes.size == values.size, out.size == values.size, out_indexes.size == values.size

  counts = tables.count<T, 8>(values, value => keys.digit(value, :high, order))
  tables.distribute(
    values,
    counts,
    value => keys.digit(value, :high, order),
    (from, to, is_first) => {
      if is_first { indexes.prefetch(from + read_ahead) }
      store(edit out, to, values[from])
      store(edit out_indexes, to, indexes[from])
    },
  )

  counts
}

simd fn move_by_low_byte<T: Half, I: Plain>(
  values: [T],
  indexes: [I],
  edit out: [T],
  edit out_indexes: [I],
  order: Order,
) {
  require values.size <= max_size
  require indexes.size == values.size, out.size == values.size, out_indexes.size == values.size

  counts = tables.count<T, 2>(values, value => keys.digit(value, :low, order))
  tables.distribute(
    values,
    counts,
    value => keys.digit(value, :low, order),
    (from, to, _) => {
      out[to] = values[from]
      out_indexes[to] = indexes[from]
    },
  )
}

// The second pass for a bucket with no NaNs, where `lowest` is the number whose key's low byte
// is 0. Numbers that tie have the same bits, so the values can be written from their counts.
simd fn fill_by_low_byte<T: Half, I: Plain>(
  values: [T],
  indexes: [I],
  edit out: [T],
  edit out_indexes: [I],
  lowest: T,
) {
  require values.size <= max_size
  require indexes.size == values.size, out.size == values.size, out_indexes.size == values.size

  counts = tables.count<T, 8>(values, value => keys.steps_from(lowest, value))
  runs.write(edit out, lowest, counts)
  tables.distribute(
    values,
    counts,
    value => keys.steps_from(lowest, value),
    (from, to, is_first) => {
      if is_first { indexes.prefetch(from + read_ahead) }
      store(edit out_indexes, to, indexes[from])
    },
  )
}

// How far past each write to prefetch, in items. A prefetch starts at once, while a write waits for
// all the earlier ones, so it helps even this close. Going further crowds the cache.
const write_ahead = 4

inline fn store<T: Plain>(edit out: [T], to: Int, item: T) {
  out[to] = item
  out.prefetch(to + write_ahead)
}
