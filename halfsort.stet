// Sorts half floats (F16) and bfloat16 values (BF16), in buffers that the caller provides.
//
// Numbers are ordered by value, with -0 just below +0. NaNs come last in both orders, and values
// that tie keep their input order.

pub module

import ./buckets
import ./counting
import ./keys

// The types that can be sorted, which are F16 and BF16.
pub trait Half = keys.Half

// Either :ascending or :descending.
pub type Order = keys.Order

// Returns the key that the value is sorted by, for merging or searching sorted arrays. The value
// with the lower key comes first. Every NaN has the key 0xffff, and no number does.
pub inline fn key<T: Half>(value: T, order: Order = :ascending) -> u16 { keys.key(value, order) }

// Sorts the values. This overwrites the first `values.size` items of `scratch`.
pub fn sort<T: Half>(edit values: [T], edit scratch: [T], order: Order = :ascending) {
  require scratch.size >= values.size
  claim never allocates
  claim never frees

  counts = counting.count(values, order)
  edit halfway = scratch[..values.size]
  buckets.distribute(
    values,
    counts.low,
    value => keys.low_byte(value, order),
    (from, to) => { halfway[to] = values[from] },
  )

  buckets.distribute(
    halfway,
    counts.high,
    value => keys.high_byte(value, order),
    (from, to) => { values[to] = halfway[from] },
  )
}

// Sorts the values, and moves each of `indexes` along with the value at the same position. They
// can be of any plain type, such as u32 or Int, and needn't start in any order. This overwrites the
// first `values.size` items of both scratch buffers.
pub fn sort_with_indexes<T: Half, I: Plain>(
  edit values: [T],
  edit indexes: [I],
  edit scratch: [T],
  edit index_scratch: [I],
  order: Order = :ascending,
) {
  require indexes.size == values.size
  require scratch.size >= values.size, index_scratch.size >= values.size
  claim never allocates
  claim never frees

  counts = counting.count(values, order)
  edit halfway = scratch[..values.size]
  buckets.distribute(
    values,
    counts.low,
    value => keys.low_byte(value, order),
    (from, to) => {
      halfway[to] = values[from]
      index_scratch[to] = indexes[from]
    },
  )

  buckets.distribute(
    halfway,
    counts.high,
    value => keys.high_byte(value, order),
    (from, to) => {
      values[to] = halfway[from]
      indexes[to] = index_scratch[from]
    },
  )
}
