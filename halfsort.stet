// Sorts half floats (F16) and bfloat16 values (BF16), in buffers that the caller provides.
//
// Numbers are ordered by value, with -0 just below +0. NaNs come last in both orders, and values
// that tie keep their input order.

pub module

import ./buckets
import ./counting
import ./keys
import ./rank_types

// The types that can be sorted, which are F16 and BF16.
pub trait Half = keys.Half

// The types that ranks can be written as, which are u32 and Int.
pub trait Rank = rank_types.Rank

// Either :ascending or :descending.
pub type Order = keys.Order

// Returns the key that the value is sorted by, for merging or searching sorted arrays. The value
// with the lower key comes first. Every NaN has the key 0xffff, and no number does.
pub inline fn key<T: Half>(value: T, order: Order = :ascending) -> u16 { keys.key(value, order) }

// Sorts the values. This overwrites the first `values.size` items of `scratch`.
pub simd fn sort<T: Half>(edit values: [T], edit scratch: [T], order: Order = :ascending) {
  require scratch.size >= values.size
  claim never allocates
  claim never frees

  counts = counting.count(values, order)
  edit halfway = scratch[..values.size]
  buckets.distribute(
    values,
    counts.low,
    value => keys.low_byte(value, order),
    (from, to) => buckets.store(edit halfway, to, values[from]),
  )

  buckets.distribute(
    halfway,
    counts.high,
    value => keys.high_byte(value, order),
    (from, to) => buckets.store(edit values, to, halfway[from]),
  )
}

// Sorts the values, and moves each of `indexes` along with the value at the same position. They
// can be of any plain type, such as u32 or Int, and needn't start in any order. This overwrites the
// first `values.size` items of both scratch buffers.
pub simd fn sort_with_indexes<T: Half, I: Plain>(
  edit values: [T],
  edit indexes: [I],
  edit scratch: [T],
  edit index_scratch: [I],
  order: Order = :ascending,
) {
  require indexes.size == values.size
  require scratch.size >= values.size, index_scratch.size >= values.size
  claim never allocates
  claim never frees

  counts = counting.count(values, order)
  edit halfway = scratch[..values.size]
  buckets.distribute(
    values,
    counts.low,
    value => keys.low_byte(value, order),
    (from, to) => {
      buckets.store(edit halfway, to, values[from])
      buckets.store(edit index_scratch, to, indexes[from])
    },
  )

  buckets.distribute(
    halfway,
    counts.high,
    value => keys.high_byte(value, order),
    (from, to) => {
      buckets.store(edit values, to, halfway[from])
      buckets.store(edit indexes, to, index_scratch[from])
    },
  )
}

// Sets `ranks[i]` to the position, from 0, that `sort` would move `values[i]` to. So values that
// tie get consecutive ranks. This overwrites the first `values.size` items of `scratch`.
pub simd fn rank<T: Half, R: Rank>(
  values: [T],
  edit ranks: [R],
  edit scratch: [R],
  order: Order = :ascending,
) {
  require ranks.size == values.size, scratch.size >= values.size
  require values.size - 1 <= R.max_rank
  claim never allocates
  claim never frees

  // The sort's first pass. It keeps the values' bits in `ranks`, which isn't needed yet.
  counts = counting.count(values, order)
  buckets.distribute(
    values,
    counts.low,
    value => keys.low_byte(value, order),
    (from, to) => buckets.store(edit ranks, to, R.from_int(values[from].bit_pattern())),
  )

  // The second pass only notes where each value would go.
  buckets.distribute(
    ranks,
    counts.high,
    bits => keys.high_byte(stored_value<T, R>(bits), order),
    (from, to) => { scratch[from] = R.from_int(to) },
  )

  // Repeating the first pass leads from each value to its note. That reads 256 runs in order, where
  // carrying indexes would have had to write all over `ranks`, and miss the cache.
  buckets.distribute(
    values,
    counts.low,
    value => keys.low_byte(value, order),
    (from, to) => {
      ranks[from] = scratch[to]
      scratch.prefetch(to + buckets.prefetch_distance)
    },
  )
}

// The wrap drops nothing, since `bits` was stored from a u16. A guard would be slow in vector code.
inline fn stored_value<T: Half, R: Rank>(bits: R) -> T {
  T.from_bit_pattern(u16.wrap(bits.as_int()))
}
