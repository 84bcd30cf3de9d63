// Sorts half floats (F16) and bfloat16 values (BF16), in buffers that the caller provides.
//
// Numbers are ordered by value, with -0 just below +0. NaNs come last in both orders, and values
// that tie keep their input order.

pub module

import ./counting
import ./keys
import ./passes
import ./rank_types
import ./stable { is_moved }

// The types that can be sorted, which are F16 and BF16.
pub trait Half = keys.Half

// The types that ranks can be written as, which are u32 and Int.
pub trait Rank = rank_types.Rank

// Either :ascending or :descending.
pub type Order = keys.Order

// Returns the key that the value is sorted by, for merging or searching sorted arrays. The value
// with the lower key comes first. Every NaN has the key 0xffff, and no number does.
pub inline fn key<T: Half>(value: T, order: Order = :ascending) -> u16 { keys.key(value, order) }

// For claims: the position that a stable sort by `key` gives each of the values.
pub spec fn sorted_places<T: Half>(values: [T], order: Order) -> [Int] {
  stable.places(keys.keys_of(values, order))
}

// Sorts the values. This overwrites the first `values.size` items of `scratch`.
pub simd fn sort<T: Half>(edit values: [T], edit scratch: [T], order: Order = :ascending) {
  require scratch.size >= values.size
  claim is_moved(old values, values, sorted_places(old values, order))
  claim never panics
  claim terminates
  claim never allocates
  claim never frees

  counts = counting.count(values, order)
  edit halfway = scratch[..values.size]
  passes.move(values, edit halfway, counts.low, :low, order)
  proof passes.after_first_pass(values, halfway, counts.high, order)
  passes.move(halfway, edit values, counts.high, :high, order)
}

// Sorts the values, and moves each of `indexes` along with the value at the same position. They
// can be of any plain type, such as u32 or Int, and needn't start in any order. This overwrites the
// first `values.size` items of both scratch buffers.
pub simd fn sort_with_indexes<T: Half, I: Plain>(
  edit values: [T],
  edit indexes: [I],
  edit scratch: [T],
  edit index_scratch: [I],
  order: Order = :ascending,
) {
  require indexes.size == values.size
  require scratch.size >= values.size, index_scratch.size >= values.size
  claim is_moved(old values, values, sorted_places(old values, order))
  claim is_moved(old indexes, indexes, sorted_places(old values, order))
  claim never panics
  claim terminates
  claim never allocates
  claim never frees

  counts = counting.count(values, order)
  edit halfway = scratch[..values.size]
  edit carried = index_scratch[..values.size]
  passes.move_with_indexes(values, indexes, edit halfway, edit carried, counts.low, :low, order)
  proof passes.after_first_pass(values, halfway, counts.high, order)
  passes.move_with_indexes(halfway, carried, edit values, edit indexes, counts.high, :high, order)
}

// Sets `ranks[i]` to the position, from 0, that `sort` would move `values[i]` to. So values that
// tie get consecutive ranks. This overwrites the first `values.size` items of `scratch`.
pub simd fn rank<T: Half, R: Rank>(
  values: [T],
  edit ranks: [R],
  edit scratch: [R],
  order: Order = :ascending,
) {
  require ranks.size == values.size, scratch.size >= values.size
  require values.size - 1 <= R.max_rank
  claim every i in 0..values.size { ranks[i].as_int() == sorted_places(values, order)[i] }
  claim never panics
  claim terminates
  claim never allocates
  claim never frees

  counts = counting.count(values, order)
  edit notes = scratch[..values.size]
  passes.move_bits(values, edit ranks, counts.low, order)
  proof passes.after_first_pass(values, passes.stored_values<T, R>(ranks), counts.high, order)
  passes.note_places<T, R>(ranks, edit notes, counts.high, order)
  passes.fetch_notes(values, notes, edit ranks, counts.low, order)
}
