// Sorts half floats (F16) and bfloat16 values (BF16), turns a sorted array round, or picks out a
// few values by their places in the sort, in buffers that the caller provides.
//
// Numbers are ordered by value, with -0 just below +0. NaNs come last in both orders, and values
// that tie keep their input order.

pub module

import ./order/keys
import ./order/rank_types
import ./order/stable { is_moved }
import ./passes/tables
import ./picking/pick_first_few
import ./picking/pick_percentiles { is_number_at, place_for }
import ./sorting/general
import ./sorting/long_rank
import ./sorting/long_sort
import ./sorting/long_sort_with_indexes
import ./sorting/short
import ./turning/turning

// The types that can be sorted, which are F16 and BF16. No other type can be made one.
pub trait Half = keys.Half

// The types that ranks and positions can be written as, which are u32 and Int. No other can be made
// one.
pub trait Rank = rank_types.Rank

// Either :ascending or :descending.
pub type Order = keys.Order

// Returns the key that the value is sorted by, for merging or searching sorted arrays. The value
// with the lower key comes first. Every NaN has the key 0xffff, and no number does.
pub inline fn key<T: Half>(value: T, order: Order = :ascending) -> u16 { keys.key(value, order) }

// For claims: the position that a stable sort by `key` gives each of the values.
pub spec fn sorted_places<T: Half>(values: [T], order: Order) -> [Int] {
  stable.places(keys.keys_of(values, order))
}

// For claims: how many of the values aren't NaNs.
pub spec fn count_numbers<T: Half>(values: [T], order: Order) -> Int {
  stable.count_below(keys.keys_of(values, order), keys.nan_key)
}

// For claims: no value has a lower key than the one before it.
pub spec fn is_sorted<T: Half>(values: [T], order: Order) -> Bool {
  every i in 1..values.size { key(values[i - 1], order) <= key(values[i], order) }
}

// For claims: the position that a stable sort in the other order gives each of the values.
pub spec fn turned_places<T: Half>(values: [T], order: Order) -> [Int] {
  sorted_places(values, keys.other_order(order))
}

// Sorts the values. This may overwrite the first `values.size` items of `scratch`.
pub fn sort<T: Half>(edit values: [T], edit scratch: [T], order: Order = :ascending) {
  require scratch.size >= values.size
  claim is_moved(old values, values, sorted_places(old values, order))
  claim identical(scratch[values.size..], (old scratch)[values.size..])
  claim never panics
  claim terminates
  claim never allocates
  claim never frees

  edit space = scratch[..values.size]
  if values.size <= short.max_size {
    short.sort(edit values, order)
  } else if long_sort.min_size <= values.size <= tables.max_size {
    long_sort.sort(edit values, edit space, order)
  } else {
    general.sort(edit values, edit space, order)
  }
}

// Sorts the values, and moves each of `indexes` along with the value at the same position. They
// can be of any plain type, such as u32 or Int, and needn't start in any order. This may overwrite
// the first `values.size` items of both scratch buffers.
pub fn sort_with_indexes<T: Half, I: Plain>(
  edit values: [T],
  edit indexes: [I],
  edit scratch: [T],
  edit index_scratch: [I],
  order: Order = :ascending,
) {
  require indexes.size == values.size
  require scratch.size >= values.size, index_scratch.size >= values.size
  claim is_moved(old values, values, sorted_places(old values, order))
  claim is_moved(old indexes, indexes, sorted_places(old values, order))
  claim identical(scratch[values.size..], (old scratch)[values.size..])
  claim identical(index_scratch[values.size..], (old index_scratch)[values.size..])
  claim never panics
  claim terminates
  claim never allocates
  claim never frees

  edit space = scratch[..values.size]
  edit index_space = index_scratch[..values.size]
  if values.size <= short.max_size {
    short.sort_with_indexes(edit values, edit indexes, edit space, edit index_space, order)
  } else if long_sort_with_indexes.min_size <= values.size <= tables.max_size {
    long_sort_with_indexes.sort(edit values, edit indexes, edit space, edit index_space, order)
  } else {
    general.sort_with_indexes(edit values, edit indexes, edit space, edit index_space, order)
  }
}

// Turns values that are sorted in `order` round, so that they're in the other order, and returns
// true. Any NaNs stay at the end, as in a sort. If the values aren't in `order`, it changes nothing
// and returns false.
pub fn turn_round<T: Half>(edit values: [T], order: Order = :ascending) -> Bool {
  claim result == is_sorted(old values, order)
  claim if result {
    is_moved(old values, values, turned_places(old values, order))
  }

  claim if not result { identical(values, old values) }
  claim never panics
  claim terminates
  claim never allocates
  claim never frees

  turning.turn(edit values, order)
}

// Does as `turn_round` does, and moves each of `indexes` along with the value at the same position.
// They can be of any plain type. Values that tie keep their order, as in a sort.
pub fn turn_round_with_indexes<T: Half, I: Plain>(
  edit values: [T],
  edit indexes: [I],
  order: Order = :ascending,
) -> Bool {
  require indexes.size == values.size
  claim result == is_sorted(old values, order)
  claim if result {
    is_moved(old values, values, turned_places(old values, order))
  }

  claim if result {
    is_moved(old indexes, indexes, turned_places(old values, order))
  }

  claim if not result {
    identical(values, old values) and identical(indexes, old indexes)
  }

  claim never panics
  claim terminates
  claim never allocates
  claim never frees

  turning.turn_with_indexes(edit values, edit indexes, order)
}

// Sets `ranks[i]` to the position, from 0, that `sort` would move `values[i]` to. So values that
// tie get consecutive ranks. This may overwrite the first `values.size` items of `scratch`.
pub fn rank<T: Half, R: Rank>(
  values: [T],
  edit ranks: [R],
  edit scratch: [R],
  order: Order = :ascending,
) {
  require ranks.size == values.size, scratch.size >= values.size
  require values.size - 1 <= R.max_rank
  claim every i in 0..values.size { ranks[i].as_int() == sorted_places(values, order)[i] }
  claim identical(scratch[values.size..], (old scratch)[values.size..])
  claim never panics
  claim terminates
  claim never allocates
  claim never frees

  edit space = scratch[..values.size]
  if values.size <= short.max_size {
    short.rank(values, edit ranks, order)
  } else if long_rank.min_size <= values.size <= R.max_rank {
    long_rank.rank(values, edit ranks, edit space, order)
  } else {
    general.rank(values, edit ranks, edit space, order)
  }
}

// Writes the numbers that `sort` would put first to `picked`, in that order, and their positions in
// `values` to `positions`. Returns how many it wrote, which is `picked.size` unless there are fewer
// numbers than that. It never picks a NaN, and leaves the rest of both buffers alone. This may
// overwrite the first `picked.size` items of both scratch buffers.
pub fn first_few<T: Half, R: Rank>(
  values: [T],
  edit picked: [T],
  edit positions: [R],
  edit scratch: [T],
  edit position_scratch: [R],
  order: Order = :ascending,
) -> Size {
  require positions.size == picked.size
  require scratch.size >= picked.size, position_scratch.size >= picked.size
  require values.size - 1 <= R.max_rank
  claim result == min(picked.size, count_numbers(values, order))
  claim every place in 0..result {
    at = positions[place].as_int()
    0 <= at < values.size
      and sorted_places(values, order)[at] == place
      and identical(picked[place], values[at])
      and key(picked[place], order) != keys.nan_key
  }

  claim identical(picked[result..], (old picked)[result..])
  claim identical(positions[result..], (old positions)[result..])
  claim identical(scratch[picked.size..], (old scratch)[picked.size..])
  claim identical(position_scratch[picked.size..], (old position_scratch)[picked.size..])
  claim never panics
  claim terminates
  claim never allocates
  claim never frees

  count = pick_first_few.gather(values, edit picked, edit positions, order)
  spec (gathered, sources) = (picked[..count], positions[..count])
  sort_with_indexes(
    edit picked[..count],
    edit positions[..count],
    edit scratch,
    edit position_scratch,
    order,
  )
  proof pick_first_few.sorting_finishes(
    values,
    gathered,
    sources,
    picked[..count],
    positions[..count],
    order,
  )
  count
}

// How many Ints of scratch space `percentiles` needs, however many values and parts there are.
pub const percentile_scratch_size = pick_percentiles.key_count

// The largest whole that `percentiles` takes.
pub const max_whole = 1_000_000_000

// Returns n, which is how many of the values aren't NaNs. Unless that's 0, it sets `answers[i]` to
// the kth number in the order, counting from 1, where k is n * parts[i] / whole, rounded up, and at
// least 1. This may overwrite the first `percentile_scratch_size` items of `scratch`.
pub fn percentiles<T: Half>(
  values: [T],
  parts: [Int],
  whole: Int,
  edit answers: [T],
  edit scratch: [Int],
  order: Order = :ascending,
) -> Size {
  require 1 <= whole <= max_whole, parts.all(part => 0 <= part <= whole)
  require answers.size == parts.size, scratch.size >= percentile_scratch_size
  claim result == count_numbers(values, order)
  claim if result == 0 { identical(answers, old answers) }
  claim if result > 0 {
    every i in 0..parts.size {
      is_number_at(answers[i], place_for(result, parts[i], whole) - 1, values, order)
    }
  }

  claim identical(scratch[percentile_scratch_size..], (old scratch)[percentile_scratch_size..])
  claim never panics
  claim terminates
  claim never allocates
  claim never frees

  edit space = scratch[..percentile_scratch_size]
  pick_percentiles.percentiles(values, parts, whole, edit answers, edit space, order)
}
