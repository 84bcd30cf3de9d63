// Puts a sorted array in the other order, in place. That's a reversal, except that the NaNs stay at
// the end, and values that tie keep their order.

part proofs/turning

import masks
import ../order/keys { Half, Order, key, keys_of, nan_key, other_order }
import ../order/stable { count_below, is_moved, places }

pub spec fn are_rising(all_keys: [Int]) -> Bool {
  every i in 1..all_keys.size { all_keys[i - 1] <= all_keys[i] }
}

// Numbers that tie have the same bits, so their order doesn't show here.
pub fn turn<T: Half>(edit values: [T], order: Order) -> Bool {
  spec turned = places(keys_of(old values, other_order(order)))

  claim result == are_rising(keys_of(old values, order))
  claim if result { is_moved(old values, values, turned) } else { identical(values, old values) }
  claim never panics

  if not is_in_order(values, order) { return false }
  count = count_numbers(values, order)
  values[..count].reverse()
  proof numbers_are_turned(old values, values, count, order)
  true
}

pub fn turn_with_indexes<T: Half, I: Plain>(
  edit values: [T],
  edit indexes: [I],
  order: Order,
) -> Bool {
  spec turned = places(keys_of(old values, other_order(order)))

  require indexes.size == values.size
  claim result == are_rising(keys_of(old values, order))
  claim if result { is_moved(old values, values, turned) } else { identical(values, old values) }
  claim if result {
    is_moved(old indexes, indexes, turned)
  } else {
    identical(indexes, old indexes)
  }

  claim never panics

  if not is_in_order(values, order) { return false }
  count = count_numbers(values, order)

  // This reverses each run of ties twice, which leaves it in its order.
  reverse_ties(values[..count], edit indexes[..count], order)
  indexes[..count].reverse()
  proof places_are_mirrored(values, count, order)
  values[..count].reverse()
  proof numbers_are_turned(old values, values, count, order)
  true
}

// Reverses the indexes of each run of ties. A mask says where the runs end, since a branch for each
// value would often be mispredicted.
simd fn reverse_ties<T: Half, I: Plain>(values: [T], edit indexes: [I], order: Order) {
  spec all_keys = keys_of(values, order)

  require indexes.size == values.size
  proved require are_rising(all_keys)
  claim is_moved(old indexes, indexes, mirrors(all_keys))
  claim never panics

  var start: Size = 0
  for block in 0..values.size.ceil_div(64) {
    invariant are_reversed(old indexes, indexes, all_keys, start)
    invariant is_in_run(all_keys, start, min(64 * block, values.size))

    at = 64 * block
    var ends = run_ends(values, at, order)
    while ends != 0 {
      invariant are_reversed(old indexes, indexes, all_keys, start)
      invariant is_in_run(all_keys, start, max(start, at)) and start <= at + 64
      invariant every k in 0..64 {
        has_bit(ends, k) == (at + k >= start and ends_run(all_keys, at + k))
      }

      decreases ends

      end = at + masks.first_set_bit(ends) + 1
      proof run_is_mirrored(all_keys, start, end)
      reverse_run(edit indexes[start..end])
      start = end
      ends = masks.clear_first_set_bit(ends)
    }
  }
}

// Bit k is set if there's a value at `at + k`, and it's the last of its run.
inline fn run_ends<T: Half>(values: [T], at: Size, order: Order) -> u64 {
  claim every k in 0..64 {
    has_bit(result, k) == ends_run(keys_of(values, order), at + k)
  }

  if at + 64 < values.size {
    masks.bitmask_x64(k => key(values[at + k], order) != key(values[at + k + 1], order))
  } else {
    masks.bitmask_x64(k => at + k < values.size and is_run_end(values, at + k, order))
  }
}

inline fn is_run_end<T: Half>(values: [T], at: Size, order: Order) -> Bool {
  at == values.size - 1 or key(values[at], order) != key(values[at + 1], order)
}

// A plain `reverse` mispredicts the lengths of short runs, which can cost more than sorting again.
// So the two outer pairs are swapped with no branch. If there's no such pair, an item is swapped
// with itself.
inline fn reverse_run<I: Plain>(edit run: [I]) {
  proved require run.size > 0
  claim identical(run, (old run).reversed())

  last = run.size - 1
  second = min(1, last)
  run.swap(0, last)
  run.swap(second, max(last - 1, second))
  if run.size >= 6 { run[2..last - 1].reverse() }
}

// This doesn't stop at the first fault, so that it can be vectorized.
simd fn is_in_order<T: Half>(values: [T], order: Order) -> Bool {
  claim result == are_rising(keys_of(values, order))

  var faults: u16 = 0
  for at in 1..values.size {
    invariant (faults == 0)
      == every i in 1..at { key(values[i - 1], order) <= key(values[i], order) }

    faults |= u16(key(values[at - 1], order) > key(values[at], order))
  }

  faults == 0
}

fn count_numbers<T: Half>(sorted: [T], order: Order) -> Size {
  proved require are_rising(keys_of(sorted, order))
  claim are_numbers_up_to(sorted, result, order)

  proof rising_is_ordered(keys_of(sorted, order))
  sorted.partition_point(value => key(value, order) != nan_key)
}
