// Puts a sorted array in the other order, in place. That's a reversal, except that the NaNs stay at
// the end, and values that tie keep their order.

import masks
import ./keys { Half, Order, key, nan_key }

// Numbers that tie have the same bits, so their order doesn't show here.
pub fn turn<T: Half>(edit values: [T], order: Order) -> Bool {
  if not is_in_order(values, order) { return false }
  count = count_numbers(values, order)
  values[..count].reverse()
  true
}

pub fn turn_with_indexes<T: Half, I: Plain>(
  edit values: [T],
  edit indexes: [I],
  order: Order,
) -> Bool {
  require indexes.size == values.size

  if not is_in_order(values, order) { return false }
  count = count_numbers(values, order)

  // This reverses each run of ties twice, which leaves it in its order.
  reverse_ties(values[..count], edit indexes[..count], order)
  indexes[..count].reverse()
  values[..count].reverse()
  true
}

// Reverses the indexes of each run of ties. A mask says where the runs end, since a branch for each
// value would often be mispredicted.
simd fn reverse_ties<T: Half, I: Plain>(values: [T], edit indexes: [I], order: Order) {
  require indexes.size == values.size

  var start: Size = 0
  for block in 0..values.size.ceil_div(64) {
    at = 64 * block
    var ends = run_ends(values, at, order)
    while ends != 0 {
      end = at + masks.first_set_bit(ends) + 1
      reverse_run(edit indexes[start..end])
      start = end
      ends = masks.clear_first_set_bit(ends)
    }
  }
}

// Bit k is set if there's a value at `at + k`, and it's the last of its run.
inline fn run_ends<T: Half>(values: [T], at: Size, order: Order) -> u64 {
  if at + 64 < values.size {
    masks.bitmask_x64(k => key(values[at + k], order) != key(values[at + k + 1], order))
  } else {
    masks.bitmask_x64(k => at + k < values.size and is_run_end(values, at + k, order))
  }
}

inline fn is_run_end<T: Half>(values: [T], at: Size, order: Order) -> Bool {
  at == values.size - 1 or key(values[at], order) != key(values[at + 1], order)
}

// A plain `reverse` mispredicts the lengths of short runs, which can cost more than sorting again.
// So the two outer pairs are swapped with no branch. If there's no such pair, an item is swapped
// with itself.
inline fn reverse_run<I: Plain>(edit run: [I]) {
  last = run.size - 1
  second = min(1, last)
  run.swap(0, last)
  run.swap(second, max(last - 1, second))
  if run.size >= 6 { run[2..last - 1].reverse() }
}

// This doesn't stop at the first fault, so that it can be vectorized.
simd fn is_in_order<T: Half>(values: [T], order: Order) -> Bool {
  var faults: u16 = 0
  for at in 1..values.size {
    faults |= u16(key(values[at - 1], order) > key(values[at], order))
  }

  faults == 0
}

fn count_numbers<T: Half>(sorted: [T], order: Order) -> Size {
  sorted.partition_point(value => key(value, order) != nan_key)
}
