// Puts a sorted array in the other order, in place. That's a reversal, except that the NaNs stay at
// the end.

import ./keys { Half, Order, key, nan_key }

pub fn turn<T: Half>(edit values: [T], order: Order) -> Bool {
  if not is_in_order(values, order) { return false }
  count = count_numbers(values, order)
  values[..count].reverse()
  true
}

// This doesn't stop at the first fault, so that it can be vectorized.
simd fn is_in_order<T: Half>(values: [T], order: Order) -> Bool {
  var faults: u16 = 0
  for at in 1..values.size {
    faults |= u16(key(values[at - 1], order) > key(values[at], order))
  }

  faults == 0
}

fn count_numbers<T: Half>(sorted: [T], order: Order) -> Size {
  sorted.partition_point(value => key(value, order) != nan_key)
}
