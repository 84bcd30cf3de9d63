// Puts a sorted array in the other order, in place. That's a reversal, except that the NaNs stay at
// the end, and values that tie keep their order.

import ./keys { Half, Order, key, nan_key }

// Numbers that tie have the same bits, so their order doesn't show here.
pub fn turn<T: Half>(edit values: [T], order: Order) -> Bool {
  if not is_in_order(values, order) { return false }
  count = count_numbers(values, order)
  values[..count].reverse()
  true
}

pub fn turn_with_indexes<T: Half, I: Plain>(
  edit values: [T],
  edit indexes: [I],
  order: Order,
) -> Bool {
  require indexes.size == values.size

  if not is_in_order(values, order) { return false }
  count = count_numbers(values, order)

  // This reverses each run of ties twice, which leaves it in its order.
  reverse_ties(values[..count], edit indexes[..count])
  indexes[..count].reverse()
  values[..count].reverse()
  true
}

// Reverses the indexes of each run of equal numbers.
fn reverse_ties<T: Half, I: Plain>(numbers: [T], edit indexes: [I]) {
  require indexes.size == numbers.size

  var start: Size = 0
  for at in 1..numbers.size {
    if numbers[at].bit_pattern() != numbers[at - 1].bit_pattern() {
      indexes[start..at].reverse()
      start = at
    }
  }

  indexes[start..].reverse()
}

// This doesn't stop at the first fault, so that it can be vectorized.
simd fn is_in_order<T: Half>(values: [T], order: Order) -> Bool {
  var faults: u16 = 0
  for at in 1..values.size {
    faults |= u16(key(values[at - 1], order) > key(values[at], order))
  }

  faults == 0
}

fn count_numbers<T: Half>(sorted: [T], order: Order) -> Size {
  sorted.partition_point(value => key(value, order) != nan_key)
}
