// One stable pass of a radix sort, by a byte-wide digit.

import ./counting { Counts }

// Calls `put(from, to)` for each item in turn, where `from` is its position now, and `to` is its
// position once the items are stably sorted by digit. `counts` has how many items have each digit.
pub inline fn distribute<T: Plain>(
  items: [T],
  counts: Counts,
  digit_of: fn(T) -> u8,
  put: fn(Int, Int),
) {
  var next = bucket_starts(counts)
  for from, item in items {
    digit = digit_of(item)
    put(from, next[digit])
    next[digit] += 1
  }
}

fn bucket_starts(counts: Counts) -> Counts {
  var starts = [0; 256]
  for digit in 1..256 { starts[digit] = starts[digit - 1] + counts[digit - 1] }
  starts
}
