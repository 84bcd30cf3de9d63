// Finds the numbers that a stable sort would put first, without moving the others. Two passes count
// the keys, a byte at a time, to find the one where the cut falls. A third copies out what makes
// the cut. A heap of the best so far would be far slower on values that keep getting better.

import ./counting { Counts }
import ./keys { Half, Order, nan_key }
import ./rank_types { Rank }
import ./tables { read_ahead }

// Values are counted this many at a time, so that the tables' 32-bit counts do for any array.
pub const chunk_size = 1 << 18

// Values are passed over this many at a time, unless one of them makes the cut.
pub const block_size = 64

// What's picked is every value whose key is below `key`, and the first `ties` that have it.
data Cut { key: u16, ties: Size }

// Copies out the numbers that a stable sort would put in the first `picked.size` places, and their
// positions, in input order. Returns how many there are.
pub simd fn gather<T: Half, R: Rank>(
  values: [T],
  edit picked: [T],
  edit positions: [R],
  order: Order,
) -> Size {
  require positions.size == picked.size, values.size - 1 <= R.max_rank

  cut = find_cut(values, picked.size, order)
  var taken: Size = 0, ties_left = cut.ties
  for index in 0..values.size.ceil_div(block_size) {
    at = index * block_size
    block = values[at..min(at + block_size, values.size)]
    for line in 0..block_size / 32 { values.prefetch(at + 32 * line + read_ahead) }
    if not is_wanted(lowest_key(block, order), cut.key, ties_left) { continue }
    for k, value in block {
      key = keys.key(value, order)
      if not is_wanted(key, cut.key, ties_left) { continue }
      picked[taken] = value
      positions[taken] = R.from_int(at + k)
      taken += 1
      ties_left -= Int(key == cut.key)
    }
  }

  taken
}

inline fn is_wanted(key: u16, cut_key: u16, ties_left: Size) -> Bool {
  key < cut_key or (key == cut_key and ties_left > 0)
}

inline fn lowest_key<T: Half>(values: [T], order: Order) -> u16 {
  var lowest = nan_key
  for value in values { lowest = min(lowest, keys.key(value, order)) }
  lowest
}

simd fn find_cut<T: Half>(values: [T], wanted: Size, order: Order) -> Cut {
  highs = count_digits(values, value => keys.digit(value, :high, order))
  (high, before_bucket) = find_digit(highs, 0, wanted)
  first_key = u16(high) << 8
  lows = count_digits(values, value => digit_from(first_key, keys.key(value, order)))
  (low, before_cut) = find_digit(lows, before_bucket, wanted)
  key = first_key + low

  // With too few numbers, the cut falls among the NaNs.
  Cut { key, ties: if key == nan_key { 0 } else { wanted - before_cut } }
}

// A key's low byte, in the bucket that begins at `first_key`. The keys of other buckets get 0xff,
// whose count `find_digit` never reads. The subtraction is meant to wrap, for the lower ones.
inline fn digit_from(first_key: u16, key: u16) -> u8 { u8(min(key -% first_key, 0xff)) }

inline fn count_digits<T: Plain>(items: [T], digit_of: fn(T) -> u8) -> Counts {
  var counts = [0; 256]
  for index in 0..items.size.ceil_div(chunk_size) {
    at = index * chunk_size
    in_chunk = tables.count<T, 8>(items[at..min(at + chunk_size, items.size)], digit_of)
    for digit in 0..256 { counts[digit] += in_chunk[digit] }
  }

  counts
}

// Adds the counts to `start`. Returns the digit that takes the total to `wanted`, or else the last
// one, and the total before it.
fn find_digit(counts: Counts, start: Size, wanted: Size) -> (u8, Size) {
  var total = start
  for digit in 0..0xff {
    if counts[digit] >= wanted - total { return (u8(digit), total) }
    total += counts[digit]
  }

  (0xff, total)
}
