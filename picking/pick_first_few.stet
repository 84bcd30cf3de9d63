// Finds the numbers that a stable sort would put first, without moving the others. Two passes count
// the keys, a byte at a time, to find the one where the cut falls. A third copies out what makes
// the cut. A heap of the best so far would be far slower on values that keep getting better.

part proofs/pick_first_few

import ../order/keys { Half, Order, keys_of, nan_key }
import ../order/rank_types { Rank }
import ../order/stable { count_below, is_moved, places }
import ../passes/cache { read_ahead }
import ../passes/counting { Counts, are_counts_of }
import ../passes/placing { digits_by }
import ../passes/tables

// Values are counted this many at a time, so that the tables' 32-bit counts do for any array.
pub const chunk_size = 1 << 18

// Values are passed over this many at a time, unless one of them makes the cut.
pub const block_size = 64

// What's picked is every value whose key is below `key`, and the first `ties` that have it.
data Cut { key: u16, ties: Size }

// Each of `picked` is the value at its position, and the sort would put that in one of the first
// `count` places. The positions rise, and are before `end`.
pub spec fn are_gathered<T: Half, R: Rank>(
  picked: [T],
  positions: [R],
  values: [T],
  count: Int,
  end: Int,
  order: Order,
) -> Bool {
  opaque

  picked.size == positions.size and end <= values.size and every j in 0..picked.size {
    at = positions[j].as_int()
    0 <= at < end
      and identical(picked[j], values[at])
      and places(keys_of(values, order))[at] < count
      and every i in 0..j { positions[i].as_int() < at }
  }
}

// Copies out the numbers that a stable sort would put in the first `picked.size` places, and their
// positions, in input order. Returns how many there are.
pub simd fn gather<T: Half, R: Rank>(
  values: [T],
  edit picked: [T],
  edit positions: [R],
  order: Order,
) -> Size {
  spec all_keys = keys_of(values, order)

  require positions.size == picked.size, values.size - 1 <= R.max_rank
  claim result == min(picked.size, count_below(all_keys, nan_key))
  claim are_gathered(picked[..result], positions[..result], values, result, values.size, order)
  claim identical(picked[result..], (old picked)[result..])
  claim identical(positions[result..], (old positions)[result..])
  claim never panics

  cut = find_cut(values, picked.size, order)
  spec count = min(picked.size, count_below(all_keys, nan_key))
  var taken: Size = 0, ties_left = cut.ties
  for index in 0..values.size.ceil_div(block_size) {
    spec done = min(index * block_size, values.size)

    invariant is_scanned_to(all_keys, cut, done, taken, ties_left) and taken <= count
    invariant are_gathered(picked[..taken], positions[..taken], values, count, done, order)
    invariant every j in taken..picked.size {
      identical(picked[j], (old picked)[j]) and identical(positions[j], (old positions)[j])
    }

    at = index * block_size
    block = values[at..min(at + block_size, values.size)]
    cache.prefetch_block(values, at, read_ahead, block_size)
    if not is_wanted(lowest_key(block, order), cut.key, ties_left) {
      proof block_is_passed(all_keys, cut, at, at + block.size, taken, ties_left)
      continue
    }

    for k, value in block {
      invariant is_scanned_to(all_keys, cut, at + k, taken, ties_left) and taken <= count
      invariant are_gathered(picked[..taken], positions[..taken], values, count, at + k, order)
      invariant every j in taken..picked.size {
        identical(picked[j], (old picked)[j]) and identical(positions[j], (old positions)[j])
      }

      proof one_is_scanned(all_keys, cut, count, at + k, taken, ties_left)
      key = keys.key(value, order)
      if not is_wanted(key, cut.key, ties_left) { continue }
      picked[taken] = value
      positions[taken] = R.from_int(at + k)
      taken += 1
      ties_left -= Int(key == cut.key)
    }
  }

  taken
}

inline fn is_wanted(key: u16, cut_key: u16, ties_left: Size) -> Bool {
  key < cut_key or (key == cut_key and ties_left > 0)
}

inline fn lowest_key<T: Half>(values: [T], order: Order) -> u16 {
  claim every i in 0..values.size { result <= keys.key(values[i], order) }

  var lowest = nan_key
  for value in values { lowest = min(lowest, keys.key(value, order)) }
  lowest
}

simd fn find_cut<T: Half>(values: [T], wanted: Size, order: Order) -> Cut {
  spec all_keys = keys_of(values, order)

  claim is_cut(all_keys, result, min(wanted, count_below(all_keys, nan_key)))
  claim never panics

  highs = count_digits(values, value => keys.digit(value, :high, order))
  proof highs_add_up(values, highs, order)
  (high, before_bucket) = find_digit(highs, 0, wanted)
  first_key = u16(high) << 8
  lows = count_digits(values, value => digit_from(first_key, keys.key(value, order)))
  proof lows_add_up(values, lows, high, order)
  (low, before_cut) = find_digit(lows, before_bucket, wanted)
  key = first_key + low
  prove before_cut == count_below(all_keys, key)
  prove key == nan_key or wanted <= count_below(all_keys, key + 1) <= count_below(all_keys, nan_key)
  proof stable.next_bucket(all_keys, key)

  // With too few numbers, the cut falls among the NaNs.
  Cut { key, ties: if key == nan_key { 0 } else { wanted - before_cut } }
}

// A key's low byte, in the bucket that begins at `first_key`. The keys of other buckets get 0xff,
// whose count `find_digit` never reads. The subtraction is meant to wrap, for the lower ones.
inline fn digit_from(first_key: u16, key: u16) -> u8 { u8(min(key -% first_key, 0xff)) }

inline fn count_digits<T: Plain>(items: [T], digit_of: fn(T) -> u8) -> Counts {
  spec digits = digits_by(items, digit_of)

  claim are_counts_of(result, digits)

  var counts = [0; 256]
  for index in 0..items.size.ceil_div(chunk_size) {
    invariant are_counts_of(counts, digits[..min(index * chunk_size, items.size)])

    at = index * chunk_size
    end = min(at + chunk_size, items.size)
    in_chunk = tables.count<T, 8>(items[at..end], digit_of)
    prove digits[..end] == digits[..at] + digits_by(items[at..end], digit_of)
    for digit in 0..256 {
      invariant every d in 0..256 {
        counts[d] == digits[..if d < digit { end } else { at }].count_of(d)
      }

      counts[digit] += in_chunk[digit]
    }
  }

  counts
}

// Adds the counts to `start`. Returns the digit that takes the total to `wanted`, or else the last
// one, and the total before it.
fn find_digit(counts: Counts, start: Size, wanted: Size) -> (u8, Size) {
  proved require start <= wanted, every digit in 0..256 { counts[digit] >= 0 }
  claim result.1 == start + counts[..result.0].sum() and result.1 <= wanted
  claim result.0 == 0xff or wanted <= start + counts[..result.0 + 1].sum()
  claim never panics

  var total = start
  for digit in 0..0xff {
    if counts[digit] >= wanted - total { return (u8(digit), total) }
    total += counts[digit]
  }

  (0xff, total)
}
