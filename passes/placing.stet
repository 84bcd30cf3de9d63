// One stable pass of a radix sort, by a byte-wide digit.
//
// This is the general form's pass. Its positions are Ints, so use it where an array may have any
// size. tables.stet has a quicker `distribute`, for long arrays of fewer than 2^32 items.

part proofs/placing

import ../order/stable { count_below, place }
import ./cache
import ./counting { Counts, are_counts_of, block_size }

// How far along a bucket to ask for memory, in items.
pub const prefetch_distance = cache.line_size

// No array in Stet is longer than this, so sums of counts can't overflow.
const max_array_size = 1 << 48

// Calls `put(from, to)` for each item in order, where `from` is its position now, and `to` is its
// position once the items are stably sorted by digit. `counts` has how many items have each digit.
pub inline fn distribute<T: Plain>(
  items: [T],
  counts: Counts,
  digit_of: fn(T) -> u8,
  put: fn(Int, Int),
) {
  proved require are_counts_of(counts, digits_by(items, digit_of))

  var next = bucket_starts(counts), digits = [u8(0); block_size], at: Size = 0
  proof starts_are_ready(counts, next, digits_by(items, digit_of))
  while at + block_size <= items.size {
    invariant is_ready_for(next, digits_by(items, digit_of), at)

    for k in 0..block_size { digits[k] = digit_of(items[at + k]) }
    for group in 0..block_size / 4 {
      invariant is_ready_for(next, digits_by(items, digit_of), at + 4 * group)

      k = 4 * group
      proof four_steps(next, digits_by(items, digit_of), at + k)
      (a, b, c, d) = take_four(edit next, digits[k], digits[k + 1], digits[k + 2], digits[k + 3])
      prove every i in k..k + 4 { digits[i] == digits_by(items, digit_of)[at + i] }
      prove a == place(digits_by(items, digit_of), at + k)
        and b == place(digits_by(items, digit_of), at + k + 1)
        and c == place(digits_by(items, digit_of), at + k + 2)
        and d == place(digits_by(items, digit_of), at + k + 3)
      put(at + k, a)
      put(at + k + 1, b)
      put(at + k + 2, c)
      put(at + k + 3, d)
    }

    at += block_size
  }

  for from in at..items.size {
    invariant is_ready_for(next, digits_by(items, digit_of), from)

    digit = digit_of(items[from])
    proof one_step(next, digits_by(items, digit_of), from)
    put(from, next[digit])
    next[digit] += 1
  }
}

// Writes an item to its bucket. The processor can't follow 256 runs of writes by itself, so this
// also asks for the memory that the bucket will need next.
pub inline fn store<T: Plain>(edit out: [T], to: Int, item: T) {
  out[to] = item
  out.prefetch(to + prefetch_distance)
}

// Takes the next free position for each of four digits. Real data crowds into a few buckets, where
// one at a time would keep reading a position that was just written, and that stalls the processor.
// So this reads all four first, and makes up for the digits that repeat. Unlike the one in
// tables.stet, it compares the digits itself.
inline fn take_four(edit next: Counts, a: u8, b: u8, c: u8, d: u8) -> (Int, Int, Int, Int) {
  spec one = taken(old next, a)
  spec two = taken(one, b)
  spec three = taken(two, c)
  proved require every digit in 0..256 { 0 <= next[digit] <= 2 * max_array_size }
  claim result.0 == (old next)[a]
    and result.1 == one[b]
    and result.2 == two[c]
    and result.3 == three[d]
  claim next == taken(three, d)

  first = next[a]
  second = next[b] + Int(a == b)
  third = next[c] + Int(a == c) + Int(b == c)
  fourth = next[d] + Int(a == d) + Int(b == d) + Int(c == d)
  next[a] = first + 1
  next[b] = second + 1
  next[c] = third + 1
  next[d] = fourth + 1
  (first, second, third, fourth)
}

fn bucket_starts(counts: Counts) -> Counts {
  proved require every d in 0..256 { 0 <= counts[d] <= max_array_size }
  claim result[0] == 0 and every d in 1..256 { result[d] == result[d - 1] + counts[d - 1] }

  var starts = [0; 256]
  for digit in 1..256 {
    invariant 0 <= starts[digit - 1] <= digit * max_array_size

    starts[digit] = starts[digit - 1] + counts[digit - 1]
  }

  starts
}

pub spec fn digits_by<T: Exact>(items: [T], digit_of: fn(T) -> u8) -> [Int] {
  items.map(item => Int(digit_of(item)))
}
