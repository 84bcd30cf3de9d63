// Counts and places the items of a long array by a byte-wide digit, with tables of 32-bit numbers.
//
// placing.stet has a `distribute` and a `take_four` too. Use these where speed matters and there
// are at most `max_size` items, since their tables are half the size, and vectors find the repeats.
// The two share no code, so that the general form can check the forms that use these.

part proofs/tables

import ../order/stable { count_below, places }
import ./cache { read_ahead }
import ./placing { digits_by, is_ready_for }

// The longest array whose positions fit in a Table.
pub const max_size = 0xffff_ffff

// A count or a position for each digit.
pub type Table = [u32; 256]

// The size of each of several tables that share a count. The spare cache line keeps them from
// competing for the same places in the cache.
pub const padded_size = 256 + 16

pub spec fn are_counts_of(counts: Table, digits: [Int]) -> Bool {
  every digit in 0..256 { counts[digit] == digits.count_of(digit) }
}

// The sum of the counts of the digits below this one.
pub spec fn sum_below(counts: Table, digit: Int) -> Int {
  require 0 <= digit <= 256

  counts[..digit].sum()
}

// A digit's count, over all of the tables that share it.
pub spec fn total_of<n>(tables: [[u32; padded_size]; n], digit: Int) -> Int {
  require 0 <= digit < 256

  tables.sum(table => Int(table[digit]))
}

// Digits are worked out a block at a time, since vector instructions can do that, but can't count.
const block_size = 1024

// Spare items before a block's digits, so that the first of them can be compared with earlier ones.
const margin = 64

// Returns how many items have each digit. It cycles through `n` tables, so that in a run of
// similar values one increment doesn't have to wait for the one before it.
pub inline fn count<T: Plain, n>(items: [T], digit_of: fn(T) -> u8) -> Table {
  spec all_digits = digits_by(items, digit_of)

  require items.size <= max_size, n > 0
  claim are_counts_of(result, all_digits)
  claim never panics

  var tables = [[u32(0); padded_size]; n], digits = [u8(0); block_size]
  for index in 0..items.size.ceil_div(block_size) {
    invariant have_counted(tables, all_digits, min(index * block_size, items.size))

    at = index * block_size
    block = items[at..min(at + block_size, items.size)]
    for k in 0..block.size {
      invariant every i in 0..k { digits[i] == all_digits[at + i] }

      digits[k] = digit_of(block[k])
    }

    if steady_count(digits[..block.size]) is some(steady) {
      // The next block, which is `read_ahead` away, is about to be read. So ask for the one after.
      cache.prefetch_block(items, at, 2 * read_ahead, block_size)
      proof steady_block(all_digits, at, digits[..block.size])
      add(edit tables, 0, digits[0], u32(steady))
      add(edit tables, 0, 0xff, u32(block.size - steady))
      continue
    }

    for group in 0..block.size / 16 {
      items.prefetch(at + 16 * group + read_ahead)
      for k in 0..16 {
        invariant have_counted(tables, all_digits, at + 16 * group + k)

        add(edit tables, k % n, digits[16 * group + k], 1)
      }
    }

    for k in block.size / 16 * 16..block.size {
      invariant have_counted(tables, all_digits, at + k)

      add(edit tables, 0, digits[k], 1)
    }
  }

  total(tables)
}

// Adds to a digit's count, in one of the tables.
pub inline fn add<n>(
  edit tables: [[u32; padded_size]; n],
  table_number: Int,
  digit: u8,
  amount: u32,
) {
  proved require 0 <= table_number < n and total_of(tables, digit) + amount <= max_size
  claim every d in 0..256 {
    total_of(tables, d) == total_of(old tables, d) + if d == digit { amount } else { 0 }
  }

  claim never panics

  tables[table_number][digit] += amount
}

// In slowly changing data, a whole block often has one digit, apart from the NaNs' 0xff. If this
// one does, returns how many have that digit, which vectors can count.
inline fn steady_count(digits: [u8]) -> Size? {
  require 1 <= digits.size <= block_size
  claim if result is some(steady) { is_steady(digits) and steady == digits.count_of(digits[0]) }
  claim never panics

  first = digits[0]
  if digits[digits.size / 2] != first or digits[digits.size - 1] != first { return none }
  var steady: u16 = 0, others: u8 = 0
  for at, digit in digits {
    // `others` notes any digit that's neither the first one nor a NaN's.
    invariant if others == 0 {
      every i in 0..at { digits[i] == first or digits[i] == 0xff }
    }

    steady += u16(digit == first)
    others |= u8((digit != first) & (digit != 0xff))
  }

  if others == 0 { steady } else { none }
}

pub inline fn total<n>(tables: [[u32; padded_size]; n]) -> Table {
  proved require every d in 0..256 { total_of(tables, d) <= max_size }
  claim every d in 0..256 { result[d] == total_of(tables, d) }
  claim never panics

  var counts = [u32(0); 256]
  for digit in 0..256 {
    invariant every d in 0..256 {
      counts[d] == if d < digit { total_of(tables, d) } else { 0 }
    }

    for table_number in 0..n {
      invariant counts[digit] == tables[..table_number].sum(table => Int(table[digit]))

      counts[digit] += tables[table_number][digit]
    }
  }

  counts
}

inline fn starts_of(counts: Table) -> Table {
  proved require sum_below(counts, 256) <= max_size
  claim every d in 0..256 { result[d] == sum_below(counts, d) }
  claim never panics

  var starts = [u32(0); 256], sum: u32 = 0
  for digit in 0..256 {
    invariant sum == sum_below(counts, digit)

    starts[digit] = sum
    sum += counts[digit]
  }

  starts
}

// Calls `put(from, to, is_first)` for each item in order, where `from` is its position now, and
// `to` is its position once the items are stably sorted by digit. `counts` has how many items have
// each digit. `is_first` marks the first of every eight, for a prefetch, and is a constant once
// this is unrolled.
pub inline fn distribute<T: Plain>(
  items: [T],
  counts: Table,
  digit_of: fn(T) -> u8,
  put: fn(Int, Int, Bool),
) {
  spec all_digits = digits_by(items, digit_of)

  require items.size <= max_size
  proved require are_counts_of(counts, all_digits)

  proof counts_add_up(counts, all_digits)
  var next = starts_of(counts), digits = [u8(0); margin + block_size], repeats = [u8(0); block_size]
  proof starts_are_ready(next, all_digits)
  var at: Size = 0
  while at < items.size {
    invariant is_ready(next, all_digits, at) and at <= items.size

    block = items[at..min(at + block_size, items.size)]
    for k in 0..block.size {
      invariant every i in 0..k { digits[margin + i] == all_digits[at + i] }

      digits[margin + k] = digit_of(block[k])
    }

    note_repeats(digits, block.size, edit repeats)
    for group in 0..block.size / 8 {
      invariant is_ready(next, all_digits, at + 8 * group)

      items.prefetch(at + 8 * group + read_ahead)
      for half in 0..2 {
        invariant is_ready(next, all_digits, at + 8 * group + 4 * half)

        k = 8 * group + 4 * half
        proof four_places(next, all_digits, at + k, digits[margin..], k)
        spec before = next
        (a, b, c, d) = take_four(edit next, digits[margin..], repeats, k, items.size)
        proof four_are_taken(before, next, all_digits, at + k, digits[margin..], k)
        prove a == places(all_digits)[at + k] and b == places(all_digits)[at + k + 1]
        prove c == places(all_digits)[at + k + 2] and d == places(all_digits)[at + k + 3]
        put(at + k, a, half == 0)
        put(at + k + 1, b, false)
        put(at + k + 2, c, false)
        put(at + k + 3, d, false)
      }
    }

    for k in block.size / 8 * 8..block.size {
      invariant is_ready(next, all_digits, at + k)

      digit = digits[margin + k]
      proof one_place(next, all_digits, at + k)
      spec before = next
      put(at + k, next[digit], false)
      next[digit] += 1
      proof one_is_taken(before, next, all_digits, at + k)
    }

    at += block.size
  }
}

// Notes, for each of a block's digits, how many of the earlier ones in its four are equal to it.
inline fn note_repeats(
  digits: [u8; margin + block_size],
  size: Size,
  edit repeats: [u8; block_size],
) {
  require size <= block_size
  claim every i in 0..size { repeats[i] == repeats_at(digits[margin..], i) }
  claim never panics

  for row in 0..size.ceil_div(32) {
    for k in 0..32 {
      repeats[32 * row + k] = repeats_before(digits, margin + 32 * row + k, k % 4)
    }
  }
}

// How many of the `reach` digits before this one are equal to it, where `reach` is at most 3.
inline fn repeats_before(digits: [u8], at: Int, reach: Int) -> u8 {
  u8((digits[at] == digits[at - 1]) & (reach >= 1))
    + u8((digits[at] == digits[at - 2]) & (reach >= 2))
    + u8((digits[at] == digits[at - 3]) & (reach >= 3))
}

// Takes the next free position for each of four digits. One at a time would keep reading a position
// that was just written, so this reads all four first, and makes up for the digits that repeat.
// Unlike the one in placing.stet, it's told the repeats, which `note_repeats` found for the block.
inline fn take_four(
  edit next: Table,
  digits: [u8],
  repeats: [u8],
  at: Int,
  size: Size,
) -> (Int, Int, Int, Int) {
  proved require 0 <= at
    and at % 4 == 0
    and at + 4 <= min(digits.size, repeats.size)
    and every i in at..at + 4 {
      repeats[i] == repeats_at(digits, i) and next_free(next, digits, i) < size
    }

  proved require size <= max_size
  claim result.0 == next_free(old next, digits, at)
    and result.1 == next_free(old next, digits, at + 1)
  claim result.2 == next_free(old next, digits, at + 2)
    and result.3 == next_free(old next, digits, at + 3)
  claim has_taken_four(old next, next, digits, at)
  claim never panics

  (a, b, c, d) = (digits[at], digits[at + 1], digits[at + 2], digits[at + 3])
  first = position(Int(next[a]), size)
  second = position(Int(next[b]) + repeats[at + 1], size)
  third = position(Int(next[c]) + repeats[at + 2], size)
  fourth = position(Int(next[d]) + repeats[at + 3], size)
  next[a] = u32(first + 1)
  next[b] = u32(second + 1)
  next[c] = u32(third + 1)
  next[d] = u32(fourth + 1)
  (first, second, third, fourth)
}

// This one guard stands in for those on all that's then done with the position.
inline fn position(at: Int, size: Size) -> Int {
  require at < size

  at
}
