// Counts and places the items of a long array by a byte-wide digit, with tables of 32-bit numbers.

// The longest array whose positions fit in a Table.
pub const max_size = 0xffff_ffff

// A count or a position for each digit.
pub type Table = [u32; 256]

// The size of each of several tables that take turns. The spare cache line keeps them from
// competing for the same places in the cache.
pub const padded_size = 256 + 16

// How far ahead to ask for the input, in items.
pub const read_ahead = 1024

// Digits are worked out a block at a time, since vector instructions can do that, but can't count.
const block_size = 1024

// Spare items before a block's digits, so that the first of them can be compared with earlier ones.
const margin = 64

// Returns how many items have each digit. It takes turns among `n` tables, so that in a run of
// similar values one increment doesn't have to wait for the one before it.
pub inline fn count<T: Plain, n>(items: [T], digit_of: fn(T) -> u8) -> Table {
  require items.size <= max_size, n > 0

  var tables = [[u32(0); padded_size]; n], digits = [u8(0); block_size]
  for index in 0..items.size.ceil_div(block_size) {
    at = index * block_size
    block = items[at..min(at + block_size, items.size)]
    for k in 0..block.size { digits[k] = digit_of(block[k]) }
    if steady_count(digits[..block.size]) is some(steady) {
      for line in 0..block_size / 32 { items.prefetch(at + 32 * line + 2 * read_ahead) }
      tables[0][digits[0]] += u32(steady)
      tables[0][0xff] += u32(block.size - steady)
      continue
    }

    for group in 0..block.size / 16 {
      items.prefetch(at + 16 * group + read_ahead)
      for k in 0..16 { tables[k % n][digits[16 * group + k]] += 1 }
    }

    for k in block.size / 16 * 16..block.size { tables[0][digits[k]] += 1 }
  }

  total(tables)
}

// In slowly changing data, a whole block often has one digit, apart from the NaNs' 0xff. If this
// one does, returns how many have that digit, which vectors can count.
inline fn steady_count(digits: [u8]) -> Size? {
  require 1 <= digits.size <= block_size

  first = digits[0]
  if digits[digits.size / 2] != first or digits[digits.size - 1] != first { return none }
  var steady: u16 = 0, others: u8 = 0
  for digit in digits {
    steady += u16(digit == first)
    others |= u8((digit != first) & (digit != 0xff))
  }

  if others == 0 { steady } else { none }
}

pub inline fn total<n>(tables: [[u32; padded_size]; n]) -> Table {
  var counts = [u32(0); 256]
  for digit in 0..256 {
    for table in 0..n { counts[digit] += tables[table][digit] }
  }

  counts
}

pub inline fn starts_of(counts: Table) -> Table {
  var starts = [u32(0); 256], sum: u32 = 0
  for digit in 0..256 {
    starts[digit] = sum
    sum += counts[digit]
  }

  starts
}

// Calls `put(from, to, is_first)` for each item in turn, where `from` is its position now, and `to`
// is its position once the items are stably sorted by digit. `counts` has how many items have each
// digit. `is_first` marks the first of every eight, for a prefetch, and is a constant once this is
// unrolled.
pub inline fn distribute<T: Plain>(
  items: [T],
  counts: Table,
  digit_of: fn(T) -> u8,
  put: fn(Int, Int, Bool),
) {
  require items.size <= max_size

  var next = starts_of(counts), digits = [u8(0); margin + block_size], repeats = [u8(0); block_size]
  for start in 0..items.size.ceil_div(block_size) {
    at = start * block_size
    block = items[at..min(at + block_size, items.size)]
    for k in 0..block.size { digits[margin + k] = digit_of(block[k]) }
    for row in 0..block.size.ceil_div(32) {
      for k in 0..32 {
        repeats[32 * row + k] = repeats_before(digits, margin + 32 * row + k, k % 4)
      }
    }

    for group in 0..block.size / 8 {
      items.prefetch(at + 8 * group + read_ahead)
      for half in 0..2 {
        k = 8 * group + 4 * half
        (a, b, c, d) = take_four(edit next, digits[margin..], repeats, k, items.size)
        put(at + k, a, half == 0)
        put(at + k + 1, b, false)
        put(at + k + 2, c, false)
        put(at + k + 3, d, false)
      }
    }

    for k in block.size / 8 * 8..block.size {
      put(at + k, next[digits[margin + k]], false)
      next[digits[margin + k]] += 1
    }
  }
}

// How many of the `reach` digits before this one are equal to it, where `reach` is at most 3.
inline fn repeats_before(digits: [u8], at: Int, reach: Int) -> u8 {
  u8((digits[at] == digits[at - 1]) & (reach >= 1))
    + u8((digits[at] == digits[at - 2]) & (reach >= 2))
    + u8((digits[at] == digits[at - 3]) & (reach >= 3))
}

// Takes the next free position for each of four digits. One at a time would keep reading a position
// that was just written, so this reads all four first, and makes up for the digits that repeat.
inline fn take_four(
  edit next: Table,
  digits: [u8],
  repeats: [u8],
  at: Int,
  size: Size,
) -> (Int, Int, Int, Int) {
  (a, b, c, d) = (digits[at], digits[at + 1], digits[at + 2], digits[at + 3])
  first = position(Int(next[a]), size)
  second = position(Int(next[b]) + repeats[at + 1], size)
  third = position(Int(next[c]) + repeats[at + 2], size)
  fourth = position(Int(next[d]) + repeats[at + 3], size)
  next[a] = u32(first + 1)
  next[b] = u32(second + 1)
  next[c] = u32(third + 1)
  next[d] = u32(fourth + 1)
  (first, second, third, fourth)
}

// This one guard stands in for those on all that's then done with the position.
inline fn position(at: Int, size: Size) -> Int {
  require at < size

  at
}
