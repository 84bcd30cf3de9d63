// The two passes for an array whose positions fit in a byte. Its counts fit in bytes too, so a
// table of them is only a few vectors, and takes very little time to clear and add up.

import ./keys { Half, Order }
import ./rank_types { Rank }
import ./stable { is_moved, places }

pub const max_size = 256

// The passes take this many items at a time, and the array is padded to a multiple of it.
const group_size = 8

const lane_count = 16

type GroupCount = Int where 0 <= it <= max_size / group_size

pub simd fn sort<T: Half>(edit values: [T], order: Order) {
  require values.size <= max_size

  var input = [T.from_bit_pattern(0); max_size]
  input[..values.size].copy_from(values)
  size = values.size
  place_each(digits_of(values, order), size, (from, to) => { values[to] = input[from] })
}

pub simd fn sort_with_indexes<T: Half, I: Plain>(
  edit values: [T],
  edit indexes: [I],
  edit scratch: [T],
  edit index_scratch: [I],
  order: Order,
) {
  require values.size <= max_size, indexes.size == values.size
  require scratch.size >= values.size, index_scratch.size >= values.size

  size = values.size
  edit input = scratch[..size]
  edit input_indexes = index_scratch[..size]
  input.copy_from(values)
  input_indexes.copy_from(indexes)
  place_each(digits_of(values, order), size, (from, to) => {
    values[to] = input[from]
    indexes[to] = input_indexes[from]
  })
}

pub simd fn rank<T: Half, R: Rank>(values: [T], edit ranks: [R], order: Order) {
  require values.size <= max_size, ranks.size == values.size

  place_each(digits_of(values, order), values.size, (from, to) => { ranks[from] = R.from_int(to) })
}

// The second pass for a small bucket of a long array, whose keys all have the same high byte.
pub simd fn move_by_low_byte<T: Half, I: Plain>(
  values: [T],
  indexes: [I],
  edit out: [T],
  edit out_indexes: [I],
  order: Order,
) {
  require values.size <= max_size, indexes.size == values.size
  require out.size == values.size, out_indexes.size == values.size
  claim is_moved(values, out, places(keys.digits_of(values, :low, order)))
  claim is_moved(indexes, out_indexes, places(keys.digits_of(values, :low, order)))
  claim never panics

  digits = digits_of(values, order)
  distribute<1>(
    values.size.ceil_div(group_size),
    at => digits.lows[at],
    (from, to) => {
      if from < values.size {
        out[to] = values[from]
        out_indexes[to] = indexes[from]
      }
    },
  )
}

// The bytes of each key, as slots in a Table. The low byte of each of `highs` is its position.
type Digits { lows: [u8; max_size + group_size], highs: [u16; max_size + group_size] }

inline fn digits_of<T: Half>(values: [T], order: Order) -> Digits {
  require values.size <= max_size

  var digits = Digits { lows: [0; max_size + group_size], highs: [0; max_size + group_size] }
  size = values.size
  if size < lane_count {
    for at, value in values { digits.set(at, keys.key(value, order)) }
  } else {
    for row in 0..size.ceil_div(lane_count) {
      // The last row overlaps the one before it.
      at = min(row * lane_count, size - lane_count)
      for k in 0..lane_count { digits.set(at + k, keys.key(values[at + k], order)) }
    }
  }

  // The padding has the highest key and comes last, so it stays last.
  for k in 0..group_size { digits.lows[size + k] = 0xff }
  for k in 0..group_size { digits.highs[size + k] = 0xff00 }
  digits
}

inline fn Digits.set(edit self, at: Int, key: u16) {
  require 0 <= at < max_size

  // This rotates both bytes right by three bits.
  slots = ((key >> 3) & 0x1f1f) | ((key & 0x0707) << 5)
  @lows[at] = u8(slots & 0xff)
  @highs[at] = (slots & 0xff00) | u16(at)
}

// Calls `put(from, to)` for each item, where `to` is its position once it's sorted.
inline fn place_each(digits: Digits, size: Size, put: fn(Int, Int)) {
  require size <= max_size

  groups = size.ceil_div(group_size)
  var halfway = [u8(0); 2 * max_size]
  distribute<1>(
    groups,
    at => digits.lows[at],
    (at, to) => halfway.store_le16(2 * to, digits.highs[at]),
  )

  // Real data crowds into a few high bytes.
  distribute<4>(
    groups,
    at => halfway[2 * at + 1],
    (at, to) => {
      if to < size { put(halfway[2 * at], to) }
    },
  )
}

// One stable pass, which calls `put(from, to)` for each item. It works through several parts of the
// array side by side, each with its own table, so that equal digits needn't wait for each other.
inline fn distribute<parts>(groups: GroupCount, slot_at: fn(Int) -> u8, put: fn(Int, Int)) {
  step = group_size / parts
  var tables = [[u8(0); 256]; parts], earlier = [u8(0); max_size]

  // Noting how many came before each item leaves the second loop with no table to update.
  for group in 0..groups {
    var notes: u64 = 0
    for k in 0..group_size {
      part = k % parts
      slot = slot_at((part * groups + group) * step + k / parts)
      count = tables[part][slot]
      notes |= u64(count) << (8 * k)
      tables[part][slot] = count +% 1
    }

    earlier.store_le64(group * group_size, notes)
  }

  counts_to_starts(edit tables)
  for group in 0..groups {
    for k in 0..group_size {
      part = k % parts
      from = (part * groups + group) * step + k / parts
      put(from, tables[part][slot_at(from)] +% earlier[group * group_size + k])
    }
  }
}

// A count or a position for each digit, modulo 256. That loses nothing, since only the end of the
// last bucket can reach 256. A digit's low three bits pick its row and the rest pick its lane, so
// most of a running total is sums of whole rows.
type Table = [u8; 256]

type Row = [u8; 32]

inline fn counts_to_starts<parts>(edit tables: [Table; parts]) {
  var totals = [u8(0); 32]
  for row in 0..8 {
    for part in 0..parts { totals = plus(totals, row_of(tables[part], row)) }
  }

  var starts = shifted<1>(totals)
  starts = plus(starts, shifted<1>(starts))
  starts = plus(starts, shifted<2>(starts))
  starts = plus(starts, shifted<4>(starts))
  starts = plus(starts, shifted<8>(starts))
  starts = plus(starts, shifted<16>(starts))
  for row in 0..8 {
    for part in 0..parts {
      counts = row_of(tables[part], row)
      for k in 0..32 { tables[part][32 * row + k] = starts[k] }
      starts = plus(starts, counts)
    }
  }
}

inline fn row_of(table: Table, row: Int) -> Row {
  var out = [u8(0); 32]
  for k in 0..32 { out[k] = table[32 * row + k] }
  out
}

inline fn plus(a: Row, b: Row) -> Row {
  var out = [u8(0); 32]
  for k in 0..32 { out[k] = a[k] +% b[k] }
  out
}

inline fn shifted<lanes>(row: Row) -> Row {
  var out = [u8(0); 32]
  for k in 0..32 {
    out[k] = if k >= lanes { row[k - lanes] } else { 0 }
  }

  out
}
