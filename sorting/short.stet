// The two passes for an array whose positions fit in a byte. Its counts fit in bytes too, so a
// table of them is only a few vectors, and takes very little time to clear and add up.

part proofs/short

import ../order/keys { Half, Order, keys_of }
import ../order/rank_types { Rank }
import ../order/stable {
  count_below, is_moved, is_moved_up_to, next_place, places, places_are_stable_order,
}

pub const max_size = 256

// The passes take this many items at a time, and the array is padded to a multiple of it.
const group_size = 8

const lane_count = 16

type GroupCount = Int where 0 <= it <= max_size / group_size

pub simd fn sort<T: Half>(edit values: [T], order: Order) {
  spec all_keys = keys_of(old values, order)

  require values.size <= max_size
  claim is_moved(old values, values, places(all_keys))
  claim never panics

  var input = [T.from_bit_pattern(0); max_size]
  input[..values.size].copy_from(values)
  size = values.size
  proof places_are_stable_order(all_keys)
  spec var done = 0
  place_each(slots_of(values, order), size, (visit, from, to) => {
    invariant is_moved_before_visit(old values, values, all_keys, done)

    prove visit == done and is_right_visit(all_keys, visit, from, to)
    if to < size { values[to] = input[from] }
    spec done += 1
  })

  proof every_item_is_visited(all_keys)
}

pub simd fn sort_with_indexes<T: Half, I: Plain>(
  edit values: [T],
  edit indexes: [I],
  edit scratch: [T],
  edit index_scratch: [I],
  order: Order,
) {
  spec all_keys = keys_of(old values, order)

  require values.size <= max_size, indexes.size == values.size
  require scratch.size >= values.size, index_scratch.size >= values.size
  claim is_moved(old values, values, places(all_keys))
  claim is_moved(old indexes, indexes, places(all_keys))
  claim never panics

  size = values.size
  edit input = scratch[..size]
  edit input_indexes = index_scratch[..size]
  input.copy_from(values)
  input_indexes.copy_from(indexes)
  proof places_are_stable_order(all_keys)
  spec var done = 0
  place_each(slots_of(values, order), size, (visit, from, to) => {
    invariant is_moved_before_visit(old values, values, all_keys, done)
    invariant is_moved_before_visit(old indexes, indexes, all_keys, done)

    prove visit == done and is_right_visit(all_keys, visit, from, to)
    if to < size {
      values[to] = input[from]
      indexes[to] = input_indexes[from]
    }

    spec done += 1
  })

  proof every_item_is_visited(all_keys)
}

pub simd fn rank<T: Half, R: Rank>(values: [T], edit ranks: [R], order: Order) {
  spec all_keys = keys_of(values, order)

  require values.size <= max_size, ranks.size == values.size
  claim every i in 0..values.size { ranks[i].as_int() == places(all_keys)[i] }
  claim never panics

  spec var done = 0
  place_each(slots_of(values, order), values.size, (visit, from, to) => {
    invariant every i in 0..values.size {
      if visits(all_keys)[i] < done { ranks[i].as_int() == places(all_keys)[i] }
    }

    prove visit == done and is_right_visit(all_keys, visit, from, to)
    if to < values.size { ranks[from] = R.from_int(to) }
    spec done += 1
  })

  proof every_item_is_visited(all_keys)
}

// The second pass for a small bucket of a long array, whose keys all have the same high byte.
pub simd fn move_by_low_byte<T: Half, I: Plain>(
  values: [T],
  indexes: [I],
  edit out: [T],
  edit out_indexes: [I],
  order: Order,
) {
  spec lows = keys.digits_of(values, :low, order)

  require values.size <= max_size, indexes.size == values.size
  require out.size == values.size, out_indexes.size == values.size
  claim is_moved(values, out, places(lows)) and is_moved(indexes, out_indexes, places(lows))
  claim never panics

  slots = slots_of(values, order)
  spec padded = padded_lows(keys_of(values, order))
  proof places_are_stable_order(lows)
  proof stable.padding_stays_last(lows, padded, 0xff)
  spec var done = 0
  distribute<1>(
    values.size.ceil_div(group_size),
    slots.low_bytes(),
    at => slots.lows[at],
    (_visit, from, to) => {
      invariant is_moved_up_to(values, out, places(lows), min(done, values.size))
      invariant is_moved_up_to(indexes, out_indexes, places(lows), min(done, values.size))

      prove _visit == done and from == _visit and to == places(padded)[from]
      if from < values.size {
        out[to] = values[from]
        out_indexes[to] = indexes[from]
      }

      spec done += 1
    },
  )
}

// The bytes of each key, as slots in a Table. The low byte of each of `highs` is its position.
type Slots {
  lows: [u8; max_size + group_size],
  highs: [u16; max_size + group_size],
  all_keys: ProofOnly<List<Int>>,
}

inline fn slots_of<T: Half>(values: [T], order: Order) -> Slots {
  spec all_keys = keys_of(values, order)

  require values.size <= max_size
  claim result.all_keys == all_keys and result.are_set(all_keys, values.size + group_size)
  claim never panics

  var slots = Slots {
    lows: [0; max_size + group_size],
    highs: [0; max_size + group_size],
    all_keys: proof_only(all_keys),
  }

  size = values.size
  if size < lane_count {
    for at, value in values {
      invariant slots.are_set(all_keys, at)

      slots.set(at, keys.key(value, order))
    }
  } else {
    for row in 0..size.ceil_div(lane_count) {
      invariant slots.are_set(all_keys, min(row * lane_count, size))

      // The last row overlaps the one before it.
      at = min(row * lane_count, size - lane_count)
      for k in 0..lane_count {
        invariant slots.are_set(all_keys, at + k)

        slots.set(at + k, keys.key(values[at + k], order))
      }
    }
  }

  // The padding has the highest key and comes last, so it stays last.
  for k in 0..group_size { slots.lows[size + k] = 0xff }
  for k in 0..group_size { slots.highs[size + k] = 0xff00 }
  slots
}

inline fn Slots.set(edit self, at: Int, key: u16) {
  require 0 <= at < max_size
  claim every i in 0..max_size {
    if i == at {
      digit_in(@lows[i]) == key % 256
        and digit_in(@highs[i] / 256) == key / 256
        and @highs[i] % 256 == i
    } else {
      @lows[i] == (old @lows)[i] and @highs[i] == (old @highs)[i]
    }
  }

  claim never panics

  // This rotates both bytes right by three bits.
  slots = ((key >> 3) & 0x1f1f) | ((key & 0x0707) << 5)
  prove digit_in(slots & 0xff) == key % 256 and digit_in(slots >> 8) == key / 256 by bits
  @lows[at] = u8(slots & 0xff)
  @highs[at] = (slots & 0xff00) | u16(at)
}

// Calls `put(visit, from, to)` for each item, where `visit` counts the calls, and `to` is the
// item's position once it's sorted. It does so for the padding too, and then `to` is `size` or
// more.
inline fn place_each(slots: Slots, size: Size, put: fn(Int, Int, Int)) {
  spec all_keys = slots.all_keys

  require size <= max_size
  proved require size == all_keys.size and slots.are_set(all_keys, size + group_size)

  groups = size.ceil_div(group_size)
  var halfway = [u8(0); 2 * max_size]
  first_pass(slots, groups, edit halfway)

  // Real data crowds into a few high bytes.
  distribute<4>(
    groups,
    high_bytes(halfway, size),
    at => halfway[2 * at + 1],
    (visit, at, to) => {
      proof second_pass_visit(halfway, all_keys, visit, at, to)
      put(visit, halfway[2 * at], to)
    },
  )
}

inline fn first_pass(slots: Slots, groups: GroupCount, edit halfway: [u8; 2 * max_size]) {
  spec all_keys = slots.all_keys
  spec lows = padded_lows(all_keys)

  proved require group_size * groups == padded_size(all_keys.size)
    and slots.are_set(all_keys, all_keys.size + group_size)
  claim is_halfway(halfway, all_keys)
  claim never panics

  proof places_are_stable_order(lows)
  spec var done = 0
  distribute<1>(
    groups,
    slots.low_bytes(),
    at => slots.lows[at],
    (_, at, to) => {
      invariant every i in 0..done {
        halfway[2 * places(lows)[i]] == slots.highs[i] % 256
          and halfway[2 * places(lows)[i] + 1] == slots.highs[i] / 256
      }

      prove at == done and to == places(lows)[at]
      halfway.store_le16(2 * to, slots.highs[at])
      spec done += 1
    },
  )
}

// One stable pass, which calls `put(visit, from, to)` for each item. It works through several parts
// of the array side by side, each with its own table, so equal digits needn't wait for each other.
inline fn distribute<parts>(
  groups: GroupCount,
  digits: ProofOnly<List<Int>>,
  slot_at: fn(Int) -> u8,
  put: fn(Int, Int, Int),
) {
  proved require (parts == 1 or parts == 4) and digits.size == group_size * groups
  proved require every i in 0..digits.size { digits[i] == digit_in(slot_at(i)) }

  var tables = [[u8(0); 256]; parts], earlier = [u8(0); max_size]
  count<parts>(groups, digits, slot_at, edit tables, edit earlier)
  counts_to_starts(edit tables, digits)
  for group in 0..groups {
    for k in 0..group_size {
      (visit, from) = (group * group_size + k, item_in<parts>(groups, group, k))
      slot = slot_at(from)
      proof place_from_tables(tables, earlier, digits, visit, slot)
      to = tables[k % parts][slot] +% earlier[visit]

      // Every place is below 256, so the wrapping has lost nothing.
      prove to == places(digits)[from]
      put(visit, from, to)
    }
  }
}

// The position of a group's k-th item. A group cycles through the parts.
inline fn item_in<parts>(groups: GroupCount, group: Int, k: Int) -> Int {
  proved require (parts == 1 or parts == 4) and 0 <= group < groups and 0 <= k < group_size
  claim result == item_at(group_size * groups, parts, group_size * group + k)
  claim 0 <= result < group_size * groups
  claim never panics

  (k % parts * groups + group) * (group_size / parts) + k / parts
}

// Counts each part's digits. Noting how many came before each item leaves the rest of the pass with
// no table to update.
inline fn count<parts>(
  groups: GroupCount,
  digits: ProofOnly<List<Int>>,
  slot_at: fn(Int) -> u8,
  edit tables: [Table; parts],
  edit earlier: [u8; max_size],
) {
  proved require (parts == 1 or parts == 4) and digits.size == group_size * groups
  proved require every i in 0..digits.size { digits[i] == digit_in(slot_at(i)) }
  proved require every part in 0..parts {
    every slot in 0..256 { tables[part][slot] == 0 }
  }

  claim are_counted(tables, digits, digits.size)
  claim every visit in 0..digits.size { earlier[visit] == earlier_at(digits, parts, visit) }

  proof nothing_is_counted(tables, digits)
  for group in 0..groups {
    invariant are_counted(tables, digits, group * group_size)
    invariant every visit in 0..group * group_size {
      earlier[visit] == earlier_at(digits, parts, visit)
    }

    var notes: u64 = 0
    for k in 0..group_size {
      invariant are_counted(tables, digits, group * group_size + k)
      invariant every j in 0..group_size {
        byte_of(notes, j)
          == if j < k { earlier_at(digits, parts, group * group_size + j) } else { 0 }
      }

      slot = slot_at(item_in<parts>(groups, group, k))
      spec before = tables
      seen = tables[k % parts][slot]
      notes = with_byte(notes, k, seen)
      tables[k % parts][slot] = seen +% 1
      proof one_is_counted(before, tables, digits, group * group_size + k, slot)
    }

    store_bytes(edit earlier, group * group_size, notes)
  }
}

inline fn with_byte(word: u64, at: Int, byte: u8) -> u64 {
  proved require 0 <= at < 8 and byte_of(word, at) == 0
  claim every j in 0..8 {
    byte_of(result, j) == if j == at { byte } else { byte_of(word, j) }
  } by bits

  claim never panics

  word | u64(byte) << (8 * at)
}

inline fn store_bytes(edit bytes: [u8; max_size], at: Int, word: u64) {
  proved require 0 <= at <= max_size - 8
  claim every i in 0..at + 8 {
    bytes[i] == if i < at { (old bytes)[i] } else { byte_of(word, i - at) }
  }

  claim never panics

  bytes.store_le64(at, word)
}

// A count or a position for each digit, modulo 256. That loses nothing, since only the end of the
// last bucket can reach 256. A digit's low three bits pick its row and the rest pick its lane, so
// most of a running total is sums of whole rows.
type Table = [u8; 256]

type Row = [u8; 32]

inline fn counts_to_starts<parts>(edit tables: [Table; parts], digits: ProofOnly<List<Int>>) {
  proved require (parts == 1 or parts == 4)
    and digits.size % group_size == 0
    and digits.all(digit => digit >= 0)
  proved require are_counted(tables, digits, digits.size)
  claim are_starts_up_to(tables, digits, 8, 0)
  claim never panics

  var totals = [u8(0); 32]
  for row in 0..8 {
    for part in 0..parts {
      spec before = totals
      totals = plus(totals, row_of(tables[part], row))
      proof row_is_added(before, totals, tables[part], digits, parts, row, part, true)
    }

    proof next_row(totals, digits, parts, row, true)
  }

  var starts = sums_before(totals, digits)
  for row in 0..8 {
    invariant are_lanes_at(starts, digits, parts, row, 0, false)
      and are_starts_up_to(tables, digits, row, 0)

    for part in 0..parts {
      invariant are_lanes_at(starts, digits, parts, row, part, false)
        and are_starts_up_to(tables, digits, row, part)

      counts = row_of(tables[part], row)
      set_row(edit tables[part], row, starts)
      starts = plus(starts, counts)
    }

    proof next_row(starts, digits, parts, row, false)
  }
}

// For each lane, the sum of the totals of the lanes before it.
inline fn sums_before(totals: Row, digits: ProofOnly<List<Int>>) -> Row {
  proved require digits.all(digit => digit >= 0)
  proved require every k in 0..32 { totals[k] == lanes_total(digits, k, k + 1) }
  claim every k in 0..32 { result[k] == wrapped(next_place(digits, 8 * k, 0)) }
  claim never panics

  proof nothing_is_negative(digits)
  var sums = shifted<1>(totals)
  sums = doubled<1>(sums, digits)
  sums = doubled<2>(sums, digits)
  sums = doubled<4>(sums, digits)
  sums = doubled<8>(sums, digits)
  doubled<16>(sums, digits)
}

// Each lane has the sum of the `width` totals before it, and this gives it twice as many.
inline fn doubled<width>(sums: Row, digits: ProofOnly<List<Int>>) -> Row {
  proved require every k in 0..32 { sums[k] == lanes_total(digits, k - width, k) }
  claim every k in 0..32 { result[k] == lanes_total(digits, k - 2 * width, k) }
  claim never panics

  plus(sums, shifted<width>(sums))
}

inline fn row_of(table: Table, row: Int) -> Row {
  proved require 0 <= row < 8
  claim every k in 0..32 { result[k] == table[32 * row + k] }

  var out = [u8(0); 32]
  for k in 0..32 { out[k] = table[32 * row + k] }
  out
}

inline fn set_row(edit table: Table, row: Int, lanes: Row) {
  proved require 0 <= row < 8
  claim every slot in 0..256 {
    table[slot] == if slot / 32 == row { lanes[slot % 32] } else { (old table)[slot] }
  }

  for k in 0..32 { table[32 * row + k] = lanes[k] }
}

inline fn plus(a: Row, b: Row) -> Row {
  claim every k in 0..32 { result[k] == (a[k] + b[k]) % 256 }

  var out = [u8(0); 32]
  for k in 0..32 { out[k] = a[k] +% b[k] }
  out
}

inline fn shifted<lanes>(row: Row) -> Row {
  claim every k in 0..32 {
    result[k] == if k >= lanes { row[k - lanes] } else { 0 }
  }

  var out = [u8(0); 32]
  for k in 0..32 {
    out[k] = if k >= lanes { row[k - lanes] } else { 0 }
  }

  out
}
