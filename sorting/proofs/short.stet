// Why the byte-sized tables give the positions that a stable sort would.

part of short

// The two passes

// The digit that has this slot in a Table.
spec fn digit_in(slot: Int) -> Int { slot % 32 * 8 + slot / 32 }

spec fn padded_size(size: Int) -> Int { (size + group_size - 1) / group_size * group_size }

spec fn key_at(all_keys: [Int], at: Int) -> Int {
  if 0 <= at < all_keys.size { all_keys[at] } else { 0xffff }
}

spec fn padded_keys(all_keys: [Int]) -> [Int] {
  range_list(0, padded_size(all_keys.size)).map(at => key_at(all_keys, at))
}

spec fn padded_lows(all_keys: [Int]) -> [Int] {
  opaque

  claim result.size == padded_size(all_keys.size)
  claim every at in 0..result.size { result[at] == key_at(all_keys, at) % 256 }

  padded_keys(all_keys).map(key => key % 256)
}

// The first `count` slots are those of the keys, and then of the padding.
spec fn Slots.are_set(self, all_keys: [Int], count: Int) -> Bool {
  count <= max_size + group_size
    and all_keys.all(key => 0 <= key <= 0xffff)
    and every at in 0..count {
      digit_in(@lows[at]) == key_at(all_keys, at) % 256
        and digit_in(@highs[at] / 256) == key_at(all_keys, at) / 256
        and (at >= all_keys.size or @highs[at] % 256 == at)
    }
}

// Each item's position and high byte are where a sort by the low byte puts them.
spec fn is_halfway(halfway: [u8; 2 * max_size], all_keys: [Int]) -> Bool {
  opaque

  all_keys.size <= max_size
    and all_keys.all(key => 0 <= key <= 0xffff)
    and every i in 0..padded_size(all_keys.size) {
      to = places(padded_lows(all_keys))[i]
      0 <= to < max_size
        and digit_in(halfway[2 * to + 1]) == key_at(all_keys, i) / 256
        and (i >= all_keys.size or halfway[2 * to] == i)
    }
}

spec fn highs_in(halfway: [u8; 2 * max_size], size: Int) -> [Int] {
  opaque

  require 0 <= size <= max_size
  claim result.size == padded_size(size)
  claim every at in 0..result.size { result[at] == digit_in(halfway[2 * at + 1]) }

  range_list(0, padded_size(size)).map(at => digit_in(halfway.get(2 * at + 1) else 0))
}

// These two hand a pass the digits that it sorts by.
inline fn Slots.low_bytes(self) -> ProofOnly<List<Int>> { proof_only(padded_lows(@all_keys)) }

inline fn high_bytes(halfway: [u8; 2 * max_size], size: Size) -> ProofOnly<List<Int>> {
  require size <= max_size

  proof_only(highs_in(halfway, size))
}

// For each item, how many calls of `put` come before its own.
spec fn visits(all_keys: [Int]) -> [Int] {
  opaque

  claim result.size == all_keys.size

  places(padded_lows(all_keys))[..all_keys.size].map(at => visit_to(padded_size(all_keys.size), at))
}

// The visit on which the second pass reaches a position. It undoes `item_at`.
spec fn visit_to(size: Int, at: Int) -> Int {
  part = Int(at >= size / 4) + Int(at >= 2 * (size / 4)) + Int(at >= 3 * (size / 4))
  4 * (at - part_start(size, 4, part)) + part
}

// This visit moves the item that it should, to where it should go.
spec fn is_right_visit(all_keys: [Int], visit: Int, from: Int, to: Int) -> Bool {
  (to >= all_keys.size or (0 <= from < all_keys.size and 0 <= to and to == places(all_keys)[from]))
    and every i in 0..all_keys.size {
      if visits(all_keys)[i] == visit { i == from and to < all_keys.size }
    }
}

spec fn is_moved_before_visit<T: Exact>(
  before: [T],
  after: [T],
  all_keys: [Int],
  visit: Int,
) -> Bool {
  before.size == all_keys.size and after.size == all_keys.size and every i in 0..all_keys.size {
    to = places(all_keys)[i]
    if visits(all_keys)[i] < visit { 0 <= to < after.size and identical(after[to], before[i]) }
  }
}

proof fn every_item_is_visited(all_keys: [Int]) {
  claim every i in 0..all_keys.size { 0 <= visits(all_keys)[i] < padded_size(all_keys.size) }

  places_are_stable_order(padded_lows(all_keys))
}

// Between them, the two passes sort the items, and leave the padding last.
proof fn two_passes_sort(halfway: [u8; 2 * max_size], all_keys: [Int]) {
  require is_halfway(halfway, all_keys), all_keys.size <= max_size

  spec (lows, moved) = (padded_lows(all_keys), highs_in(halfway, all_keys.size))
  claim every i in 0..lows.size {
    0 <= places(lows)[i] < lows.size
      and places(moved)[places(lows)[i]] == if i < all_keys.size { places(all_keys)[i] } else { i }
  }

  padded = padded_keys(all_keys)
  places_are_stable_order(lows)
  stable.two_passes_sort(padded, lows, padded.map(key => key / 256), moved)
  stable.padding_stays_last(all_keys, padded, 0xffff)
}

proof fn second_pass_visit(
  halfway: [u8; 2 * max_size],
  all_keys: [Int],
  visit: Int,
  at: Int,
  to: Int,
) {
  spec size = padded_size(all_keys.size)

  require is_halfway(halfway, all_keys), all_keys.size <= max_size
  require 0 <= visit < size, at == item_at(size, 4, visit), 0 <= at < size
  require to == places(highs_in(halfway, all_keys.size))[at]

  claim is_right_visit(all_keys, visit, halfway[2 * at], to)

  lows = padded_lows(all_keys)
  two_passes_sort(halfway, all_keys)
  places_are_stable_order(all_keys)
  stable.every_position_is_filled(lows, places(lows))
  prove places(lows).has(at)
}

// One pass

spec fn wrapped(number: Int) -> Int { number.floor_mod(256) }

spec fn byte_of(word: u64, at: Int) -> Int {
  require 0 <= at < 8

  (word >> (8 * at)) & 0xff
}

// Where a part begins, when `size` items are cut into one part or four.
spec fn part_start(size: Int, parts: Int, part: Int) -> Int {
  if part >= parts { return size }
  match part {
    1 => size / 4
    2 => 2 * (size / 4)
    3 => 3 * (size / 4)
    else => 0
  }
}

// The position that a pass reaches on this visit.
spec fn item_at(size: Int, parts: Int, visit: Int) -> Int {
  if parts == 1 { visit } else { part_start(size, 4, visit % 4) + visit / 4 }
}

// How far a part has got, after this many visits.
spec fn reached(size: Int, parts: Int, part: Int, visit: Int) -> Int {
  if parts == 1 { visit } else { part_start(size, 4, part) + (visit + 3 - part) / 4 }
}

// How many of the items from `start` up to `end` have this digit, modulo 256.
spec fn count_between(digits: [Int], digit: Int, start: Int, end: Int) -> Int {
  wrapped(next_place(digits, digit, end) - next_place(digits, digit, start))
}

spec fn are_counted<parts>(tables: [Table; parts], digits: [Int], visit: Int) -> Bool {
  opaque

  every part in 0..parts {
    (start, end) = (part_start(digits.size, parts, part), reached(digits.size, parts, part, visit))
    every slot in 0..256 {
      tables[part][slot] == count_between(digits, digit_in(slot), start, end)
    }
  }
}

// How many earlier items of its part have the same digit as this visit's.
spec fn earlier_at(digits: [Int], parts: Int, visit: Int) -> Int {
  opaque

  at = item_at(digits.size, parts, visit)
  start = if parts == 1 { 0 } else { part_start(digits.size, 4, visit % 4) }
  count_between(digits, digits.get(at) else 0, start, at)
}

proof fn nothing_is_counted<parts>(tables: [Table; parts], digits: [Int]) {
  require parts == 1 or parts == 4
  require every part in 0..parts {
    every slot in 0..256 { tables[part][slot] == 0 }
  }

  claim are_counted(tables, digits, 0)
}

proof fn one_is_counted<parts>(
  before: [Table; parts],
  tables: [Table; parts],
  digits: [Int],
  visit: Int,
  slot: u8,
) {
  spec (part, at) = (visit % parts, item_at(digits.size, parts, visit))

  require parts == 1 or parts == 4, digits.size % group_size == 0, 0 <= visit < digits.size
  require 0 <= at < digits.size, digits[at] == digit_in(slot), are_counted(before, digits, visit)
  require every p in 0..parts {
    every s in 0..256 {
      tables[p][s] == if p == part and s == slot { (before[p][s] + 1) % 256 } else { before[p][s] }
    }
  }

  claim are_counted(tables, digits, visit + 1)
  claim before[part][slot] == earlier_at(digits, parts, visit)

  stable.next_place_steps(digits, at)
  prove reached(digits.size, parts, part, visit) == at
  prove every p in 0..parts {
    reached(digits.size, parts, p, visit + 1)
      == reached(digits.size, parts, p, visit) + Int(p == part)
  }

  prove every s in 0..256 { (digit_in(s) == digits[at]) == (s == slot) }
}

// A part's table holds its counts, or once this slot has been reached, its first places.
spec fn entry(digits: [Int], parts: Int, part: Int, slot: Int, is_start: Bool) -> Int {
  (start, end) = (part_start(digits.size, parts, part), part_start(digits.size, parts, part + 1))
  if is_start {
    wrapped(next_place(digits, digit_in(slot), start))
  } else {
    count_between(digits, digit_in(slot), start, end)
  }
}

// Counts have been replaced by first places, in the rows before this one of this part's table.
spec fn are_starts_up_to<parts>(
  tables: [Table; parts],
  digits: [Int],
  row: Int,
  part: Int,
) -> Bool {
  every p in 0..parts {
    every slot in 0..256 {
      tables[p][slot]
        == entry(digits, parts, p, slot, slot / 32 < row or (slot / 32 == row and p < part))
    }
  }
}

// Each lane has this part's first place for its digit in this row. If `is_total`, that's counted
// from the lane's first place of all.
spec fn are_lanes_at(
  lanes: Row,
  digits: [Int],
  parts: Int,
  row: Int,
  part: Int,
  is_total: Bool,
) -> Bool {
  every k in 0..32 {
    lanes[k] == wrapped(
      next_place(digits, 8 * k + row, part_start(digits.size, parts, part))
        - if is_total { next_place(digits, 8 * k, 0) } else { 0 }
    )
  }
}

proof fn row_is_added(
  before: Row,
  lanes: Row,
  table: Table,
  digits: [Int],
  parts: Int,
  row: Int,
  part: Int,
  is_total: Bool,
) {
  require 0 <= row < 8, are_lanes_at(before, digits, parts, row, part, is_total)
  require every slot in 32 * row..32 * row + 32 {
    table[slot] == entry(digits, parts, part, slot, false)
  }

  require every k in 0..32 { lanes[k] == (before[k] + table[32 * row + k]) % 256 }
  claim are_lanes_at(lanes, digits, parts, row, part + 1, is_total)
}

proof fn next_row(lanes: Row, digits: [Int], parts: Int, row: Int, is_total: Bool) {
  require parts > 0, are_lanes_at(lanes, digits, parts, row, parts, is_total)
  claim are_lanes_at(lanes, digits, parts, row + 1, 0, is_total)

  prove every k in 0..32 {
    next_place(digits, 8 * k + row, digits.size) == next_place(digits, 8 * k + row + 1, 0)
  }
}

// How many digits are in the lanes from `first` up to `end`, modulo 256.
spec fn lanes_total(digits: [Int], first: Int, end: Int) -> Int {
  wrapped(next_place(digits, 8 * max(end, 0), 0) - next_place(digits, 8 * max(first, 0), 0))
}

proof fn nothing_is_negative(digits: [Int]) {
  require digits.all(digit => digit >= 0)
  claim next_place(digits, 0, 0) == 0
}

proof fn place_from_tables<parts>(
  tables: [Table; parts],
  earlier: [u8; max_size],
  digits: [Int],
  visit: Int,
  slot: u8,
) {
  spec at = item_at(digits.size, parts, visit)

  require parts == 1 or parts == 4, 0 <= visit < digits.size <= max_size, 0 <= at < digits.size
  require digits[at] == digit_in(slot), earlier[visit] == earlier_at(digits, parts, visit)
  require are_starts_up_to(tables, digits, 8, 0)

  claim (tables[visit % parts][slot] + earlier[visit]) % 256 == places(digits)[at]

  stable.next_place_steps(digits, at)
}
