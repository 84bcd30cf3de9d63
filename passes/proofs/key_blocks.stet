// Why packing eight keys at a time keeps just the others, in order.

part of key_blocks

fn is_kept(lanes: u8, lane: Int) -> Bool {
  require 0 <= lane < 8

  (lanes >> lane) & 1 == 1
}

fn kept_before(lanes: u8, lane: Int) -> Int {
  require 0 <= lane <= 8

  (lanes & u8((1 << lane) - 1)).count_ones()
}

// The build works this out, so no proof has to follow how the table was made.
const are_picks_right: Bool = check_picks(picks)

fn check_picks(table: [[ByteOffset; 16]]) -> Bool {
  table.size == 256 and every lanes in 0..256 {
    every lane in 0..8 {
      not is_kept(u8(lanes), lane)
        or (table[lanes][2 * kept_before(u8(lanes), lane)] == 2 * lane
          and table[lanes][2 * kept_before(u8(lanes), lane) + 1] == 2 * lane + 1)
    }
  }
}

proof fn picks_are_right(lanes: u8) {
  claim picks.size == 256 and every lane in 0..8 {
    to = 2 * kept_before(lanes, lane)
    if is_kept(lanes, lane) {
      0 <= to < 15 and picks[lanes][to] == 2 * lane and picks[lanes][to + 1] == 2 * lane + 1
    }
  }

  prove are_picks_right

  kept_counts_rise(lanes)
}

proof fn kept_counts_rise(lanes: u8) {
  claim kept_before(lanes, 0) == 0 and kept_before(lanes, 8) == lanes.count_ones() by bits
  claim every lane in 0..8 {
    kept_before(lanes, lane + 1) == kept_before(lanes, lane) + Int(is_kept(lanes, lane))
      and kept_before(lanes, lane) <= lane
  } by bits
}

// The first `end` bytes have the kept keys of the first `at`, and those after that are untouched.
spec fn is_packed(input: [u8], block: [u8], dropped: Int, at: Int, end: Int) -> Bool {
  0 <= end <= at <= input.size
    and end % 2 == 0
    and block.size == input.size
    and keys_in(block[..end]) == keys_in(input)[..at / 2].filter(key => key != dropped)
    and every i in at..input.size { block[i] == input[i] }
}

spec fn has_packed(before: [u8], block: [u8], from: Int, to: Int, lanes: u8) -> Bool {
  0 <= to <= from <= block.size - 16
    and before.size == block.size
    and (every i in 0..block.size { to <= i < from + 16 or block[i] == before[i] })
    and every lane in 0..8 {
      at = to + 2 * kept_before(lanes, lane)
      if is_kept(lanes, lane) {
        0 <= at < block.size - 1
          and block[at] == before[from + 2 * lane]
          and block[at + 1] == before[from + 2 * lane + 1]
      }
    }
}

proof fn eight_are_packed(
  input: [u8],
  before: [u8],
  block: [u8],
  dropped: Int,
  at: Int,
  end: Int,
  lanes: u8,
) {
  require at % 2 == 0,
    is_packed(input, before, dropped, at, end),
    has_packed(before, block, at, end, lanes)
  require every lane in 0..8 {
    is_kept(lanes, lane) == (keys_in(input)[at / 2 + lane] != dropped)
  }

  claim is_packed(input, block, dropped, at + 16, end + 2 * lanes.count_ones())

  lanes_are_packed(input, before, block, dropped, at, end, lanes, 8)
}

proof fn lanes_are_packed(
  input: [u8],
  before: [u8],
  block: [u8],
  dropped: Int,
  at: Int,
  end: Int,
  lanes: u8,
  count: Int,
) {
  require at % 2 == 0,
    is_packed(input, before, dropped, at, end),
    has_packed(before, block, at, end, lanes)
  require every lane in 0..8 {
    is_kept(lanes, lane) == (keys_in(input)[at / 2 + lane] != dropped)
  }

  require 0 <= count <= 8
  decreases count

  spec kept = kept_before(lanes, count)
  claim kept <= count
    and keys_in(block[..end + 2 * kept])
      == keys_in(input)[..at / 2 + count].filter(key => key != dropped)

  kept_counts_rise(lanes)
  if count == 0 { return }

  lanes_are_packed(input, before, block, dropped, at, end, lanes, count - 1)
  next = keys_in(input)[at / 2 + count - 1]
  prove kept == kept_before(lanes, count - 1) + Int(next != dropped)
  if next != dropped {
    prove block[end + 2 * kept - 2] + 256 * block[end + 2 * kept - 1] == next
  }
}

// Dropping a key leaves just the block's other keys, whether or not it was padded with more copies.
pub proof fn only_copies_are_dropped(block: [Int], padded: [Int], dropped: Int) {
  spec kept = padded.filter(key => key != dropped)

  require block.size <= padded.size
  require every i in 0..padded.size {
    padded[i] == if i < block.size { block[i] } else { dropped }
  }

  claim kept.size == block.size - block.count_of(dropped)
  claim every key in 0..1 << 16 {
    kept.count_of(key) == if key == dropped { 0 } else { block.count_of(key) }
  }

  prove padded == block + padded[block.size..]
  prove kept == block.filter(key => key != dropped)
}
