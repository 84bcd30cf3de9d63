// A bucket of low bytes for each high byte, kept in the caller's scratch space.
//
// Two low bytes fit in one item of that space. That leaves so much room that a bucket can take
// pages as it needs them, so nothing has to be counted beforehand.

import ./keys { Half }
import ./tables { Table }

// Low bytes wait in a tray until there are enough to copy together. Each bucket has two, which take
// turns, so that in a run of similar values one needn't wait for the one before it.
const tray_size = 64
const tray_count = 2 * 256
const items_per_tray = tray_size / 2

// The space is cut into at least this many pages. The low bytes fill half of the space, and each
// bucket's last page may be partly empty, so at most three quarters of it is ever used.
const min_page_count = 1024

// Rounding a page down to whole trays leaves over half of it, so the low bytes fill fewer than
// `min_page_count` pages. Each bucket can have one more.
const max_page_count = min_page_count + 256

// The fewest keys that give pages as large as a tray.
pub const min_size = min_page_count * items_per_tray

type TrayEnd = u16 where it < tray_count * tray_size

pub type Buckets {
  trays: [u8; tray_count * tray_size],
  // Where each tray's next byte goes, as an index of `trays`.
  tray_ends: [TrayEnd; tray_count],
  // In items. Pages are handed out in order, from the start of the space.
  page_size: Size,
  page_count: Size,
  // The bucket that each page belongs to.
  owners: [u8; max_page_count],
  // The unused part of each bucket's last page.
  free_starts: [Size; 256],
  free_ends: [Size; 256],
}

// Makes empty buckets, for up to `size` keys in a space of that many items.
pub inline fn Buckets.new(size: Size) -> Buckets {
  require size >= min_size

  var tray_ends: [TrayEnd; tray_count] = [0; tray_count]
  for tray in 0..tray_count { tray_ends[tray] = u16(tray * tray_size) }
  Buckets {
    trays: [0; tray_count * tray_size],
    tray_ends,
    page_size: size / min_size * items_per_tray,
    page_count: 0,
    owners: [0; max_page_count],
    free_starts: [0; 256],
    free_ends: [0; 256],
  }
}

// Adds keys, each given as its low byte and then its high one. It calls `look_ahead(i)` before the
// i-th group of eight, so that the caller can spread out its prefetches.
pub inline fn Buckets.add_all<T: Half>(
  edit self,
  bytes: [u8],
  edit space: [T],
  look_ahead: fn(Int),
) {
  for group in 0..bytes.size / 16 {
    look_ahead(group)

    // The compiler won't unroll a loop whose body is this long.
    at = 16 * group
    @add(bytes[at], bytes[at + 1], 0, edit space)
    @add(bytes[at + 2], bytes[at + 3], 1, edit space)
    @add(bytes[at + 4], bytes[at + 5], 0, edit space)
    @add(bytes[at + 6], bytes[at + 7], 1, edit space)
    @add(bytes[at + 8], bytes[at + 9], 0, edit space)
    @add(bytes[at + 10], bytes[at + 11], 1, edit space)
    @add(bytes[at + 12], bytes[at + 13], 0, edit space)
    @add(bytes[at + 14], bytes[at + 15], 1, edit space)
  }

  for k in bytes.size / 16 * 8..bytes.size / 2 {
    @add(bytes[2 * k], bytes[2 * k + 1], 0, edit space)
  }
}

inline fn Buckets.add<T: Half>(edit self, low: u8, high: u8, turn: Int, edit space: [T]) {
  tray = 256 * turn + high
  at = Int(@tray_ends[tray])
  @trays[at] = low
  if (at + 1) % tray_size == 0 {
    @empty_tray(tray, high, edit space)
  } else {
    @tray_ends[tray] = u16(at + 1)
  }
}

inline fn Buckets.empty_tray<T: Half>(edit self, tray: Int, high: u8, edit space: [T]) {
  if @free_starts[high] == @free_ends[high] {
    @owners[@page_count] = high
    @free_starts[high] = @page_count * @page_size
    @free_ends[high] = @free_starts[high] + @page_size
    @page_count += 1
  }

  (from, to) = (tray * tray_size, @free_starts[high])
  edit out = space[to..to + items_per_tray]
  for k in 0..items_per_tray { out[k] = T.from_bit_pattern(@trays.load_le16(from + 2 * k)) }
  space.prefetch(to + 2 * items_per_tray)
  @free_starts[high] = to + items_per_tray
  @tray_ends[tray] = u16(from)
}

pub fn Buckets.is_empty(self, high: u8) -> Bool {
  @free_ends[high] == 0 and @waiting(high, 0).is_empty() and @waiting(high, 1).is_empty()
}

inline fn Buckets.waiting(self, high: u8, turn: Int) -> [u8] {
  tray = 256 * turn + high
  @trays[tray * tray_size..@tray_ends[tray]]
}

// Returns how many times each low byte is in the bucket.
pub simd fn Buckets.count<T: Half>(self, high: u8, space: [T]) -> Table {
  var partial = [[u32(0); tables.padded_size]; 8]
  for turn in 0..2 {
    for low in @waiting(high, turn) { partial[turn][low] += 1 }
  }

  var page: Size = 0
  while @owners[page..@page_count].find(high) is some(skipped) {
    start = (page + skipped) * @page_size
    items = space[start..min(start + @page_size, @free_starts[high])]
    for group in 0..items.size / 8 {
      items.prefetch(8 * group + 512)
      for k in 0..8 {
        pair = items[8 * group + k].bit_pattern()
        partial[2 * k % 8][pair & 0xff] += 1
        partial[2 * k % 8 + 1][pair >> 8] += 1
      }
    }

    page += skipped + 1
  }

  tables.total(partial)
}
