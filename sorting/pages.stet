// Pages of the caller's scratch space, each of which holds low bytes for one bucket.
//
// Two low bytes fit in one item of that space. That leaves so much room that a bucket can take
// pages as it needs them, so nothing has to be counted beforehand.

part proofs/pages

import ../order/keys { Half }
import ../passes/cache { read_ahead }
import ../passes/tables { max_size, padded_size, total_of }

// Bytes are stored this many at a time.
pub const tray_size = 64
pub const items_per_tray = tray_size / 2

// The space is cut into at least this many pages. The low bytes fill half of the space, and each
// bucket's last page may be partly empty, so at most three quarters of it is ever used.
const min_page_count = 1024

// Rounding a page down to whole trays leaves over half of it, so the low bytes fill fewer than
// `min_page_count` pages. Each bucket can have one more.
const max_page_count = min_page_count + 256

// The fewest keys that give pages as large as a tray.
pub const min_size = min_page_count * items_per_tray

pub type Pages {
  // In items. Pages are handed out in order, from the start of the space.
  page_size: Size,
  page_count: Size,
  // The bucket that each page belongs to.
  owners: [u8; max_page_count],
  // The unused part of each bucket's last page.
  free_starts: [Size; 256],
  free_ends: [Size; 256],
  // Which page that is, or -1 if the bucket has none.
  last_pages: ProofOnly<List<Int>>,
}

// How many bytes have been stored, in all of the buckets.
pub spec fn Pages.stored(self) -> Int {
  opaque

  2 * (page_start(@page_count, @page_size) - @free_ends.sum() + @free_starts.sum())
}

// How many times a low byte is in a bucket's pages.
pub spec fn Pages.count_of<T: Half>(self, space: [T], high: Int, low: Int) -> Int {
  opaque

  claim result >= 0

  @count_before(@page_count, space, high, low)
}

// Makes empty buckets, for up to `size` bytes in a space of that many items.
pub inline fn Pages.new(size: Size) -> Pages {
  require min_size <= size <= max_size
  claim result.fit(size) and result.stored() == 0 and result.are_empty()

  Pages {
    page_size: size / min_size * items_per_tray,
    page_count: 0,
    owners: [0; max_page_count],
    free_starts: [0; 256],
    free_ends: [0; 256],
    last_pages: proof_only(range_list(0, 256).map(_ => -1)),
  }
}

// Adds a tray of bytes to a bucket. There's always a page for them, so long as the space has an
// item for each byte.
pub inline fn Pages.store<T: Half>(edit self, high: u8, bytes: [u8], edit space: [T]) {
  proved require @fit(space.size)
    and bytes.size == tray_size
    and @stored() + tray_size <= space.size
  claim @fit(space.size) and @stored() == (old self).stored() + tray_size
  claim every bucket in 0..256 {
    every low in 0..256 {
      @count_of(space, bucket, low)
        == (old self).count_of(old space, bucket, low)
          + if bucket == high { bytes.count_of(u8(low)) } else { 0 }
    }
  }

  claim never panics

  if @free_starts[high] == @free_ends[high] {
    proof there_is_another_page(self, space.size)
    @take_page(high)
    proof page_is_taken(old self, self, high, space)
  }

  spec (before, space_before) = (self, space)
  proof tray_has_room(self, high, space.size)
  to = @free_starts[high]
  copy_tray(bytes, edit space[to..to + items_per_tray])
  space.prefetch(to + 2 * items_per_tray)
  @free_starts[high] = to + items_per_tray
  proof tray_is_stored(before, self, high, bytes, space_before, space)
}

inline fn Pages.take_page(edit self, high: u8) {
  proved require @page_count < max_page_count
    and @last_pages.size == 256
    and (@page_count + 1) * @page_size <= max_size
  claim has_taken_page(old self, self, high)
  claim never panics

  @owners[@page_count] = high
  @free_starts[high] = @page_count * @page_size
  @free_ends[high] = @free_starts[high] + @page_size
  @last_pages = proof_only(@last_pages.with_item_at(high, @page_count))
  @page_count += 1
}

inline fn copy_tray<T: Half>(bytes: [u8], edit out: [T]) {
  proved require bytes.size == tray_size and out.size == items_per_tray
  claim are_pairs_of(out, bytes, items_per_tray)
  claim never panics

  for k in 0..items_per_tray { out[k] = T.from_bit_pattern(bytes.load_le16(2 * k)) }
}

pub inline fn Pages.has_none_for(self, high: u8) -> Bool { @free_ends[high] == 0 }

// Adds how many times each low byte is in a bucket's pages to the tables.
pub inline fn Pages.count<T: Half>(
  self,
  high: u8,
  space: [T],
  edit partial: [[u32; padded_size]; 8],
) {
  proved require @fit(space.size)
  proved require every low in 0..256 {
    total_of(partial, low) + @count_of(space, high, low) <= max_size
  }

  claim every low in 0..256 {
    total_of(partial, low) == total_of(old partial, low) + @count_of(space, high, low)
  }

  claim never panics

  proof counts_are_of_all_pages(self, space, high)
  var page: Size = 0
  while @owners[page..@page_count].find(high) is some(skipped) {
    invariant every low in 0..256 {
      total_of(partial, low) == total_of(old partial, low) + @count_before(page, space, high, low)
    }

    proof others_add_nothing(self, space, high, page, page + skipped)
    proof page_adds_its_bytes(self, space, high, page + skipped)
    start = (page + skipped) * @page_size
    count_pairs(space[start..min(start + @page_size, @free_starts[high])], edit partial)
    page += skipped + 1
  }

  proof others_add_nothing(self, space, high, page, @page_count)
}

inline fn count_pairs<T: Half>(items: [T], edit partial: [[u32; padded_size]; 8]) {
  proved require items.size % 8 == 0
  proved require every low in 0..256 { total_of(partial, low) + count_in(items, low) <= max_size }
  claim has_counted(old partial, partial, items, items.size)
  claim never panics

  for group in 0..items.size / 8 {
    invariant has_counted(old partial, partial, items, 8 * group)

    // An item holds the low bytes of two keys, so this is `read_ahead` keys away.
    items.prefetch(8 * group + read_ahead / 2)
    for k in 0..8 {
      invariant has_counted(old partial, partial, items, 8 * group + k)

      proof one_more_pair(items, 8 * group + k)
      pair = items[8 * group + k].bit_pattern()
      prove pair & 0xff == low_of(items[8 * group + k])
        and pair >> 8 == high_of(items[8 * group + k])
      tables.add(edit partial, 2 * k % 8, u8(pair & 0xff), 1)
      tables.add(edit partial, 2 * k % 8 + 1, u8(pair >> 8), 1)
    }
  }
}
