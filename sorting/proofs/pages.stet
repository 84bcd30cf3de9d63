// Why there are always enough pages, and why storing bytes in one leaves the rest as they were.

part of pages

spec fn page_start(page: Int, page_size: Int) -> Int {
  opaque

  page * page_size
}

proof fn pages_follow(page_size: Int, page: Int) {
  require page_size > 0, page_size % items_per_tray == 0
  claim page_start(page, page_size) == page * page_size
    and page_start(page, page_size) % items_per_tray == 0
  claim page_start(page + 1, page_size) == page_start(page, page_size) + page_size
  claim page_start(0, page_size) == 0
}

// The pages are inside a space of this size, and each bucket's free part is the end of its last.
pub spec fn Pages.fit(self, size: Int) -> Bool {
  opaque

  min_size <= size <= max_size
    and @page_size == size / min_size * items_per_tray
    and @page_count <= max_page_count
    and page_start(@page_count, @page_size) <= size
    and @last_pages.size == 256
    and (every high in 0..256 { @is_last_page(high, @last_pages[high]) })
    and every page in 0..@page_count { page <= @last_pages[@owners[page]] }
}

spec fn Pages.is_last_page(self, high: Int, page: Int) -> Bool {
  require 0 <= high < 256

  if page == -1 { return @free_starts[high] == 0 and @free_ends[high] == 0 }
  0 <= page < min(@page_count, max_page_count)
    and @owners[page] == high
    and page_start(page, @page_size) <= @free_starts[high] <= @free_ends[high]
    and @free_ends[high] == page_start(page, @page_size) + @page_size
    and @free_starts[high] % items_per_tray == 0
}

pub spec fn Pages.are_empty(self) -> Bool { @page_count == 0 }

spec fn low_of<T: Half>(item: T) -> Int { item.bit_pattern() % 256 }
spec fn high_of<T: Half>(item: T) -> Int { item.bit_pattern() / 256 }

// How many times a byte is in these items, which hold two each.
spec fn count_in<T: Half>(items: [T], byte: Int) -> Int {
  opaque

  claim result >= 0

  items.sum(item => Int(low_of(item) == byte) + Int(high_of(item) == byte))
}

// The part of a page that has been filled.
spec fn Pages.items_in<T: Half>(self, page: Int, space: [T]) -> [T] {
  start = page_start(page, @page_size)
  end = min(start + @page_size, @free_starts[@owners.get(page) else 0])
  if 0 <= start <= end <= space.size { space[start..end] } else { [] }
}

// How many times a low byte is in those of a bucket's pages that come before this one.
spec fn Pages.count_before<T: Half>(self, page: Int, space: [T], high: Int, low: Int) -> Int {
  decreases page
  claim result >= 0

  if page <= 0 { return 0 }
  @count_before(page - 1, space, high, low) + @count_on(page - 1, space, high, low)
}

spec fn Pages.count_on<T: Half>(self, page: Int, space: [T], high: Int, low: Int) -> Int {
  opaque

  claim result >= 0

  if 0 <= page < max_page_count and @owners[page] == high {
    count_in(@items_in(page, space), low)
  } else {
    0
  }
}

pub proof fn no_pages_hold_nothing<T: Half>(pages: Pages, space: [T], high: u8) {
  require pages.fit(space.size), pages.has_none_for(high)
  claim every low in 0..256 { pages.count_of(space, high, low) == 0 }
}

// Taking a page

// The pages so far hold at most half of the space, and each bucket has less than a page to spare.
proof fn there_is_another_page(pages: Pages, size: Int) {
  require pages.fit(size), pages.stored() + tray_size <= size
  claim pages.page_count < max_page_count
    and (pages.page_count + 1) * pages.page_size <= size <= max_size
  claim pages.last_pages.size == 256

  page_size = pages.page_size
  free_parts_are_small(pages.free_starts, pages.free_ends, page_size, 256)

  // So the pages take up less than half of the space, plus one page for each bucket.
  prove 2 * page_start(pages.page_count, page_size) <= size - tray_size + 512 * page_size
}

proof fn free_parts_are_small(starts: [Size; 256], ends: [Size; 256], limit: Int, count: Int) {
  require 0 <= count <= 256, every high in 0..256 { ends[high] - starts[high] <= limit }
  decreases count
  claim ends[..count].sum() - starts[..count].sum() <= count * limit

  if count > 0 { free_parts_are_small(starts, ends, limit, count - 1) }
}

spec fn has_taken_page(before: Pages, pages: Pages, high: u8) -> Bool {
  (page, start) = (before.page_count, before.page_count * before.page_size)
  page < max_page_count
    and before.last_pages.size == 256
    and pages.page_size == before.page_size
    and pages.page_count == page + 1
    and pages.owners == before.owners.with_item_at(page, high)
    and pages.free_starts[high] == start
    and pages.free_ends[high] == start + pages.page_size
    and pages.free_starts == before.free_starts.with_item_at(high, pages.free_starts[high])
    and pages.free_ends == before.free_ends.with_item_at(high, pages.free_ends[high])
    and pages.last_pages == before.last_pages.with_item_at(high, page)
}

proof fn page_is_taken<T: Half>(before: Pages, pages: Pages, high: u8, space: [T]) {
  require before.fit(space.size), has_taken_page(before, pages, high)
  require before.free_starts[high] == before.free_ends[high]
  require (before.page_count + 1) * before.page_size <= space.size
  claim pages.fit(space.size) and pages.stored() == before.stored()
  claim pages.free_starts[high] < pages.free_ends[high]
  claim every bucket in 0..256 {
    every low in 0..256 {
      pages.count_of(space, bucket, low) == before.count_of(space, bucket, low)
    }
  }

  (count, size) = (before.page_count, before.page_size)

  prove every page in 0..count {
    identical(pages.items_in(page, space), before.items_in(page, space))
  }

  prove every bucket in 0..256 {
    every low in 0..256 {
      pages.count_of(space, bucket, low) == before.count_of(space, bucket, low)
    }
  }
}

// If only one page's count has changed, a bucket's count changes by as much.
proof fn one_page_differs<T: Half>(
  before: Pages,
  pages: Pages,
  space_before: [T],
  space: [T],
  high: Int,
  low: Int,
  changed: Int,
  end: Int,
) {
  require 0 <= changed, 0 <= end <= max_page_count
  require every page in 0..end {
    page == changed
      or (pages.owners[page] == before.owners[page]
        and identical(pages.items_in(page, space), before.items_in(page, space_before)))
  }

  decreases end
  claim pages.count_before(end, space, high, low)
    == before.count_before(end, space_before, high, low)
      + if changed < end {
        pages.count_on(changed, space, high, low)
          - before.count_on(changed, space_before, high, low)
      } else {
        0
      }

  if end > 0 {
    one_page_differs(before, pages, space_before, space, high, low, changed, end - 1)
  }
}

// Storing a tray

proof fn tray_has_room(pages: Pages, high: u8, size: Int) {
  require pages.fit(size), pages.free_starts[high] != pages.free_ends[high]
  claim pages.free_starts[high] + items_per_tray <= pages.free_ends[high] <= size
}

spec fn are_pairs_of<T: Half>(items: [T], bytes: [u8], count: Int) -> Bool {
  count <= items.size and 2 * count <= bytes.size and every k in 0..count {
    low_of(items[k]) == bytes[2 * k] and high_of(items[k]) == bytes[2 * k + 1]
  }
}

proof fn pairs_hold_their_bytes<T: Half>(items: [T], bytes: [u8], byte: u8, count: Int) {
  require 0 <= count, are_pairs_of(items, bytes, count)
  decreases count
  claim count_in(items[..count], byte) == bytes[..2 * count].count_of(byte)

  if count > 0 { pairs_hold_their_bytes(items, bytes, byte, count - 1) }
}

proof fn tray_is_stored<T: Half>(
  before: Pages,
  pages: Pages,
  high: u8,
  bytes: [u8],
  space_before: [T],
  space: [T],
) {
  spec (to, end) = (before.free_starts[high], pages.free_starts[high])

  require before.fit(space.size), space_before.size == space.size, bytes.size == tray_size
  require end == to + items_per_tray, end <= before.free_ends[high] <= space.size
  require pages.page_size == before.page_size, pages.page_count == before.page_count
  require pages.owners == before.owners,
    pages.free_ends == before.free_ends,
    pages.last_pages == before.last_pages
  require pages.free_starts == before.free_starts.with_item_at(high, end)
  require are_pairs_of(space[to..end], bytes, items_per_tray)
  require every i in 0..space.size { to <= i < end or identical(space[i], space_before[i]) }

  claim pages.fit(space.size) and pages.stored() == before.stored() + tray_size
  claim every bucket in 0..256 {
    every low in 0..256 {
      pages.count_of(space, bucket, low)
        == before.count_of(space_before, bucket, low)
          + if bucket == high { bytes.count_of(u8(low)) } else { 0 }
    }
  }

  (last, size) = (before.last_pages[high], before.page_size)
  start = page_start(last, size)
  prove every bucket in 0..256 { pages.is_last_page(bucket, pages.last_pages[bucket]) }

  // The bucket's last page has grown by the tray.
  prove identical(before.items_in(last, space_before), space[start..to])
    and identical(pages.items_in(last, space), space[start..end])
  prove every bucket in 0..256 {
    every low in 0..256 {
      pages.count_of(space, bucket, low)
        == before.count_of(space_before, bucket, low)
          + if bucket == high { bytes.count_of(u8(low)) } else { 0 }
    }
  } by {
    one_page_differs(before, pages, space_before, space, bucket, low, last, pages.page_count)
    pairs_hold_their_bytes(space[to..end], bytes, u8(low), items_per_tray)
  }
}

// Counting a bucket

proof fn counts_are_of_all_pages<T: Half>(pages: Pages, space: [T], high: u8) {
  require pages.fit(space.size)
  claim pages.page_count <= max_page_count
  claim every low in 0..256 {
    pages.count_of(space, high, low) == pages.count_before(pages.page_count, space, high, low)
  }
}

proof fn others_add_nothing<T: Half>(pages: Pages, space: [T], high: u8, start: Int, end: Int) {
  require 0 <= start <= end <= max_page_count,
    every page in start..end { pages.owners[page] != high }
  decreases end
  claim every low in 0..256 {
    pages.count_before(end, space, high, low) == pages.count_before(start, space, high, low)
  }

  if end > start { others_add_nothing(pages, space, high, start, end - 1) }
}

proof fn page_adds_its_bytes<T: Half>(pages: Pages, space: [T], high: u8, page: Int) {
  spec start = page * pages.page_size
  spec end = min(start + pages.page_size, pages.free_starts[high])

  require pages.fit(space.size),
    0 <= page < min(pages.page_count, max_page_count),
    pages.owners[page] == high

  claim 0 <= start <= end and start + pages.page_size <= space.size and (end - start) % 8 == 0
  claim every low in 0..256 {
    through = pages.count_before(page + 1, space, high, low)
    through == pages.count_before(page, space, high, low) + count_in(space[start..end], low)
      and through <= pages.count_before(pages.page_count, space, high, low)
  }

  (last, size) = (pages.last_pages[high], pages.page_size)
  pages_follow(size, page)
}

spec fn has_counted<T: Half>(
  before: [[u32; padded_size]; 8],
  partial: [[u32; padded_size]; 8],
  items: [T],
  at: Int,
) -> Bool {
  0 <= at <= items.size and every low in 0..256 {
    total_of(partial, low) == total_of(before, low) + count_in(items[..at], low)
  }
}

proof fn one_more_pair<T: Half>(items: [T], at: Int) {
  require 0 <= at < items.size
  claim every byte in 0..256 {
    through = count_in(items[..at + 1], byte)
    through
        == count_in(items[..at], byte)
          + Int(low_of(items[at]) == byte)
          + Int(high_of(items[at]) == byte)
      and through <= count_in(items, byte)
  }
}
