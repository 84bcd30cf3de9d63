// Why each key that's added is in its bucket, either in a tray or in a page.

part of buckets

// The trays and the pages hold the low byte of each key that has been added, and no others.
pub spec fn Buckets.hold_their_keys<T: Half>(self, space: [T]) -> Bool {
  opaque

  @pages.fit(space.size)
    and @added.size <= space.size <= max_size
    and (every tray in 0..tray_count { @is_end_in_tray(tray) })
    and @pages.stored() + @waiting_count() == @added.size
    and every high in 0..256 {
      every low in 0..256 {
        @count_of(space, high, low) == @added.count_of(256 * high + low)
      }
    }
}

// The place for a tray's next byte is inside that tray, so it's never left full.
spec fn Buckets.is_end_in_tray(self, tray: Int) -> Bool {
  0 <= tray < tray_count and tray * tray_size <= @tray_ends[tray] < (tray + 1) * tray_size
}

spec fn Buckets.bytes_in(self, tray: Int) -> [u8] {
  if @is_end_in_tray(tray) { @trays[tray * tray_size..@tray_ends[tray]] } else { [] }
}

spec fn Buckets.waiting_count(self) -> Int { @tray_ends.sum(end => end % tray_size) }

spec fn Buckets.count_of<T: Half>(self, space: [T], high: Int, low: Int) -> Int {
  require 0 <= low < 256

  @pages.count_of(space, high, low)
    + @bytes_in(high).count_of(u8(low))
    + @bytes_in(256 + high).count_of(u8(low))
}

proof fn empty_buckets_hold_nothing<T: Half>(buckets: Buckets, space: [T]) {
  require buckets.pages.fit(space.size), buckets.pages.stored() == 0, buckets.pages.are_empty()
  require space.size <= max_size, buckets.added.size == 0
  require every tray in 0..tray_count { buckets.tray_ends[tray] == tray * tray_size }
  claim buckets.hold_their_keys(space)
}

proof fn end_is_in_tray<T: Half>(buckets: Buckets, space: [T], tray: Int) {
  require buckets.hold_their_keys(space), 0 <= tray < tray_count
  claim buckets.is_end_in_tray(tray) and buckets.pages.fit(space.size)
  claim buckets.pages.stored() + buckets.tray_ends[tray] % tray_size <= buckets.added.size
}

proof fn bucket_is_its_parts<T: Half>(buckets: Buckets, space: [T], high: u8) {
  require buckets.hold_their_keys(space)
  claim buckets.is_end_in_tray(high) and buckets.is_end_in_tray(256 + high)
  claim buckets.pages.fit(space.size) and buckets.added.size <= max_size
  claim every low in 0..256 {
    buckets.count_of(space, high, low) == buckets.added.count_of(256 * high + low)
  }
}

// A low byte has been written at the end of a tray, and only that tray's end may have moved.
spec fn has_written(before: Buckets, buckets: Buckets, tray: Int, low: u8) -> Bool {
  before.is_end_in_tray(tray)
    and buckets.is_end_in_tray(tray)
    and buckets.trays == before.trays.with_item_at(before.tray_ends[tray], low)
    and buckets.tray_ends == before.tray_ends.with_item_at(tray, buckets.tray_ends[tray])
    and buckets.added == before.added + [256 * (tray % 256) + low]
}

proof fn other_trays_are_the_same<T: Half>(
  before: Buckets,
  buckets: Buckets,
  space: [T],
  tray: Int,
  low: u8,
) {
  require before.hold_their_keys(space), has_written(before, buckets, tray, low)
  claim every other in 0..tray_count {
    buckets.is_end_in_tray(other)
      and (other == tray or buckets.bytes_in(other) == before.bytes_in(other))
  }

  claim buckets.waiting_count()
    == before.waiting_count()
      - before.tray_ends[tray] % tray_size
      + buckets.tray_ends[tray] % tray_size
}

proof fn byte_is_waiting<T: Half>(
  before: Buckets,
  buckets: Buckets,
  space: [T],
  tray: Int,
  byte: u8,
) {
  require before.hold_their_keys(space),
    has_written(before, buckets, tray, byte),
    before.added.size < space.size
  require buckets.tray_ends[tray] == before.tray_ends[tray] + 1,
    identical(buckets.pages, before.pages)
  claim buckets.hold_their_keys(space)

  prove buckets.bytes_in(tray) == before.bytes_in(tray) + [byte]
  prove every high in 0..256 {
    every low in 0..256 {
      buckets.count_of(space, high, low) == buckets.added.count_of(256 * high + low)
    }
  } by {
    bucket_is_its_parts(before, space, u8(high))
  }
}

proof fn tray_is_emptied<T: Half>(
  before: Buckets,
  buckets: Buckets,
  space_before: [T],
  space: [T],
  tray: Int,
  byte: u8,
) {
  require before.hold_their_keys(space_before), has_written(before, buckets, tray, byte)
  require before.added.size < space.size, space.size == space_before.size

  spec start = tray * tray_size
  spec full = buckets.trays[start..start + tray_size]

  require before.tray_ends[tray] == start + tray_size - 1, buckets.tray_ends[tray] == start
  require buckets.pages.fit(space.size), buckets.pages.stored() == before.pages.stored() + tray_size
  require every high in 0..256 {
    every low in 0..256 {
      buckets.pages.count_of(space, high, low)
        == before.pages.count_of(space_before, high, low)
          + if high == tray % 256 { full.count_of(u8(low)) } else { 0 }
    }
  }

  claim buckets.hold_their_keys(space)

  other_trays_are_the_same(before, buckets, space_before, tray, byte)
  prove full == before.bytes_in(tray) + [byte] and buckets.bytes_in(tray).size == 0
  prove every high in 0..256 {
    every low in 0..256 {
      buckets.count_of(space, high, low) == buckets.added.count_of(256 * high + low)
    }
  } by {
    bucket_is_its_parts(before, space_before, u8(high))
    prove buckets.count_of(space, high, low)
      == before.count_of(space_before, high, low) + Int(high == tray % 256 and low == byte)
  }
}
