// A bucket of low bytes for each high byte. They wait in a tray until there are enough to copy to
// the scratch space together.

part proofs/buckets

import ../order/keys { Half }
import ../passes/key_blocks { keys_in }
import ../passes/tables { Table, max_size, total_of }
import ./pages { Pages, tray_size }

// Each bucket has two trays, which alternate, so that in a run of similar values one byte needn't
// wait for the one before it.
const tray_count = 2 * 256

type TrayEnd = u16 where it < tray_count * tray_size

pub type Buckets {
  trays: [u8; tray_count * tray_size],
  // Where each tray's next byte goes, as an index of `trays`.
  tray_ends: [TrayEnd; tray_count],
  pages: Pages,
  // The keys that have been added. `hold_their_keys` says that each is in its bucket.
  pub readonly added: ProofOnly<List<Int>>,
}

// Makes empty buckets, for as many keys as the space has items.
pub inline fn Buckets.new<T: Half>(space: [T]) -> Buckets {
  require pages.min_size <= space.size <= max_size
  claim result.hold_their_keys(space) and result.added.size == 0
  claim never panics

  var tray_ends: [TrayEnd; tray_count] = [0; tray_count]
  for tray in 0..tray_count { tray_ends[tray] = u16(tray * tray_size) }
  buckets = Buckets {
    trays: [0; tray_count * tray_size],
    tray_ends,
    pages: Pages.new(space.size),
    added: proof_only([]),
  }

  proof empty_buckets_hold_nothing(buckets, space)
  buckets
}

// Adds keys, each given as its low byte and then its high one. It calls `look_ahead(i)` before the
// i-th group of eight, so that the caller can spread out its prefetches.
pub inline fn Buckets.add_all<T: Half>(
  edit self,
  bytes: [u8],
  edit space: [T],
  look_ahead: fn(Int),
) {
  proved require @hold_their_keys(space) and @added.size + bytes.size / 2 <= space.size
  claim @hold_their_keys(space) and @added == old @added + keys_in(bytes)

  for group in 0..bytes.size / 16 {
    invariant @hold_their_keys(space) and @added == old @added + keys_in(bytes)[..8 * group]

    look_ahead(group)
    @add_eight(bytes, 8 * group, edit space)
  }

  for k in bytes.size / 16 * 8..bytes.size / 2 {
    invariant @hold_their_keys(space) and @added == old @added + keys_in(bytes)[..k]

    @add(bytes, k, 0, edit space)
  }
}

// The compiler won't unroll a loop whose body is as long as `add`.
inline fn Buckets.add_eight<T: Half>(edit self, bytes: [u8], k: Size, edit space: [T]) {
  proved require @hold_their_keys(space)
    and @added.size + 8 <= space.size
    and k + 8 <= bytes.size / 2
  claim @hold_their_keys(space) and @added == old @added + keys_in(bytes)[k..k + 8]
  claim never panics

  @add(bytes, k, 0, edit space)
  @add(bytes, k + 1, 1, edit space)
  @add(bytes, k + 2, 0, edit space)
  @add(bytes, k + 3, 1, edit space)
  @add(bytes, k + 4, 0, edit space)
  @add(bytes, k + 5, 1, edit space)
  @add(bytes, k + 6, 0, edit space)
  @add(bytes, k + 7, 1, edit space)
}

// Adds the k-th of the keys. `side` says which of its bucket's two trays to use.
inline fn Buckets.add<T: Half>(edit self, bytes: [u8], k: Size, side: Int, edit space: [T]) {
  proved require @hold_their_keys(space) and @added.size < space.size
  proved require k < bytes.size / 2 and 0 <= side < 2
  claim @hold_their_keys(space) and @added == old @added + [keys_in(bytes)[k]]
  claim never panics

  (low, high) = (bytes[2 * k], bytes[2 * k + 1])
  tray = 256 * side + high
  proof end_is_in_tray(self, space, tray)
  at = Int(@tray_ends[tray])
  @trays[at] = low
  @added = proof_only(@added + [256 * high + low])
  if (at + 1) % tray_size == 0 {
    start = tray * tray_size
    @pages.store(high, @trays[start..start + tray_size], edit space)
    @tray_ends[tray] = u16(start)
    proof tray_is_emptied(old self, self, old space, space, tray, low)
  } else {
    @tray_ends[tray] = u16(at + 1)
    proof byte_is_waiting(old self, self, space, tray, low)
  }
}

// Only the proof reads the space.
pub fn Buckets.is_empty<T: Half>(self, high: u8, _space: [T]) -> Bool {
  proved require @hold_their_keys(_space)
  claim if result {
    every low in 0..256 { @added.count_of(256 * high + low) == 0 }
  }

  claim never panics

  proof if @pages.has_none_for(high) { pages.no_pages_hold_nothing(@pages, _space, high) }
  @pages.has_none_for(high) and @waiting(high).is_empty() and @waiting(256 + high).is_empty()
}

inline fn Buckets.waiting(self, tray: Int) -> [u8] {
  proved require @is_end_in_tray(tray)
  claim result == @bytes_in(tray)
  claim never panics

  @trays[tray * tray_size..@tray_ends[tray]]
}

// Returns how many times each low byte is in the bucket.
pub simd fn Buckets.count<T: Half>(self, high: u8, space: [T]) -> Table {
  proved require @hold_their_keys(space)
  claim every low in 0..256 { result[low] == @added.count_of(256 * high + low) }
  claim never panics

  var partial = [[u32(0); tables.padded_size]; 8]
  count_bytes(@waiting(high), 0, edit partial)
  count_bytes(@waiting(256 + high), 1, edit partial)
  @pages.count(high, space, edit partial)
  tables.total(partial)
}

inline fn count_bytes(
  bytes: [u8],
  table_number: Int,
  edit partial: [[u32; tables.padded_size]; 8],
) {
  proved require 0 <= table_number < 8
    and every low in 0..256 { total_of(partial, low) + bytes.count_of(u8(low)) <= max_size }
  claim every low in 0..256 {
    total_of(partial, low) == total_of(old partial, low) + bytes.count_of(u8(low))
  }

  claim never panics

  for at, byte in bytes {
    invariant every low in 0..256 {
      total_of(partial, low) == total_of(old partial, low) + bytes[..at].count_of(u8(low))
    }

    tables.add(edit partial, table_number, byte, 1)
  }
}
