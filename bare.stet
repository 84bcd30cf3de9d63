// The two passes for a long array with no indexes. Numbers that tie have the same bits, so the
// first pass, by the high byte, only has to keep each key's low byte, in any order. The second
// counts those within each bucket, and writes the numbers from the counts.

import ./keys { Half, Order, nan_key }
import ./pages
import ./runs
import ./tables { max_size, read_ahead }
import ./trays { Buckets }
import ./zeros

// Below this, values that are spread over every bucket are quicker to sort the general way.
pub const min_size = 1 << 18

const block_size = 1024

pub simd fn sort<T: Half>(edit values: [T], edit scratch: [T], order: Order) {
  require pages.min_size <= values.size <= max_size, scratch.size >= values.size
  claim never panics

  edit space = scratch[..values.size]
  zero_key = keys.key(T.from_bit_pattern(0), order)
  var buckets = Buckets.new(space), nan_count: Size = 0, zero_count: Size = 0

  // Keys are held as pairs of bytes, since loading a byte is quicker than picking it out.
  var block = [u8(0); 2 * block_size]
  for at in 0..values.size by block_size {
    size = min(block_size, values.size - at)
    var highest: u16 = 0, zeros_here: u16 = 0
    for k in 0..size {
      key = keys.key(values[at + k], order)
      block.store_le16(2 * k, key)
      highest = max(highest, key)
      zeros_here += u16(key == zero_key)
    }

    // NaNs can't be rebuilt from their key, so they gather in the part that has been read.
    if highest == nan_key {
      for k in 0..size {
        values[nan_count] = values[at + k]
        nan_count += Int(block.load_le16(2 * k) == nan_key)
      }
    }

    var kept = size
    if size == block_size and zeros_here >= block_size / 8 {
      kept = zeros.drop(edit block[..2 * size], zero_key)
      zero_count += size - kept
    }

    // Ask for the next block a little at a time, however few keys this one has left.
    step = block_size / max(kept / 8, 1)
    buckets.add_all(
      block[..2 * kept],
      edit space,
      group => values.prefetch(at + step * group + read_ahead),
    )
  }

  values.copy_items(0, values.size - nan_count, nan_count)
  var start = 0
  for high in 0..256 {
    if buckets.is_empty(u8(high), space) and high != zero_key >> 8 { continue }
    var counts = buckets.count(u8(high), space)
    if high == zero_key >> 8 { counts[zero_key & 0xff] += u32(zero_count) }
    if high == nan_key >> 8 { counts[nan_key & 0xff] = 0 }
    end = start + counts.sum(count => Int(count))
    runs.write(edit values[start..end], keys.number_with<T>(u16(high << 8), order), counts)
    start = end
  }
}
