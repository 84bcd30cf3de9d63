// A block of keys, as the long sort and percentiles work through them. Vector instructions load a
// block, and can drop a key that keeps coming up, as zero does in activations. Its copies then
// needn't be handled one by one. Each caller chooses its own size of block.

part proofs/key_blocks

import masks
import ../order/keys { Half, Order, keys_of }

// Keys are held as pairs of bytes, since loading a byte is quicker than picking it out.
pub type Block<size> = [u8; 2 * size]

// `drop` takes whole rows of this many keys, which is one for each bit of its mask.
pub const row_size = 32

const row_bytes = 2 * row_size

// The keys that these bytes hold, each as its low byte and then its high one.
pub spec fn keys_in(bytes: [u8]) -> [Int] {
  opaque

  claim result.size == bytes.size / 2
  claim every k in 0..result.size { result[k] == bytes[2 * k] + 256 * bytes[2 * k + 1] }

  range_list(0, bytes.size / 2)
    .map(k => (bytes.get(2 * k) else 0) + 256 * (bytes.get(2 * k + 1) else 0))
}

// Puts the values' keys at the front of the block. Returns the highest of them, and how many are
// `zero_key`. A caller that ignores those doesn't pay for them.
pub inline fn load<T: Half>(
  values: [T],
  edit block: [u8],
  zero_key: u16,
  order: Order,
) -> (u16, u16) {
  spec block_keys = keys_of(values, order)

  require 2 * values.size <= block.size, values.size <= u16.max_value()
  claim keys_in(block[..2 * values.size]) == block_keys
  claim block_keys.all(key => key <= result.0)
  claim never panics

  var highest: u16 = 0, zero_count: u16 = 0
  for k in 0..values.size {
    key = keys.key(values[k], order)
    block.store_le16(2 * k, key)
    highest = max(highest, key)
    zero_count += u16(key == zero_key)
  }

  (highest, zero_count)
}

// A block's keys are handled in groups of eight, with one prefetch for each. Returns how many
// values apart those have to be to cover a whole block, when only `kept` keys are left in this one.
pub inline fn prefetch_step(block_size: Size, kept: Size) -> Size { block_size / max(kept / 8, 1) }

// With fewer copies than this in a block, a key isn't worth dropping.
pub inline fn min_copies(block_size: Size) -> Size { block_size / 8 }

pub inline fn count_copies(bytes: [u8], key: u16) -> u16 {
  proved require bytes.size <= 2 * u16.max_value()
  claim result == keys_in(bytes).count_of(key)

  var count: u16 = 0
  for k in 0..bytes.size / 2 { count += u16(bytes.load_le16(2 * k) == key) }
  count
}

// Where a byte is, among those of eight keys.
type ByteOffset = u8 where it < 16

// For each set of lanes to keep out of eight, the bytes to pick so that those lanes come first.
const picks: List<[ByteOffset; 16]> = List.filled_by(256, picks_for)

fn picks_for(kept: Int) -> [ByteOffset; 16] {
  var bytes: [ByteOffset; 16] = [0; 16], size = 0
  for byte in 0..16 {
    if (kept >> (byte / 2)) & 1 == 1 {
      bytes[size] = u8(byte)
      size += 1
    }
  }

  bytes
}

// Moves the keys that aren't `dropped` to the front of the block, and returns how many there are.
pub inline fn drop(edit block: [u8], dropped: u16) -> Size {
  spec input = keys_in(old block)

  require block.size % row_bytes == 0
  claim result <= input.size and keys_in(block[..2 * result]) == input.filter(key => key != dropped)
  claim never panics

  var end: Size = 0
  for row in 0..block.size / row_bytes {
    // Packing never overwrites a key that hasn't been read.
    invariant is_packed(old block, block, dropped, row_bytes * row, end)

    kept = masks.bitmask_x32(k => block.load_le16(row_bytes * row + 2 * k) != dropped)
    for part in 0..row_size / 8 {
      lanes = u8.wrap(kept >> (8 * part))
      from = row_bytes * row + 16 * part
      spec before = block
      pack(edit block, from, end, lanes)
      proof eight_are_packed(old block, before, block, dropped, from, end, lanes)
      end += 2 * lanes.count_ones()
    }
  }

  end / 2
}

// Of the eight keys at `from`, copies those that `lanes` has a bit for to `to`.
inline fn pack(edit block: [u8], from: Size, to: Size, lanes: u8) {
  proved require to <= from and from + 16 <= block.size
  claim has_packed(old block, block, from, to, lanes)
  claim never panics

  proof picks_are_right(lanes)
  var bytes = [u8(0); 16], packed = [u8(0); 16]
  for k in 0..16 { bytes[k] = block[from + k] }
  for k in 0..16 { packed[k] = bytes[picks[lanes][k]] }
  for k in 0..16 { block[to + k] = packed[k] }
}
