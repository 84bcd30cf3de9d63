// Takes one key out of a block of them. Activations are often half zeros, which then needn't be
// distributed and counted one by one.

part proofs/key_blocks

import masks
import ../order/keys { keys_in }

// Where a byte is, among those of eight keys.
type ByteOffset = u8 where it < 16

// For each set of lanes to keep out of eight, the bytes to pick so that those lanes come first.
const picks: List<[ByteOffset; 16]> = List.filled_by(256, picks_for)

fn picks_for(kept: Int) -> [ByteOffset; 16] {
  var bytes: [ByteOffset; 16] = [0; 16], size = 0
  for byte in 0..16 {
    if (kept >> (byte / 2)) & 1 == 1 {
      bytes[size] = u8(byte)
      size += 1
    }
  }

  bytes
}

// Moves the keys that aren't `dropped` to the front of the block, and returns how many there are.
pub inline fn drop(edit block: [u8], dropped: u16) -> Size {
  spec input = keys_in(old block)

  require block.size % 64 == 0
  claim result <= input.size and keys_in(block[..2 * result]) == input.filter(key => key != dropped)
  claim never panics

  var end: Size = 0
  for row in 0..block.size / 64 {
    // Packing never overwrites a key that hasn't been read.
    invariant is_packed(old block, block, dropped, 64 * row, end)

    kept = masks.bitmask_x32(k => block.load_le16(64 * row + 2 * k) != dropped)
    for part in 0..4 {
      lanes = u8.wrap(kept >> (8 * part))
      spec before = block
      pack(edit block, 64 * row + 16 * part, end, lanes)
      proof eight_are_packed(old block, before, block, dropped, 64 * row + 16 * part, end, lanes)
      end += 2 * lanes.count_ones()
    }
  }

  end / 2
}

// Of the eight keys at `from`, copies those that `lanes` has a bit for to `to`.
inline fn pack(edit block: [u8], from: Size, to: Size, lanes: u8) {
  proved require to <= from and from + 16 <= block.size
  claim has_packed(old block, block, from, to, lanes)
  claim never panics

  proof picks_are_right(lanes)
  var bytes = [u8(0); 16], packed = [u8(0); 16]
  for k in 0..16 { bytes[k] = block[from + k] }
  for k in 0..16 { packed[k] = bytes[picks[lanes][k]] }
  for k in 0..16 { block[to + k] = packed[k] }
}
