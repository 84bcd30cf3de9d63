// Takes one key out of a block of them. Activations are often half zeros, which then needn't be
// distributed and counted one by one.

import masks

type Byte = u8 where it < 16

// For each set of lanes to keep out of eight, the bytes to pick so that those lanes come first.
const picks: List<[Byte; 16]> = List.filled_by(256, picks_for)

fn picks_for(kept: Int) -> [Byte; 16] {
  var bytes: [Byte; 16] = [0; 16], size = 0
  for byte in 0..16 {
    if (kept >> (byte / 2)) & 1 == 1 {
      bytes[size] = u8(byte)
      size += 1
    }
  }

  bytes
}

// Moves the keys that aren't `dropped` to the front of the block, and returns how many there are.
pub inline fn drop(edit block: [u8], dropped: u16) -> Size {
  require block.size % 64 == 0

  var end: Size = 0
  for row in 0..block.size / 64 {
    kept = masks.bitmask_x32(k => block.load_le16(64 * row + 2 * k) != dropped)
    for part in 0..4 {
      lanes = u8.wrap(kept >> (8 * part))
      var bytes = [u8(0); 16], packed = [u8(0); 16]
      for k in 0..16 { bytes[k] = block[64 * row + 16 * part + k] }
      for k in 0..16 { packed[k] = bytes[picks[lanes][k]] }
      for k in 0..16 { block[end + k] = packed[k] }
      end += 2 * lanes.count_ones()
    }
  }

  end / 2
}
