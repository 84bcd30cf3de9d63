// Generated bit patterns for the tests to sort.

import random

// Both zeros, the smallest subnormals, and each format's infinities with their neighbors.
const edge_bits: [u16; 18] = [
  0x0000, 0x8000, 0x0001, 0x8001, 0x7bff, 0xfbff, 0x7c00, 0xfc00, 0x7c01, 0xfc01,
  0x7f7f, 0xff7f, 0x7f80, 0xff80, 0x7f81, 0xff81, 0x7fff, 0xffff,
]

// Mixes of bit patterns, from those that seldom share a bucket to those that always do.
pub type Mix =
  | any_bits
  | edges
  | few_high_bytes
  | one_high_byte
  | drifting
  | one_low_byte
  | two_values
  | one_value

pub fn draw_bits(mix: Mix, size: Size, seed: Int) -> List<u16> {
  var rng = random.new(seed)
  fixed = u16(rng.below(1 << 16))
  List.filled_by(size, at => match mix {
    :any_bits => u16(rng.below(1 << 16))
    :edges => edge_bits[rng.below(edge_bits.size)]
    // Each bucket is about half the size of the one before, as with bell-shaped values.
    :few_high_bytes => fixed ^ u16(u16(rng.below(1 << 16)).trailing_zeros() << 8 | rng.below(256))
    :drifting => if rng.below(100) == 0 {
      0x7f81 + u16(rng.below(127))
    } else {
      fixed +% u16.wrap(at / 16 + rng.below(4))
    }
    :one_high_byte => fixed ^ u16(rng.below(256))
    :one_low_byte => fixed ^ (u16(rng.below(256)) << 8)
    :two_values => fixed ^ (u16(rng.below(2)) * 0x0101)
    :one_value => fixed
  })
}

pub fn every_pattern_shuffled() -> List<u16> {
  var bits = List.filled_by(1 << 16, i => u16(i)), rng = random.new(1)
  rng.shuffle(edit bits)
  bits
}
