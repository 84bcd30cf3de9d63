// The counting pass, which finds the size of each bucket for both bytes of the key.

import ./keys { Half, Order }

// A number for each value of a byte.
pub type Counts = [Int; 256]

pub data Histogram { low: Counts, high: Counts }

// Keys are worked out a block at a time, since vector instructions can do that, but can't count.
pub const block_size = 256

// The definition of the counting pass. Only proofs and tests use it.
fn plain_count<T: Half>(values: [T], order: Order) -> Histogram {
  var low = [0; 256], high = [0; 256]
  for value in values {
    low[keys.low_byte(value, order)] += 1
    high[keys.high_byte(value, order)] += 1
  }

  Histogram { low, high }
}

// Counts a pair at a time. Each of the two has its own tables, so that in a run of similar values
// one increment doesn't have to wait for the one before it.
pub simd fn count<T: Half>(values: [T], order: Order) -> Histogram {
  claim same as plain_count

  var low = [0; 256], high = [0; 256], second_low = [0; 256], second_high = [0; 256]
  var block = [u16(0); block_size], at: Size = 0
  while at + block_size <= values.size {
    invariant every d in 0..256 {
      low[d] + second_low[d] == plain_count<T>.after(at).low[d]
        and 0 <= low[d]
        and 0 <= second_low[d]
    }

    invariant every d in 0..256 {
      high[d] + second_high[d] == plain_count<T>.after(at).high[d]
        and 0 <= high[d]
        and 0 <= second_high[d]
    }

    for k in 0..block_size { block[k] = keys.key(values[at + k], order) }
    for pair in 0..block_size / 2 {
      invariant every d in 0..256 {
        low[d] + second_low[d] == plain_count<T>.after(at + 2 * pair).low[d]
          and 0 <= low[d]
          and 0 <= second_low[d]
      }

      invariant every d in 0..256 {
        high[d] + second_high[d] == plain_count<T>.after(at + 2 * pair).high[d]
          and 0 <= high[d]
          and 0 <= second_high[d]
      }

      (first, second) = (block[2 * pair], block[2 * pair + 1])
      low[first & 0xff] += 1
      high[first >> 8] += 1
      second_low[second & 0xff] += 1
      second_high[second >> 8] += 1
    }

    at += block_size
  }

  for i in at..values.size {
    invariant every d in 0..256 {
      low[d] + second_low[d] == plain_count<T>.after(i).low[d]
        and 0 <= low[d]
        and 0 <= second_low[d]
    }

    invariant every d in 0..256 {
      high[d] + second_high[d] == plain_count<T>.after(i).high[d]
        and 0 <= high[d]
        and 0 <= second_high[d]
    }

    low[keys.low_byte(values[i], order)] += 1
    high[keys.high_byte(values[i], order)] += 1
  }

  for digit in 0..256 {
    low[digit] += second_low[digit]
    high[digit] += second_high[digit]
  }

  Histogram { low, high }
}
