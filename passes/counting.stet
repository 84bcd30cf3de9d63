// The counting pass, which finds the size of each bucket for both bytes of the key.

import ../order/keys { Half, Order }

// A number for each value of a byte.
pub type Counts = [Int; 256]

pub data Histogram { low: Counts, high: Counts }

pub spec fn are_counts_of(counts: Counts, digits: [Int]) -> Bool {
  every digit in 0..256 { counts[digit] == digits.count_of(digit) }
}

// Keys are worked out a block at a time, since vector instructions can do that, but can't count.
pub const block_size = 256

// The definition of the counting pass. Only proofs and tests use it.
pub fn plain_count<T: Half>(values: [T], order: Order) -> Histogram {
  claim are_counts_of(result.low, keys.digits_of(values, :low, order))
  claim are_counts_of(result.high, keys.digits_of(values, :high, order))

  var low = [0; 256], high = [0; 256]
  for value in values {
    low[keys.digit(value, :low, order)] += 1
    high[keys.digit(value, :high, order)] += 1
  }

  Histogram { low, high }
}

// Counts a pair at a time. Each of the two has its own tables, so that in a run of similar values
// one increment doesn't have to wait for the one before it.
pub simd fn count<T: Half>(values: [T], order: Order) -> Histogram {
  claim same as plain_count
  claim are_counts_of(result.low, keys.digits_of(values, :low, order))
  claim are_counts_of(result.high, keys.digits_of(values, :high, order))

  var low = [0; 256], high = [0; 256], second_low = [0; 256], second_high = [0; 256]
  var block = [u16(0); block_size], at: Size = 0
  while at + block_size <= values.size {
    invariant add_up_to(low, second_low, plain_count<T>.after(at).low)
    invariant add_up_to(high, second_high, plain_count<T>.after(at).high)

    for k in 0..block_size { block[k] = keys.key(values[at + k], order) }
    for pair in 0..block_size / 2 {
      invariant add_up_to(low, second_low, plain_count<T>.after(at + 2 * pair).low)
      invariant add_up_to(high, second_high, plain_count<T>.after(at + 2 * pair).high)

      (first, second) = (block[2 * pair], block[2 * pair + 1])
      low[first & 0xff] += 1
      high[first >> 8] += 1
      second_low[second & 0xff] += 1
      second_high[second >> 8] += 1
    }

    at += block_size
  }

  for i in at..values.size {
    invariant add_up_to(low, second_low, plain_count<T>.after(i).low)
    invariant add_up_to(high, second_high, plain_count<T>.after(i).high)

    low[keys.digit(values[i], :low, order)] += 1
    high[keys.digit(values[i], :high, order)] += 1
  }

  for digit in 0..256 {
    low[digit] += second_low[digit]
    high[digit] += second_high[digit]
  }

  Histogram { low, high }
}

spec fn add_up_to(first: Counts, second: Counts, total: Counts) -> Bool {
  every digit in 0..256 {
    first[digit] >= 0 and second[digit] >= 0 and first[digit] + second[digit] == total[digit]
  }
}
