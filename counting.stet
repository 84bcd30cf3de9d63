// The counting pass, which finds the size of each bucket for both bytes of the key.

import ./keys { Half, Order }

// A number for each value of a byte.
pub type Counts = [Int; 256]

pub data Histogram { low: Counts, high: Counts }

pub fn count<T: Half>(values: [T], order: Order) -> Histogram {
  var low = [0; 256], high = [0; 256]
  for value in values {
    low[keys.low_byte(value, order)] += 1
    high[keys.high_byte(value, order)] += 1
  }

  Histogram { low, high }
}
