// A slow model of the order, as SPEC.md, NOTES.md and README.md give it. It compares decoded
// numbers, and never uses keys.

import half { BF16, F16 }
import ../halfsort { Half, Order }

pub trait Decoded: Half + Equal {
  of_bits(bits: u16) -> Self uses nothing
  of_number(number: F64) -> Self uses nothing
  number(self) -> F32 uses nothing
}

pub F16 is Decoded {
  fn of_bits(bits: u16) -> F16 { F16.from_bits(bits) }
  fn of_number(number: F64) -> F16 { F16.from_f64(number) }
  fn number(self) -> F32 { @to_f32() }
}

pub BF16 is Decoded {
  fn of_bits(bits: u16) -> BF16 { BF16.from_bits(bits) }
  fn of_number(number: F64) -> BF16 { BF16.from_f64(number) }
  fn number(self) -> F32 { @to_f32() }
}

pub fn every_value<T: Decoded>() -> List<T> { List.filled_by(1 << 16, i => T.of_bits(u16(i))) }

fn is_below(a: F32, b: F32) -> Bool {
  if a == 0.0 and b == 0.0 { 1.0 / a < 1.0 / b } else { a < b }  // 1 / -0 is minus infinity.
}

pub fn comes_before(a: F32, b: F32, order: Order) -> Bool {
  if a.is_nan() or b.is_nan() { return not a.is_nan() }
  match order {
    :ascending => is_below(a, b)
    :descending => is_below(b, a)
  }
}

// Returns the input positions of the values, in the order that a stable sort puts them.
pub fn sorted_positions<T: Decoded>(values: [T], order: Order) -> List<Int> {
  numbers = values.map(value => value.number())
  var positions = List.filled_by(values.size, i => i)
  positions.sort_with((a, b) => comes_before(numbers[a], numbers[b], order))
  positions
}

pub fn sorted<T: Decoded>(values: [T], order: Order) -> List<T> {
  sorted_positions(values, order).map(at => values[at])
}

pub fn is_in_order<T: Decoded>(values: [T], order: Order) -> Bool {
  sorted_positions(values, order) == List.filled_by(values.size, i => i)
}

pub fn other_order(order: Order) -> Order {
  match order {
    :ascending => :descending
    :descending => :ascending
  }
}

// The sorted positions, without those of the NaNs.
pub fn number_positions<T: Decoded>(values: [T], order: Order) -> List<Int> {
  sorted_positions(values, order).filter(at => not values[at].number().is_nan())
}

// Which of `count` numbers a part asks for, from 1. It's the first that covers that share of them.
pub fn place_for(count: Int, part: Int, whole: Int) -> Int {
  var place = 1
  while i128(place) * i128(whole) < i128(count) * i128(part) { place += 1 }
  place
}
