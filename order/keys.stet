// Turns a 16-bit float into an unsigned key, so that comparing keys compares the numbers.

import half { BF16, F16 }
import ./built_in { BuiltIn }

// NaNs come last in both orders.
pub type Order = ascending | descending

pub spec fn other_order(order: Order) -> Order {
  if order is :ascending { :descending } else { :ascending }
}

// A magnitude that leaves room above it for a NaN.
type InfinityBits = u16 where it < 0x7fff

// A 16-bit float, whose bits are a sign, then an exponent, then a fraction. The claims here are all
// that the proofs of generic code know of it.
pub trait Half: Plain + BuiltIn {
  // The bits of positive infinity. Any larger magnitude is a NaN.
  const infinity_bits: InfinityBits

  bit_pattern(self) -> u16 uses nothing
    claim never panics
    claim terminates
    claim never allocates
    claim never frees

  // Returns the one value that has these bits.
  from_bit_pattern(bits: u16) -> Self uses nothing
    claim every value: Self { identical(value, result) == (value.bit_pattern() == bits) }
    claim never panics
    claim terminates
    claim never allocates
    claim never frees
}

pub F16 is Half {
  infinity_bits = 0x7c00
  fn bit_pattern(self) -> u16 { @bits() }
  fn from_bit_pattern(bits: u16) -> F16 { F16.from_bits(bits) }
}

pub BF16 is Half {
  infinity_bits = 0x7f80
  fn bit_pattern(self) -> u16 { @bits() }
  fn from_bit_pattern(bits: u16) -> BF16 { BF16.from_bits(bits) }
}

// All NaNs share the highest key, so a stable sort leaves them in their input order.
pub const nan_key: u16 = 0xffff

const sign_bit: u16 = 0x8000

pub inline fn key<T: Half>(value: T, order: Order) -> u16 {
  bits = value.bit_pattern()

  // Setting the sign bit lifts the positive numbers above the negative ones. Those have every bit
  // flipped, since a larger magnitude makes them smaller.
  all_if_negative = u16.wrap(i16.wrap(bits) >> 15)
  rising = bits ^ (all_if_negative | sign_bit)
  all_if_descending: u16 = if order is :descending { 0xffff } else { 0 }

  if (bits & ~sign_bit) > T.infinity_bits { nan_key } else { rising ^ all_if_descending }
}

// Returns the number that has this key. It undoes `key`, for any value but a NaN.
pub inline fn number_with<T: Half>(number_key: u16, order: Order) -> T {
  T.from_bit_pattern(bits_with(number_key, order))
}

inline fn bits_with(number_key: u16, order: Order) -> u16 {
  rising = if order is :descending { ~number_key } else { number_key }
  if rising >= sign_bit { rising ^ sign_bit } else { ~rising }
}

// Among numbers whose keys share a high byte, the low byte of the key is that of the bits, either
// always flipped or never. So these two go between a number and that byte, given `lowest`, the
// number for which it's 0.
pub inline fn steps_from<T: Half>(lowest: T, number: T) -> u8 {
  u8.wrap(number.bit_pattern() ^ lowest.bit_pattern())
}

pub inline fn after_steps<T: Half>(lowest: T, steps: u8) -> T {
  T.from_bit_pattern(lowest.bit_pattern() ^ u16(steps))
}

// A number can be rebuilt from its key's low byte and the lowest number with the same high byte.
pub proof fn steps_are_low_bytes<T: Half>(value: T, order: Order) {
  require key(value, order) != nan_key

  spec lowest = number_with<T>(key(value, order) & 0xff00, order)
  claim steps_from(lowest, value) == digit(value, :low, order)
  claim identical(after_steps(lowest, digit(value, :low, order)), value)

  spec high = bits_with(key(value, order) & 0xff00, order)
  prove lowest.bit_pattern() == high
  prove u8.wrap(value.bit_pattern() ^ high) == digit(value, :low, order) by bits
  prove high ^ u16(digit(value, :low, order)) == value.bit_pattern() by bits
}

pub proof fn numbers_are_rebuilt<T: Half>(value: T, order: Order) {
  require key(value, order) != nan_key
  claim identical(number_with<T>(key(value, order), order), value)

  prove bits_with(key(value, order), order) == value.bit_pattern() by bits
}

pub proof fn other_order_flips_keys<T: Half>(value: T, order: Order) {
  spec (this, other) = (key(value, order), key(value, other_order(order)))
  claim if this == nan_key { other == nan_key } else { other == 0xffff - this and other != nan_key }
}

pub proof fn steps_follow_keys<T: Half>(high: u8, low: u8, order: Order) {
  claim identical(
    after_steps(number_with<T>(u16(high << 8), order), low),
    number_with<T>(u16(256 * high + low), order),
  )
}

// Which byte of the key a pass sorts by.
pub type KeyByte = low | high

pub inline fn digit<T: Half>(value: T, byte: KeyByte, order: Order) -> u8 {
  match byte {
    :low => u8.wrap(key(value, order))
    :high => u8(key(value, order) >> 8)
  }
}

pub spec fn keys_of<T: Half>(values: [T], order: Order) -> [Int] {
  values.map(value => Int(key(value, order)))
}

pub spec fn digits_of<T: Half>(values: [T], byte: KeyByte, order: Order) -> [Int] {
  values.map(value => Int(digit(value, byte, order)))
}
