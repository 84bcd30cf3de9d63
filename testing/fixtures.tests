// Values and buffers that several files of tests use.

import half { F16 }

pub const nan = 0.0 / 0.0

// The tests write negative zero as it looks, so its sign has to survive.
expect F16.from_f64(-0.0).bits() == 0x8000

// What scratch space holds before a call, as a value's bits or as an integer. It isn't zero, so
// that a call that relies on clean space, or clears too much of it, is caught.
pub const junk_bits: u16 = 0x1234
pub const junk = 77

// What a buffer for picks holds wherever the call hasn't written one.
pub const unwritten = 7.0
pub const unwritten_position = 7

pub fn zeros(size: Size) -> List<F16> { List.filled(size, F16.from_bits(0)) }

// An index that's a record. Its fields have different sizes, so it has padding too.
pub data Row { id: u32, weight: F64, flag: u8 }

pub fn row_for(at: Int) -> Row {
  Row { id: u32(at), weight: F64(at) / 8.0, flag: u8.wrap(at) }
}
