// The package's laws, stated for its public functions and for both formats.

import half { BF16, F16 }
import ./counting
import ./halfsort { Half, Order, key }

const negative_zero_bits: u16 = 0x8000

// The prover can't see into `F16.to_f32`, so these read a half float as IEEE 754 defines it.
spec fn exponent(x: F16) -> Int { Int(x.bits()) / 1024 % 32 }
spec fn fraction(x: F16) -> Int { Int(x.bits()) % 1024 }
spec fn is_nan(x: F16) -> Bool { exponent(x) == 31 and fraction(x) != 0 }

// The exact value in units of 2^-25. An infinity counts as 65,536, which is above any other number.
spec fn scaled_value(x: F16) -> Int {
  magnitude = if exponent(x) == 0 { 2 * fraction(x) } else { (1024 + fraction(x)) << exponent(x) }
  if Int(x.bits()) / 32_768 == 1 { -magnitude } else { magnitude }
}

pub proof fn f16_keys_follow_the_numbers(a: F16, b: F16) {
  require not is_nan(a), not is_nan(b)

  spec is_below =
    scaled_value(a) < scaled_value(b) or (a.bits() == negative_zero_bits and b.bits() == 0)

  claim (key(a, :ascending) < key(b, :ascending)) == is_below
  claim (key(a, :descending) > key(b, :descending)) == is_below
}

pub proof fn bf16_keys_follow_the_numbers(a: BF16, b: BF16) {
  require not a.to_f32().is_nan(), not b.to_f32().is_nan()

  spec is_below = a.to_f32() < b.to_f32() or (a.bits() == negative_zero_bits and b.bits() == 0)

  claim (key(a, :ascending) < key(b, :ascending)) == is_below
  claim (key(a, :descending) > key(b, :descending)) == is_below
}

// No key is higher than 0xffff, so each NaN is above every number, and ties with every other NaN.
pub proof fn only_nans_have_the_top_key(a: F16, b: BF16, order: Order) {
  claim (key(a, order) == 0xffff) == is_nan(a)
  claim (key(b, order) == 0xffff) == b.to_f32().is_nan()
}

pub proof fn nothing_is_between_the_zeros() {
  claim key(F16.from_bits(negative_zero_bits)) + 1 == key(F16.from_bits(0))
  claim key(BF16.from_bits(negative_zero_bits)) + 1 == key(BF16.from_bits(0))
}

// A generic function's claims are proved for the types that it's called with, so this calls each
// one with both formats, and with the usual types of index.
pub fn call_with_each_type(a: [F16], b: [BF16], order: Order) {
  call_each_function(a, order)
  call_each_function(b, order)
}

fn call_each_function<T: Half>(input: [T], order: Order) {
  // The sorts' proofs rest on this one's claims, which are only proved if something calls it.
  _ = counting.plain_count(input, order)

  var values = copy input, scratch = copy input
  halfsort.sort(edit values, edit scratch, order)

  var narrow = List.filled(input.size, u32(0)), narrow_scratch = List.filled(input.size, u32(0))
  halfsort.sort_with_indexes(edit values, edit narrow, edit scratch, edit narrow_scratch, order)
  halfsort.rank(input, edit narrow, edit narrow_scratch, order)

  var wide = List.filled(input.size, 0), wide_scratch = List.filled(input.size, 0)
  halfsort.sort_with_indexes(edit values, edit wide, edit scratch, edit wide_scratch, order)
  halfsort.rank(input, edit wide, edit wide_scratch, order)
}
