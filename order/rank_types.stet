// The integer types that ranks can be written as. u32 needs half the memory, and Int has room for
// the ranks of an array of any size.

import ./built_in { BuiltIn }

// Each of these has at least 16 bits, since ranking also keeps values' bit patterns in them.
// The claims here are all that the proofs of generic code know of a rank.
pub trait Rank: Plain + BuiltIn {
  const max_rank: Int

  // This panics if the number doesn't fit. A `require` that said so would slow the inner loops.
  from_int(number: Int) -> Self uses nothing
    claim result.as_int() == number
    claim terminates
    claim never allocates
    claim never frees

  as_int(self) -> Int uses nothing
    claim never panics
    claim terminates
    claim never allocates
    claim never frees
}

// `inline` lets a proof see when `from_int` panics, which the trait's claims don't say.
pub u32 is Rank {
  max_rank = 0xffff_ffff
  inline fn from_int(number: Int) -> u32 { u32(number) }
  fn as_int(self) -> Int { self }
}

pub Int is Rank {
  max_rank = Int.max_value()
  inline fn from_int(number: Int) -> Int { number }
  fn as_int(self) -> Int { self }
}
