// The integer types that ranks can be written as. u32 needs half the memory, and Int has room for
// the ranks of an array of any size.

import ./closed { BuiltIn }

// Each of these has at least 16 bits, since ranking also keeps values' bit patterns in them.
pub trait Rank: Plain + BuiltIn {
  const max_rank: Int
  from_int(number: Int) -> Self uses nothing
  as_int(self) -> Int uses nothing
}

pub u32 is Rank {
  max_rank = 0xffff_ffff
  fn from_int(number: Int) -> u32 { u32(number) }
  fn as_int(self) -> Int { self }
}

pub Int is Rank {
  max_rank = Int.max_value()
  fn from_int(number: Int) -> Int { number }
  fn as_int(self) -> Int { self }
}
