// Draws the values that the benchmarks and test/long_arrays.stet use. Changing a formula, or how
// many random numbers it takes, would keep new times and checksums from being compared with old
// ones.

import math { tau }
import random { Rng }
import ../halfsort { Half }

// The normal distribution, with a mean of 0 and a standard deviation of 1, by Box and Muller's
// method.
pub fn bell(edit rng: Rng) -> F64 {
  (-2.0 * (1.0 - rng.float()).ln()).sqrt() * (tau * rng.float()).sin()
}

// Quicker to draw than `bell`. It's half as wide, and has no tails beyond 1.5.
pub fn rough_bell(edit rng: Rng) -> F64 { rng.float() + rng.float() + rng.float() - 1.5 }

// Any of the first `pattern_count` bit patterns.
pub fn any_bits<T: Half>(edit rng: Rng, pattern_count: Size = 1 << 16) -> T {
  T.from_bit_pattern(u16(rng.below(pattern_count)))
}
