// Why writing runs from counts puts each number where a stable sort would.

part of runs

// `out` is the part of the sorted array that has the `used` keys from `base` up.
pub proof fn are_in_place<T: Half>(
  out: [T],
  lowest: T,
  counts: Table,
  all_keys: [Int],
  base: Int,
  used: Int,
) {
  require 0 <= used <= 256, every d in 0..used { counts[d] == all_keys.count_of(base + d) }
  require are_written(out, lowest, counts, 256)
  claim every i in 0..all_keys.size {
    at = places(all_keys)[i] - count_below(all_keys, base)
    if base <= all_keys[i] < base + used {
      0 <= at < out.size and identical(out[at], keys.after_steps(lowest, u8(all_keys[i] - base)))
    }
  } by {
    tables.sums_count_keys(counts, all_keys, base, used)
    stable.place_is_among_ties(all_keys, i)
  }
}
