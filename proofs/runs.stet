// Why writing runs from counts puts each number where a stable sort would.

part of runs

proof fn sums_rise(counts: Table, steps: Int) {
  require 0 <= steps < 256
  claim sum_below(counts, steps + 1) == sum_below(counts, steps) + counts[steps]
  claim every s in 0..steps + 1 { 0 <= sum_below(counts, s) <= sum_below(counts, steps) }
  claim sum_below(counts, steps + 1) <= sum_below(counts, 256)
}

proof fn one_more_run<T: Half>(before: [T], out: [T], lowest: T, counts: Table, steps: Int) {
  require 0 <= steps < 256, are_written(before, lowest, counts, steps)

  spec (start, end) = (sum_below(counts, steps), sum_below(counts, steps + 1))

  require before.size == out.size, start <= end <= out.size
  require every i in 0..end {
    identical(out[i], if i < start { before[i] } else { keys.after_steps(lowest, u8(steps)) })
  }

  claim are_written(out, lowest, counts, steps + 1)

  sums_rise(counts, steps)
}

// `out` is the part of the sorted array that has the `used` keys from `base` up.
pub proof fn are_in_place<T: Half>(
  out: [T],
  lowest: T,
  counts: Table,
  all_keys: [Int],
  base: Int,
  used: Int,
) {
  require 0 <= used <= 256, every d in 0..used { counts[d] == all_keys.count_of(base + d) }
  require are_written(out, lowest, counts, 256)
  claim every i in 0..all_keys.size {
    at = places(all_keys)[i] - count_below(all_keys, base)
    if base <= all_keys[i] < base + used {
      0 <= at < out.size and identical(out[at], keys.after_steps(lowest, u8(all_keys[i] - base)))
    }
  } by {
    tables.sums_count_keys(counts, all_keys, base, used)
    stable.place_is_among_ties(all_keys, i)
    steps = all_keys[i] - base
    if 0 <= steps < used {
      prove sum_below(counts, steps)
        <= places(all_keys)[i] - count_below(all_keys, base)
        < sum_below(counts, steps + 1)
    }
  }
}
