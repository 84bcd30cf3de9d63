// Writes a sorted bucket of numbers from how many there are of each.

part proofs/runs

import ../order/keys { Half }
import ../order/stable { count_below, places }
import ../passes/cache { read_ahead }
import ../passes/tables { Table, sum_below }

const row_size = 32

// The first `runs` runs are in `out`, one after another.
pub spec fn are_written<T: Half>(out: [T], lowest: T, counts: Table, runs: Int) -> Bool {
  opaque

  0 <= runs <= 256 and every steps in 0..runs {
    every at in sum_below(counts, steps)..sum_below(counts, steps + 1) {
      0 <= at < out.size and identical(out[at], keys.after_steps(lowest, u8(steps)))
    }
  }
}

// Writes `counts[0]` copies of `lowest`, then `counts[1]` of the number with the next key, and so
// on.
pub inline fn write<T: Half>(edit out: [T], lowest: T, counts: Table) {
  proved require sum_below(counts, 256) == out.size
  claim are_written(out, lowest, counts, 256)
  claim never panics

  var start: Size = 0
  for steps in 0..256 {
    invariant start == sum_below(counts, steps) and are_written(out, lowest, counts, steps)

    end = start + counts[steps]
    write_run(edit out, start, end, keys.after_steps(lowest, u8(steps)))
    start = end
  }
}

// This may also write past `end`, where the next run will overwrite it.
inline fn write_run<T: Half>(edit out: [T], start: Size, end: Size, value: T) {
  proved require start <= end <= out.size
  claim every i in 0..end {
    identical(out[i], if i < start { (old out)[i] } else { value })
  }

  claim never panics

  if end + row_size <= out.size {
    // Whole rows need no branch for a short run.
    var at = start
    loop {
      invariant every i in 0..at {
        identical(out[i], if i < start { (old out)[i] } else { value })
      }

      decreases end - at

      for k in 0..row_size { out[at + k] = value }

      out.prefetch(at + read_ahead)
      at += row_size
      if at >= end { break }
    }
  } else {
    out[start..end].fill(value)
  }
}
