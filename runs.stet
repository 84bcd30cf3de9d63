// Writes a sorted bucket of numbers from how many there are of each.

import ./keys { Half }
import ./tables { Table, read_ahead }

const row_size = 32

// Writes `counts[0]` copies of `lowest`, then `counts[1]` of the number with the next key, and so
// on. The counts have to add up to the size of `out`.
pub inline fn write<T: Half>(edit out: [T], lowest: T, counts: Table) {
  var start: Size = 0
  for steps in 0..256 {
    value = keys.after_steps(lowest, u8(steps))
    end = start + counts[steps]
    if end + row_size <= out.size {
      // Whole rows need no branch for a short run. The next run overwrites what spills over.
      var at = start
      loop {
        decreases end - at

        for k in 0..row_size { out[at + k] = value }
        out.prefetch(at + read_ahead)
        at += row_size
        if at >= end { break }
      }
    } else {
      out[start..end].fill(value)
    }

    start = end
  }
}
