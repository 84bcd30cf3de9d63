// Ranks a long array without moving it. The scratch space has room to count every key, and a
// value's rank is the number of lower keys plus the number of earlier values with the same one.

import ./keys { Half, Order }
import ./rank_types { Rank }
import ./tables { read_ahead }

// The array is worked through in this many parts side by side, each with its own table, so that in
// a run of similar values one increment doesn't have to wait for the one before it.
const part_count = 4

const key_count = 1 << 16

// The spare items keep the tables from competing for the same places in the cache.
const table_size = key_count + 272

// The tables have to fit in the scratch space.
pub const min_size = part_count * table_size

// With 256 or fewer, the compiler would unroll a whole block, which runs at half the speed.
const block_size = 512

pub simd fn rank<T: Half, R: Rank>(values: [T], edit ranks: [R], edit scratch: [R], order: Order) {
  require ranks.size == values.size, values.size <= R.max_rank, scratch.size >= min_size

  edit slots = scratch[..min_size]
  slots.fill(R.from_int(0))
  for_each_slot(values, order, (_, slot, _) => {
    slots[slot] = R.from_int(slots[slot].as_int() + 1)
  })

  var start = 0
  for key in 0..key_count {
    for part in 0..part_count {
      count = slots[part * table_size + key].as_int()
      slots[part * table_size + key] = R.from_int(start)
      start += count
    }
  }

  for_each_slot(values, order, (at, slot, is_first) => {
    if is_first { ranks.prefetch(at + 256) }
    next = slots[slot]
    ranks[at] = next
    slots[slot] = R.from_int(next.as_int() + 1)
  })
}

// Calls `visit(at, slot, is_first)` for each value, where `slot` is its key's place in its part's
// table. Each part's values are visited in order. `is_first` marks a few of each cache line.
inline fn for_each_slot<T: Half>(values: [T], order: Order, visit: fn(Int, Int, Bool)) {
  // The last part also has whatever is left over.
  part_size = values.size / (part_count * block_size) * block_size
  var blocks = [[u16(0); block_size]; part_count]
  for at in 0..part_size by block_size {
    for part in 0..part_count {
      block = values[part * part_size + at..][..block_size]
      for k in 0..block_size { blocks[part][k] = keys.key(block[k], order) }
    }

    for group in 0..block_size / 4 {
      values.prefetch(group % part_count * part_size + at + 4 * group + read_ahead)
      for part in 0..part_count {
        for k in 0..4 {
          i = 4 * group + k
          visit(part * part_size + at + i, part * table_size + blocks[part][i], k == 0)
        }
      }
    }
  }

  for at in part_count * part_size..values.size {
    visit(at, (part_count - 1) * table_size + keys.key(values[at], order), false)
  }
}
