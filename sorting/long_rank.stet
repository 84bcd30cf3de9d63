// Ranks a long array without moving it. The scratch space has room to count every key, and a
// value's rank is the number of lower keys plus the number of earlier values with the same one.

part proofs/long_rank

import ../order/keys { Half, Order, keys_of }
import ../order/rank_types { Rank }
import ../order/stable { count_below, place, places }
import ../passes/cache { read_ahead }

// The array is worked through in this many parts side by side, each with its own table, so that in
// a run of similar values one increment doesn't have to wait for the one before it.
const part_count = 4

const key_count = 1 << 16

// The spare items keep the tables from competing for the same places in the cache.
const table_size = key_count + 272

// The tables have to fit in the scratch space.
pub const min_size = part_count * table_size

// With 256 or fewer, the compiler would unroll a whole block, which runs at half the speed.
const block_size = 512

// How far ahead to ask for a part's ranks. The parts go side by side, so `read_ahead` values are
// visited while each moves on by this many.
const write_ahead = read_ahead / part_count

// The values are swept twice, and both times each one adds 1 to its key's slot in its part's table.
// The slots start as zeros when counting, and as each key's first rank when ranking.
type Sweep = counting | ranking

pub simd fn rank<T: Half, R: Rank>(values: [T], edit ranks: [R], edit scratch: [R], order: Order) {
  require ranks.size == values.size, values.size <= R.max_rank, scratch.size >= min_size
  claim every i in 0..values.size { ranks[i].as_int() == places(keys_of(values, order))[i] }
  claim never panics

  edit slots = scratch[..min_size]
  slots.fill(R.from_int(0))
  run_sweep(:counting, values, edit slots, edit ranks, order)
  counts_to_starts(edit slots, proof_only(keys_of(values, order)))
  run_sweep(:ranking, values, edit slots, edit ranks, order)
}

inline fn counts_to_starts<R: Rank>(edit slots: [R], all_keys: ProofOnly<List<Int>>) {
  spec size = all_keys.size

  require slots.size == min_size
  proved require size <= R.max_rank, all_keys.all(key => key >= 0)
  proved require are_slots_at(slots, :counting, all_keys, part_ends(size))
  claim are_slots_at(slots, :ranking, all_keys, part_starts(size))
  claim never panics

  var start = 0
  for key in 0..key_count {
    invariant start == count_below(all_keys, key)
    invariant are_starts_up_to(slots, all_keys, key, 0)

    for part in 0..part_count {
      invariant start == tally(:ranking, all_keys, key, 0, part_start(size, part))

      spec before = slots
      count = slots[part * table_size + key].as_int()
      proof next_start(slots, all_keys, key, part)
      slots[part * table_size + key] = R.from_int(start)
      proof start_is_written(before, slots, all_keys, key, part)
      start += count
    }

    proof next_key(slots, all_keys, key)
  }
}

// Visits each part's values in order.
inline fn run_sweep<T: Half, R: Rank>(
  sweep: Sweep,
  values: [T],
  edit slots: [R],
  edit ranks: [R],
  order: Order,
) {
  spec all_keys = keys_of(values, order)

  require slots.size == min_size, ranks.size == values.size, values.size <= R.max_rank
  proved require are_slots_at(slots, sweep, all_keys, part_starts(values.size))
  claim are_slots_at(slots, sweep, all_keys, part_ends(values.size))
  claim if sweep is :ranking {
    every i in 0..values.size { ranks[i].as_int() == place(all_keys, i) }
  }

  claim never panics

  // The last part also has whatever is left over.
  part_size = values.size / (part_count * block_size) * block_size
  var blocks = [[u16(0); block_size]; part_count]
  spec var next = part_starts(values.size)
  for index in 0..part_size / block_size {
    // Each part has been swept as far as this block.
    invariant is_swept_to(slots, ranks, sweep, all_keys, next)
      and are_all_at(next, values.size, index * block_size, 0, 0)

    at = index * block_size
    for part in 0..part_count {
      block = values[part * part_size + at..][..block_size]
      for k in 0..block_size {
        invariant are_loaded(blocks, all_keys, at, part)
        invariant every i in 0..k {
          blocks[part][i] == all_keys[part_start(values.size, part) + at + i]
        }

        blocks[part][k] = keys.key(block[k], order)
      }
    }

    for group in 0..block_size / 4 {
      invariant are_all_at(next, values.size, at + 4 * group, 0, 0)

      values.prefetch(group % part_count * part_size + at + 4 * group + read_ahead)
      for part in 0..part_count {
        for k in 0..4 {
          invariant are_all_at(next, values.size, at + 4 * group, part, k)

          i = 4 * group + k
          from = part * part_size + at + i
          if sweep is :ranking and k == 0 { ranks.prefetch(from + write_ahead) }
          visit(
            sweep,
            from,
            blocks[part][i],
            part,
            edit slots,
            edit ranks,
            proof_only(all_keys),
            proof_only(next),
          )
          spec next = next.with_item_at(part, from + 1)
        }
      }
    }
  }

  for from in part_count * part_size..values.size {
    // Only the last part is still being swept.
    invariant is_swept_to(slots, ranks, sweep, all_keys, next)
    invariant next == [part_size, 2 * part_size, 3 * part_size, from]

    key = keys.key(values[from], order)
    visit(
      sweep,
      from,
      key,
      part_count - 1,
      edit slots,
      edit ranks,
      proof_only(all_keys),
      proof_only(next),
    )
    spec next = next.with_item_at(part_count - 1, from + 1)
  }
}

// Counts the value at `at`, which is the next one of its part.
inline fn visit<R: Rank>(
  sweep: Sweep,
  at: Int,
  key: u16,
  part: Int,
  edit slots: [R],
  edit ranks: [R],
  all_keys: ProofOnly<List<Int>>,
  next: ProofOnly<List<Int>>,
) {
  proved require is_swept_to(slots, ranks, sweep, all_keys, next), all_keys.size <= R.max_rank
  proved require 0 <= part < part_count and next.size == part_count and at == next[part]
  proved require 0 <= at < part_start(all_keys.size, part + 1) and key == all_keys[at]
  claim is_swept_to(slots, ranks, sweep, all_keys, next.with_item_at(part, at + 1))
  claim never panics

  slot = part * table_size + key
  proof tally_steps(sweep, all_keys, part_start(all_keys.size, part), at)
  count = slots[slot]
  if sweep is :ranking { ranks[at] = count }
  slots[slot] = R.from_int(count.as_int() + 1)
}
