// The two passes for a long array with no indexes. Numbers that tie have the same bits, so the
// first pass, by the high byte, only has to keep each key's low byte, in any order. The second
// counts those within each bucket, and writes the numbers from the counts.

part proofs/long_sort

import ../order/keys { Half, Order, keys_of, nan_key }
import ../order/stable { count_below, is_moved, places }
import ../passes/cache { read_ahead }
import ../passes/key_blocks { Block, keys_in }
import ../passes/tables { Table, max_size, sum_below }
import ./buckets { Buckets }
import ./pages
import ./runs

// Below this, values that are spread over every bucket are quicker to sort the general way.
pub const min_size = 1 << 18

const block_size = 1024
const min_copies = key_blocks.min_copies(block_size)

pub simd fn sort<T: Half>(edit values: [T], edit scratch: [T], order: Order) {
  spec all_keys = keys_of(old values, order)

  require pages.min_size <= values.size <= max_size, scratch.size >= values.size
  claim is_moved(old values, values, places(all_keys))
  claim never panics

  edit space = scratch[..values.size]
  zero_key = keys.key(T.from_bit_pattern(0), order)
  var buckets = Buckets.new(space), nan_count: Size = 0, zero_count: Size = 0
  var block: Block<block_size> = [0; 2 * block_size]
  for index in 0..values.size.ceil_div(block_size) {
    spec done = min(index * block_size, values.size)

    // Each value so far is in a bucket or counted as a zero, and each NaN is also kept whole.
    invariant buckets.hold_their_keys(space)
    invariant are_accounted_for(all_keys[..done], buckets.added, zero_key, zero_count)
    invariant are_nans_gathered(old values, values, all_keys, done, nan_count)

    at = index * block_size
    size = min(block_size, values.size - at)
    spec (before, nans_before) = (values, nan_count)
    proof block_is_unread(old values, values, at, at + size, nan_count, order)
    (highest, zeros_here) = key_blocks.load(values[at..at + size], edit block, zero_key, order)

    // NaNs can't be rebuilt from their key, so they gather in the part that has been read.
    if highest == nan_key {
      nan_count = gather_nans(edit values, at, block[..2 * size], nan_count)
    }

    proof block_is_gathered(
      old values,
      before,
      values,
      all_keys,
      at,
      keys_in(block[..2 * size]),
      nans_before,
      nan_count,
    )

    var kept = size
    if size == block_size and zeros_here >= min_copies {
      kept = key_blocks.drop(edit block[..2 * size], zero_key)
    }

    proof block_is_accounted_for(
      all_keys,
      at,
      at + size,
      buckets.added,
      keys_in(block[..2 * kept]),
      zero_key,
      zero_count,
    )
    zero_count += size - kept

    // Ask for the next block a little at a time, however few keys this one has left.
    step = key_blocks.prefetch_step(block_size, kept)
    buckets.add_all(
      block[..2 * kept],
      edit space,
      group => values.prefetch(at + step * group + read_ahead),
    )
  }

  spec gathered = values
  proof nans_come_last(old values, values, all_keys, nan_count)
  number_count = values.size - nan_count
  values.copy_items(0, number_count, nan_count)
  write_numbers(
    edit values[..number_count],
    buckets,
    space,
    zero_key,
    zero_count,
    order,
    proof_only(all_keys),
  )
  proof all_are_in_place(old values, gathered, values, nan_count, order)
}

// Moves the NaNs of the block at `at` to follow the `count` that are at the front of the values.
// Returns how many are there now.
inline fn gather_nans<T: Half>(edit values: [T], at: Size, block: [u8], count: Size) -> Size {
  spec block_keys = keys_in(block)

  proved require count <= at and at + block.size / 2 <= values.size
  claim has_gathered(old values, values, at, block_keys, block_keys.size, count, result)
  claim never panics

  var end = count
  for k in 0..block.size / 2 {
    values[end] = values[at + k]
    end += Int(block.load_le16(2 * k) == nan_key)
  }

  end
}

// The second pass, which writes all of the values but the NaNs.
inline fn write_numbers<T: Half>(
  edit out: [T],
  buckets: Buckets,
  space: [T],
  zero_key: u16,
  zero_count: Size,
  order: Order,
  all_keys: ProofOnly<List<Int>>,
) {
  proved require buckets.hold_their_keys(space)
    and are_accounted_for(all_keys, buckets.added, zero_key, zero_count)
  proved require all_keys.size <= max_size
    and all_keys.all(key => key >= 0)
    and out.size == count_below(all_keys, nan_key)
  claim are_written_below(out, all_keys, nan_key, order)
  claim never panics

  var start = 0
  for high in 0..256 {
    invariant start == count_below(all_keys, first_key(high))

    // The numbers of the buckets so far are in place.
    invariant are_written_below(out, all_keys, first_key(high), order)

    if buckets.is_empty(u8(high), space) and high != zero_key >> 8 {
      proof empty_bucket_is_written(out, all_keys, high, order)
      continue
    }

    var counts = buckets.count(u8(high), space)
    if high == zero_key >> 8 { counts[zero_key & 0xff] += u32(zero_count) }
    if high == nan_key >> 8 { counts[nan_key & 0xff] = 0 }
    proof bucket_fits(counts, all_keys, high)
    end = start + counts.sum(count => Int(count))
    spec before = out
    runs.write(edit out[start..end], keys.number_with<T>(u16(high << 8), order), counts)
    proof bucket_is_written(before, out, all_keys, counts, high, order)
    start = end
  }
}
