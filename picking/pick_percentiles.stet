// Finds the number at any place in the sort from a count of every key, which takes one pass over
// the values. Numbers that tie have the same bits, so the key is enough to rebuild the number.

part proofs/pick_percentiles

import cpu/simd512
import ../order/keys { Half, Order, keys_of, nan_key }
import ../order/stable { count_below, places }
import ../passes/cache { read_ahead }
import ../passes/key_blocks { Block, count_copies, keys_in, row_size }

// The scratch space has one count for each key.
pub const key_count = 1 << 16

pub const block_size = 512
const min_copies = key_blocks.min_copies(block_size)

// Which of `count` numbers a part asks for, from 1.
pub spec fn place_for(count: Int, part: Int, whole: Int) -> Int {
  if whole < 1 { 1 } else { max((count * part).ceil_div(whole), 1) }
}

// The sort would put `value` in this place, from 0, and it isn't a NaN.
pub spec fn is_number_at<T: Half>(value: T, place: Int, values: [T], order: Order) -> Bool {
  0 <= place < values.size and keys.key(value, order) != nan_key and every i in 0..values.size {
    if places(keys_of(values, order))[i] == place { identical(value, values[i]) }
  }
}

// Returns how many numbers there are.
pub fn percentiles<T: Half>(
  values: [T],
  parts: [Int],
  whole: Int,
  edit answers: [T],
  edit table: [Int],
  order: Order,
) -> Size {
  spec all_keys = keys_of(values, order)

  require answers.size == parts.size, table.size == key_count
  proved require whole >= 1, parts.all(part => 0 <= part <= whole)
  claim result == count_below(all_keys, nan_key)
  claim if result == 0 { identical(answers, old answers) }
  claim if result > 0 {
    every i in 0..parts.size {
      is_number_at(answers[i], place_for(result, parts[i], whole) - 1, values, order)
    }
  }

  claim never panics

  count_keys(values, edit table, order)
  add_up(edit table, proof_only(all_keys))
  number_count = table[nan_key - 1]
  if number_count == 0 { return 0 }
  for at, part in parts {
    place = max(number_count.mul_div(part, whole, :ceiling) else never, 1)
    key = table.partition_point(total => total < place)
    prove place == place_for(number_count, part, whole) and place <= number_count
    proof key_is_at(values, key, place - 1, order)
    answers[at] = keys.number_with<T>(u16(key), order)
  }

  number_count
}

// Where one key keeps coming up, as with sorted values or many zeros, each increment would have to
// wait for the one before it. So that key is taken out of the block, and counted all at once. More
// tables would also cure that, but bell-shaped values take twice as long in four, as they miss the
// cache.
simd fn count_keys<T: Half>(values: [T], edit counts: [Int], order: Order) {
  spec all_keys = keys_of(values, order)

  require counts.size == key_count
  claim are_counts_of(counts, all_keys)
  claim never panics

  // The compiler chooses which `simd` functions get a version for AVX-512, and wouldn't choose this
  // one. But it scans each block several times for common keys, so without that version, sorted
  // values take about a quarter longer.
  simd512.enable()

  counts.fill(0)
  zero_key = keys.key(T.from_bit_pattern(0), order)
  var block: Block<block_size> = [0; 2 * block_size], common: u16 = 0
  for index in 0..values.size / block_size {
    invariant are_counts_of(counts, all_keys[..index * block_size])

    at = index * block_size
    _ = key_blocks.load(values[at..at + block_size], edit block, zero_key, order)
    spec seen = all_keys[..at + block_size]
    prove seen == all_keys[..at] + keys_in(block[..2 * block_size])
    kept =
      count_common_keys(edit block, index, zero_key, edit common, edit counts, proof_only(seen))

    // Ask for a later block a little at a time, or all at once if this one has no groups left.
    if kept < 8 { cache.prefetch_block(values, at, read_ahead, block_size) }

    step = key_blocks.prefetch_step(block_size, kept)
    add_keys(
      block[..2 * kept],
      edit counts,
      proof_only(zero_key),
      group => values.prefetch(at + step * group + read_ahead),
    )
  }

  for at in values.size / block_size * block_size..values.size {
    invariant are_counts_of(counts, all_keys[..at])

    counts[keys.key(values[at], order)] += 1
  }
}

// Counts each key in `bytes`, and calls `before_group` before each eight of them.
inline fn add_keys(
  bytes: [u8],
  edit counts: [Int],
  zero_key: ProofOnly<u16>,
  before_group: fn(Int),
) {
  spec added = keys_in(bytes)

  require counts.size == key_count
  proved require every key in 0..key_count { 0 <= counts[key] <= Size.max_items() }

  // Many zeros, counted one by one, would take as long as sorting them does.
  proved require added.count_of(zero_key) < min_copies
  claim have_grown_by(old counts, counts, added)

  size = bytes.size / 2
  for group in 0..size / 8 {
    before_group(group)
    for k in 0..8 {
      invariant have_grown_by(old counts, counts, added[..8 * group + k])

      proof stable.one_more(added, 8 * group + k)
      counts[bytes.load_le16(2 * (8 * group + k))] += 1
    }
  }

  for k in size / 8 * 8..size {
    invariant have_grown_by(old counts, counts, added[..k])

    counts[bytes.load_le16(2 * k)] += 1
  }
}

// Counts and drops the keys that are common in the block at `index`, and returns how many keys are
// left at its front. It always tries zero, since the sort does, and picking has to beat that. Then
// it tries `common`, which is the last sample that was dropped, and new samples until one fails.
inline fn count_common_keys(
  edit block: Block<block_size>,
  index: Size,
  zero_key: u16,
  edit common: u16,
  edit counts: [Int],
  seen: ProofOnly<List<Int>>,
) -> Size {
  proved require are_counted_or_left(seen, counts, keys_in(block[..2 * block_size]))
  claim result <= block_size and are_counted_or_left(seen, counts, keys_in(block[..2 * result]))
  claim keys_in(block[..2 * result]).count_of(zero_key) < min_copies
  claim never panics

  var size = count_if_common(edit block, block_size, zero_key, edit counts, seen)
  size = count_if_common(edit block, size, common, edit counts, seen)
  while size >= min_copies {
    // No key is lost, since each one that's dropped is counted.
    invariant size <= block_size and are_counted_or_left(seen, counts, keys_in(block[..2 * size]))

    // The counts only grow, so the zeros that are left can only get fewer.
    invariant keys_in(block[..2 * size]).count_of(zero_key) < min_copies
    decreases size

    sample = block.load_le16(2 * sample_position(index, size))
    kept = count_if_common(edit block, size, sample, edit counts, seen)
    if kept == size { break }
    (common, size) = (sample, kept)
  }

  size
}

// Values that come in rows could hide a common key from any fixed position. So from one block to
// the next, this moves on by 0.618 of the size, the golden ratio, which spreads samples evenly.
inline fn sample_position(index: Size, size: Size) -> Size {
  proved require 0 < size <= block_size
  claim result < size

  (Int(u16.wrap(index) *% 40_503) * size) >> 16
}

// Only whole blocks are loaded, so one has fewer keys left only if some were dropped.
inline fn is_nothing_dropped(keys_left: Size) -> Bool { keys_left == block_size }

// If `key` is common among the block's first `size` keys, counts its copies and drops them. Returns
// how many keys are left at the front.
inline fn count_if_common(
  edit block: Block<block_size>,
  size: Size,
  key: u16,
  edit counts: [Int],
  seen: ProofOnly<List<Int>>,
) -> Size {
  proved require size <= block_size
    and are_counted_or_left(seen, counts, keys_in(block[..2 * size]))
  claim result <= size and are_counted_or_left(seen, counts, keys_in(block[..2 * result]))
  claim every k in 0..key_count { counts[k] >= (old counts)[k] }
  claim if is_nothing_dropped(size) { keys_in(block[..2 * result]).count_of(key) < min_copies }
  claim never panics

  // Once one key has gone, another pass over the block only pays for a larger share of it.
  needed = if is_nothing_dropped(size) { min_copies } else { max(min_copies, size / 3) }
  if count_copies(block[..2 * (size / row_size * row_size)], key) < needed { return size }

  // More copies of the key fill up the last row, and are dropped with the rest.
  spec before = keys_in(block[..2 * size])
  end = size.round_up(row_size)
  for k in size..end { block.store_le16(2 * k, key) }
  proof key_blocks.only_copies_are_dropped(before, keys_in(block[..2 * end]), key)
  kept = key_blocks.drop(edit block[..2 * end], key)
  counts[key] += size - kept
  kept
}

// Turns each key's count into the number of values with that key or a lower one.
fn add_up(edit table: [Int], all_keys: ProofOnly<List<Int>>) {
  proved require are_counts_of(table, all_keys), all_keys.all(key => key >= 0)
  proved require all_keys.size <= Size.max_items()
  claim every key in 0..key_count { table[key] == count_below(all_keys, key + 1) }
  claim never panics

  var total = 0
  for key in 0..table.size {
    invariant total == count_below(all_keys, key)

    // The keys so far have their totals, and the rest still have their counts.
    invariant every k in 0..key_count {
      table[k] == if k < key { count_below(all_keys, k + 1) } else { all_keys.count_of(k) }
    }

    total += table[key]
    table[key] = total
  }
}
