// Finds the number at any place in the sort from a count of every key, which takes one pass over
// the values. Numbers that tie have the same bits, so the key is enough to rebuild the number.

import ./keys { Half, Order, nan_key }
import ./tables { read_ahead }
import ./zeros

// The scratch space has one count for each key.
pub const key_count = 1 << 16

pub const block_size = 512

// Keys are held as pairs of bytes, as `zeros.drop` takes them.
type Block = [u8; 2 * block_size]

// Returns how many numbers there are.
pub fn percentiles<T: Half>(
  values: [T],
  parts: [Int],
  whole: Int,
  edit answers: [T],
  edit table: [Int],
  order: Order,
) -> Size {
  require whole >= 1, parts.all(part => 0 <= part <= whole)
  require answers.size == parts.size, table.size == key_count

  count_keys(values, edit table, order)
  add_up(edit table)
  number_count = table[nan_key - 1]
  if number_count == 0 { return 0 }
  for at, part in parts {
    place = max(number_count.mul_div(part, whole, :ceiling) else never, 1)
    key = table.partition_point(total => total < place)
    answers[at] = keys.number_with<T>(u16(key), order)
  }

  number_count
}

// Where one key keeps coming up, as with sorted values or many zeros, each increment would have to
// wait for the one before it. So that key is taken out of the block, and counted all at once. More
// tables would also cure that, but bell-shaped values take twice as long in four, as they miss the
// cache.
simd fn count_keys<T: Half>(values: [T], edit counts: [Int], order: Order) {
  require counts.size == key_count

  counts.fill(0)
  var block: Block = [0; 2 * block_size], common: u16 = 0
  for index in 0..values.size / block_size {
    at = index * block_size
    load_keys(values[at..at + block_size], edit block, order)
    (guess, kept) = drop_common_key(edit block, common)
    common = guess
    counts[common] += block_size - kept

    // Ask for a later block a little at a time, however few keys this one has left.
    step = block_size / max(kept / 8, 1)
    for group in 0..kept / 8 {
      values.prefetch(at + step * group + read_ahead)
      for k in 0..8 { counts[block.load_le16(2 * (8 * group + k))] += 1 }
    }

    for k in kept / 8 * 8..kept { counts[block.load_le16(2 * k)] += 1 }
  }

  for at in values.size / block_size * block_size..values.size {
    counts[keys.key(values[at], order)] += 1
  }
}

inline fn load_keys<T: Half>(values: [T], edit block: Block, order: Order) {
  require values.size == block_size

  for k in 0..block_size { block.store_le16(2 * k, keys.key(values[k], order)) }
}

// Guesses the block's commonest key, which is either the last guess or the key in its middle, and
// drops that if it's common enough. Returns the guess, and how many keys are left at the front.
inline fn drop_common_key(edit block: Block, last_guess: u16) -> (u16, Size) {
  middle = block.load_le16(2 * (block_size / 2))
  (last_count, middle_count) = (count_copies(block, last_guess), count_copies(block, middle))
  guess = if middle_count > last_count { middle } else { last_guess }
  if max(middle_count, last_count) < block_size / 8 { return (guess, block_size) }
  (guess, zeros.drop(edit block, guess))
}

inline fn count_copies(block: Block, key: u16) -> u16 {
  var count: u16 = 0
  for k in 0..block_size { count += u16(block.load_le16(2 * k) == key) }
  count
}

// Turns each key's count into the number of values with that key or a lower one.
fn add_up(edit table: [Int]) {
  var total = 0
  for key in 0..table.size {
    total += table[key]
    table[key] = total
  }
}
