// What the slots hold as the sweeps go along, and why that gives each value its rank.

part of long_rank

// Where a part begins, among `size` values. The part after the last one begins at their end.
spec fn part_start(size: Int, part: Int) -> Int {
  part_size = size / (part_count * block_size) * block_size
  match part {
    0 => 0
    1 => part_size
    2 => 2 * part_size
    3 => 3 * part_size
    else => size
  }
}

spec fn part_starts(size: Int) -> [Int] {
  [0, part_start(size, 1), part_start(size, 2), part_start(size, 3)]
}

spec fn part_ends(size: Int) -> [Int] {
  [part_start(size, 1), part_start(size, 2), part_start(size, 3), size]
}

// What a key's slot holds, in the part that begins at `start`, once the sweep has got to `at`.
spec fn tally(sweep: Sweep, all_keys: [Int], key: Int, start: Int, at: Int) -> Int {
  opaque

  if not (0 <= start <= at <= all_keys.size) { return 0 }
  match sweep {
    :counting => all_keys[start..at].count_of(key)
    :ranking => count_below(all_keys, key) + all_keys[..at].count_of(key)
  }
}

// Each part's table is as it should be when `next` has the value that each will visit next.
spec fn are_slots_at<R: Rank>(slots: [R], sweep: Sweep, all_keys: [Int], next: [Int]) -> Bool {
  slots.size == min_size and next.size == part_count and every slot in 0..min_size {
    (part, key) = (slot / table_size, slot % table_size)
    key >= key_count
      or slots[slot].as_int()
        == tally(sweep, all_keys, key, part_start(all_keys.size, part), next[part])
  }
}

// The same, and the values before those have their ranks.
spec fn is_swept_to<R: Rank>(
  slots: [R],
  ranks: [R],
  sweep: Sweep,
  all_keys: [Int],
  next: [Int],
) -> Bool {
  opaque

  are_slots_at(slots, sweep, all_keys, next)
    and ranks.size == all_keys.size
    and (every part in 0..part_count {
      part_start(ranks.size, part) <= next[part] <= part_start(ranks.size, part + 1)
    })
    and every i in 0..ranks.size {
      if sweep is :ranking and is_visited(i, ranks.size, next) {
        ranks[i].as_int() == place(all_keys, i)
      }
    }
}

spec fn is_visited(i: Int, size: Int, next: [Int]) -> Bool {
  require next.size == part_count

  i < next[0]
    or part_start(size, 1) <= i < next[1]
    or part_start(size, 2) <= i < next[2]
    or part_start(size, 3) <= i < next[3]
}

// Each part has been through `done` values, and of the next four, those before `part` have been
// through all, and `part` through `k`.
spec fn are_all_at(next: [Int], size: Int, done: Int, part: Int, k: Int) -> Bool {
  next.size == part_count and every p in 0..part_count {
    next[p] == part_start(size, p) + done + if p < part { 4 } else if p == part { k } else { 0 }
  }
}

// The first `parts` blocks have the keys that are `at` values into their parts.
spec fn are_loaded(
  blocks: [[u16; block_size]; part_count],
  all_keys: [Int],
  at: Int,
  parts: Int,
) -> Bool {
  0 <= at
    and at + block_size <= part_start(all_keys.size, 1)
    and every p in 0..min(parts, part_count) {
      every i in 0..block_size {
        blocks[p][i] == all_keys[part_start(all_keys.size, p) + at + i]
      }
    }
}

proof fn tally_steps(sweep: Sweep, all_keys: [Int], start: Int, at: Int) {
  require 0 <= start <= at < all_keys.size
  claim every key in 0..key_count {
    tally(sweep, all_keys, key, start, at + 1)
      == tally(sweep, all_keys, key, start, at) + Int(key == all_keys[at])
  }

  claim 0 <= tally(sweep, all_keys, all_keys[at], start, at) < all_keys.size
  claim tally(:ranking, all_keys, all_keys[at], start, at) == place(all_keys, at)
}

// The slots before this key's one for this part have their first ranks, and the rest still have
// their counts.
spec fn are_starts_up_to<R: Rank>(
  slots: [R],
  all_keys: [Int],
  next_key: Int,
  next_part: Int,
) -> Bool {
  slots.size == min_size and every slot in 0..min_size {
    (part, key) = (slot / table_size, slot % table_size)
    (start, end) = (part_start(all_keys.size, part), part_start(all_keys.size, part + 1))
    key >= key_count
      or slots[slot].as_int()
        == if key < next_key or (key == next_key and part < next_part) {
          tally(:ranking, all_keys, key, start, start)
        } else {
          tally(:counting, all_keys, key, start, end)
        }
  }
}

proof fn next_start<R: Rank>(slots: [R], all_keys: [Int], key: Int, part: Int) {
  spec (start, end) = (part_start(all_keys.size, part), part_start(all_keys.size, part + 1))

  require 0 <= key < key_count, 0 <= part < part_count, are_starts_up_to(slots, all_keys, key, part)

  claim tally(:ranking, all_keys, key, 0, start) + slots[part * table_size + key].as_int()
    == tally(:ranking, all_keys, key, 0, end)
  claim 0
    <= tally(:ranking, all_keys, key, 0, start)
    <= tally(:ranking, all_keys, key, 0, end)
    <= all_keys.size
}

proof fn start_is_written<R: Rank>(before: [R], slots: [R], all_keys: [Int], key: Int, part: Int) {
  require 0 <= key < key_count,
    0 <= part < part_count,
    are_starts_up_to(before, all_keys, key, part)
  require slots.size == min_size
  require every slot in 0..min_size {
    slots[slot].as_int()
      == if slot == part * table_size + key {
        tally(:ranking, all_keys, key, 0, part_start(all_keys.size, part))
      } else {
        before[slot].as_int()
      }
  }

  claim are_starts_up_to(slots, all_keys, key, part + 1)
}

proof fn next_key<R: Rank>(slots: [R], all_keys: [Int], key: Int) {
  require are_starts_up_to(slots, all_keys, key, part_count)
  claim are_starts_up_to(slots, all_keys, key + 1, 0)
  claim tally(:ranking, all_keys, key, 0, all_keys.size) == count_below(all_keys, key + 1)
  claim tally(:ranking, all_keys, key + 1, 0, 0) == count_below(all_keys, key + 1)
}
