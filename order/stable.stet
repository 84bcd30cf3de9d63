// Says what a stable sort by key is, for claims.

part proofs/stable

// How many of the keys are less than `limit`.
pub spec fn count_below(keys: [Int], limit: Int) -> Int { keys.count(key => key < limit) }

// Where a stable sort puts the item at `at`: after all that have a lower key, and after the earlier
// ones that have the same key.
pub spec fn place(keys: [Int], at: Int) -> Int {
  opaque

  require 0 <= at < keys.size

  count_below(keys, keys[at]) + keys[..at].count_of(keys[at])
}

// The place for the next item with this key, once the items before `at` have been placed.
pub spec fn next_place(keys: [Int], key: Int, at: Int) -> Int {
  opaque

  count_below(keys, key) + keys[..max(min(at, keys.size), 0)].count_of(key)
}

// The place of each item.
pub spec fn places(keys: [Int]) -> [Int] {
  opaque

  claim result.size == keys.size
  claim every i in 0..keys.size { result[i] == place(keys, i) }

  range_list(0, keys.size).map(i => if 0 <= i < keys.size { place(keys, i) } else { 0 })
}

// Each item of `before` is in `after`, at the position that `positions` gives it.
pub spec fn is_moved<T: Exact>(before: [T], after: [T], positions: [Int]) -> Bool {
  before.size == positions.size and after.size == positions.size and every i in 0..positions.size {
    0 <= positions[i] < after.size and identical(after[positions[i]], before[i])
  }
}

// The same, for just the first `count` items.
pub spec fn is_moved_up_to<T: Exact>(
  before: [T],
  after: [T],
  positions: [Int],
  count: Int,
) -> Bool {
  0 <= count <= positions.size
    and before.size == positions.size
    and after.size == positions.size
    and every i in 0..count {
      0 <= positions[i] < after.size and identical(after[positions[i]], before[i])
    }
}

pub spec fn goes_before(keys: [Int], i: Int, j: Int) -> Bool {
  require 0 <= i < keys.size, 0 <= j < keys.size

  keys[i] < keys[j] or (keys[i] == keys[j] and i < j)
}

// The positions are in range, and in order of key and then of input position.
pub spec fn is_stable_order(keys: [Int], positions: [Int]) -> Bool {
  positions.size == keys.size
    and (every i in 0..keys.size { 0 <= positions[i] < keys.size })
    and every i in 0..keys.size {
      every j in 0..keys.size {
        if goes_before(keys, i, j) { positions[i] < positions[j] }
      }
    }
}
