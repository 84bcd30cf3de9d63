// Why a stable sort's places are a permutation, and why two passes by byte amount to one by key.

part of stable

pub proof fn next_bucket(keys: [Int], key: Int) {
  claim count_below(keys, key + 1) == count_below(keys, key) + keys.count_of(key)
}

pub proof fn one_more(keys: [Int], at: Int) {
  require 0 <= at < keys.size
  claim every key: Int {
    keys[..at + 1].count_of(key) == keys[..at].count_of(key) + Int(key == keys[at])
  }
}

pub proof fn same_are_below(a: [Int], a_limit: Int, b: [Int], b_limit: Int) {
  require a.size == b.size, every i in 0..a.size { (a[i] < a_limit) == (b[i] < b_limit) }
  claim count_below(a, a_limit) == count_below(b, b_limit)
}

pub proof fn place_is_among_ties(keys: [Int], i: Int) {
  require 0 <= i < keys.size
  claim count_below(keys, keys[i]) <= places(keys)[i] < count_below(keys, keys[i] + 1)

  next_bucket(keys, keys[i])
  prove keys == keys[..i] + [keys[i]] + keys[i + 1..]
}

// The items whose keys are below a limit take all of the first places.
pub proof fn places_split_at(keys: [Int], limit: Int) {
  claim every i in 0..keys.size {
    (keys[i] < limit) == (places(keys)[i] < count_below(keys, limit))
  } by {
    place_is_among_ties(keys, i)
  }
}

pub proof fn next_place_steps(keys: [Int], at: Int) {
  require 0 <= at < keys.size
  claim next_place(keys, keys[at], at) == places(keys)[at]
  claim every key: Int {
    next_place(keys, key, at + 1) == next_place(keys, key, at) + Int(key == keys[at])
  }
}

// Items with the highest key, put after all of the others, don't change where those go.
pub proof fn padding_stays_last(keys: [Int], padded: [Int], top: Int) {
  require keys.size <= padded.size, keys.all(key => key <= top)
  require every i in 0..padded.size {
    padded[i] == if i < keys.size { keys[i] } else { top }
  }

  claim every i in 0..padded.size {
    places(padded)[i] == if i < keys.size { places(keys)[i] } else { i }
  }

  places_are_stable_order(keys)
  both = range_list(0, padded.size).map(i => if 0 <= i < keys.size { places(keys)[i] } else { i })
  stable_order_is_unique(padded, both)
}

proof fn earlier_has_lower_place(keys: [Int], i: Int, j: Int) {
  require 0 <= i < keys.size, 0 <= j < keys.size, goes_before(keys, i, j)
  claim place(keys, i) < place(keys, j)

  if keys[i] == keys[j] { prove keys[..j] == keys[..i] + [keys[i]] + keys[i + 1..j] }
}

pub proof fn places_are_stable_order(keys: [Int]) {
  claim is_stable_order(keys, places(keys))

  prove every i in 0..keys.size { 0 <= place(keys, i) < keys.size }

  prove every i in 0..keys.size {
    every j in 0..keys.size {
      if goes_before(keys, i, j) { place(keys, i) < place(keys, j) }
    }
  } by {
    earlier_has_lower_place(keys, i, j)
  }
}

pub proof fn every_position_is_filled(keys: [Int], positions: [Int]) {
  require is_stable_order(keys, positions)
  claim every p in 0..keys.size { positions.has(p) }

  pigeonhole_in_range(positions, p => p, 0, keys.size)
}

pub proof fn place_is_filled(keys: [Int], place: Int) {
  require 0 <= place < keys.size
  claim any i in 0..keys.size { places(keys)[i] == place }

  places_are_stable_order(keys)
  every_position_is_filled(keys, places(keys))
}

// By induction on the position: whichever item `a` puts just before this one, `b` puts before it
// too.
proof fn not_above(keys: [Int], a: [Int], b: [Int], i: Int) {
  require is_stable_order(keys, a), is_stable_order(keys, b), 0 <= i < keys.size
  decreases a[i]
  claim a[i] <= b[i]

  if a[i] > 0 {
    every_position_is_filled(keys, a)
    prove a.has(a[i] - 1)
    if a.find(a[i] - 1) is some(previous) { not_above(keys, a, b, previous) }
  }
}

pub proof fn stable_order_is_unique(keys: [Int], positions: [Int]) {
  require is_stable_order(keys, positions)
  claim positions == places(keys)

  places_are_stable_order(keys)
  prove every i in 0..keys.size { positions[i] == places(keys)[i] } by {
    // Neither order puts the item later than the other does.
    not_above(keys, positions, places(keys), i)
    not_above(keys, places(keys), positions, i)
  }
}

// Sorting by the low byte and then by the high one gives a stable order, and there's only one.
pub proof fn two_passes_sort(keys: [Int], lows: [Int], highs: [Int], moved_highs: [Int]) {
  require lows.size == keys.size, highs.size == keys.size
  require every i in 0..keys.size { 0 <= lows[i] < 256 and keys[i] == 256 * highs[i] + lows[i] }
  require is_moved(highs, moved_highs, places(lows))
  claim every i in 0..keys.size { places(moved_highs)[places(lows)[i]] == places(keys)[i] }

  places_are_stable_order(lows)
  first = places(lows)
  second = places(moved_highs)
  both = first.map(p => if 0 <= p < second.size { second[p] } else { 0 })

  // Where the high bytes tie, the second pass keeps the order that the first one left.
  prove every i in 0..keys.size {
    every j in 0..keys.size {
      if goes_before(keys, i, j) { goes_before(moved_highs, first[i], first[j]) }
    }
  }

  stable_order_is_unique(keys, both)
}

// A stable sort by keys with the same ties doesn't change where a later sort puts anything.
pub proof fn first_sort_is_undone(keys: [Int], other_keys: [Int], moved_keys: [Int]) {
  spec (there, back) = (places(other_keys), places(moved_keys))

  require is_moved(keys, moved_keys, there)
  require every i in 0..keys.size {
    every j in 0..keys.size {
      if keys[i] == keys[j] { other_keys[i] == other_keys[j] }
    }
  }

  claim every i in 0..keys.size { back[there[i]] == places(keys)[i] }

  places_are_stable_order(other_keys)

  // The first sort leaves ties in their order, so the second sees the same order among the items.
  prove every i in 0..keys.size {
    every j in 0..keys.size {
      if goes_before(keys, i, j) { goes_before(moved_keys, there[i], there[j]) }
    }
  }

  both = there.map(p => if 0 <= p < back.size { back[p] } else { 0 })
  stable_order_is_unique(keys, both)
}

proof fn distinct_count(xs: [Int], x: Int) {
  require xs.all_distinct(each => each)
  claim xs.count_of(x) == Int(xs.has(x))
}

pub proof fn places_are_a_permutation(keys: [Int]) {
  claim is_permutation(places(keys), range_list(0, keys.size))

  (positions, all) = (places(keys), range_list(0, keys.size))
  places_are_stable_order(keys)
  every_position_is_filled(keys, positions)
  prove every x in positions + all { positions.count_of(x) == all.count_of(x) } by {
    distinct_count(positions, x)
    prove all[x] == x
  }
}

pub proof fn moving_permutes<T: Exact>(keys: [Int], before: [T], after: [T]) {
  require is_moved(before, after, places(keys))
  claim is_permutation(before, after)

  if keys.size == 0 { return }
  (positions, all) = (places(keys), range_list(0, keys.size))
  places_are_a_permutation(keys)
  permutation_map(positions, all, p => after.get(p) else after[0])
  prove identical(positions.map(p => after.get(p) else after[0]), before)
}

// Reading the output from the front meets the items in stable order.
pub proof fn moved_positions_are_sources(keys: [Int], sources: [Int]) {
  require is_moved(range_list(0, keys.size), sources, places(keys))
  claim every p in 0..keys.size {
    0 <= sources[p] < keys.size and places(keys)[sources[p]] == p
  }

  claim every q in 0..keys.size {
    every p in 0..q { goes_before(keys, sources[p], sources[q]) }
  }

  places_are_stable_order(keys)
  every_position_is_filled(keys, places(keys))
}

pub proof fn moving_sorts(keys: [Int], moved: [Int]) {
  require is_moved(keys, moved, places(keys))
  claim every q in 0..moved.size {
    every p in 0..q { moved[p] <= moved[q] }
  }

  places_are_stable_order(keys)
  every_position_is_filled(keys, places(keys))
}

// Every position is filled, so the places alone say what the outcome is.
pub proof fn moves_agree<T: Exact>(keys: [Int], before: [T], a: [T], b: [T]) {
  require is_moved(before, a, places(keys)), is_moved(before, b, places(keys))
  claim identical(a, b)

  places_are_stable_order(keys)
  every_position_is_filled(keys, places(keys))
}
