// Why the cut is in the right place, and why sorting what makes it gives the start of the full
// sort.

part of pick_first_few

// Exactly `count` of the keys make the cut.
spec fn is_cut(all_keys: [Int], cut: Cut, count: Int) -> Bool {
  cut.ties <= all_keys.count_of(cut.key) and count_below(all_keys, cut.key) + cut.ties == count
}

proof fn highs_add_up<T: Half>(values: [T], counts: Counts, order: Order) {
  spec all_keys = keys_of(values, order)
  spec digits = digits_by(values, value => keys.digit(value, :high, order))

  require are_counts_of(counts, digits)

  claim every d in 0..257 { counts[..d].sum() == count_below(all_keys, 256 * d) }

  prove every d in 0..257 { counts[..d].sum() == count_below(digits, d) }
  prove every d in 0..257 { count_below(digits, d) == count_below(all_keys, 256 * d) } by {
    stable.same_are_below(digits, d, all_keys, 256 * d)
  }
}

proof fn lows_add_up<T: Half>(values: [T], counts: Counts, high: u8, order: Order) {
  spec all_keys = keys_of(values, order)
  spec digits = digits_by(values, value => digit_from(u16(high) << 8, keys.key(value, order)))

  require are_counts_of(counts, digits)

  claim every d in 0..256 {
    count_below(all_keys, 256 * high) + counts[..d].sum() == count_below(all_keys, 256 * high + d)
  }

  prove every d in 0..255 { counts[d] == all_keys.count_of(256 * high + d) }
}

// What `gather` has in `taken` and `ties_left`, once it has been through the keys before `at`.
spec fn is_scanned_to(all_keys: [Int], cut: Cut, at: Int, taken: Int, ties_left: Int) -> Bool {
  0 <= at <= all_keys.size
    and ties_left == max(cut.ties - all_keys[..at].count_of(cut.key), 0)
    and taken == count_below(all_keys[..at], cut.key) + cut.ties - ties_left
}

proof fn one_is_scanned(
  all_keys: [Int],
  cut: Cut,
  count: Int,
  at: Int,
  taken: Int,
  ties_left: Int,
) {
  require is_cut(all_keys, cut, count), is_scanned_to(all_keys, cut, at, taken, ties_left)
  require at < all_keys.size

  spec is_tie = all_keys[at] == cut.key and ties_left > 0
  spec is_taken = all_keys[at] < cut.key or is_tie
  claim is_scanned_to(all_keys, cut, at + 1, taken + Int(is_taken), ties_left - Int(is_tie))
  claim if is_taken { taken < count and places(all_keys)[at] < count }

  stable.places_split_at(all_keys, cut.key)
}

proof fn block_is_passed(all_keys: [Int], cut: Cut, at: Int, end: Int, taken: Int, ties_left: Int) {
  require is_scanned_to(all_keys, cut, at, taken, ties_left), at <= end <= all_keys.size
  require every i in at..end { all_keys[i] >= cut.key + Int(ties_left > 0) }
  claim is_scanned_to(all_keys, cut, end, taken, ties_left)
}

// The gathered values' places in the full sort are a stable order of just those values, and there's
// only one such order.
pub proof fn sorting_finishes<T: Half, R: Rank>(
  values: [T],
  gathered: [T],
  sources: [R],
  picked: [T],
  positions: [R],
  order: Order,
) {
  spec all_keys = keys_of(values, order)
  spec few_keys = keys_of(gathered, order)

  require are_gathered(gathered, sources, values, gathered.size, values.size, order)
  require gathered.size <= count_below(all_keys, nan_key)
  require is_moved(gathered, picked, places(few_keys)),
    is_moved(sources, positions, places(few_keys))

  claim every place in 0..picked.size {
    at = positions[place].as_int()
    0 <= at < values.size
      and places(all_keys)[at] == place
      and identical(picked[place], values[at])
      and keys.key(picked[place], order) != nan_key
  }

  from = sources.map(source => source.as_int())
  same_places(all_keys, few_keys, from)
  stable.places_are_stable_order(few_keys)
  stable.every_position_is_filled(few_keys, places(few_keys))
  stable.places_split_at(all_keys, nan_key)
}

proof fn same_places(all_keys: [Int], few_keys: [Int], from: [Int]) {
  require from.size == few_keys.size
  require every j in 0..from.size {
    0 <= from[j] < all_keys.size
      and few_keys[j] == all_keys[from[j]]
      and places(all_keys)[from[j]] < from.size
      and every i in 0..j { from[i] < from[j] }
  }

  claim every j in 0..from.size { places(few_keys)[j] == places(all_keys)[from[j]] }

  stable.places_are_stable_order(all_keys)
  stable.stable_order_is_unique(few_keys, from.map(at => places(all_keys).get(at) else 0))
}
