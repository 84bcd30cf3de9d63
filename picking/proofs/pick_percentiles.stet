// Why the counts are right though some keys are dropped, and why their totals lead to each place.

part of pick_percentiles

spec fn are_counts_of(counts: [Int], counted: [Int]) -> Bool {
  counts.size == key_count and every key in 0..key_count { counts[key] == counted.count_of(key) }
}

spec fn have_grown_by(before: [Int], counts: [Int], added: [Int]) -> Bool {
  before.size == key_count
    and counts.size == key_count
    and every key in 0..key_count { counts[key] == before[key] + added.count_of(key) }
}

// Each key that was `seen` is either in the counts or still `left` in the block.
spec fn are_counted_or_left(seen: [Int], counts: [Int], left: [Int]) -> Bool {
  seen.size <= Size.max_items() and counts.size == key_count and every key in 0..key_count {
    counts[key] >= 0 and counts[key] + left.count_of(key) == seen.count_of(key)
  }
}

// A key's values take the places that follow those of all the lower keys.
proof fn key_is_at<T: Half>(values: [T], key: Int, place: Int, order: Order) {
  spec all_keys = keys_of(values, order)

  require 0 <= key < nan_key, count_below(all_keys, key) <= place < count_below(all_keys, key + 1)

  claim is_number_at(keys.number_with<T>(u16(key), order), place, values, order)

  stable.places_split_at(all_keys, key)      // No lower key is at this place.
  stable.places_split_at(all_keys, key + 1)  // Nor is a higher one.
  if all_keys.find(key) is some(i) { keys.numbers_are_rebuilt(values[i], order) }
}

pub proof fn number_is_in_sorted<T: Half>(
  value: T,
  place: Int,
  values: [T],
  sorted: [T],
  order: Order,
) {
  spec all_keys = keys_of(values, order)

  require stable.is_moved(values, sorted, places(all_keys)),
    is_number_at(value, place, values, order)

  claim identical(value, sorted[place])

  stable.place_is_filled(all_keys, place)
}
