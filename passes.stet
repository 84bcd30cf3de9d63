// The passes that the sorts and the ranking are made of.

import ./buckets
import ./counting { Counts, are_counts_of }
import ./keys { Byte, Half, Order, digit, digits_of, keys_of }
import ./rank_types { Rank }
import ./stable { is_moved, places, places_are_stable_order }

// Copies the values to `out`, in stable order of one byte of their keys.
pub inline fn move<T: Half>(values: [T], edit out: [T], counts: Counts, byte: Byte, order: Order) {
  spec digits = digits_of(values, byte, order)

  require out.size == values.size
  proved require are_counts_of(counts, digits)
  claim is_moved(values, out, places(digits))

  proof places_are_stable_order(digits)
  spec var done = 0
  buckets.distribute(
    values,
    counts,
    value => digit(value, byte, order),
    (from, to) => {
      invariant 0 <= done <= values.size
      invariant every i in 0..done { identical(out[places(digits)[i]], values[i]) }

      prove from == done and to == places(digits)[from]
      buckets.store(edit out, to, values[from])
      spec done += 1
    },
  )

  prove done == values.size
}

// Does the same, and copies each index to the same position as its value.
pub inline fn move_with_indexes<T: Half, I: Plain>(
  values: [T],
  indexes: [I],
  edit out: [T],
  edit out_indexes: [I],
  counts: Counts,
  byte: Byte,
  order: Order,
) {
  spec digits = digits_of(values, byte, order)

  require indexes.size == values.size, out.size == values.size, out_indexes.size == values.size
  proved require are_counts_of(counts, digits)
  claim is_moved(values, out, places(digits)) and is_moved(indexes, out_indexes, places(digits))

  proof places_are_stable_order(digits)
  spec var done = 0
  buckets.distribute(
    values,
    counts,
    value => digit(value, byte, order),
    (from, to) => {
      invariant 0 <= done <= values.size
      invariant every i in 0..done { identical(out[places(digits)[i]], values[i]) }
      invariant every i in 0..done { identical(out_indexes[places(digits)[i]], indexes[i]) }

      prove from == done and to == places(digits)[from]
      buckets.store(edit out, to, values[from])
      buckets.store(edit out_indexes, to, indexes[from])
      spec done += 1
    },
  )

  prove done == values.size
}

// Ranking's first pass, which moves the values by their low bytes. It has no buffer for values, so
// it stores their bit patterns as ranks.
pub inline fn move_bits<T: Half, R: Rank>(
  values: [T],
  edit out: [R],
  counts: Counts,
  order: Order,
) {
  spec digits = digits_of(values, :low, order)

  require out.size == values.size
  proved require are_counts_of(counts, digits)
  claim is_moved(values, stored_values<T, R>(out), places(digits))

  proof places_are_stable_order(digits)
  spec var done = 0
  buckets.distribute(
    values,
    counts,
    value => digit(value, :low, order),
    (from, to) => {
      invariant 0 <= done <= values.size
      invariant every i in 0..done {
        identical(stored_value<T, R>(out[places(digits)[i]]), values[i])
      }

      prove from == done and to == places(digits)[from]
      buckets.store(edit out, to, R.from_int(values[from].bit_pattern()))
      spec done += 1
    },
  )

  prove done == values.size
}

// The wrap drops nothing, since `bits` was stored from a u16. A guard would be slow in vector code.
inline fn stored_value<T: Half, R: Rank>(bits: R) -> T {
  T.from_bit_pattern(u16.wrap(bits.as_int()))
}

pub spec fn stored_values<T: Half, R: Rank>(stored: [R]) -> [T] {
  stored.map(bits => stored_value<T, R>(bits))
}

// Ranking's second pass, which only notes where the high byte would send each stored value.
pub inline fn note_places<T: Half, R: Rank>(
  stored: [R],
  edit notes: [R],
  counts: Counts,
  order: Order,
) {
  spec digits = digits_of(stored_values<T, R>(stored), :high, order)

  require notes.size == stored.size, stored.size - 1 <= R.max_rank
  proved require are_counts_of(counts, digits)
  claim every i in 0..notes.size { notes[i].as_int() == places(digits)[i] }

  proof places_are_stable_order(digits)
  prove digits == stored.map(bits => Int(digit(stored_value<T, R>(bits), :high, order)))
  spec var done = 0
  buckets.distribute(
    stored,
    counts,
    bits => digit(stored_value<T, R>(bits), :high, order),
    (from, to) => {
      invariant 0 <= done <= stored.size
      invariant every i in 0..done { notes[i].as_int() == places(digits)[i] }

      prove from == done and to == places(digits)[from]
      notes[from] = R.from_int(to)
      spec done += 1
    },
  )

  prove done == stored.size
}

// Ranking's last pass, which repeats the first to get from each value to its note. That reads 256
// runs in order, where carrying indexes would have had to write all over `ranks`, and miss the
// cache.
pub inline fn fetch_notes<T: Half, R: Rank>(
  values: [T],
  notes: [R],
  edit ranks: [R],
  counts: Counts,
  order: Order,
) {
  spec digits = digits_of(values, :low, order)

  require notes.size == values.size, ranks.size == values.size
  proved require are_counts_of(counts, digits)
  claim every i in 0..ranks.size { identical(ranks[i], notes[places(digits)[i]]) }

  proof places_are_stable_order(digits)
  spec var done = 0
  buckets.distribute(
    values,
    counts,
    value => digit(value, :low, order),
    (from, to) => {
      invariant 0 <= done <= values.size
      invariant every i in 0..done { identical(ranks[i], notes[places(digits)[i]]) }

      prove from == done and to == places(digits)[from]
      ranks[from] = notes[to]
      notes.prefetch(to + buckets.prefetch_distance)
      spec done += 1
    },
  )

  prove done == values.size
}

// What the second pass needs to know of the first. The high bytes' counts still hold, and sorting
// by them finishes the sort.
pub proof fn after_first_pass<T: Half>(
  values: [T],
  halfway: [T],
  high_counts: Counts,
  order: Order,
) {
  spec lows = digits_of(values, :low, order)
  spec highs = digits_of(values, :high, order)
  spec moved_highs = digits_of(halfway, :high, order)

  require is_moved(values, halfway, places(lows)), are_counts_of(high_counts, highs)

  claim are_counts_of(high_counts, moved_highs)
  claim every i in 0..values.size {
    places(moved_highs)[places(lows)[i]] == places(keys_of(values, order))[i]
  }

  stable.moving_permutes(lows, highs, moved_highs)
  stable.two_passes_sort(keys_of(values, order), lows, highs, moved_highs)
}
