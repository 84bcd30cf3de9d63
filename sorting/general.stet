// The general form of the sorts and the ranking, which goes by the low byte and then by the high
// one. It works for any size, and is what the other forms are tested against.

import ../order/keys { KeyByte, Half, Order, digit, digits_of, keys_of }
import ../order/rank_types { Rank }
import ../order/stable { is_moved, places, places_are_stable_order }
import ../passes/counting { Counts, are_counts_of }
import ../passes/placing

pub simd fn sort<T: Half>(edit values: [T], edit scratch: [T], order: Order) {
  require scratch.size >= values.size
  claim is_moved(old values, values, places(keys_of(old values, order)))
  claim never panics
  claim terminates
  claim never allocates
  claim never frees

  counts = counting.count(values, order)
  edit halfway = scratch[..values.size]
  move(values, edit halfway, counts.low, :low, order)
  proof after_first_pass(values, halfway, counts.high, order)
  move(halfway, edit values, counts.high, :high, order)
}

pub simd fn sort_with_indexes<T: Half, I: Plain>(
  edit values: [T],
  edit indexes: [I],
  edit scratch: [T],
  edit index_scratch: [I],
  order: Order,
) {
  require indexes.size == values.size
  require scratch.size >= values.size, index_scratch.size >= values.size
  claim is_moved(old values, values, places(keys_of(old values, order)))
  claim is_moved(old indexes, indexes, places(keys_of(old values, order)))
  claim never panics
  claim terminates
  claim never allocates
  claim never frees

  counts = counting.count(values, order)
  edit halfway = scratch[..values.size]
  edit carried = index_scratch[..values.size]
  move_with_indexes(values, indexes, edit halfway, edit carried, counts.low, :low, order)
  proof after_first_pass(values, halfway, counts.high, order)
  move_with_indexes(halfway, carried, edit values, edit indexes, counts.high, :high, order)
}

pub simd fn rank<T: Half, R: Rank>(values: [T], edit ranks: [R], edit scratch: [R], order: Order) {
  require ranks.size == values.size, scratch.size >= values.size
  require values.size - 1 <= R.max_rank
  claim every i in 0..values.size { ranks[i].as_int() == places(keys_of(values, order))[i] }
  claim never panics
  claim terminates
  claim never allocates
  claim never frees

  counts = counting.count(values, order)
  edit notes = scratch[..values.size]
  move_bits(values, edit ranks, counts.low, order)
  proof after_first_pass(values, stored_values<T, R>(ranks), counts.high, order)
  note_places<T, R>(ranks, edit notes, counts.high, order)
  fetch_notes(values, notes, edit ranks, counts.low, order)
}

// Copies the values to `out`, in stable order of one byte of their keys.
inline fn move<T: Half>(values: [T], edit out: [T], counts: Counts, byte: KeyByte, order: Order) {
  spec digits = digits_of(values, byte, order)

  require out.size == values.size
  proved require are_counts_of(counts, digits)
  claim is_moved(values, out, places(digits))

  proof places_are_stable_order(digits)
  spec var done = 0
  placing.distribute(
    values,
    counts,
    value => digit(value, byte, order),
    (from, to) => {
      invariant 0 <= done <= values.size
      invariant every i in 0..done { identical(out[places(digits)[i]], values[i]) }

      prove from == done and to == places(digits)[from]
      placing.store(edit out, to, values[from])
      spec done += 1
    },
  )

  prove done == values.size
}

// Does the same, and copies each index to the same position as its value.
inline fn move_with_indexes<T: Half, I: Plain>(
  values: [T],
  indexes: [I],
  edit out: [T],
  edit out_indexes: [I],
  counts: Counts,
  byte: KeyByte,
  order: Order,
) {
  spec digits = digits_of(values, byte, order)

  require indexes.size == values.size, out.size == values.size, out_indexes.size == values.size
  proved require are_counts_of(counts, digits)
  claim is_moved(values, out, places(digits)) and is_moved(indexes, out_indexes, places(digits))

  proof places_are_stable_order(digits)
  spec var done = 0
  placing.distribute(
    values,
    counts,
    value => digit(value, byte, order),
    (from, to) => {
      invariant 0 <= done <= values.size
      invariant every i in 0..done { identical(out[places(digits)[i]], values[i]) }
      invariant every i in 0..done { identical(out_indexes[places(digits)[i]], indexes[i]) }

      prove from == done and to == places(digits)[from]
      placing.store(edit out, to, values[from])
      placing.store(edit out_indexes, to, indexes[from])
      spec done += 1
    },
  )

  prove done == values.size
}

// Ranking's first pass, which moves the values by their low bytes. It has no buffer for values, so
// it stores their bit patterns as ranks.
inline fn move_bits<T: Half, R: Rank>(values: [T], edit out: [R], counts: Counts, order: Order) {
  spec digits = digits_of(values, :low, order)

  require out.size == values.size
  proved require are_counts_of(counts, digits)
  claim is_moved(values, stored_values<T, R>(out), places(digits))

  proof places_are_stable_order(digits)
  spec var done = 0
  placing.distribute(
    values,
    counts,
    value => digit(value, :low, order),
    (from, to) => {
      invariant 0 <= done <= values.size
      invariant every i in 0..done {
        identical(stored_value<T, R>(out[places(digits)[i]]), values[i])
      }

      prove from == done and to == places(digits)[from]
      placing.store(edit out, to, R.from_int(values[from].bit_pattern()))
      spec done += 1
    },
  )

  prove done == values.size
}

// The wrap drops nothing, since `bits` was stored from a u16. A guard would be slow in vector code.
inline fn stored_value<T: Half, R: Rank>(bits: R) -> T {
  T.from_bit_pattern(u16.wrap(bits.as_int()))
}

spec fn stored_values<T: Half, R: Rank>(stored: [R]) -> [T] {
  stored.map(bits => stored_value<T, R>(bits))
}

// Ranking's second pass, which only notes where the high byte would send each stored value.
inline fn note_places<T: Half, R: Rank>(
  stored: [R],
  edit notes: [R],
  counts: Counts,
  order: Order,
) {
  spec digits = digits_of(stored_values<T, R>(stored), :high, order)

  require notes.size == stored.size, stored.size - 1 <= R.max_rank
  proved require are_counts_of(counts, digits)
  claim every i in 0..notes.size { notes[i].as_int() == places(digits)[i] }

  proof places_are_stable_order(digits)
  prove digits == stored.map(bits => Int(digit(stored_value<T, R>(bits), :high, order)))
  spec var done = 0
  placing.distribute(
    stored,
    counts,
    bits => digit(stored_value<T, R>(bits), :high, order),
    (from, to) => {
      invariant 0 <= done <= stored.size
      invariant every i in 0..done { notes[i].as_int() == places(digits)[i] }

      prove from == done and to == places(digits)[from]
      notes[from] = R.from_int(to)
      spec done += 1
    },
  )

  prove done == stored.size
}

// Ranking's last pass, which repeats the first to get from each value to its note. That reads 256
// runs in order, where carrying indexes would have had to write all over `ranks`, and miss the
// cache.
inline fn fetch_notes<T: Half, R: Rank>(
  values: [T],
  notes: [R],
  edit ranks: [R],
  counts: Counts,
  order: Order,
) {
  spec digits = digits_of(values, :low, order)

  require notes.size == values.size, ranks.size == values.size
  proved require are_counts_of(counts, digits)
  claim every i in 0..ranks.size { identical(ranks[i], notes[places(digits)[i]]) }

  proof places_are_stable_order(digits)
  spec var done = 0
  placing.distribute(
    values,
    counts,
    value => digit(value, :low, order),
    (from, to) => {
      invariant 0 <= done <= values.size
      invariant every i in 0..done { identical(ranks[i], notes[places(digits)[i]]) }

      prove from == done and to == places(digits)[from]
      ranks[from] = notes[to]
      notes.prefetch(to + placing.prefetch_distance)
      spec done += 1
    },
  )

  prove done == values.size
}

// What the second pass needs to know of the first. The high bytes' counts still hold, and sorting
// by them finishes the sort.
proof fn after_first_pass<T: Half>(values: [T], halfway: [T], high_counts: Counts, order: Order) {
  spec lows = digits_of(values, :low, order)
  spec highs = digits_of(values, :high, order)
  spec moved_highs = digits_of(halfway, :high, order)

  require is_moved(values, halfway, places(lows)), are_counts_of(high_counts, highs)

  claim are_counts_of(high_counts, moved_highs)
  claim every i in 0..values.size {
    places(moved_highs)[places(lows)[i]] == places(keys_of(values, order))[i]
  }

  stable.moving_permutes(lows, highs, moved_highs)
  stable.two_passes_sort(keys_of(values, order), lows, highs, moved_highs)
}
