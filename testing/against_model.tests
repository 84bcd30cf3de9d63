// Compares any form of the sorts or the ranking with the model. Each is tried with just enough
// scratch space, and then with some to spare, which it has to leave alone.
//
// `==` on 16-bit floats compares their bits, so these checks also see a changed NaN or zero.

import ../halfsort { Order, Rank }
import ./fixtures { junk, junk_bits }
import ./model { Decoded }

// The second is more than a whole vector of values.
const spare_sizes = [0, 40]

// So that a call's two scratch buffers differ in size.
const spare_index_count = 3

pub fn expect_sorts_like_model<T: Decoded>(
  input: [T],
  order: Order,
  sort: fn(edit [T], edit [T], Order),
) {
  sorted = model.sorted(input, order)
  for spare in spare_sizes {
    var values = copy input, scratch = List.filled(input.size + spare, T.of_bits(junk_bits))
    sort(edit values, edit scratch, order)
    expect values == sorted
    expect scratch[input.size..] == List.filled(spare, T.of_bits(junk_bits))
  }
}

pub fn expect_carries_like_model<T: Decoded>(
  input: [T],
  order: Order,
  sort_with_indexes: fn(edit [T], edit [Int], edit [T], edit [Int], Order),
) {
  positions = model.sorted_positions(input, order)
  for spare in spare_sizes {
    var values = copy input, scratch = List.filled(input.size + spare, T.of_bits(junk_bits))

    // These indexes fall, so that breaking ties by index instead of by position would show.
    var indexes = List.filled_by(input.size, at => -at)
    var index_scratch = List.filled(input.size + spare_index_count, junk)
    sort_with_indexes(edit values, edit indexes, edit scratch, edit index_scratch, order)
    expect values == positions.map(at => input[at]) and indexes == positions.map(at => -at)
    expect scratch[input.size..] == List.filled(spare, T.of_bits(junk_bits))
    expect index_scratch[input.size..] == [junk; spare_index_count]
  }
}

// `rank` may use `scratch_size` items of scratch space. That and the ranks start full of `filler`.
pub fn expect_ranks_like_model<T: Decoded, R: Rank>(
  values: [T],
  order: Order,
  scratch_size: Size,
  filler: R,
  rank: fn([T], edit [R], edit [R], Order),
) {
  var expected = List.filled(values.size, 0)
  for place, at in model.sorted_positions(values, order) { expected[at] = place }

  for spare in spare_sizes {
    var ranks = List.filled(values.size, filler)
    var scratch = List.filled(scratch_size + spare, filler)
    rank(values, edit ranks, edit scratch, order)
    expect ranks.map(place => place.as_int()) == expected
    expect scratch[scratch_size..].all(item => item.as_int() == filler.as_int())
  }
}
