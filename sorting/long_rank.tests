import half { BF16, F16 }
import ../testing/fixtures { junk }
import ../testing/mixes { Mix, draw_bits }
import ../testing/model { Decoded }

// Only the scratch space has to be `min_size` long, so the tests' values can be much shorter.
fn expect_ranks_like_model<T: Decoded, R: Rank>(values: [T], order: Order) {
  var expected = List.filled(values.size, 0)
  for place, at in model.sorted_positions(values, order) { expected[at] = place }

  var ranks = List.filled(values.size, R.from_int(junk))
  var scratch = List.filled(min_size + 3, R.from_int(junk))
  rank(values, edit ranks, edit scratch, order)
  expect ranks.map(place => place.as_int()) == expected
  expect scratch[min_size..].all(spare => spare.as_int() == junk)
}

test "each mix agrees with the model, with and without leftover values" {
  size = 2 * part_count * block_size + each(-1, 0, 1)
  (bits, order) = (draw_bits(each(Mix.all), size, size), each(Order.all))
  expect_ranks_like_model<F16, u32>(bits.map(F16.from_bits), order)
  expect_ranks_like_model<BF16, Int>(bits.map(BF16.from_bits), order)
}
