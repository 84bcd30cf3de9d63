import half { BF16, F16 }
import ../testing/against_model { expect_ranks_like_model }
import ../testing/fixtures { junk }
import ../testing/mixes { Mix, draw_bits }

// Only the scratch space has to be `min_size` long, so the tests' values can be much shorter.
test "each mix agrees with the model, with and without leftover values" {
  size = 2 * part_count * block_size + each(-1, 0, 1)
  (bits, order) = (draw_bits(each(Mix.all), size, size), each(Order.all))
  expect_ranks_like_model(bits.map(F16.from_bits), order, min_size, u32(junk), rank)
  expect_ranks_like_model(bits.map(BF16.from_bits), order, min_size, junk, rank)
}
