import half { BF16, F16 }
import random
import ../testing/against_model { expect_sorts_like_model }
import ../testing/mixes { Mix, draw_bits }

fn expect_like_model(bits: [u16], order: Order) {
  expect_sorts_like_model(bits.map(F16.from_bits), order, sort)
  expect_sorts_like_model(bits.map(BF16.from_bits), order, sort)
}

test "each mix agrees with the model, with and without a partial block" {
  size = pages.min_size + each(0, block_size - 1)
  expect_like_model(draw_bits(each(Mix.all), size, size), each(Order.all))
}

test "any share of zeros agrees with the model" {
  (percent, mix) = (each(12, 50, 99, 100), each(Mix.any_bits, Mix.edges))
  var rng = random.new(percent)
  bits =
    draw_bits(mix, pages.min_size + 9, 1).map(any => if rng.below(100) < percent { 0 } else { any })
  expect_like_model(bits, each(Order.all))
}

// This size has the most pages for its length, and these values leave most buckets' last page
// nearly empty.
test "the pages don't run out when every bucket is in use" {
  size = each(2 * pages.min_size - 1, 2 * pages.min_size)
  bits = List.filled_by(
    size,
    at => u16(if at < 256 * 128 { at / 128 * 256 + at % 128 } else { 0x3c00 + at % 7 }),
  )
  expect_like_model(bits, :ascending)
}
