import half { BF16, F16 }
import ../testing/against_model { expect_carries_like_model }
import ../testing/mixes { Mix, draw_bits }

// These passes work for any size, so the tests can be much shorter than `min_size`.
fn expect_like_model(bits: [u16], order: Order) {
  expect_carries_like_model(bits.map(F16.from_bits), order, sort)
  expect_carries_like_model(bits.map(BF16.from_bits), order, sort)
}

type Length = Int where 0 <= it <= 5000

test "any mix agrees with the model" (mix: Mix, size: Length, seed: Int, order: Order) {
  expect_like_model(draw_bits(mix, size, seed), order)
}

test "buckets on either side of each change of method agree with the model" {
  size = each(short.max_size, 1024, min_fill_size - 1, 2048) + each(0, 1)
  mix: Mix = each(:one_high_byte, :one_value, :edges)
  expect_like_model(draw_bits(mix, size, size), each(Order.all))
}

test "a bucket that's large enough to fill agrees with the model, whatever its high byte" {
  high = u16(each(0x00, 0x3c, 0x7b, 0x7c, 0x7f, 0x80, 0xbc, 0xfb, 0xfc, 0xff))
  bits = draw_bits(:any_bits, 4 * min_fill_size, 1).map(any => high << 8 | any & 0xff)
  expect_like_model(bits, each(Order.all))
}
