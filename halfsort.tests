import half { BF16, F16 }
import ./model { Decoded }

fn expect_keys_in_order<T: Decoded>(order: Order) {
  values = model.sorted(model.every_value<T>(), order)
  for at in 1..values.size {
    (a, b) = (values[at - 1], values[at])
    if a.number().is_nan() {
      expect key(a, order) == 0xffff and key(b, order) == 0xffff
    } else {
      expect key(a, order) < key(b, order)
    }
  }
}

test "the keys of all 65,536 bit patterns are in the order of their decoded numbers" {
  order = each(Order.all)
  expect_keys_in_order<F16>(order)
  expect_keys_in_order<BF16>(order)
}

test "the same bits can be a NaN as a half float and a number as a bfloat16" {
  bits: u16 = each(0x7c01, 0x7f80, 0xfc01, 0xff80)
  expect key(F16.from_bits(bits)) == 0xffff
  expect key(BF16.from_bits(bits)) < 0xffff
}
