import half { BF16, F16 }
import ./halfsort { turn_round }
import ./mixes { Mix, draw_bits }
import ./model { Decoded, other_order }

// `==` on 16-bit floats compares their bits, so these checks also see a changed NaN or zero.
fn expect_turns<T: Decoded>(input: [T], order: Order, turned: [T]) {
  var values = copy input
  expect turn_round(edit values, order) and values == turned
  expect turn_round(edit values, other_order(order)) and values == input
}

fn expect_refuses<T: Decoded>(input: [T], order: Order) {
  var values = copy input
  expect not turn_round(edit values, order) and values == input
}

// These two try a case in both formats.
fn expect_case_turns(input: [F64], order: Order, turned: [F64]) {
  expect_turns(input.map(F16.from_f64), order, turned.map(F16.from_f64))
  expect_turns(input.map(BF16.from_f64), order, turned.map(BF16.from_f64))
}

fn expect_case_refused(input: [F64], order: Order) {
  expect_refuses(input.map(F16.from_f64), order)
  expect_refuses(input.map(BF16.from_f64), order)
}

test "ascending values become descending, and turn back" {
  expect_case_turns([-2.0, 0.5, 3.0, 8.0], :ascending, [8.0, 3.0, 0.5, -2.0])
}

test "infinities and both zeros turn like any other numbers" {
  (top, bottom) = (F64.infinity(), -F64.infinity())
  expect_case_turns([top, 1.5, 0.0, -0.0, bottom], :descending, [bottom, -0.0, 0.0, 1.5, top])
}

fn expect_ascending_by_default<T: Decoded>() {
  var values = List.filled_by(255, at => T.of_number(F64(1 + at)))
  expect turn_round(edit values)
  expect values == List.filled_by(255, at => T.of_number(F64(255 - at)))
}

test "the values are taken to be ascending by default" {
  expect_ascending_by_default<F16>()
  expect_ascending_by_default<BF16>()
}

test "no values, or just one, are in either order" {
  order = each(Order.all)
  expect_case_turns([], order, [])
  expect_case_turns([7.0], order, [7.0])
}

test "values that aren't in the order that was said are left alone" {
  expect_case_refused([1.0, 3.0, 2.0], each(Order.all))
  expect_case_refused([1.0, 2.0, 3.0], :descending)
  expect_case_refused([0.0, -0.0], :ascending)
  expect_case_refused(List.filled_by(255, at => F64(1 + at)) + [0.5], :ascending)
}

fn expect_nans_stay_last<T: Decoded>() {
  (one, two) = (T.of_number(1.0), T.of_number(2.0))
  nans: List<T> = [T.of_bits(0x7fc1), T.of_bits(0xffff), T.of_bits(0x7f81)]
  expect_turns([one, two] + nans, :ascending, [two, one] + nans)
  expect_turns(nans, :ascending, nans)
  for order in Order.all { expect_refuses(nans + [one], order) }
}

test "NaNs stay at the end, in their own order, and are out of order anywhere else" {
  expect_nans_stay_last<F16>()
  expect_nans_stay_last<BF16>()
}

fn expect_like_model<T: Decoded>(input: [T], order: Order) {
  if model.is_in_order(input, order) {
    expect_turns(input, order, model.sorted(input, other_order(order)))
  } else {
    expect_refuses(input, order)
  }
}

fn expect_bits_like_model(bits: [u16], order: Order) {
  (halves, bfloats) = (bits.map(F16.from_bits), bits.map(BF16.from_bits))
  expect_like_model(halves, order)
  expect_like_model(bfloats, order)
  expect_like_model(model.sorted(halves, order), order)
  expect_like_model(model.sorted(bfloats, order), order)
}

test "any bits turn as the model sorts them" (bits: List<u16>, order: Order) {
  expect_bits_like_model(bits, order)
}

type Length = Int where 0 <= it <= 1200

test "any mix turns as the model sorts it" (mix: Mix, size: Length, seed: Int, order: Order) {
  expect_bits_like_model(draw_bits(mix, size, seed), order)
}

test "every bit pattern at once turns as the model sorts it" {
  expect_bits_like_model(List.filled_by(1 << 16, i => u16(i)), each(Order.all))
}

test "one pair that's out of order is found wherever it is" {
  var values = List.filled_by(200, at => F64(at))
  at = each(1..200)
  values.swap(at - 1, at)
  expect_case_refused(values, :ascending)
  expect_case_refused(values.reversed(), :descending)
}
