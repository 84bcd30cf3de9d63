import half { BF16, F16 }
import sim
import tasks
import ../halfsort { first_few }
import ../testing/fixtures { junk, junk_bits, nan, unwritten, unwritten_position }
import ../testing/mixes { Mix, draw_bits, every_pattern_shuffled }
import ../testing/model { Decoded }

// What the call returns, and all of both output buffers.
data Picks { count: Int, bits: List<u16>, positions: List<Int> }

fn pick<T: Decoded, R: Rank>(values: [T], wanted: Size, order: Order) -> Picks {
  var picked = List.filled(wanted, T.of_number(unwritten))
  var positions = List.filled(wanted, R.from_int(unwritten_position))
  var scratch = List.filled(wanted + 3, T.of_bits(junk_bits))
  var position_scratch = List.filled(wanted + 3, R.from_int(junk))
  count = first_few(values, edit picked, edit positions, edit scratch, edit position_scratch, order)
  expect scratch[wanted..].all(spare => spare.bit_pattern() == junk_bits)
  expect position_scratch[wanted..].all(spare => spare.as_int() == junk)
  Picks {
    count,
    bits: picked.map(value => value.bit_pattern()),
    positions: positions.map(at => at.as_int()),
  }
}

fn expect_picks<T: Decoded>(values: [T], order: Order, count: Int, picked: [T], positions: [Int]) {
  expected = Picks { count, bits: picked.map(value => value.bit_pattern()), positions }
  expect pick<T, u32>(values, picked.size, order) == expected
  expect pick<T, Int>(values, picked.size, order) == expected
}

// Tries a case in both formats.
fn expect_case(values: [F64], order: Order, count: Int, picked: [F64], positions: [Int]) {
  expect_picks(values.map(F16.from_f64), order, count, picked.map(F16.from_f64), positions)
  expect_picks(values.map(BF16.from_f64), order, count, picked.map(BF16.from_f64), positions)
}

test "where the cut falls among ties, the earliest are picked" {
  values = [0.5, -2.0, 8.0, 0.5, nan, 8.0, 0.5]
  expect_case(values, :descending, 4, [8.0, 8.0, 0.5, 0.5], [2, 5, 0, 3])
  expect_case(values, :ascending, 2, [-2.0, 0.5], [1, 0])
  expect_case(values, each(Order.all), 0, [], [])
}

test "zeros are picked by their signs, and then by their positions" {
  values = [0.0, -0.0, 0.0, -0.0]
  expect_case(values, :ascending, 3, [-0.0, -0.0, 0.0], [1, 3, 0])
  expect_case(values, :descending, 3, [0.0, 0.0, -0.0], [0, 2, 1])
}

test "the order is ascending by default" {
  var picked = [F16.from_bits(0)], scratch = copy picked, positions = [0], spare = [0]
  values = [3.0, 1.0, 2.0].map(F16.from_f64)
  expect first_few(values, edit picked, edit positions, edit scratch, edit spare) == 1
  expect positions == [1]
}

fn expect_zeros_and_infinity<T: Decoded>() {
  (plus, minus) = (T.of_bits(0), T.of_bits(0x8000))
  lowest = T.of_number(-F64.infinity())
  values = [T.of_bits(0x7fc0), plus, lowest, T.of_bits(0xffc0), minus]
  (rest, rest_positions) =
    (List.filled(3, T.of_number(unwritten)), List.filled(3, unwritten_position))
  expect_picks(values, :ascending, 3, [lowest, minus, plus] + rest, [2, 4, 1] + rest_positions)
  expect_picks(values, :descending, 3, [plus, minus, lowest] + rest, [1, 4, 2] + rest_positions)
}

test "with fewer numbers than are wanted, the rest of both buffers is left alone" {
  expect_zeros_and_infinity<F16>()
  expect_zeros_and_infinity<BF16>()
}

test "the last of 300,000 values is found, and the rest tie" {
  var values = List.filled(300_000, 1.0)
  values[0] = nan
  values[299_999] = 2.0
  expect_case(values, :descending, 3, [2.0, 1.0, 1.0], [299_999, 1, 2])
  expect_case(values, :ascending, 3, [1.0, 1.0, 1.0], [1, 2, 3])
}

test "with no values, or only NaNs, nothing is picked" {
  values = List.filled(each(0, 3), nan)
  expect_case(values, each(Order.all), 0, [unwritten; 2], [unwritten_position; 2])
}

fn expect_format_like_model<T: Decoded>(values: [T], wanted_counts: [Int], order: Order) {
  sorted = model.number_positions(values, order)
  for wanted in wanted_counts {
    var positions = copy sorted.first_items(wanted), picked = positions.map(at => values[at])
    count = positions.size
    picked.grow_to(wanted, T.of_number(unwritten))
    positions.grow_to(wanted, unwritten_position)
    expect_picks(values, order, count, picked, positions)
  }
}

fn expect_like_model(bits: [u16], wanted_counts: [Int], order: Order) {
  expect_format_like_model(bits.map(F16.from_bits), wanted_counts, order)
  expect_format_like_model(bits.map(BF16.from_bits), wanted_counts, order)
}

test "any bits agree with the model" (bits: List<u16>, wanted: u8, order: Order) {
  expect_like_model(bits, [wanted, bits.size / 2], order)
}

type Length = Int where 0 <= it <= 1200

test "any mix agrees with the model" (
  mix: Mix,
  size: Length,
  wanted: Length,
  seed: Int,
  order: Order,
) {
  expect_like_model(draw_bits(mix, size, seed), [wanted, wanted % 20], order)
}

test "every number wanted agrees with the model, on either side of two blocks" {
  size = 2 * block_size + each(-1, 0, 1)
  bits = draw_bits(each(Mix.all), size, size)
  expect_like_model(bits, List.filled_by(size + 2, wanted => wanted), each(Order.all))
}

// A bucket's last key shares its digit with the keys of other buckets, and the last bucket has
// NaNs.
test "the cut can fall at either end of a bucket, or next to the NaNs" {
  wanted_counts = [1, 2, 128, 129, 130, 256, 257, 258, 63_490, 63_491, 65_282, 65_283]
  expect_like_model(every_pattern_shuffled(), wanted_counts, each(Order.all))
}

fn try_sizes(size: Size, wanted: Size, position_count: Size, scratch_size: Size, spare_size: Size) {
  zero = F16.from_bits(0)
  var picked = List.filled(wanted, zero), positions = List.filled(position_count, 0)
  var scratch = List.filled(scratch_size, zero), spare = List.filled(spare_size, 0)
  _ = first_few(List.filled(size, zero), edit picked, edit positions, edit scratch, edit spare)
}

test "output buffers of different sizes panic, and so does either short scratch buffer" {
  (size, (a, b, c, d)) = (each(0, 5), each((3, 2, 3, 3), (2, 3, 3, 3), (3, 3, 2, 3), (3, 3, 3, 2)))
  sim.allow_panics(1)
  expect tasks.isolated(() => try_sizes(size, a, b, c, d)) fails tasks.StopReport { .. }
}
