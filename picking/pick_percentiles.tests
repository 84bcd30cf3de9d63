import half { BF16, F16 }
import random
import sim
import tasks
import ../halfsort { percentile_scratch_size }
import ../testing/fixtures { junk, nan, unwritten, zeros }
import ../testing/mixes { Mix, draw_bits, every_pattern_shuffled }
import ../testing/model { Decoded }

// What the call returns, and all of the answers.
data Picks<T: Decoded> { count: Int, answers: List<T> }

// The sizes of the buffers to pass. By default, the scratch space has a few items to spare.
data Sizes { answers: Size, scratch: Size = percentile_scratch_size + 3 }

fn pick<T: Decoded>(values: [T], parts: [Int], whole: Int, order: Order, sizes: Sizes) -> Picks<T> {
  var answers = List.filled(sizes.answers, T.of_number(unwritten))
  var scratch = List.filled(sizes.scratch, -junk)
  count = halfsort.percentiles(values, parts, whole, edit answers, edit scratch, order)
  expect every at in percentile_scratch_size..scratch.size { scratch[at] == -junk }
  Picks { count, answers }
}

fn expect_answers<T: Decoded>(
  values: [T],
  parts: [Int],
  whole: Int,
  order: Order,
  count: Int,
  answers: [T],
) {
  expect pick(values, parts, whole, order, Sizes { answers: parts.size })
    == Picks { count, answers }
}

fn expect_panic<T: Decoded>(values: [T], parts: [Int], whole: Int, sizes: Sizes) {
  sim.allow_panics(1)
  expect tasks.isolated(() => {
    pick(values, parts, whole, :ascending, sizes)
  }) fails tasks.StopReport { .. }
}

// Tries a case in both formats.
fn expect_case(values: [F64], parts: [Int], whole: Int, order: Order, count: Int, answers: [F64]) {
  expect_answers(values.map(F16.from_f64), parts, whole, order, count, answers.map(F16.from_f64))
  expect_answers(values.map(BF16.from_f64), parts, whole, order, count, answers.map(BF16.from_f64))
}

test "parts can be in any order, with repeats, and NaNs aren't counted" {
  (values, parts) = ([40.0, nan, 15.0, 50.0, 20.0, 35.0, nan], [50, 0, 100, 40, 41, 50])
  expect_case(values, parts, 100, :ascending, 5, [35.0, 15.0, 50.0, 20.0, 35.0, 35.0])
  expect_case(values, parts, 100, :descending, 5, [35.0, 50.0, 15.0, 40.0, 35.0, 35.0])
}

test "the order is ascending by default" {
  var answers = [F16.from_bits(0)], scratch = List.filled(percentile_scratch_size, 0)
  values = [3.0, 1.0, 2.0].map(F16.from_f64)
  expect halfsort.percentiles(values, [0], 1, edit answers, edit scratch) == 3
  expect answers == [F16.from_f64(1.0)]
}

test "places are exact, and are rounded up" {
  values = List.filled_by(100, at => F64(100 - at))
  expect_case(values, [7, 14, 28, 55], 100, :ascending, 100, [7.0, 14.0, 28.0, 55.0])
  expect_case(values, [1, 2], 3, :ascending, 100, [34.0, 67.0])
  parts = [1, 10_000_000, 10_000_001, 999_999_999]
  expect_case(values, parts, 1_000_000_000, :ascending, 100, [1.0, 1.0, 2.0, 100.0])
}

test "zeros keep their signs, infinity is a number, and there may be no parts" {
  infinity = F64.infinity()
  values = [0.0, infinity, -0.0, -0.0]
  expect_case(values, [1, 2, 3, 4], 4, :ascending, 4, [-0.0, -0.0, 0.0, infinity])
  expect_case(values, [], 4, :ascending, 4, [])
}

test "bits that are NaNs as half floats are counted as bfloat16 values" {
  bits: [u16; 4] = [0x7c01, 0x3c00, 0x7f80, 0xfc01]
  expect_answers(bits.map(F16.from_bits), [0, 3, 4], 4, :ascending, 1, [F16.from_bits(0x3c00); 3])
  answers = [u16(0xfc01), 0x7c01, 0x7f80].map(BF16.from_bits)
  expect_answers(bits.map(BF16.from_bits), [0, 3, 4], 4, :ascending, 4, answers)
}

fn zeros_at_odd_positions() -> List<F64> {
  row = [-0.0, 0.0, 1.0, 0.0, nan, 0.0]
  List.filled_by(6000, at => row[at % row.size]) + [-2.0]
}

const edge_parts = [1, 2, 1001, 1002, 4001, 4002, 5001]
const edge_answers = [-2.0, -0.0, -0.0, 0.0, 0.0, 1.0, 1.0]

test "zeros at the odd positions are kept apart from -0, NaNs and other common values" {
  expect_case(zeros_at_odd_positions(), edge_parts, 5001, :ascending, 5001, edge_answers)
}

fn expect_needs_scratch<T: Decoded>(size: Size) {
  values = zeros_at_odd_positions().map(T.of_number)
  enough = Sizes { answers: edge_parts.size, scratch: size }
  expect pick(values, edge_parts, 5001, :ascending, enough)
    == Picks { count: 5001, answers: edge_answers.map(T.of_number) }
  expect_panic(values, edge_parts, 5001, Sizes { ..enough, scratch: size - 1 })
}

test "65,536 items of scratch space are enough, and one fewer panics" {
  expect_needs_scratch<F16>(65_536)
  expect_needs_scratch<BF16>(65_536)
}

test "with no values, or only NaNs, nothing is written" {
  values = List.filled(each(0, 3, block_size), nan)
  expect_case(values, [0, 50, 100], 100, each(Order.all), 0, [unwritten; 3])
}

fn expect_format_like_model<T: Decoded>(values: [T], parts: [Int], whole: Int, order: Order) {
  numbers = model.number_positions(values, order).map(at => values[at])
  expected = parts.map(part => if numbers.is_empty() {
    T.of_number(unwritten)
  } else {
    numbers[model.place_for(numbers.size, part, whole) - 1]
  })

  expect_answers(values, parts, whole, order, numbers.size, expected)
}

fn expect_like_model(bits: [u16], parts: [Int], whole: Int, order: Order) {
  expect_format_like_model(bits.map(F16.from_bits), parts, whole, order)
  expect_format_like_model(bits.map(BF16.from_bits), parts, whole, order)
}

type Whole = Int where 1 <= it <= 1_000_000_000

test "any bits and parts agree with the model" (
  bits: List<u16>,
  draws: List<u32>,
  whole: Whole,
  order: Order,
) {
  expect_like_model(bits, draws.map(draw => Int(draw) % (whole + 1)), whole, order)
}

fn every_part(whole: Size) -> List<Int> { List.filled_by(whole + 1, part => part) }

type Length = Int where 0 <= it <= 2500

test "any mix agrees with the model" (mix: Mix, size: Length, seed: Int, order: Order) {
  expect_like_model(draw_bits(mix, size, seed), every_part(100), 100, order)
}

test "every place agrees with the model, on either side of two blocks" {
  size = 2 * block_size + each(-1, 0, 1)
  expect_like_model(draw_bits(each(Mix.all), size, size), every_part(size), size, each(Order.all))
}

test "every place agrees with the model when the commonest key changes from block to block" {
  var rng = random.new(1)
  common: [u16; 6] = [0x0000, 0x0000, 0x7fff, 0x3c00, 0x8000, 0x0000]
  size = common.size * (block_size - 30)
  bits = List.filled_by(size, at => if rng.below(3) == 0 {
    u16(rng.below(1 << 16))
  } else {
    common[at / (block_size - 30)]
  })

  expect_like_model(bits, every_part(size), size, each(Order.all))
}

// Dropping the zeros leaves each possible part of a last row, for the other two to be dropped from.
test "every place agrees with the model when a block has several common keys" {
  zero_count = block_size / 2 + each(0..row_size)
  var rng = random.new(zero_count)
  var block: List<u16> = List.filled_by(block_size, at => if at < zero_count {
    0x0000
  } else if at % 8 == 0 {
    u16(rng.below(1 << 16))
  } else if at % 2 == 0 {
    0x8000
  } else {
    0x3c00
  })

  rng.shuffle(edit block)
  expect_like_model(block + block, every_part(2 * block_size), 2 * block_size, each(Order.all))
}

test "a shuffle of every bit pattern agrees with the model" {
  expect_like_model(every_pattern_shuffled(), every_part(100), 100, each(Order.all))
}

test "a part or a whole that's out of range panics" {
  (part, whole) = each((101, 100), (-1, 100), (0, 0), (0, -1), (1, 1_000_000_001))
  expect_panic(zeros(each(0, 5)), [0, part], whole, Sizes { answers: 2 })
}

test "a whole that's out of range panics even with no parts" {
  expect_panic(zeros(each(0, 5)), [], each(0, 1_000_000_001), Sizes { answers: 0 })
}

test "too few or too many answers panic, and so does a short scratch buffer" {
  (answer_count, missing) = each((2, 0), (4, 0), (3, 1))
  sizes = Sizes { answers: answer_count, scratch: percentile_scratch_size - missing }
  expect_panic(zeros(each(0, 5)), [1, 2, 3], 100, sizes)
}
