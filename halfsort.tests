import half { BF16, F16 }
import sim
import tasks
import ./testing/against_model {
  expect_carries_like_model, expect_ranks_like_model, expect_sorts_like_model,
}
import ./testing/fixtures { junk, junk_bits, nan, row_for, zeros }
import ./testing/mixes { Mix, draw_bits, every_pattern_shuffled }
import ./testing/model { Decoded }

fn expect_keys_in_order<T: Decoded>(order: Order) {
  values = model.sorted(model.every_value<T>(), order)
  for at in 1..values.size {
    (a, b) = (values[at - 1], values[at])
    if a.number().is_nan() {
      expect key(a, order) == 0xffff and key(b, order) == 0xffff
    } else {
      expect key(a, order) < key(b, order)
    }
  }
}

test "the keys of all 65,536 bit patterns are in the order of their decoded numbers" {
  order = each(Order.all)
  expect_keys_in_order<F16>(order)
  expect_keys_in_order<BF16>(order)
}

test "the same bits can be a NaN as a half float and a number as a bfloat16" {
  bits: u16 = each(0x7c01, 0x7f80, 0xfc01, 0xff80)
  expect key(F16.from_bits(bits)) == 0xffff
  expect key(BF16.from_bits(bits)) < 0xffff
}

fn expect_format_like_model<T: Decoded>(values: [T], order: Order) {
  expect_sorts_like_model(values, order, sort)
  expect_carries_like_model(values, order, sort_with_indexes)
  expect_ranks_like_model(values, order, values.size, u32(junk), rank)
  expect_ranks_like_model(values, order, values.size, -junk, rank)
}

fn expect_like_model(bits: [u16], order: Order) {
  expect_format_like_model(bits.map(F16.from_bits), order)
  expect_format_like_model(bits.map(BF16.from_bits), order)
}

fn sorted_bits(bits: [u16], order: Order) -> List<u16> {
  var values = bits.map(F16.from_bits), scratch = List.filled(bits.size, F16.from_bits(0))
  sort(edit values, edit scratch, order)
  values.map(value => value.bits())
}

test "zeros are ordered by sign, and NaNs come last in their input order" {
  // NaN, 1, +0, -NaN, -infinity, -0, a signaling NaN, infinity and -2.
  bits: [u16; 9] = [0x7e00, 0x3c00, 0x0000, 0xfe00, 0xfc00, 0x8000, 0x7c01, 0x7c00, 0xc000]
  expect sorted_bits(bits, :ascending)
    == [0xfc00, 0xc000, 0x8000, 0x0000, 0x3c00, 0x7c00, 0x7e00, 0xfe00, 0x7c01]
  expect sorted_bits(bits, :descending)
    == [0x7c00, 0x3c00, 0x0000, 0x8000, 0xc000, 0xfc00, 0x7e00, 0xfe00, 0x7c01]
}

test "any bits agree with the model" (bits: List<u16>, order: Order) {
  expect_like_model(bits, order)
}

type Length = Int where 0 <= it <= 1200

test "any mix agrees with the model" (mix: Mix, size: Length, seed: Int, order: Order) {
  expect_like_model(draw_bits(mix, size, seed), order)
}

test "sizes on either side of a whole number of blocks agree with the model" {
  size = each(0, 1, 2, 3, 255, 256, 257, 511, 512, 513)
  expect_like_model(draw_bits(each(Mix.all), size, size), each(Order.all))
}

test "every short size agrees with the model" {
  (mix, order) = (each(Mix.all), each(Order.all))
  for size in 0..=short.max_size { expect_like_model(draw_bits(mix, size, size), order) }
}

test "a shuffle of every bit pattern agrees with the model" {
  expect_like_model(every_pattern_shuffled(), each(Order.all))
}

test "sorting part of an array leaves the rest, and the spare scratch space, alone" {
  var values = [9.0, 3.0, 2.0, 0.0].map(F16.from_f64), scratch = [F16.from_bits(junk_bits); 4]
  sort(edit values[1..3], edit scratch)
  expect values == [9.0, 2.0, 3.0, 0.0].map(F16.from_f64)
  expect scratch[2..] == [F16.from_bits(junk_bits); 2]
}

test "sorting by one column and then another keeps the first order among ties" {
  ages = [40.0, 20.0, 30.0, 10.0].map(BF16.from_f64)
  scores = [1.0, 2.0, 1.0, 2.0].map(BF16.from_f64)
  var rows: [u32; 4] = [0, 1, 2, 3], row_scratch = [u32(0); 4]
  var column = copy ages, scratch = copy ages
  sort_with_indexes(edit column, edit rows, edit scratch, edit row_scratch)
  column = rows.map(row => scores[row])
  sort_with_indexes(edit column, edit rows, edit scratch, edit row_scratch, :descending)
  expect rows == [3, 1, 2, 0]
}

test "indexes that are records move whole, in each form of the sort" {
  size = each(short.max_size, short.max_size + 1, long_sort_with_indexes.min_size)
  (input, order) = (draw_bits(:few_high_bytes, size, 1).map(F16.from_bits), each(Order.all))
  var values = copy input, scratch = copy input
  var rows = List.filled_by(size, row_for), row_scratch = List.filled(size, row_for(0))
  sort_with_indexes(edit values, edit rows, edit scratch, edit row_scratch, order)
  expect values == model.sorted(input, order)
  expect rows == model.sorted_positions(input, order).map(row_for)
}

test "values that tie get consecutive ranks, in their input order" {
  values = [5.0, nan, 2.0, 5.0, 9.0].map(F16.from_f64)
  var ranks = [0; 5], scratch = [0; 5]
  rank(values, edit ranks, edit scratch)
  expect ranks == [1, 4, 0, 2, 3]
  rank(values, edit ranks, edit scratch, :descending)
  expect ranks == [1, 4, 3, 2, 0]
}

fn try_sort(size: Size, scratch_size: Size) {
  var values = zeros(size), scratch = zeros(scratch_size)
  sort(edit values, edit scratch)
}

fn try_sort_with_indexes(
  size: Size,
  index_count: Size,
  scratch_size: Size,
  index_scratch_size: Size,
) {
  var values = zeros(size), indexes = List.filled(index_count, 0)
  var scratch = zeros(scratch_size), index_scratch = List.filled(index_scratch_size, 0)
  sort_with_indexes(edit values, edit indexes, edit scratch, edit index_scratch)
}

test "a short scratch buffer panics" {
  sim.allow_panics(1)
  expect tasks.isolated(() => try_sort(3, 2)) fails tasks.StopReport { .. }
}

test "too few or too many indexes panic, and so does either short scratch buffer" {
  (a, b, c) = each((2, 3, 3), (4, 3, 4), (3, 2, 3), (3, 3, 2))
  sim.allow_panics(1)
  expect tasks.isolated(() => try_sort_with_indexes(3, a, b, c)) fails tasks.StopReport { .. }
}

fn try_rank(size: Size, rank_count: Size, scratch_size: Size) {
  var ranks = List.filled(rank_count, 0), scratch = List.filled(scratch_size, 0)
  rank(zeros(size), edit ranks, edit scratch)
}

test "too few or too many ranks panic, and so does a short scratch buffer" {
  (rank_count, scratch_size) = each((2, 3), (4, 4), (3, 2))
  sim.allow_panics(1)
  expect tasks.isolated(() => try_rank(3, rank_count, scratch_size)) fails tasks.StopReport { .. }
}

test "a number can be rebuilt from its key" {
  order = each(Order.all)
  for bits in 0..1 << 16 {
    (half, bfloat) = (F16.from_bits(u16(bits)), BF16.from_bits(u16(bits)))
    expect half.to_f32().is_nan() or keys.number_with<F16>(key(half, order), order) == half
    expect bfloat.to_f32().is_nan() or keys.number_with<BF16>(key(bfloat, order), order) == bfloat
  }
}

fn expect_counts_from_the_slice<T: Decoded>() {
  values = [9.0, 4.0, nan, 6.0, 4.0, -1.0].map(T.of_number)
  var picked = copy values[..2], scratch = copy picked, positions = [0; 2], spare = [0; 4]
  count =
    first_few(values[1..5], edit picked, edit positions, edit scratch, edit spare, :descending)
  expect count == 2 and picked == [6.0, 4.0].map(T.of_number) and positions == [2, 0]

  var ranks = [0; 4]
  rank(values[1..5], edit ranks, edit spare)
  expect ranks == [0, 3, 2, 1]
}

test "positions and ranks count from the start of the slice that was passed" {
  expect_counts_from_the_slice<F16>()
  expect_counts_from_the_slice<BF16>()
}

fn expect_searches_by_key<T: Decoded>() {
  values = [8.0, 0.5, 0.5, 0.0, -0.0, -2.0, nan].map(T.of_number)
  for (sought, lower_count) in [(0.5, 1), (0.25, 3), (-0.0, 4), (-F64.infinity(), 6), (nan, 6)] {
    sought_key = key(T.of_number(sought), :descending)
    expect values.partition_point(value => key(value, :descending) < sought_key) == lower_count
  }
}

test "a descending array can be searched by its keys" {
  expect_searches_by_key<F16>()
  expect_searches_by_key<BF16>()
}
