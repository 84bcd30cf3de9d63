import half { BF16, F16 }
import sim
import tasks
import ../halfsort { turn_round, turn_round_with_indexes }
import ../testing/fixtures { nan, row_for }
import ../testing/mixes { Mix, draw_bits }
import ../testing/model { Decoded }

// `==` on 16-bit floats compares their bits, so these checks also see a changed NaN or zero.
data Column<T: Decoded> { values: List<T>, indexes: List<Int> }

// Tries both calls, and turns the answer back.
fn expect_turns<T: Decoded>(input: Column<T>, order: Order, turned: Column<T>) {
  var values = copy input.values
  expect turn_round(edit values, order) and values == turned.values
  expect turn_round(edit values, model.other_order(order)) and values == input.values

  var indexes = copy input.indexes
  expect turn_round_with_indexes(edit values, edit indexes, order)
  expect values == turned.values and indexes == turned.indexes
  expect turn_round_with_indexes(edit values, edit indexes, model.other_order(order))
  expect values == input.values and indexes == input.indexes
}

fn expect_refuses<T: Decoded>(input: [T], order: Order) {
  var values = copy input, indexes = List.filled_by(input.size, at => at)
  expect not turn_round(edit values, order) and values == input
  expect not turn_round_with_indexes(edit values, edit indexes, order)
  expect values == input and indexes == List.filled_by(input.size, at => at)
}

data Case { numbers: List<F64>, indexes: List<Int> }

fn Case.column<T: Decoded>(self) -> Column<T> {
  Column { values: @numbers.map(T.of_number), indexes: @indexes }
}

// These two try a case in both formats.
fn expect_case_turns(input: Case, order: Order, turned: Case) {
  expect_turns(input.column<F16>(), order, turned.column<F16>())
  expect_turns(input.column<BF16>(), order, turned.column<BF16>())
}

fn expect_case_refused(input: [F64], order: Order) {
  expect_refuses(input.map(F16.from_f64), order)
  expect_refuses(input.map(BF16.from_f64), order)
}

test "ascending values become descending, and turn back" {
  expect_case_turns(
    Case { numbers: [-2.0, 0.5, 3.0, 8.0], indexes: [1, 3, 0, 2] },
    :ascending,
    Case { numbers: [8.0, 3.0, 0.5, -2.0], indexes: [2, 0, 3, 1] },
  )
}

test "infinities and both zeros turn like any other numbers" {
  (top, bottom) = (F64.infinity(), -F64.infinity())
  expect_case_turns(
    Case { numbers: [top, 1.5, 0.0, -0.0, bottom], indexes: [0, 1, 2, 3, 4] },
    :descending,
    Case { numbers: [bottom, -0.0, 0.0, 1.5, top], indexes: [4, 3, 2, 1, 0] },
  )
}

fn expect_ascending_by_default<T: Decoded>() {
  var values = List.filled_by(255, at => T.of_number(F64(1 + at))), alone = copy values
  var indexes = List.filled_by(255, at => u16(1001 + at))
  expect turn_round_with_indexes(edit values, edit indexes)
  expect values == List.filled_by(255, at => T.of_number(F64(255 - at)))
  expect indexes == List.filled_by(255, at => u16(1255 - at))
  expect turn_round(edit alone) and alone == values
}

test "the values are taken to be ascending by default" {
  expect_ascending_by_default<F16>()
  expect_ascending_by_default<BF16>()
}

test "no values, or just one, are in either order" {
  case = each(Case { numbers: [], indexes: [] }, Case { numbers: [7.0], indexes: [9] })
  expect_case_turns(case, each(Order.all), case)
}

test "values that aren't in the order that was said are left alone" {
  expect_case_refused([1.0, 3.0, 2.0], each(Order.all))
  expect_case_refused([1.0, 2.0, 3.0], :descending)
  expect_case_refused([0.0, -0.0], :ascending)
  expect_case_refused(List.filled_by(255, at => F64(1 + at)) + [0.5], :ascending)
}

fn try_turn<T: Decoded>(numbers: [F64], index_count: Size) -> Bool {
  var values = numbers.map(T.of_number), indexes = List.filled(index_count, 0)
  turn_round_with_indexes(edit values, edit indexes)
}

test "too few or too many indexes panic, even if the values are out of order" {
  (size, index_count) = each((3, 2), (3, 4), (0, 1), (4, 3))
  numbers = [1.0, 2.0, 3.0, 0.0]
  sim.allow_panics(2)
  expect tasks.isolated(() => try_turn<F16>(numbers[..size], index_count)) fails tasks.StopReport {
    ..,
  }

  expect tasks.isolated(() => try_turn<BF16>(numbers[..size], index_count)) fails tasks.StopReport {
    ..,
  }
}

test "values that tie keep their order" {
  expect_case_turns(
    Case { numbers: [1.0, 1.0, 2.0, 5.0, 5.0, 5.0], indexes: [4, 0, 3, 2, 5, 1] },
    :ascending,
    Case { numbers: [5.0, 5.0, 5.0, 2.0, 1.0, 1.0], indexes: [2, 5, 1, 3, 4, 0] },
  )
}

fn expect_nans_stay_last<T: Decoded>() {
  (one, two) = (T.of_number(1.0), T.of_number(2.0))
  nans: List<T> = [T.of_bits(0x7fc1), T.of_bits(0xffff), T.of_bits(0x7f81)]
  expect_turns(Column { values: [one, two] + nans, indexes: [0, 1, 2, 3, 4] }, :ascending, Column {
    values: [two, one] + nans,
    indexes: [1, 0, 2, 3, 4],
  })

  only_nans = Column { values: nans, indexes: [0, 1, 2] }
  expect_turns(only_nans, :ascending, only_nans)
  for order in Order.all { expect_refuses(nans + [one], order) }
}

test "NaNs stay at the end, in their own order, and are out of order anywhere else" {
  expect_nans_stay_last<F16>()
  expect_nans_stay_last<BF16>()
}

test "indexes that are records move whole" {
  input = model.sorted(draw_bits(:one_high_byte, 1000, 1).map(F16.from_bits), :ascending)
  var values = copy input, rows = List.filled_by(input.size, row_for)
  expect turn_round_with_indexes(edit values, edit rows)
  expect rows == model.sorted_positions(input, :descending).map(row_for)
}

fn expect_like_model<T: Decoded>(input: [T], order: Order) {
  if not model.is_in_order(input, order) { return expect_refuses(input, order) }
  sources = model.sorted_positions(input, model.other_order(order))
  expect_turns(
    Column { values: copy input, indexes: List.filled_by(input.size, at => at) },
    order,
    Column { values: sources.map(at => input[at]), indexes: sources },
  )
}

fn expect_bits_like_model(bits: [u16], order: Order) {
  (halves, bfloats) = (bits.map(F16.from_bits), bits.map(BF16.from_bits))
  expect_like_model(halves, order)
  expect_like_model(bfloats, order)
  expect_like_model(model.sorted(halves, order), order)
  expect_like_model(model.sorted(bfloats, order), order)
}

test "any bits turn as the model sorts them" (bits: List<u16>, order: Order) {
  expect_bits_like_model(bits, order)
}

type Length = Int where 0 <= it <= 1200

test "any mix turns as the model sorts it" (mix: Mix, size: Length, seed: Int, order: Order) {
  expect_bits_like_model(draw_bits(mix, size, seed), order)
}

test "runs of every length keep their order, wherever they fall among the blocks of 64" {
  length = each(1..=130)
  for size in [63, 64, 65, 127, 128, 129, 200] {
    expect_like_model(List.filled_by(size, at => F16.from_bits(u16(at / length))), :ascending)
  }
}

test "every bit pattern at once turns as the model sorts it" {
  expect_bits_like_model(List.filled_by(1 << 16, i => u16(i)), each(Order.all))
}

test "one pair that's out of order is found wherever it is" {
  var values = List.filled_by(200, at => F64(at))
  at = each(1..200)
  values.swap(at - 1, at)
  expect_case_refused(values, :ascending)
  expect_case_refused(values.reversed(), :descending)
}

fn expect_slice_turns<T: Decoded>() {
  var values = [9.0, 1.0, 2.0, 2.0, nan, 0.0].map(T.of_number), indexes = [0, 1, 2, 3, 4, 5]
  expect not turn_round_with_indexes(edit values, edit indexes)
  expect turn_round_with_indexes(edit values[1..5], edit indexes[1..5])
  expect values == [9.0, 2.0, 2.0, 1.0, nan, 0.0].map(T.of_number)
  expect indexes == [0, 2, 3, 1, 4, 5]
}

test "a slice that's in order turns round, though the whole array is refused" {
  expect_slice_turns<F16>()
  expect_slice_turns<BF16>()
}

// The indexes are a NaN, -0, a signaling NaN and +0.
fn expect_float_indexes_keep_their_bits<T: Decoded>() {
  var values = [2.0, 1.0, 2.0, 1.0].map(T.of_number), scratch = copy values
  var column = [u16(0x7e01), 0x8000, 0xfc02, 0x0000].map(F16.from_bits), spare = copy column
  halfsort.sort_with_indexes(edit values, edit column, edit scratch, edit spare)
  expect column.map(index => index.bits()) == [0x8000, 0x0000, 0x7e01, 0xfc02]
  expect turn_round_with_indexes(edit values, edit column)
  expect column.map(index => index.bits()) == [0x7e01, 0xfc02, 0x8000, 0x0000]
}

test "indexes that are half floats keep their bits, when they're sorted and turned round" {
  expect_float_indexes_keep_their_bits<F16>()
  expect_float_indexes_keep_their_bits<BF16>()
}
