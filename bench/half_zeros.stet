// Checks that `percentiles` beats copying and sorting on 16 million values that are half zeros, and
// that its time depends little on where they fall. It prints what's too slow, and then fails.

import half { BF16, F16 }
import halfsort { Half, Order }
import random
import ./inputs
import ./percentile_race { Picker, Sorter, part_lists }
import ./timing { median_ratio }

const size = 16_000_000
const rounds = 7
const drawn_layouts = 12

// Which half of each row has the zeros.
type Side = first | last

fn draw_bell<T: Half>(from_number: fn(F64) -> T) -> List<T> {
  var rng = random.new(1)
  List.filled_by(size, _ => from_number(inputs.bell(edit rng)))
}

// `layout` says which of a row's positions have a zero, and is repeated for every row.
fn with_zeros<T: Half>(values: [T], layout: [Bool]) -> List<T> {
  List.filled_by(values.size, at => {
    if layout[at % layout.size] { T.from_bit_pattern(0) } else { values[at] }
  })
}

fn half_row(row_size: Size, side: Side) -> List<Bool> {
  List.filled_by(row_size, at => (at < row_size / 2) == (side is :first))
}

// A row of up to 8,192 positions, in equal runs, a random half of which have zeros. The sizes are
// powers of two, as those keep in step with code that works in blocks or takes samples.
fn draw_layout(seed: Int) -> List<Bool> {
  var rng = random.new(seed)
  var runs = half_row(2 << rng.below(6), :first)
  rng.shuffle(edit runs)
  run_size = 1 << rng.below(8)
  runs.flat_map(has_zeros => List.filled(run_size, has_zeros))
}

// Here, making the buffers counts toward picking's time.
fn pick<T: Half>(values: [T], parts: [Int], order: Order) {
  var picker = Picker<T>.new(parts)
  picker.pick(values, order)
}

fn check_beats_sorting<T: Half>(what: Str, values: [T], order: Order, edit problems: List<Text>) {
  var sorter = Sorter.new(values)
  for parts in part_lists {
    ratio = median_ratio(
      rounds,
      () => pick(values, parts, order),
      () => sorter.copy_and_sort(values, order),
    )
    if ratio >= 1.0 {
      problems.push("{what}, {order}, {parts.size} parts: {ratio.to_fixed(2)} of sorting's time")
    }
  }
}

// `even` is bell-shaped values with zeros at the even positions. Unlike the race with sorting, this
// clearly fails a layout on which picking is only about level.
fn check_like_even<T: Half>(
  what: Str,
  values: [T],
  even: [T],
  order: Order,
  edit problems: List<Text>,
) {
  for parts in part_lists {
    ratio = median_ratio(rounds, () => pick(values, parts, order), () => pick(even, parts, order))
    if ratio > 1.5 {
      problems.push("{what}, {order}, {parts.size} parts: {ratio.to_fixed(2)} of even's time")
    }
  }
}

fn find_problems<T: Half>(from_number: fn(F64) -> T) -> List<Text> {
  var problems = List<Text>()
  bell = draw_bell(from_number)
  (even, odd) = (with_zeros(bell, [true, false]), with_zeros(bell, [false, true]))
  for order in Order.all {
    check_like_even("odd positions", odd, even, order, edit problems)
  }

  for row_size in [2, 4, 64, 128, 256, 512, 1024] {
    for side in Side.all {
      values = with_zeros(bell, half_row(row_size, side))
      for order in Order.all {
        check_beats_sorting("{side} half of each {row_size}", values, order, edit problems)
      }
    }
  }

  // Among sorted or constant values, zero isn't the only one that keeps coming up.
  var sorted = copy bell, scratch = copy bell
  halfsort.sort(edit sorted, edit scratch)
  constant = List.filled(size, from_number(1.0))
  shapes = [("bell-shaped", bell), ("sorted", sorted), ("constant", constant)]
  for seed in 0..drawn_layouts {
    (shape, others) = shapes[seed % shapes.size]
    values = with_zeros(others, draw_layout(seed))
    (what, order) = ("{shape}, layout {seed}", Order.all[seed % 2])
    check_beats_sorting(what, values, order, edit problems)
    check_like_even(what, values, even, order, edit problems)
  }

  problems
}

fn main() -> u8 {
  (halves, bfloats) = (find_problems(F16.from_f64), find_problems(BF16.from_f64))
  for problem in halves { Console.print("F16, {problem}") }
  for problem in bfloats { Console.print("BF16, {problem}") }
  if halves.is_empty() and bfloats.is_empty() { 0 } else { 1 }
}
