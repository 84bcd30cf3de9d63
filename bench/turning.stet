// Times `turn_round_with_indexes` against sorting again, on rows of 128,000 with their row numbers.
// It prints the mean time for a row in the best of several rounds, in milliseconds, and fails if
// turning is ever the slower.

import half { BF16, F16 }
import halfsort { Half }
import random
import ./inputs
import ./timing { best_of, ms_column, seconds }

const row_size = 128_000

// The rows differ, so that the processor can't learn where their ties are.
const row_count = 32

// Ties cost the most when their runs are short and uneven. The last three spread the values evenly
// over enough bit patterns that each comes up about that many times.
type Shape = bell | half_zeros | constant | runs_of_2 | runs_of_4 | runs_of_8

fn draw<T: Half>(shape: Shape, edit rng: random.Rng, from_number: fn(F64) -> T) -> T {
  bell = 3.0 * inputs.bell(edit rng)
  match shape {
    :bell => from_number(bell)
    :half_zeros => from_number(max(bell, 0.0))
    :constant => from_number(1.0)
    :runs_of_2 => inputs.any_bits<T>(edit rng, 1 << 16)
    :runs_of_4 => inputs.any_bits<T>(edit rng, 1 << 15)
    :runs_of_8 => inputs.any_bits<T>(edit rng, 1 << 14)
  }
}

fn time_for_a_row<T: Half>(rows: [List<T>], work: fn(edit [T], edit [u32])) -> F64 {
  var values = copy rows[0], indexes = List.filled_by(row_size, at => u32(at))
  best_of(9, () => {
    var total = 0.0
    for row in rows {
      values[..].copy_from(row)
      total += seconds(() => work(edit values, edit indexes))
    }

    total / F64(rows.size)
  })
}

// Returns whether turning was always the quicker.
fn time_format<T: Half>(format: Str, from_number: fn(F64) -> T) -> Bool {
  var scratch = List.filled(row_size, from_number(0.0)), spare = List.filled(row_size, u32(0))
  var rng = random.new(1), is_quicker = true
  for shape in Shape.all {
    rows = List.filled_by(row_count, _ => {
      var row = List.filled_by(row_size, _ => draw(shape, edit rng, from_number))
      halfsort.sort(edit row, edit scratch)
      row
    })

    turning = time_for_a_row(rows, (edit values, edit indexes) => {
      if not halfsort.turn_round_with_indexes(edit values, edit indexes) { panic("it's sorted") }
    })

    sorting = time_for_a_row(rows, (edit values, edit indexes) => {
      halfsort.sort_with_indexes(edit values, edit indexes, edit scratch, edit spare, :descending)
    })

    times = ms_column(turning, 3, 8) + ms_column(sorting, 3, 8)
    Console.print("{format} {shape.name.pad_end(12)}{times}")
    if turning >= sorting { is_quicker = false }
  }

  is_quicker
}

fn main() -> u8 {
  Console.print("turning sorting".pad_start(33))
  results = [time_format("F16 ", F16.from_f64), time_format("BF16", BF16.from_f64)]
  if results.has(false) { 1 } else { 0 }
}
