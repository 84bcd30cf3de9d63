// Times `first_few` and `percentiles` against copying and sorting, and prints the best time of
// several runs, in milliseconds. It fails if picking is ever the slower.

import half { BF16, F16 }
import halfsort { Half }
import random
import ./inputs
import ./percentile_race { Picker, Sorter, part_lists }
import ./timing { best_of, ms_column, seconds }

const row_size = 128_000
const best_count = 50
const reading_count = 16_000_000

// All are bell-shaped values.
type Shape = shuffled | rising | falling | half_zeros

fn draw<T: Half>(shape: Shape, size: Size, from_number: fn(F64) -> T) -> List<T> {
  var rng = random.new(1)
  var values = List.filled_by(size, _ => {
    bell = inputs.bell(edit rng)
    from_number(if shape is :half_zeros { max(bell, 0.0) } else { bell })
  })

  var scratch = copy values
  match shape {
    :rising => halfsort.sort(edit values, edit scratch)
    :falling => halfsort.sort(edit values, edit scratch, :descending)
    :shuffled | :half_zeros => {}
  }

  values
}

fn best_time(rounds: Size, work: fn()) -> F64 { best_of(rounds, () => seconds(work)) }

// Returns the times to pick and to sort.
fn time_best_few<T: Half>(row: [T]) -> (F64, F64) {
  var values = copy row, scratch = copy row
  var positions = List.filled(row.size, u32(0)), spare = copy positions
  picking = best_time(300, () => {
    _ = halfsort.first_few(
      row,
      edit values[..best_count],
      edit positions[..best_count],
      edit scratch,
      edit spare,
      :descending,
    )
  })

  sorting = best_time(300, () => {
    values[..].copy_from(row)
    for at, edit position in positions { position = u32.wrap(at) }
    halfsort.sort_with_indexes(edit values, edit positions, edit scratch, edit spare, :descending)
  })

  (picking, sorting)
}

fn time_percentiles<T: Half>(readings: [T], parts: [Int]) -> (F64, F64) {
  var sorter = Sorter.new(readings), picker = Picker<T>.new(parts)
  picking = best_time(9, () => picker.pick(readings, :ascending))
  sorting = best_time(9, () => sorter.copy_and_sort(readings, :ascending))
  (picking, sorting)
}

// Returns whether picking was always the quicker.
fn time_format<T: Half>(format: Str, from_number: fn(F64) -> T) -> Bool {
  var is_quicker = true
  for shape in Shape.all {
    readings = draw(shape, reading_count, from_number)
    var jobs: List<(Text, (F64, F64))> = [
      ("best 50", time_best_few(draw(shape, row_size, from_number))),
    ]
    for parts in part_lists {
      jobs.push(("{parts.size} percentiles", time_percentiles(readings, parts)))
    }

    for (job, (picking, sorting)) in jobs {
      times = ms_column(picking, 2, 8) + ms_column(sorting, 2, 8)
      Console.print("{format} {shape.name.pad_end(12)}{job.pad_end(16)}{times}")
      if picking >= sorting { is_quicker = false }
    }
  }

  is_quicker
}

fn main() -> u8 {
  Console.print("picking sorting".pad_start(49))
  results = [time_format("F16 ", F16.from_f64), time_format("BF16", BF16.from_f64)]
  if results.has(false) { 1 } else { 0 }
}
