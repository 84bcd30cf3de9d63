// Sorts a day's temperature readings to find their median, the hottest hours and each hour's rank.
// One reading failed, and is a NaN.

import half { F16 }
import halfsort

const celsius = [-1.5, 0.0, -0.25, 4.25, 0.0 / 0.0, 12.5, 9.0, 12.5]

fn print_median(readings: [F16]) {
  var values = copy readings, scratch = copy readings
  halfsort.sort(edit values, edit scratch)
  Console.print("sorted: {values}")

  // NaNs come last, so the numbers are the part before them.
  number_count = values.partition_point(value => not value.to_f32().is_nan())
  if number_count > 0 { Console.print("median: {values[number_count / 2]}") }
}

fn print_hottest(readings: [F16]) {
  var values = copy readings, scratch = copy readings
  var hours = List.filled_by(readings.size, hour => hour), hour_scratch = copy hours
  halfsort.sort_with_indexes(edit values, edit hours, edit scratch, edit hour_scratch, :descending)
  for at, value in values.first_items(3) { Console.print("hot: {value} at hour {hours[at]}") }
}

fn print_ranks(readings: [F16]) {
  var ranks = List.filled(readings.size, u32(0)), scratch = copy ranks
  halfsort.rank(readings, edit ranks, edit scratch)
  Console.print("ranks: {ranks}")
}

fn main() {
  readings = celsius.map(F16.from_f64)
  print_median(readings)
  print_hottest(readings)
  print_ranks(readings)
}
