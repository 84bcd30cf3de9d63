// Sorts a day's temperature readings, and finds their percentiles, the hottest hours and each
// hour's rank. One reading failed, and is a NaN.

import half { F16 }
import halfsort

const celsius = [-1.5, 0.0, -0.25, 4.25, 0.0 / 0.0, 12.5, 9.0, 12.5]

fn print_sorted(readings: [F16]) {
  var values = copy readings, scratch = copy readings
  halfsort.sort(edit values, edit scratch)
  Console.print("sorted: {values}")
}

fn print_percentiles(readings: [F16]) {
  var answers = [F16.from_bits(0); 2], scratch = List.filled(halfsort.percentile_scratch_size, 0)
  count = halfsort.percentiles(readings, [50, 90], 100, edit answers, edit scratch)
  if count > 0 {
    Console.print(
      "of {count} readings, the median is {answers[0]} and the 90th percentile {answers[1]}"
    )
  }
}

fn print_hottest(readings: [F16]) {
  var hottest = [F16.from_bits(0); 3], scratch = copy hottest
  var hours = [0; 3], hour_scratch = copy hours
  count = halfsort.first_few(
    readings,
    edit hottest,
    edit hours,
    edit scratch,
    edit hour_scratch,
    :descending,
  )
  for at in 0..count { Console.print("hot: {hottest[at]} at hour {hours[at]}") }
}

fn print_ranks(readings: [F16]) {
  var ranks = List.filled(readings.size, u32(0)), scratch = copy ranks
  halfsort.rank(readings, edit ranks, edit scratch)
  Console.print("ranks: {ranks}")
}

fn main() {
  readings = celsius.map(F16.from_f64)
  print_sorted(readings)
  print_percentiles(readings)
  print_hottest(readings)
  print_ranks(readings)
}
