// Times the package against the standard sort by decoded value. It takes the array sizes as
// arguments, and prints the best time of several runs, in nanoseconds for each value.

import half { BF16, F16 }
import halfsort { Half }
import random
import ./inputs
import ./timing { best_of, seconds }

// Activations and scores crowd into a few buckets of the high byte, and a ramp fills every bucket
// at the same pace, which is hard on the cache.
type Shape = any_bits | activations | scores | constant | ramp

fn draw<T: Half>(shape: Shape, size: Size, from_number: fn(F64) -> T) -> List<T> {
  var rng = random.new(1)
  List.filled_by(size, i => match shape {
    :any_bits => inputs.any_bits<T>(edit rng)
    :activations => from_number(inputs.rough_bell(edit rng))
    :scores => from_number(rng.float())
    :constant => from_number(1.0)
    :ramp => T.from_bit_pattern(u16.wrap(i))
  })
}

// Runs `work` on each array of `size` values in a fresh copy of the input. Copying isn't timed.
fn time<T: Half>(input: [T], size: Size, work: fn(edit [T])) -> Text {
  var values = copy input
  best = best_of((2_000_000 / input.size).clamp(2, 200), () => {
    values[..].copy_from(input)
    seconds(() => {
      for array in 0..input.size / size { work(edit values[array * size..(array + 1) * size]) }
    })
  })

  (best * 1e9 / F64(input.size)).to_fixed(2).pad_start(10)
}

fn time_each_call<T: Half>(input: [T], size: Size, to_number: fn(T) -> F32) -> Text {
  var scratch = copy input[..size]
  var indexes = List.filled(size, u32(0)), index_scratch = List.filled(size, u32(0))
  [
    time(input, size, (edit values) => halfsort.sort(edit values, edit scratch)),
    time(
      input,
      size,
      (edit values) => halfsort.sort_with_indexes(
        edit values,
        edit indexes,
        edit scratch,
        edit index_scratch,
      ),
    ),
    time(input, size, (edit values) => halfsort.rank(values, edit indexes, edit index_scratch)),
    time(input, size, (edit values) => values.sort_by(to_number)),
  ].join("")
}

fn main() -> u8 {
  for argument in Env.args() {
    size = argument.to_int() else 0
    if not (1 <= size <= 1 << 32) {
      Log.line("each argument must be an array size, from 1 to 2^32")
      return 2
    }

    Console.print("{size.with_commas().pad_end(17)}      sort   indexes      rank   sort_by")

    // The clock is too coarse for one short array, so those are timed in a batch.
    total = size * 100_000.ceil_div(size)
    for shape in Shape.all {
      halves = time_each_call(draw(shape, total, F16.from_f64), size, value => value.to_f32())
      Console.print("F16  {shape.name.pad_end(12)}{halves}")
      bfloats = time_each_call(draw(shape, total, BF16.from_f64), size, value => value.to_f32())
      Console.print("BF16 {shape.name.pad_end(12)}{bfloats}")
    }
  }

  0
}
