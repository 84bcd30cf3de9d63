// Times the mix of jobs that the sorts were tuned for. It takes the number of rounds, and
// optionally the names of the jobs to run. For each job and format, it prints the best time of a
// round, and a checksum of the answers, so that two builds can be compared.

import half { BF16, F16 }
import halfsort { Half }
import random
import ./inputs { bell }
import ./timing { ms_column, seconds }

type Job =
  | layer       // Sorts a model's activations.
  | cut_layer   // The same, with the negative ones set to zero.
  | rows        // Sorts long rows of scores with their indexes, best first.
  | log         // Sorts a sensor's drifting readings with their indexes. A few are NaNs.
  | log_ranks   // Ranks those readings.
  | short_rows  // Sorts rows of 8 to 256 scores with their indexes.

const layer_size = 16_000_000
const row_count = 128
const row_size = 128_000
const log_size = 8_000_000
const short_row_count = 100_000

// Only the calls are timed, apart from short rows, which are too quick to time without refilling.
type Tally { time: F64 = 0.0, checksum: u64 = 0 }

fn Tally.add(edit self, number: u64) { @checksum = @checksum *% 0x100_0000_01b3 +% number }

fn Tally.add_values<T: Half>(edit self, values: [T]) {
  for value in values { @add(value.bit_pattern()) }
}

fn Tally.add_indexes(edit self, indexes: [u32]) {
  for index in indexes { @add(index) }
}

fn Tally.measure(edit self, work: fn()) { @time += seconds(work) }

fn reading(edit rng: random.Rng, at: Int) -> F64 {
  if rng.below(100) == 0 { return 0.0 / 0.0 }
  22.5 + 7.2 * (F64(at) / 400_000.0).sin() + 0.1 * bell(edit rng)
}

fn draw<T: Half>(job: Job, from_number: fn(F64) -> T) -> List<T> {
  var rng = random.new(1)
  match job {
    :layer => List.filled_by(layer_size, _ => from_number(bell(edit rng)))
    :cut_layer => List.filled_by(layer_size, _ => from_number(max(bell(edit rng), 0.0)))
    :rows => List.filled_by(row_count * row_size, _ => from_number(3.0 * bell(edit rng)))
    :log | :log_ranks => List.filled_by(log_size, at => from_number(reading(edit rng, at)))
    :short_rows => List.filled_by(short_row_count * 256, _ => from_number(rng.float()))
  }
}

// The caller's buffers, which every call reuses.
type Buffers<T: Half> {
  values: List<T>,
  scratch: List<T>,
  indexes: List<u32>,
  index_scratch: List<u32>,
}

fn Buffers.new() -> Buffers<T> {
  Buffers {
    values: List.filled(layer_size, T.from_bit_pattern(0)),
    scratch: List.filled(layer_size, T.from_bit_pattern(0)),
    indexes: List.filled(log_size, u32(0)),
    index_scratch: List.filled(log_size, u32(0)),
  }
}

fn Buffers.refill(edit self, input: [T]) {
  @values[..input.size].copy_from(input)
  for at, edit index in @indexes[..input.size] { index = u32.wrap(at) }
}

fn Buffers.sort_with_indexes(edit self, size: Size, order: halfsort.Order) {
  halfsort.sort_with_indexes(
    edit @values[..size],
    edit @indexes[..size],
    edit @scratch,
    edit @index_scratch,
    order,
  )
}

fn Buffers.run(edit self, job: Job, input: [T]) -> Tally {
  var tally = Tally {}
  match job {
    :layer | :cut_layer => {
      @values[..].copy_from(input)
      tally.measure(() => halfsort.sort(edit @values, edit @scratch))
      tally.add_values(@values)
    }
    :rows => for row in input.chunks(row_size) {
      @refill(row)
      tally.measure(() => @sort_with_indexes(row_size, :descending))
      tally.add_values(@values[..row_size])
      tally.add_indexes(@indexes[..row_size])
    }
    :log => {
      @refill(input)
      tally.measure(() => @sort_with_indexes(log_size, :ascending))
      tally.add_values(@values[..log_size])
      tally.add_indexes(@indexes)
    }
    :log_ranks => {
      tally.measure(() => halfsort.rank(input, edit @indexes, edit @index_scratch))
      tally.add_indexes(@indexes)
    }
    :short_rows => {
      var rng = random.new(2), at = 0, picks: u64 = 0
      tally.measure(
        () => for _ in 0..short_row_count {
          size = 8 + rng.below(249)
          @refill(input[at..at + size])
          @sort_with_indexes(size, :descending)
          picks = picks *% 31 +% u64(@indexes[size / 3]) +% u64(@values[size / 2].bit_pattern())
          at += size
        }
      )

      tally.add(picks)
    }
  }

  tally
}

// Returns the sum of the jobs' times.
fn time_jobs<T: Half>(format: Str, jobs: [Job], rounds: Size, from_number: fn(F64) -> T) -> F64 {
  var buffers = Buffers<T>.new(), total = 0.0
  for job in jobs {
    input = draw(job, from_number)
    tallies = List.filled_by(rounds, _ => buffers.run(job, input))
    best = tallies.min_by(tally => tally.time) else panic("there is at least one round")
    Console.print("{format} {job.name.pad_end(11)}{ms_column(best.time, 1, 7)} ms  {best.checksum}")

    // A round has one layer, and every other layer is cut.
    total += if job is :layer | :cut_layer { best.time / 2.0 } else { best.time }
  }

  total
}

fn main() -> u8 {
  arguments = Env.args()
  rounds = arguments.first()?.to_int() else 0
  named = arguments[min(1, arguments.size)..].filter_map(name => Job.from_name("{name}"))
  if rounds < 1 or named.size != arguments.size - 1 {
    Log.line("give the number of rounds, and then the names of any jobs")
    return 2
  }

  jobs = if named.is_empty() { Job.all.list() } else { named }
  total =
    time_jobs("F16 ", jobs, rounds, F16.from_f64) + time_jobs("BF16", jobs, rounds, BF16.from_f64)
  Console.print("the mix         {ms_column(total, 1, 7)} ms")
  0
}
