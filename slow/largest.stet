// Runs the public calls on either side of 2^32 values, where they change form and u32 ranks run
// out. largest.sh builds and runs it.

import half { F16 }
import halfsort { Rank }

const limit = 1 << 32

// The values cycle through the positive numbers from 0 up, whose bits are in numeric order.
const period = 30_011

fn cycling(size: Size) -> List<F16> { List.filled_by(size, at => F16.from_bits(u16(at % period))) }

fn is_sorted_cycle(values: [F16]) -> Bool {
  var start = 0
  for bits in 0..period {
    end = start + (values.size - bits).ceil_div(period)
    if values[start..end].any(value => value.bits() != bits) { return false }
    start = end
  }

  start == values.size
}

// A list of zeros takes no memory until it's written to.
fn zeros(size: Size) -> List<F16> { List.filled(size, F16.from_bits(0)) }

fn sorts(size: Size) -> Bool {
  var values = cycling(size), scratch = zeros(size)
  halfsort.sort(edit values, edit scratch)
  is_sorted_cycle(values)
}

// Any larger index would take another 8 GB at least.
fn sorts_with_empty_indexes(size: Size) -> Bool {
  var values = cycling(size), scratch = zeros(size)
  var indexes = List.filled(size, ()), index_scratch = List.filled(size, ())
  halfsort.sort_with_indexes(edit values, edit indexes, edit scratch, edit index_scratch)
  is_sorted_cycle(values)
}

// The first value is the highest, and the rest tie.
fn ranks_as_u32(size: Size) -> Bool {
  var values = zeros(size), ranks = List.filled(size, u32(0)), scratch = List.filled(size, u32(0))
  values[0] = F16.from_f64(1.0)
  halfsort.rank(values, edit ranks, edit scratch)
  ranks[0] == size - 1 and every at in 1..size { ranks[at] == at - 1 }
}

// The last two values are the highest, and the rest tie.
fn picks_the_last<R: Rank>(size: Size) -> Bool {
  var values = zeros(size), picked = zeros(3), scratch = zeros(3)
  var positions = [R.from_int(7); 3], spare = copy positions
  values[size - 2..].fill(F16.from_f64(1.0))
  halfsort.first_few(values, edit picked, edit positions, edit scratch, edit spare, :descending)
      == 3
    and positions.map(at => at.as_int()) == [size - 2, size - 1, 0]
}

// One key's count passes 2^32, and the size times a part passes 2^63. All are zeros but the last
// eleven, so one part in a billion is the difference between the two answers.
fn finds_percentiles() -> Bool {
  (size, whole) = (10_000_000_001, 1_000_000_000)
  (zero, one) = (F16.from_bits(0), F16.from_f64(1.0))
  var values = zeros(size), answers = zeros(4)
  var scratch = List.filled(halfsort.percentile_scratch_size, 0)
  values[size - 11..].fill(one)
  parts = [0, whole - 2, whole - 1, whole]
  halfsort.percentiles(values, parts, whole, edit answers, edit scratch) == size
    and answers == [zero, zero, one, one]
}

// All are zeros but the last three, which are two ones and a NaN. So one run of ties passes 2^32.
fn turns(size: Size) -> Bool {
  (zero, one, nan) = (F16.from_bits(0), F16.from_f64(1.0), F16.from_bits(0x7fff))
  var values = zeros(size), indexes = List.filled_by(size, index_for)
  values[size - 3..].copy_from([one, one, nan])
  halfsort.turn_round_with_indexes(edit values, edit indexes)
    and values[..3] == [one, one, zero]
    and indexes[..2] == [index_for(size - 3), index_for(size - 2)]
    and (every at in 2..size - 1 { values[at] == zero and indexes[at] == index_for(at - 2) })
    and indexes[size - 1] == index_for(size - 1)
    and halfsort.turn_round(edit values, :descending)
    and values[size - 4..] == [zero, one, one, nan]
    and values[..size - 3].all(value => value == zero)
}

// Any larger index would take another 4 GB at least.
fn index_for(at: Int) -> u8 { u8(at % 251) }

fn report(what: Str, has_passed: Bool) -> Bool {
  Console.print("{if has_passed { "passed" } else { "FAILED" }}: {what}")
  has_passed
}

// Ranking exactly 2^32 values would take 32 GB, so halfsort.tests tries that on a smaller limit.
fn main() -> u8 {
  // Given a call's name, this gives it too many values, and should panic.
  if Env.args() is [call] {
    _ = if "{call}" == "rank" { ranks_as_u32(limit + 1) } else { picks_the_last<u32>(limit + 1) }
    return 0
  }

  results = [
    report("sort, 2^32 - 1 values", sorts(limit - 1)),
    report("sort, 2^32 values", sorts(limit)),
    report("sort_with_indexes, 2^32 - 1 values", sorts_with_empty_indexes(limit - 1)),
    report("sort_with_indexes, 2^32 values", sorts_with_empty_indexes(limit)),
    report("rank, 2^32 - 1 values", ranks_as_u32(limit - 1)),
    report("first_few, 2^32 values with u32 positions", picks_the_last<u32>(limit)),
    report("first_few, 2^32 + 5 values with Int positions", picks_the_last<Int>(limit + 5)),
    report("percentiles, 10,000,000,001 values", finds_percentiles()),
    report("turning round and back, 2^32 + 5 values", turns(limit + 5)),
  ]

  if results.has(false) { 1 } else { 0 }
}
