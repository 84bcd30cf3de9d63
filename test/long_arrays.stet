// Compares each public call with the general form on arrays that are too long for the tests' model,
// and checks that spare scratch space is left alone. The sizes are those at which a call changes
// its method, and one of many megabytes.

import half { BF16, F16 }
import random
import ../bench/inputs
import ../halfsort { Half, Order }
import ../sorting/general
import ../sorting/long_rank
import ../sorting/long_sort
import ../sorting/long_sort_with_indexes

type Shape = any_bits | bell | half_zeros | drifting | constant | ramp

fn draw<T: Half>(shape: Shape, size: Size, from_number: fn(F64) -> T) -> List<T> {
  var rng = random.new(size)
  List.filled_by(size, at => {
    bell = inputs.rough_bell(edit rng)
    match shape {
      :any_bits => inputs.any_bits<T>(edit rng)
      :bell => from_number(bell)
      :half_zeros => from_number(max(bell, 0.0))
      :drifting if rng.below(100) == 0 => T.from_bit_pattern(0xff81 + u16(rng.below(127)))
      :drifting => from_number(15.0 + 15.0 * F64(at) / F64(size) + 0.2 * bell)
      :constant => from_number(1.0)
      :ramp => T.from_bit_pattern(u16.wrap(at))
    }
  })
}

// `sources` has the input position of each of the sorted values.
fn picks_agree<T: Half + Equal>(input: [T], sorted: [T], sources: [u32], order: Order) -> Bool {
  count = sorted.partition_point(value => halfsort.key(value) != 0xffff)
  for wanted in [50, input.size / 2, input.size + 1] {
    var picked = List.filled(wanted, T.from_bit_pattern(0)), scratch = copy picked
    var positions = List.filled(wanted, u32(0)), spare = copy positions
    end = halfsort.first_few(input, edit picked, edit positions, edit scratch, edit spare, order)
    if end != min(wanted, count)
        or picked[..end] != sorted[..end]
        or positions[..end] != sources[..end] {
      return false
    }
  }

  // With the count as the whole, each part is its own place.
  parts = List.filled_by(count, at => at + 1)
  var answers = List.filled(count, T.from_bit_pattern(0))
  var table = List.filled(halfsort.percentile_scratch_size, -1)
  halfsort.percentiles(input, parts, count, edit answers, edit table, order) == count
    and answers == sorted[..count]
}

// Turning gives what sorting the input in the other order would have.
fn turns_agree<T: Half + Equal>(input: [T], sorted: [T], sources: [u32], order: Order) -> Bool {
  other: Order = if order is :ascending { :descending } else { :ascending }
  var turned = copy input, turned_sources = List.filled_by(input.size, at => u32(at))
  var scratch = copy input, spare = copy sources
  general.sort_with_indexes(edit turned, edit turned_sources, edit scratch, edit spare, other)

  var alone = copy sorted, carried = copy sorted, indexes = copy sources
  halfsort.turn_round(edit alone, order)
    and halfsort.turn_round_with_indexes(edit carried, edit indexes, order)
    and alone == turned
    and carried == turned
    and indexes == turned_sources
}

fn agrees<T: Half + Equal>(input: [T], order: Order) -> Bool {
  positions = List.filled_by(input.size, at => u32(at))
  (spare, spare_indexes) = ([T.from_bit_pattern(0x1234); 100], [u32(77); 100])
  var scratch = copy input, index_scratch = copy positions
  scratch.extend(spare)
  index_scratch.extend(spare_indexes)
  var sorted = copy input, sources = copy positions
  general.sort_with_indexes(edit sorted, edit sources, edit scratch, edit index_scratch, order)

  var alone = copy input, carried = copy input, indexes = copy positions, ranks = copy positions
  halfsort.sort(edit alone, edit scratch, order)
  halfsort.sort_with_indexes(edit carried, edit indexes, edit scratch, edit index_scratch, order)
  halfsort.rank(input, edit ranks, edit index_scratch, order)
  alone == sorted
    and carried == sorted
    and indexes == sources
    and sources.map(source => ranks[source]) == positions
    and picks_agree(input, sorted, sources, order)
    and turns_agree(input, sorted, sources, order)
    and scratch[input.size..] == spare
    and index_scratch[input.size..] == spare_indexes
}

fn main() -> u8 {
  var sizes: List<Int> = [4_000_037], code: u8 = 0
  for size in [long_sort_with_indexes.min_size, long_sort.min_size, long_rank.min_size] {
    sizes.extend([size - 1, size])
  }

  for size in sizes {
    for shape in Shape.all {
      (halves, bfloats) = (draw(shape, size, F16.from_f64), draw(shape, size, BF16.from_f64))
      for order in Order.all {
        if not agrees(halves, order) or not agrees(bfloats, order) {
          Console.print("{size} values differ: {shape}, {order}")
          code = 1
        }
      }
    }
  }

  code
}
