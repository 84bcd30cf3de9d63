// The two sides of the race for percentiles, each with the buffers that it needs.

import halfsort { Half, Order }

// The 3 percentiles and the 101 that have to beat sorting, as parts of 100.
pub const part_lists: List<List<Int>> = [[50, 90, 99], List.filled_by(101, part => part)]

pub type Picker<T: Half> { parts: List<Int>, answers: List<T>, table: List<Int> }

pub fn Picker.new(parts: [Int]) -> Picker<T> {
  Picker {
    parts: copy parts,
    answers: List.filled(parts.size, T.from_bit_pattern(0)),
    table: List.filled(halfsort.percentile_scratch_size, 0),
  }
}

pub fn Picker.pick(edit self, values: [T], order: Order) {
  // allow(slow-guard): Checking the parts is some of the work that's being timed.
  _ = halfsort.percentiles(values, @parts, 100, edit @answers, edit @table, order)
}

pub type Sorter<T: Half> { sorted: List<T>, scratch: List<T> }

pub fn Sorter.new(values: [T]) -> Sorter<T> { Sorter { sorted: copy values, scratch: copy values } }

pub fn Sorter.copy_and_sort(edit self, values: [T], order: Order) {
  @sorted[..].copy_from(values)
  halfsort.sort(edit @sorted, edit @scratch, order)
}
