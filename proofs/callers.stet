// Calls that are only here to get the generic functions proved. They state no law of their own.

part of proved

// An index with padding, and with a float, which `==` wouldn't compare bit for bit.
data Record { id: u32, weight: F64, flag: u8 }

// A generic function's claims are proved for the types that it's called with, so this calls each
// one with both formats, with both u32 and Int, and with indexes that are records.
pub fn call_with_each_type(a: [F16], b: [BF16], order: Order) {
  call_each_function(a, order)
  call_each_function(b, order)
}

fn call_each_function<T: Half>(input: [T], order: Order) {
  // So no call's `require` refuses buffers of the input's size.
  claim never panics

  // The sorts' proofs rest on this one's claims, which are only proved if something calls it.
  _ = counting.plain_count(input, order)
  _ = sorted(input, copy input, order)
  _ = sorted_with_positions(input, order)
  _ = ranks_and_sources(input, order)
  _ = picked_and_sorted(input, 50, order)
  _ = percentiles_and_sorted(input, [50], 100, order)

  var values = copy input, scratch = copy input
  halfsort.sort(edit values, edit scratch, order)
  _ = turn_and_turn_back(edit values, order)

  var narrow = List.filled(input.size, u32(0)), narrow_scratch = List.filled(input.size, u32(0))
  halfsort.sort_with_indexes(edit values, edit narrow, edit scratch, edit narrow_scratch, order)
  _ = turn_and_turn_back_with_indexes(edit values, edit narrow, order)
  if input.size <= 1 << 32 {
    halfsort.rank(input, edit narrow, edit narrow_scratch, order)
    _ = halfsort.first_few(
      input,
      edit values,
      edit narrow,
      edit scratch,
      edit narrow_scratch,
      order,
    )
  }

  var wide = List.filled(input.size, 0), wide_scratch = List.filled(input.size, 0)
  halfsort.sort_with_indexes(edit values, edit wide, edit scratch, edit wide_scratch, order)
  _ = turn_and_turn_back_with_indexes(edit values, edit wide, order)
  halfsort.rank(input, edit wide, edit wide_scratch, order)
  _ = halfsort.first_few(input, edit values, edit wide, edit scratch, edit wide_scratch, order)

  var records = List.filled(input.size, Record { id: 0, weight: 0.0, flag: 0 })
  var record_scratch = copy records
  halfsort.sort_with_indexes(edit values, edit records, edit scratch, edit record_scratch, order)
  _ = turn_and_turn_back_with_indexes(edit values, edit records, order)
  _ = turned_and_sorted(copy values, copy records, order)
}

// A public generic function with no claim has the claims of all that it calls proved for any types,
// from what their traits claim. A caller's generic library needs that, and it covers every type of
// index. So don't give this a claim. `rank` and `first_few` are left to test/generic_library.sh and
// slow/generic_picking.sh, since Rank doesn't claim that `from_int` never panics.
pub fn call_with_any_types<T: Half, I: Plain>(
  edit values: [T],
  edit indexes: [I],
  edit scratch: [T],
  edit index_scratch: [I],
  edit table: [Int],
  order: Order,
) {
  halfsort.sort(edit values, edit scratch, order)
  halfsort.sort_with_indexes(edit values, edit indexes, edit scratch, edit index_scratch, order)
  _ = turn_and_turn_back(edit values, order)
  _ = turn_and_turn_back_with_indexes(edit values, edit indexes, order)
  _ = turned_and_sorted(copy values, copy indexes, order)
  _ = halfsort.percentiles(values, [50], 100, edit scratch, edit table, order)
}
