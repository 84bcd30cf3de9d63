// The package's laws, stated for both formats. A law about several calls is the claims of a
// function that makes them.

part proofs/callers, proofs/proved

import half { BF16, F16 }
import ./halfsort { Half, Order, key }
import ./order/keys
import ./order/rank_types { Rank }
import ./order/stable
import ./passes/counting
import ./picking/pick_percentiles
import ./turning/turning

const negative_zero_bits: u16 = 0x8000

// The prover can't see into `F16.to_f32`, so these read a half float as IEEE 754 defines it.
spec fn exponent(x: F16) -> Int { Int(x.bits()) / 1024 % 32 }
spec fn fraction(x: F16) -> Int { Int(x.bits()) % 1024 }
spec fn is_nan(x: F16) -> Bool { exponent(x) == 31 and fraction(x) != 0 }

// The exact value in units of 2^-25. An infinity counts as 65,536, which is above any other number.
spec fn scaled_value(x: F16) -> Int {
  magnitude = if exponent(x) == 0 { 2 * fraction(x) } else { (1024 + fraction(x)) << exponent(x) }
  if Int(x.bits()) / 32_768 == 1 { -magnitude } else { magnitude }
}

spec fn is_f16_below(a: F16, b: F16) -> Bool {
  scaled_value(a) < scaled_value(b) or (a.bits() == negative_zero_bits and b.bits() == 0)
}

spec fn is_bf16_below(a: BF16, b: BF16) -> Bool {
  a.to_f32() < b.to_f32() or (a.bits() == negative_zero_bits and b.bits() == 0)
}

pub proof fn f16_keys_follow_the_numbers(a: F16, b: F16) {
  require not is_nan(a), not is_nan(b)
  claim (key(a, :ascending) < key(b, :ascending)) == is_f16_below(a, b)
  claim (key(a, :descending) > key(b, :descending)) == is_f16_below(a, b)
}

pub proof fn bf16_keys_follow_the_numbers(a: BF16, b: BF16) {
  require not a.to_f32().is_nan(), not b.to_f32().is_nan()
  claim (key(a, :ascending) < key(b, :ascending)) == is_bf16_below(a, b)
  claim (key(a, :descending) > key(b, :descending)) == is_bf16_below(a, b)
}

// No key is higher than 0xffff, so each NaN is above every number, and ties with every other NaN.
pub proof fn only_nans_have_the_top_key(a: F16, b: BF16, order: Order) {
  claim (key(a, order) == 0xffff) == is_nan(a)
  claim (key(b, order) == 0xffff) == b.to_f32().is_nan()
}

pub proof fn nothing_is_between_the_zeros() {
  claim key(F16.from_bits(negative_zero_bits)) + 1 == key(F16.from_bits(0))
  claim key(BF16.from_bits(negative_zero_bits)) + 1 == key(BF16.from_bits(0))
}

// The sorts claim where each item goes. These say what a caller gets from that, without positions.

spec fn are_in_key_order<T: Half>(values: [T], order: Order) -> Bool {
  every j in 0..values.size {
    every i in 0..j { key(values[i], order) <= key(values[j], order) }
  }
}

pub fn sorted<T: Half>(input: [T], take scratch: List<T>, order: Order) -> List<T> {
  require scratch.size >= input.size
  claim is_permutation(input, result)
  claim are_in_key_order(result, order)
  claim never panics

  var values = copy input
  halfsort.sort(edit values, edit scratch, order)
  spec input_keys = keys.keys_of(input, order)
  proof stable.moving_permutes(input_keys, input, values)
  proof stable.moving_sorts(input_keys, keys.keys_of(values, order))
  values
}

// The same order, without keys. No NaN comes before a number, and no number comes before one that
// should have gone first.

spec fn may_precede_f16(a: F16, b: F16, order: Order) -> Bool {
  opaque

  is_inverted = if order is :ascending { is_f16_below(b, a) } else { is_f16_below(a, b) }
  is_nan(b) or not (is_nan(a) or is_inverted)
}

spec fn may_precede_bf16(a: BF16, b: BF16, order: Order) -> Bool {
  opaque

  is_inverted = if order is :ascending { is_bf16_below(b, a) } else { is_bf16_below(a, b) }
  b.to_f32().is_nan() or not (a.to_f32().is_nan() or is_inverted)
}

pub fn sorted_f16s(input: [F16], order: Order) -> List<F16> {
  claim is_permutation(input, result)
  claim every j in 0..result.size {
    every i in 0..j { may_precede_f16(result[i], result[j], order) }
  }

  values = sorted(input, copy input, order)
  prove every j in 0..values.size {
    every i in 0..j { may_precede_f16(values[i], values[j], order) }
  } by {
    f16s_follow_their_keys(values[i], values[j], order)
  }

  values
}

pub fn sorted_bf16s(input: [BF16], order: Order) -> List<BF16> {
  claim is_permutation(input, result)
  claim every j in 0..result.size {
    every i in 0..j { may_precede_bf16(result[i], result[j], order) }
  }

  values = sorted(input, copy input, order)
  prove every j in 0..values.size {
    every i in 0..j { may_precede_bf16(values[i], values[j], order) }
  } by {
    bf16s_follow_their_keys(values[i], values[j], order)
  }

  values
}

// Carries each value's input position, which shows where the ties came from.
pub fn sorted_with_positions<T: Half>(input: [T], order: Order) -> (List<T>, List<Int>) {
  claim result.0.size == input.size and is_permutation(range_list(0, input.size), result.1)
  claim every i in 0..input.size {
    0 <= result.1[i] < input.size and identical(result.0[i], input[result.1[i]])
  }

  claim every j in 0..input.size {
    every i in 0..j {
      key(result.0[i], order) < key(result.0[j], order)
        or (key(result.0[i], order) == key(result.0[j], order) and result.1[i] < result.1[j])
    }
  }

  claim never panics

  var values = copy input, scratch = copy input
  var positions = List.filled_by(input.size, i => i), position_scratch = List.filled(input.size, 0)
  halfsort.sort_with_indexes(
    edit values,
    edit positions,
    edit scratch,
    edit position_scratch,
    order,
  )
  spec input_keys = keys.keys_of(input, order)
  proof stable.moving_permutes(input_keys, range_list(0, input.size), positions)
  proof stable.moved_positions_are_sources(input_keys, positions)
  (values, positions)
}

// Each rank is where `sort_with_indexes` takes that position, so no two values share one.
pub fn ranks_and_sources<T: Half>(input: [T], order: Order) -> (List<Int>, List<Int>) {
  claim result.0.size == input.size and result.1.size == input.size
  claim every i in 0..input.size { 0 <= result.0[i] < input.size and result.1[result.0[i]] == i }
  claim never panics

  var values = copy input, scratch = copy input
  var sources = List.filled_by(input.size, i => i), index_scratch = List.filled(input.size, 0)
  halfsort.sort_with_indexes(edit values, edit sources, edit scratch, edit index_scratch, order)
  var ranks = List.filled(input.size, 0)
  halfsort.rank(input, edit ranks, edit index_scratch, order)
  (ranks, sources)
}

// Turning round claims places too. These say what a caller gets from that.

fn opposite(order: Order) -> Order {
  if order is :ascending { :descending } else { :ascending }
}

// Whatever the sort gives is accepted, and turning it round gives just what sorting it again would.
// Returns the turned values and indexes, and then those that were sorted again.
pub fn turned_and_sorted<T: Half, I: Plain>(
  take values: List<T>,
  take indexes: List<I>,
  order: Order,
) -> (List<T>, List<I>, List<T>, List<I>) {
  require indexes.size == values.size
  claim result.0.size == (old values).size and result.1.size == (old values).size
  claim identical(result.0, result.2) and identical(result.1, result.3)
  claim never panics

  spec input_keys = keys.keys_of(values, order)
  var scratch = copy values, spare = copy indexes
  halfsort.sort_with_indexes(edit values, edit indexes, edit scratch, edit spare, order)
  proof stable.moving_sorts(input_keys, keys.keys_of(values, order))

  var turned = copy values, turned_indexes = copy indexes
  if not halfsort.turn_round_with_indexes(edit turned, edit turned_indexes, order) {
    panic("the sort's output is in order")
  }

  spec other_keys = keys.keys_of(values, opposite(order))
  spec (sorted_values, sorted_indexes) = (values, indexes)
  halfsort.sort_with_indexes(edit values, edit indexes, edit scratch, edit spare, opposite(order))
  proof stable.moves_agree(other_keys, sorted_values, turned, values)
  proof stable.moves_agree(other_keys, sorted_indexes, turned_indexes, indexes)
  (turned, turned_indexes, values, indexes)
}

// Any sorted array can be turned round and back, which leaves it as it was.
pub fn turn_and_turn_back<T: Half>(edit values: [T], order: Order) -> Bool {
  claim result == halfsort.is_sorted(old values, order)
  claim identical(values, old values)
  claim never panics

  if not halfsort.turn_round(edit values, order) { return false }
  proof turning.turning_back_undoes(old values, values, order)
  halfsort.turn_round(edit values, opposite(order))
}

pub fn turn_and_turn_back_with_indexes<T: Half, I: Plain>(
  edit values: [T],
  edit indexes: [I],
  order: Order,
) -> Bool {
  require indexes.size == values.size
  claim result == halfsort.is_sorted(old values, order)
  claim identical(values, old values) and identical(indexes, old indexes)
  claim never panics

  if not halfsort.turn_round_with_indexes(edit values, edit indexes, order) { return false }
  proof turning.turning_back_undoes(old values, values, order)
  halfsort.turn_round_with_indexes(edit values, edit indexes, opposite(order))
}

// The picking calls claim places too. These put each beside a real sort of the same values.

// Returns the first few and their positions, and then all of the sorted values and theirs.
pub fn picked_and_sorted<T: Half>(
  input: [T],
  wanted: Size,
  order: Order,
) -> (List<T>, List<Int>, List<T>, List<Int>) {
  require wanted <= Size.max_items()
  claim result.0.size == min(wanted, halfsort.count_numbers(input, order))
  claim identical(result.0, result.2[..result.0.size]) and result.1 == result.3[..result.0.size]
  claim never panics

  var picked = List.filled(wanted, T.from_bit_pattern(0)), few_scratch = copy picked
  var positions = List.filled(wanted, 0), position_scratch = copy positions
  count = halfsort.first_few(
    input,
    edit picked,
    edit positions,
    edit few_scratch,
    edit position_scratch,
    order,
  )

  var values = copy input, scratch = copy input
  var sources = List.filled_by(input.size, i => i), index_scratch = List.filled(input.size, 0)
  halfsort.sort_with_indexes(edit values, edit sources, edit scratch, edit index_scratch, order)
  (copy picked[..count], copy positions[..count], values, sources)
}

// The kth of `count` numbers is the first that reaches this share of them.
spec fn is_first_to_reach(k: Int, count: Int, part: Int, whole: Int) -> Bool {
  k * whole >= count * part and (k == 1 or (k - 1) * whole < count * part)
}

// Returns the count of numbers, the answers and the sorted values.
pub fn percentiles_and_sorted<T: Half>(
  input: [T],
  parts: [Int],
  whole: Int,
  order: Order,
) -> (Int, List<T>, List<T>) {
  require 1 <= whole <= 1_000_000_000, parts.all(part => 0 <= part <= whole)
  claim result.0 == halfsort.count_numbers(input, order)
  claim result.1.size == parts.size and result.2.size == input.size
  claim every i in 0..parts.size {
    every k in 1..result.0 + 1 {
      if is_first_to_reach(k, result.0, parts[i], whole) { identical(result.1[i], result.2[k - 1]) }
    }
  }

  claim if result.0 > 0 { result.1.all(answer => key(answer, order) != 0xffff) }
  claim never panics

  var answers = List.filled(parts.size, T.from_bit_pattern(0))
  var table = List.filled(halfsort.percentile_scratch_size, 0)
  count = halfsort.percentiles(input, parts, whole, edit answers, edit table, order)

  var values = copy input, scratch = copy input
  halfsort.sort(edit values, edit scratch, order)
  prove every i in 0..parts.size {
    every k in 1..count + 1 {
      if is_first_to_reach(k, count, parts[i], whole) { identical(answers[i], values[k - 1]) }
    }
  } by {
    pick_percentiles.number_is_in_sorted(answers[i], k - 1, input, values, order)
  }

  (count, answers, values)
}

// Both calls count by keys, and that leaves out just the NaNs.
pub proof fn only_nans_are_missing(a: [F16], b: [BF16], order: Order) {
  claim halfsort.count_numbers(a, order) == a.count(x => not is_nan(x))
  claim halfsort.count_numbers(b, order) == b.count(x => not x.to_f32().is_nan())
}

// `rank` states its claim through `as_int`, so that has to be the number that a caller sees.
pub proof fn ranks_are_plain_numbers(narrow: u32, wide: Int) {
  claim Rank.as_int(narrow) == narrow and Rank.as_int(wide) == wide
}

// Ranks start at 0, so `rank` accepts 2^32 values with u32 ranks, and any number with Int ones.
pub proof fn ranks_use_their_whole_type() {
  claim max_rank<u32>() == u32.max_value() and max_rank<Int>() == Int.max_value()
}

spec fn max_rank<R: Rank>() -> Int { R.max_rank }
