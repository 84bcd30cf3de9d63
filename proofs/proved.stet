// Why values that are in order of their keys are in numeric order.

part of proved

proof fn f16s_follow_their_keys(a: F16, b: F16, order: Order) {
  claim if key(a, order) <= key(b, order) { may_precede_f16(a, b, order) }

  if not is_nan(a) and not is_nan(b) {
    f16_keys_follow_the_numbers(a, b)
    f16_keys_follow_the_numbers(b, a)
  }
}

proof fn bf16s_follow_their_keys(a: BF16, b: BF16, order: Order) {
  claim if key(a, order) <= key(b, order) { may_precede_bf16(a, b, order) }

  if not a.to_f32().is_nan() and not b.to_f32().is_nan() { bf16_keys_follow_the_numbers(a, b) }
}
