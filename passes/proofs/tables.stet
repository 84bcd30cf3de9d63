// Why `count` gives each digit's count, and `distribute` the positions that a stable sort would.

part of tables

spec fn have_counted<n>(tables: [[u32; padded_size]; n], digits: [Int], at: Int) -> Bool {
  0 <= at <= digits.size and every d in 0..256 { total_of(tables, d) == digits[..at].count_of(d) }
}

spec fn is_steady(digits: [u8]) -> Bool {
  every i in 0..digits.size { digits[i] == digits[0] or digits[i] == 0xff }
}

proof fn steady_block(digits: [Int], at: Int, block: [u8]) {
  require 0 <= at, block.size > 0, at + block.size <= digits.size, is_steady(block)
  require every i in 0..block.size { block[i] == digits[at + i] }

  spec steady = block.count_of(block[0])
  claim every d in 0..256 {
    digits[..at + block.size].count_of(d)
      == digits[..at].count_of(d)
        + (if d == block[0] { steady } else { 0 })
        + (if d == 0xff { block.size - steady } else { 0 })
  }
}

// Counts of consecutive keys add up to the number of keys in that range.
pub proof fn sums_count_keys(counts: Table, keys: [Int], lowest: Int, used: Int) {
  require 0 <= used <= 256, every d in 0..used { counts[d] == keys.count_of(lowest + d) }
  claim every d in 0..used + 1 {
    count_below(keys, lowest) + sum_below(counts, d) == count_below(keys, lowest + d)
  }
}

pub proof fn counts_add_up(counts: Table, digits: [Int]) {
  require are_counts_of(counts, digits), digits.all(digit => 0 <= digit < 256)
  claim every d in 0..257 { sum_below(counts, d) == count_below(digits, d) }
  claim sum_below(counts, 256) == digits.size
}

// `next` has each bucket's first free position, once the items before `at` have been placed.
spec fn is_ready(next: Table, digits: [Int], at: Int) -> Bool {
  opaque

  is_ready_for(next, digits, at)
}

proof fn starts_are_ready(starts: Table, digits: [Int]) {
  require every d in 0..256 { starts[d] == count_below(digits, d) }
  claim is_ready(starts, digits, 0)
}

// How many of the earlier digits in its group of four are equal to the one at `at`.
spec fn repeats_at(digits: [u8], at: Int) -> Int {
  require 0 <= at < digits.size

  Int(at % 4 >= 1 and digits[at] == digits[at - 1])
    + Int(at % 4 >= 2 and digits[at] == digits[at - 2])
    + Int(at % 4 >= 3 and digits[at] == digits[at - 3])
}

// The position for the digit at `at`, where `next` is as it was before its group of four.
spec fn next_free(next: Table, digits: [u8], at: Int) -> Int {
  require 0 <= at < digits.size

  next[digits[at]] + repeats_at(digits, at)
}

spec fn has_taken_four(before: Table, next: Table, digits: [u8], at: Int) -> Bool {
  require 0 <= at, at + 4 <= digits.size

  every d in 0..256 {
    next[d]
      == before[d]
        + Int(d == digits[at])
        + Int(d == digits[at + 1])
        + Int(d == digits[at + 2])
        + Int(d == digits[at + 3])
  }
}

// The four digits from `at` are in the block, from `k`.
spec fn are_in_block(digits: [Int], at: Int, block: [u8], k: Int) -> Bool {
  0 <= at <= digits.size - 4
    and 0 <= k <= block.size - 4
    and k % 4 == 0
    and block[k] == digits[at]
    and block[k + 1] == digits[at + 1]
    and block[k + 2] == digits[at + 2]
    and block[k + 3] == digits[at + 3]
}

proof fn four_places(next: Table, digits: [Int], at: Int, block: [u8], k: Int) {
  require is_ready(next, digits, at), are_in_block(digits, at, block, k)
  claim places(digits)[at] == next_free(next, block, k)
  claim places(digits)[at + 1] == next_free(next, block, k + 1)
  claim places(digits)[at + 2] == next_free(next, block, k + 2)
  claim places(digits)[at + 3] == next_free(next, block, k + 3)
  claim every i in k..k + 4 { next_free(next, block, i) < digits.size }

  stable.places_are_stable_order(digits)

  // Each of the first three digits moves its bucket's next place along by one.
  stable.one_more(digits, at)
  stable.one_more(digits, at + 1)
  stable.one_more(digits, at + 2)
}

proof fn four_are_taken(before: Table, next: Table, digits: [Int], at: Int, block: [u8], k: Int) {
  require is_ready(before, digits, at), are_in_block(digits, at, block, k)
  require has_taken_four(before, next, block, k)
  claim is_ready(next, digits, at + 4)

  stable.one_more(digits, at + 1)
}

proof fn one_place(next: Table, digits: [Int], at: Int) {
  require is_ready(next, digits, at), 0 <= at < digits.size, 0 <= digits[at] < 256
  claim places(digits)[at] == next[digits[at]] and next[digits[at]] < digits.size

  stable.places_are_stable_order(digits)
}

proof fn one_is_taken(before: Table, next: Table, digits: [Int], at: Int) {
  require is_ready(before, digits, at), 0 <= at < digits.size
  require every d in 0..256 { next[d] == before[d] + Int(d == digits[at]) }
  claim is_ready(next, digits, at + 1)
}
