// Why `distribute` hands out the positions that a stable sort would.

part of placing

// `next` has each bucket's first free position, once the items before `at` have been placed.
pub spec fn is_ready_for(next: [Int], digits: [Int], at: Int) -> Bool {
  next.size == 256
    and 0 <= at <= digits.size
    and every d in 0..256 { next[d] == count_below(digits, d) + digits[..at].count_of(d) }
}

// The free positions after one more item with this digit has been placed.
spec fn taken(next: [Int], digit: Int) -> [Int] {
  require 0 <= digit < next.size

  next.with_item_at(digit, next[digit] + 1)
}

proof fn starts_are_ready(counts: Counts, starts: Counts, digits: [Int]) {
  require are_counts_of(counts, digits), digits.all(digit => digit >= 0)
  require starts[0] == 0, every d in 1..256 { starts[d] == starts[d - 1] + counts[d - 1] }
  claim is_ready_for(starts, digits, 0)

  prove every d in 0..256 { starts[d] == count_below(digits, d) }
}

proof fn one_step(next: [Int], digits: [Int], at: Int) {
  require is_ready_for(next, digits, at), at < digits.size, 0 <= digits[at] < 256
  claim next[digits[at]] == place(digits, at)
  claim is_ready_for(taken(next, digits[at]), digits, at + 1)
}

proof fn four_steps(next: [Int], digits: [Int], at: Int) {
  require is_ready_for(next, digits, at),
    at + 4 <= digits.size,
    digits.all(digit => 0 <= digit < 256)

  spec one = taken(next, digits[at])
  spec two = taken(one, digits[at + 1])
  spec three = taken(two, digits[at + 2])
  claim next[digits[at]] == place(digits, at) and one[digits[at + 1]] == place(digits, at + 1)
  claim two[digits[at + 2]] == place(digits, at + 2)
    and three[digits[at + 3]] == place(digits, at + 3)
  claim is_ready_for(taken(three, digits[at + 3]), digits, at + 4)

  // Four at once is the same as one at a time, since each step leaves `next` ready for another.
  one_step(next, digits, at)
  one_step(one, digits, at + 1)
  one_step(two, digits, at + 2)
  one_step(three, digits, at + 3)
}
