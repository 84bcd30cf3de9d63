#!/bin/sh
# Checks that a library which imports this one, and is generic over Half and Rank, can be proved,
# as it has to be for a release. Its proofs know only what those traits claim.

set -eu
package=$PWD
folder=$(mktemp -d)
trap 'rm -rf "$folder"' EXIT
cd "$folder"
stet new . package empty --name median
stet add "$package" local/halfsort

cat >median.stet <<'END'
pub module

import half { F16 }
import local/halfsort { Half, Rank }

pub fn median<T: Half>(edit values: [T], edit scratch: [T]) -> T {
  halfsort.sort(edit values, edit scratch)
  values[values.size / 2]
}

pub fn rank_down<T: Half, R: Rank>(values: [T], edit ranks: [R], edit scratch: [R]) {
  halfsort.rank(values, edit ranks, edit scratch, :descending)
}

pub fn turn<T: Half, I: Plain>(edit values: [T], edit indexes: [I]) -> Bool {
  halfsort.turn_round_with_indexes(edit values, edit indexes)
}

// At particular types, it can also prove that ranking doesn't panic.
pub fn rank_f16s(values: [F16], edit ranks: [u32], edit scratch: [u32]) {
  require values.size == ranks.size, values.size <= scratch.size, values.size <= 1 << 32
  claim never panics

  halfsort.rank(values, edit ranks, edit scratch)
}
END
stet prove
