#!/bin/sh
# Checks that a library which imports this one, and is generic over Half and Rank, can be proved,
# as it has to be for a release. Its proofs know only what those traits claim.

set -eu
package=$PWD
folder=$(mktemp -d)
trap 'rm -rf "$folder"' EXIT
cd "$folder"
stet new . package empty --name median
stet add "$package" local/halfsort

cat >median.stet <<'END'
pub module

import local/halfsort { Half, Rank }

pub fn median<T: Half>(edit values: [T], edit scratch: [T]) -> T {
  halfsort.sort(edit values, edit scratch)
  values[values.size / 2]
}

pub fn rank_down<T: Half, R: Rank>(values: [T], edit ranks: [R], edit scratch: [R]) {
  halfsort.rank(values, edit ranks, edit scratch, :descending)
}
END
stet prove
