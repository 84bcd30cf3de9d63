#!/bin/sh
# Does for the picking calls what test/generic_library.sh does for the others. With nothing cached,
# it takes over a minute, so the gate doesn't run it. Run it from the project's top.

set -eu
package=$PWD
folder=$(mktemp -d)
trap 'rm -rf "$folder"' EXIT
cd "$folder"
stet new . package empty --name summary
stet add "$package" local/halfsort

cat >summary.stet <<'END'
pub module

import half { F16 }
import local/halfsort { Half, Rank }

pub fn best<T: Half, R: Rank>(values: [T], edit picked: [T], edit positions: [R]) -> Int {
  var scratch = copy picked, spare = copy positions
  halfsort.first_few(values, edit picked, edit positions, edit scratch, edit spare, :descending)
}

pub fn quartiles<T: Half>(values: [T], edit answers: [T], edit scratch: [Int]) -> Int {
  halfsort.percentiles(values, [1, 2, 3], 4, edit answers, edit scratch)
}

// At particular types, it can also prove that picking doesn't panic.
pub fn position_of_lowest(values: [F16]) -> u32? {
  require values.size <= 1 << 32
  claim if result is some(at) { at < values.size }
  claim never panics

  var picked = [F16.from_bits(0)], scratch = copy picked, positions = [u32(0)], spare = [u32(0)]
  count = halfsort.first_few(values, edit picked, edit positions, edit scratch, edit spare)
  if count == 1 { positions[0] } else { none }
}
END
stet prove
