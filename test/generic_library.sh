#!/bin/sh
# Checks that a library which imports this one, and is generic over Half, can be proved, as it has
# to be for a release. Its proofs know nothing of F16 or BF16, only what the trait claims.

set -eu
package=$PWD
folder=$(mktemp -d)
trap 'rm -rf "$folder"' EXIT
cd "$folder"
stet new . package empty --name median
stet add "$package" local/halfsort

cat >median.stet <<'END'
pub module

import local/halfsort { Half }

pub fn median<T: Half>(edit values: [T], edit scratch: [T]) -> T {
  halfsort.sort(edit values, edit scratch)
  values[values.size / 2]
}
END
stet prove
