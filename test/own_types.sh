#!/bin/sh
# Checks that a caller can't make a type of its own a Half or a Rank, however it's declared, and can
# still write code that's generic over those traits.

set -eu
folder=tmp/own_types
mkdir -p "$folder"
code=0

expect_refused() {
  if stet check "$folder/$1.stet" >"$folder/$1.log" 2>&1; then
    echo "$1.stet was accepted"
    code=1
  elif ! grep -q "unmet-trait.*BuiltIn" "$folder/$1.log"; then
    cat "$folder/$1.log"
    code=1
  fi
}

# Takes a name for the case, and the lines that declare a type called Own.
expect_neither_trait() {
  cat >"$folder/$1_half.stet" <<END
import half
import halfsort { Half }

$2

Own is Half {
  infinity_bits = 0x7c00
  fn bit_pattern(self) -> u16 { 0 }
  fn from_bit_pattern(_bits: u16) -> Own { panic("unused") }
}

fn main() {}
END
  expect_refused "$1_half"

  cat >"$folder/$1_rank.stet" <<END
import half
import halfsort { Rank }

$2

Own is Rank {
  max_rank = 100_000
  fn from_int(_number: Int) -> Own { panic("unused") }
  fn as_int(self) -> Int { 0 }
}

fn main() {}
END
  expect_refused "$1_rank"
}

# Each way of building a type on one of those that the package accepts.
for base in half.F16 half.BF16 u32 Int; do
  name=$(echo "${base#half.}" | tr A-Z a-z)
  expect_neither_trait "record_$name" "data Own { value: $base }"
  expect_neither_trait "variant_$name" "type Own = present($base) | absent"
  expect_neither_trait "distinct_$name" "type Own = distinct $base"
  expect_neither_trait "narrowed_$name" "type Own = $base where \"{it}\" != \"7\""
  expect_neither_trait "narrowed_twice_$name" "type Wider = $base where \"{it}\" != \"7\"
type Own = Wider where \"{it}\" != \"8\""
done

# A long sort rebuilds values from their bits, so it would reset these tags.
cat >"$folder/tagged.stet" <<'END'
import halfsort { Half }

data Tagged { bits: u16, tag: u8 }

Tagged is Half {
  infinity_bits = 0x7c00
  fn bit_pattern(self) -> u16 { @bits }
  fn from_bit_pattern(bits: u16) -> Tagged { Tagged { bits, tag: 0 } }
}

fn main() {
  var values = [Tagged { bits: 1, tag: 2 }], scratch = copy values
  halfsort.sort(edit values, edit scratch)
}
END
expect_refused tagged

# The same goes for tags in the high bits of a narrowed u32.
cat >"$folder/packed.stet" <<'END'
import halfsort { Half }

type Packed = u32 where it < 1 << 24

Packed is Half {
  infinity_bits = 0x7c00
  fn bit_pattern(self) -> u16 { u16.wrap(self) }
  fn from_bit_pattern(bits: u16) -> Packed { u32(bits) }
}

fn main() {
  var values: List<Packed> = List.filled(262_144, 0x07_3c00), scratch = copy values
  halfsort.sort(edit values, edit scratch)
}
END
expect_refused packed

# Ranking keeps 16-bit patterns in the ranks, and this type would cut them short.
cat >"$folder/narrow.stet" <<'END'
import half { F16 }
import halfsort { Rank }

data Narrow { number: u8 }

Narrow is Rank {
  max_rank = 1000
  fn from_int(number: Int) -> Narrow { Narrow { number: u8.wrap(number) } }
  fn as_int(self) -> Int { @number }
}

fn main() {
  var ranks = [Narrow { number: 0 }], scratch = copy ranks
  halfsort.rank([F16.from_bits(0)], edit ranks, edit scratch)
}
END
expect_refused narrow

cat >"$folder/generic.stet" <<'END'
import half { F16 }
import halfsort { Half, Rank }

fn rank_down<T: Half, R: Rank>(values: [T], edit ranks: [R], edit scratch: [R]) {
  halfsort.rank(values, edit ranks, edit scratch, :descending)
}

fn main() {
  var ranks = [u32(0)], scratch = copy ranks
  rank_down([F16.from_bits(0)], edit ranks, edit scratch)
}
END
stet check "$folder/generic.stet"
exit $code
