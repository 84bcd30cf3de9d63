# halfsort
A Stet package that sorts half floats (`F16`) and bfloat16 values (`BF16`). It's a stable radix
sort, in two byte-wide passes, and works only in the buffers that you give it.

Numbers are ordered by value, with -0 just below +0. NaNs come last in both orders, and tie with
each other. Values that tie keep their input order, and no value's bits are changed.

## Using it
Add this folder to your project with `stet add PATH/TO/halfsort local/halfsort`.

```stet
import half { F16 }
import local/halfsort

fn main() {
  scores = [0.5, -2.0, 8.0, 0.5].map(F16.from_f64)

  var values = copy scores, scratch = copy scores
  halfsort.sort(edit values, edit scratch)
  Console.print("{values}")  // [-2, 0.5, 0.5, 8]

  // Largest first, along with the row that each came from.
  var best = copy scores, rows: List<u32> = [0, 1, 2, 3], row_scratch = copy rows
  halfsort.sort_with_indexes(edit best, edit rows, edit scratch, edit row_scratch, :descending)
  Console.print("{rows}")  // [2, 0, 3, 1]

  var ranks = List.filled(scores.size, u32(0))
  halfsort.rank(scores, edit ranks, edit row_scratch)
  Console.print("{ranks}")  // [1, 0, 3, 2]
}
```

| Call | What it does |
|-|-|
| `sort(values, scratch)` | Sorts the values. |
| `sort_with_indexes(values, indexes, scratch, index_scratch)` | Also moves each index with its value. An index can be any plain type, even a small record. |
| `rank(values, ranks, scratch)` | Leaves the values alone, and writes the position, from 0, that `sort` would give each. Ranks and their scratch are `u32`s, for up to 2^32 values, or `Int`s, for any number. |
| `key(value)` | Returns the `u16` that the value is sorted by, for merging or searching sorted arrays. |

Each takes `:ascending`, which is the default, or `:descending` as its last argument. There must be
exactly one index or rank for each value. A scratch buffer must be at least as long as the values,
and what it holds beforehand doesn't matter.

Your own code can be generic over `halfsort.Half` and `halfsort.Rank`, but it can't add a type to
either, even one that narrows `F16` or `u32` with a `where`. To sort values that have tags, pass the
tags as indexes.

demo/main.stet finds a median and the largest few. Build it with
`stet build demo/main.stet -o tmp/demo`, and run `tmp/demo`.

## How it works
The sorts always make two byte-wide passes, in a form that suits the array's size.

| Values | Call | Form |
|-|-|-|
| Up to 256 | All | Low byte and then high, with counts that fit in bytes (short.stet) |
| From 16,384 | `sort_with_indexes` | High byte and then low, within each bucket (carrying.stet) |
| From 262,144 | `sort` | The same order, moving only the keys' low bytes, and only counting zeros (bare.stet) |
| From 263,232 | `rank` | Counts every key in the scratch space, and moves nothing (ranking.stet) |
| In between, or from 2^32 | All | The general form, by low byte and then high (passes.stet) |

`Int` ranks are counted in the scratch space from 2^32 values too. A long `sort` uses about 50 KB of
stack, and the other calls use about 12 KB at most.

## Speed
On one core of an Intel Xeon (Emerald Rapids, 2.5 GHz), in either format:

| Job | Time | For each value |
|-|-|-|
| `sort`, 16 million bell-shaped values | 24 to 27 ms | 1.6 ns |
| The same, with half of them zero | 16 to 23 ms | 1.2 ns |
| `sort_with_indexes`, 128 rows of 128,000 scores | 56 to 60 ms | 3.5 ns |
| `sort_with_indexes`, 8 million drifting readings | 26 to 30 ms | 3.5 ns |
| `rank`, the same readings | 11 to 12 ms | 1.4 ns |
| `sort_with_indexes`, 100,000 rows of 8 to 256 scores | 50 to 54 ms | 3.9 ns |

Indexes and ranks are `u32`s there. To time those jobs, build with
`stet build bench/load.stet -o tmp/load`, and run `tmp/load 9`.

The standard `sort_by` takes 30 to 85 ns a value on a million values in random order. A call here
takes at least 0.1 µs, so the standard sort is faster below about 12 values, and it can be on input
that's already in order. To compare the two at any size, build with
`stet build bench/main.stet -o tmp/bench`, and run `tmp/bench 1000000`.

## What's proved
These hold for the public calls, for every input of every size, in both formats and both orders.
- Both sorts put each value where a stable sort by key would. The output is a permutation of the
  input, bit for bit, and is in key order, with ties in input order.
- Ascending keys order any two numbers as their values compare, and -0 has the key just below +0's.
  Descending keys order them the other way. Every NaN has the highest key, and no number does. So
  the numbers come out in order, and no NaN comes before one.
- Each index moves with its value, unchanged, whatever its type. Each rank is the position that the
  sort gives that value, whether ranks are `u32`s or `Int`s.
- Scratch space beyond the number of values is left alone.
- No call panics if its buffers' sizes are right, and it has at most 2^32 values for `u32` ranks.
  That includes a long `sort` never running out of pages in its scratch space.
- No call allocates or frees memory, or runs forever.

The general form's pair-at-a-time counting pass is also proved to give a plain loop's counts.

The claims are on the calls in halfsort.stet, and proved.stet has the laws that follow from them.
The steps for each form are in proofs/.

### Where the proofs stop
- The key's proof for `F16` reads the bits as IEEE 754 defines them. That it agrees with
  `F16.to_f32` is only tested, on all 65,536 bit patterns.
- The claims about memory aren't checked for a JavaScript build.
- That `rank` never panics is proved for `u32` and for `Int`, and not for a `Rank` in general. To
  claim it of your own generic function, also call that with the rank types that you use.
- Nothing is proved about speed or stack use, or that the sorts make just two passes.

### Checked on every call
The buffers' sizes, and the limit on `u32` ranks. A call that gets one wrong panics before it
changes anything.

### Tested
- The tests compare each form with a comparison sort of decoded values. They try the limit on ranks
  with a small type that stands in for `u32`.
- test/long_arrays.stet compares the built calls with the general form on long arrays.
- test/own_types.sh checks that a caller's own `Half` or `Rank` doesn't compile.
- test/generic_library.sh checks that a caller's library can be proved when it's generic over them.
- slow/largest.sh needs 17 GB of memory, so it's run by hand. It tries both sorts on 2^32 - 1 and
  2^32 values (with indexes of no size), and `u32` ranks on 2^32 - 1 and 2^32 + 1. Ranking exactly
  2^32 values would take 32 GB, so the script leaves that to the proof.
