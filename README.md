# halfsort
A Stet package that sorts half floats (`F16`) and bfloat16 values (`BF16`). It's a stable radix
sort, in two byte-wide passes, and works only in the buffers that you give it.

Numbers are ordered by value, with -0 just below +0. NaNs come last in both orders, and tie with
each other. Values that tie keep their input order, and no value's bits are changed.

## Using it
Add this folder to your project with `stet add PATH/TO/halfsort local/halfsort`.

```stet
import half { F16 }
import local/halfsort

fn main() {
  scores = [0.5, -2.0, 8.0, 0.5].map(F16.from_f64)

  var values = copy scores, scratch = copy scores
  halfsort.sort(edit values, edit scratch)
  Console.print("{values}")  // [-2, 0.5, 0.5, 8]

  // Largest first, along with the row that each came from.
  var best = copy scores, rows: List<u32> = [0, 1, 2, 3], row_scratch = copy rows
  halfsort.sort_with_indexes(edit best, edit rows, edit scratch, edit row_scratch, :descending)
  Console.print("{rows}")  // [2, 0, 3, 1]

  var ranks = List.filled(scores.size, u32(0))
  halfsort.rank(scores, edit ranks, edit row_scratch)
  Console.print("{ranks}")  // [1, 0, 3, 2]
}
```

| Call | What it does |
|-|-|
| `sort(values, scratch)` | Sorts the values. |
| `sort_with_indexes(values, indexes, scratch, index_scratch)` | Also moves each index with its value. An index can be any plain type, even a small record. |
| `rank(values, ranks, scratch)` | Leaves the values alone, and writes the position, from 0, that `sort` would give each. Ranks and their scratch are `u32`s, for up to 2^32 values, or `Int`s, for any number. |
| `key(value)` | Returns the `u16` that the value is sorted by, for merging or searching sorted arrays. |

Each takes `:ascending`, which is the default, or `:descending` as its last argument. There must be
exactly one index or rank for each value. A scratch buffer must be at least as long as the values,
and what it holds beforehand doesn't matter.

demo/main.stet finds a median and the largest few. Build it with
`stet build demo/main.stet -o tmp/demo`, and run `tmp/demo`.

## Speed
On one core of an AMD EPYC (Zen 5), with a million values in random order:

| Call | Time for each value |
|-|-|
| `sort` | 2 to 2.5 ns |
| `sort_with_indexes`, with `u32`s | 2.7 to 3.6 ns |
| `rank`, with `u32`s | 2.8 to 3.5 ns |
| The standard `sort_by`, on decoded values | 20 to 55 ns |

Sorting 4.3 billion values took 10 seconds. A call takes at least 0.3 µs, so the standard sort is
faster below about 40 values, and it can be on input that's already in order. To time it yourself,
build with `stet build bench/main.stet -o tmp/bench`, and run `tmp/bench 1000000`.

## What's proved
These hold for every input, for both formats and both orders, with `u32` or `Int` indexes and ranks.
- Ascending keys order any two numbers as their values compare, and -0 has the key just below +0's.
  Descending keys order them the other way. Every NaN has the highest key, and no number does.
- Both sorts put each value where a stable sort by key would. The output is a permutation of the
  input, bit for bit, and is in key order, with ties in input order.
- Each index moves with its value, and each rank is the position that the sort gives that value.
- The pair-at-a-time counting pass gives the same counts as a plain loop.
- Sorting and ranking never allocate or free memory. They always finish, and can't panic if the
  buffers' sizes are right.

The key's proof for `F16` reads the bits as IEEE 754 defines them. That it agrees with `F16.to_f32`
is only tested, on all 65,536 bit patterns. Tests also compare every call with a comparison sort of
decoded values, and check that spare scratch space is left alone. Other types of index run the same
code, but aren't covered by these proofs.

The buffers' sizes, and the limit on `u32` ranks, are checked on every call. A call that gets one
wrong panics before it changes anything.
