# halfsort
This Stet package sorts arrays of half floats (`F16`) and bfloat16 values (`BF16`). It's for
programs that keep many sensor readings, model activations or scores in 16 bits. On long arrays in
random order, it's many times quicker than the standard sort, and it works only in the buffers that
you give it. It can also rank values, turn a sorted array round, and pick the first few values or
percentiles without sorting.

Numbers are ordered by value, with -0 just below +0. NaNs come last in both orders, and tie with
each other. Values that tie keep their input order, and no value's bits are changed.

## Sorting your first array
In an empty folder, create a program and add this package to it. Replace `PATH/TO/halfsort` with the
folder that this file is in.

```sh
stet new . tool empty
stet add PATH/TO/halfsort local/halfsort
```

Replace src/main.stet with this program.

```stet
import half { F16 }
import local/halfsort

fn main() {
  var values = [0.5, -2.0, 8.0, 0.5].map(F16.from_f64)

  // The sort needs a second buffer, as long as the first, to work in.
  var scratch = copy values
  halfsort.sort(edit values, edit scratch)
  Console.print("{values}")
}
```

Then run it, and it prints the sorted values.

```console
$ stet run
[-2, 0.5, 0.5, 8]
```

`stet run` doesn't optimize, so use `stet build` for a program that has to be quick.

## What's proved
These hold for the public calls, for every input of every size, in both formats and both orders.
- Both sorts put the numbers in order, with -0 below +0, and then the NaNs. Values that tie keep
  their input order. No value is lost, repeated or changed by a bit.
- `key` gives that same order. Ascending, -0 has the key just below +0's. In both orders, every NaN
  has the highest key, and no number does.
- Each index moves with its value, unchanged, whatever its type. Each rank is the position that the
  sort gives that value, whether ranks are `u32`s or `Int`s.
- Turning round returns true just when the values are in the order that you say, as they always are
  after a sort in that order. It then puts each value and index where sorting in the other order
  would. Otherwise it changes nothing.
- An array that was turned round can be turned back, and then its values and indexes are what they
  were, bit for bit.
- `first_few` writes as many numbers as are wanted, or all that there are, and returns that count.
  Each value and position is what the full sort has at that place, bit for bit, and no value is a
  NaN. The rest of both buffers is left alone.
- `percentiles` returns how many of the values aren't NaNs. Each answer is what the full sort has at
  that part's exact place, bit for bit, and isn't a NaN. With no numbers, the answers are left
  alone.
- Scratch space beyond the documented size is left alone.
- No call panics if its buffers' sizes are right, its parts and whole are in range, and it has at
  most 2^32 values for `u32` ranks or positions.
- No call runs forever.
- No call allocates or frees memory. That's checked for this project's own builds (see below).

The pass that counts two values at a time (passes/counting.stet) is proved to give a plain loop's
counts. Ranking and picking can't change the values, since the compiler only lets them read those.

The claims are on the calls in halfsort.stet, and proved.stet has the laws that follow from them.

### Where the proofs stop
- The key's proof for `F16` reads the bits as IEEE 754 defines them. That it agrees with
  `F16.to_f32` is only tested, on all 65,536 bit patterns.
- That no call allocates or frees is checked for the programs in this project, with the types that
  they use. To have it checked in yours, put `claim never allocates` and `claim never frees` on your
  function that makes the call. It's never checked for a JavaScript build.
- That `rank` and `first_few` never panic is proved for `u32` and for `Int` separately. So if your
  own function is generic over `Rank` and claims that it never panics, your project also has to
  call it with each rank type that you use.
- Nothing is proved about speed or stack use, or that the sorts make just two passes.

### Checked on every call
Each call checks its buffers' sizes, the ranges of the parts and the whole, and the limit on `u32`
ranks and positions. A call that gets one wrong panics before it changes anything.

## What's only tested
That the order of `F16`s agrees with `F16.to_f32` is only tested. So is speed: a test checks that of
percentiles on values that are half zeros, and benchmarks that are run by hand check the rest. The
other tests try what's proved, and what a caller's code may do with the package's types.

In this folder, `stet prove --thorough` checks the proofs, and `stet test --thorough --scripts` runs
all of these but the two in slow/.
- The tests compare each form, and the turning and picking calls, with a comparison sort of decoded
  values. They try the limit on ranks and positions with a small type that stands in for `u32`.
- test/long_arrays.stet compares the built calls with the general form on long arrays.
- test/long_percentiles.stet checks known percentiles of 16 million values.
- test/half_zeros.sh checks that `percentiles` beats copying and sorting on 16 million values that
  are half zeros, in 26 layouts.
- test/readme.sh runs the examples on this page, from an empty folder.
- test/own_types.sh checks that a caller's own `Half` or `Rank` doesn't compile.
- test/generic_library.sh checks that a caller's library can be proved when it's generic over them.
  slow/generic_picking.sh, which is run by hand, does the same for picking.
- slow/largest.sh needs 17 GB of memory, so it's run by hand. It tries both sorts on 2^32 - 1 and
  2^32 values (with indexes of no size), and `u32` ranks on 2^32 - 1 and 2^32 + 1. Ranking exactly
  2^32 values would take 32 GB, so the script leaves that to the proof. It also tries `first_few` on
  either side of the limit for `u32`, `percentiles` on 10,000,000,001 values, and turning round on
  2^32 + 5.

## The calls
| Call | What it does |
|-|-|
| `sort(values, scratch)` | Sorts the values. |
| `sort_with_indexes(values, indexes, scratch, index_scratch)` | Also moves each index with its value. An index can be any plain type, even a small record. |
| `turn_round(values)` | Puts sorted values in the other order, and returns true. If they aren't in the order that you say, it changes nothing and returns false. |
| `turn_round_with_indexes(values, indexes)` | Also moves each index with its value, as the sort does. |
| `rank(values, ranks, scratch)` | Leaves the values alone, and writes the position, from 0, that `sort` would give each. Ranks and their scratch are `u32`s, for up to 2^32 values, or `Int`s, for any number. |
| `first_few(values, picked, positions, scratch, position_scratch)` | Writes the numbers that `sort` would put first, in that order, with their positions in the input, from 0. Returns how many it wrote. |
| `percentiles(values, parts, whole, answers, scratch)` | Writes the number at each part of the whole, such as 90 of 100. Returns how many numbers there are. |
| `key(value)` | Returns the `u16` that the value is sorted by, for merging or searching sorted arrays. |

Each takes `:ascending`, which is the default, or `:descending` as its last argument. There must be
exactly one index or rank for each value. To sort or rank, a scratch buffer must be at least as long
as the values. What any scratch buffer holds beforehand doesn't matter.

Your own code can be generic over `halfsort.Half` and `halfsort.Rank`, but it can't add a type to
either, even one that narrows `F16` or `u32` with a `where`. To sort values that have tags, pass the
tags as indexes.

demo/main.stet is a longer example, which finds percentiles, the largest few and ranks. To try it,
run `stet run demo/main.stet` in this folder.

### Sorting with indexes
This program sorts scores from the largest down, along with the row that each came from. Then it
turns them round.

```stet
import half { F16 }
import local/halfsort

fn main() {
  var scores = [0.5, -2.0, 8.0, 0.5].map(F16.from_f64), scratch = copy scores
  var rows: List<u32> = [0, 1, 2, 3], row_scratch = copy rows
  halfsort.sort_with_indexes(edit scores, edit rows, edit scratch, edit row_scratch, :descending)
  Console.print("{scores} {rows}")

  if halfsort.turn_round_with_indexes(edit scores, edit rows, :descending) {
    Console.print("{scores} {rows}")
  }
}
```

```console
$ stet run
[8, 0.5, 0.5, -2] [2, 0, 3, 1]
[-2, 0.5, 0.5, 8] [1, 0, 3, 2]
```

### Turning round
The order that you pass is the one that the values are in now. They're in that order if sorting
them would change nothing. So they may have ties, with their indexes in any order, and any NaNs have
to be at the end.

You get just what sorting again in the other order would give. That's the array end for end, except
that NaNs stay last, and values that tie keep their order. Turning it back gives what you began
with, indexes included.

### Picking
`first_few` and `percentiles` only read the values. A NaN is a missing reading, so they never pick
or count one. Infinities are numbers.

For `first_few`:
- The length of `picked` is how many you want, which may be 0, or more than there are values.
  `positions` must be the same length, and both scratch buffers at least that long.
- Where the cut falls among ties, the earliest in the input are picked.
- With fewer numbers than you want, it writes them all, and leaves the rest of both buffers alone.
- Positions and their scratch are `u32`s, for up to 2^32 values, or `Int`s, for any number.

For `percentiles`:
- The whole is from 1 to 1,000,000,000, and each part is from 0 to the whole. There may be any
  number of parts, in any order, with repeats, and `answers` must have one item for each.
- With n numbers, a part's answer is the kth in the order, counting from 1, where k is
  n × part ÷ whole, rounded up, and at least 1. That's exact, and nothing is interpolated.
- If n is 0, it writes no answers.
- The scratch space is at least `percentile_scratch_size` `Int`s, which is 65,536, or 512 KB.

### Parts that are only known at run time
`percentiles` requires each part to be in range. If the compiler can't prove that, as when the parts
come from your input, it checks them as the program runs, and may give you a `slow-guard` warning.
The program still builds, and its answers are the same. There are two ways to clear the warning.
- If a part could be out of range, check the parts yourself before the call, as the program below
  does. You can then report a bad one, where the call would have panicked.
- If you know that they're in range, write `// allow(slow-guard): your reason` on the line above the
  call. The check stays, but it only reads each part once, so it costs very little.

```stet
import half { F16 }
import local/halfsort

fn main() -> u8 {
  parts = Env.args().filter_map(argument => argument.to_int())
  if parts.size != Env.args().size or not parts.all(part => 0 <= part <= 100) {
    Log.line("each percentile must be a whole number from 0 to 100")
    return 2
  }

  scores = [0.5, -2.0, 8.0, 0.5].map(F16.from_f64)
  var answers = List.filled(parts.size, F16.from_bits(0))
  var scratch = List.filled(halfsort.percentile_scratch_size, 0)
  if halfsort.percentiles(scores, parts, 100, edit answers, edit scratch) > 0 {
    Console.print("{answers}")
  }

  0
}
```

```console
$ stet run -- 50 90
[0.5, 8]
```

## Speed
These times are for either format, on one core of an Intel Xeon (Emerald Rapids, 2.5 GHz).

| Job | Time | For each value |
|-|-|-|
| `sort`, 16 million bell-shaped values | 24 to 27 ms | 1.6 ns |
| The same, with half of them zero | 16 to 23 ms | 1.2 ns |
| `sort_with_indexes`, 128 rows of 128,000 scores | 56 to 60 ms | 3.5 ns |
| `sort_with_indexes`, 8 million drifting readings | 26 to 30 ms | 3.5 ns |
| `rank`, the same readings | 11 to 12 ms | 1.4 ns |
| `sort_with_indexes`, 100,000 rows of 8 to 256 scores | 50 to 54 ms | 3.9 ns |

Indexes and ranks are `u32`s there. To time those jobs, build with
`stet build bench/load.stet -o tmp/load`, and run `tmp/load 9`.

The standard `sort_by` takes 30 to 85 ns a value on a million values in random order. A call here
takes at least 0.1 µs, so the standard sort is faster below about 12 values, and it can be on input
that's already in order. To compare the two at any size, build with
`stet build bench/main.stet -o tmp/bench`, and run `tmp/bench 1000000`.

### Turning round against sorting again
Turning round is promised to beat sorting again for a row of 128,000 whose row numbers are plain
integers. With any other type of index it may be the slower, though its time still grows only in
proportion to the number of values.

These times are for a row of 128,000 with `u32` row numbers, on one core of an AMD EPYC (Zen 5).
They depend on how the ties fall.

| Values | Turning round | Sorting again |
|-|-|-|
| Bell-shaped `F16`s | 0.19 ms | 0.35 ms |
| Bell-shaped `BF16`s | 0.09 ms | 0.32 ms |
| Spread evenly, in runs of about 2, 4 or 8 ties | 0.17 to 0.23 ms | 0.34 to 0.40 ms |
| All the same | 0.04 ms | 0.23 ms |

Without AVX-512, turning takes about 0.04 ms longer. To time them, build with
`stet build bench/turning.stet -o tmp/turning`, and run `tmp/turning`.

### Picking against copying and sorting
These are for bell-shaped values in either format, on one core of a 2.7 GHz Xeon with AVX-512.

| Values | Best 50 of 128,000 | By sorting | 3 or 101 percentiles of 16 million | By sorting |
|-|-|-|-|-|
| Shuffled | 0.09 to 0.15 ms | 0.30 to 0.35 ms | 7 to 9 ms | 24 to 29 ms |
| Sorted either way | 0.04 to 0.05 ms | 0.30 to 0.33 ms | 4 to 7 ms | 29 to 34 ms |
| Half zeros, at random or in rows | 0.09 to 0.15 ms | 0.29 to 0.33 ms | 5 to 7 ms | 17 to 24 ms |

In an occasional run, picking took about twice those times, and was still the quicker. To time
them, build with `stet build bench/picking.stet -o tmp/picking`, and run `tmp/picking`.

Sorting is quicker for some other jobs. `percentiles` takes at least 40 µs, which would sort about
15,000 values. `first_few` takes at least 1.3 µs, and stops paying once you want more than about a
tenth of the values.

## How it works
The sorts always make two byte-wide passes, in a form that suits the array's size.

| Values | Call | Form |
|-|-|-|
| Up to 256 | All | Low byte and then high, with counts that fit in bytes (sorting/short.stet) |
| From 16,384 | `sort_with_indexes` | High byte and then low, within each bucket (sorting/long_sort_with_indexes.stet) |
| From 262,144 | `sort` | The same order, moving only the keys' low bytes, and only counting zeros (sorting/long_sort.stet) |
| From 263,232 | `rank` | Counts every key in the scratch space, and moves nothing (sorting/long_rank.stet) |
| In between, or from 2^32 | All | The general form, by low byte and then high (sorting/general.stet) |

`Int` ranks are counted in the scratch space from 2^32 values too. A long `sort` uses about 50 KB of
stack, and the other calls use about 12 KB at most.

`first_few` counts the keys twice, a byte at a time, to find where the cut falls. Then it copies out
what makes the cut, and sorts only that (picking/pick_first_few.stet). `percentiles` counts every
key in one pass, and searches the running totals for each part (picking/pick_percentiles.stet). So
each takes time for the values plus time for the answers, however the values are arranged. Where +0
or another value keeps coming up, `percentiles` counts its copies a block at a time. It always looks
for +0, and samples for the rest.

Turning round checks the order in one pass, and reverses the numbers. With indexes, it first
reverses those of each run of ties, so that they end up in their order (turning/turning.stet). Its
time is in proportion to the number of values.

### Where the code is
halfsort.stet has the public calls, and chooses a form for each. A module's tests are beside it, and
its lemmas are in a file of the same name in that folder's proofs/.

| Folder | What it has |
|-|-|
| sorting/ | Each form of `sort`, `sort_with_indexes` and `rank`, and the long sorts' helpers |
| picking/ | `first_few` and `percentiles` |
| turning/ | `turn_round` and `turn_round_with_indexes` |
| order/ | The key, the types that the calls take, and the definition of a stable sort |
| passes/ | What several calls share: counting, placing, blocks of keys and prefetching |
| testing/ | The tests' slow model, inputs and helpers |
| test/, slow/ | Scripts that try the built package |
| bench/ | Five benchmarks, and the inputs and timing that they share |
