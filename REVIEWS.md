# Reviews

## 2027-01-07, at 8941679
**No bug was found.**

### For the owner to decide
**Turning round isn't quite "end for end".** This is the open question in NOTES.md. The values
1, 2, 2, 3, NaN with indexes 0, 1, 2, 3, 4 become 3, 2, 2, 1, NaN with indexes 3, 1, 2, 0, 4. That
keeps the sort's rules, and README.md says so. But a caller who goes by the ticket's words, and
reverses another column of their own to match, would get mismatched rows with no warning if there's
a NaN. With ties, that column would disagree with the indexes. An array that they reversed
themselves, such as NaN, 3, 1, is refused as descending.

### What was tried
- Sorting, ranking, picking, turning round and turning back, against a separate comparison sort, on
  18,302 arrays of 0 to 5 million values. They covered both formats, both orders and each size at
  which the method changes, with many ties, zeros, infinities and NaNs, dirty scratch space, and ten
  types of index. All agreed, in a plain build, one without AVX-512 and an importer's release.
- Turning a sorted array with two values swapped. It was refused, and left alone, just when the two
  didn't tie.
- The key of every bit pattern, in both formats and orders, against Python's decoding.
- README.md's example, from an importing project, and 13 calls with a wrong size, part or whole,
  each of which panicked.
- An importer's own `claim never allocates` and `claim never frees`, which held with `Int` ranks and
  with indexes of 0 and 4,096 bytes. Stack use was at most 49 KB for `sort` and 12 KB for the rest.
- Speed. Turning 128,000 values beat sorting again on all of 20 shapes, with three sizes of index,
  with and without AVX-512. Its closest was 0.29 ms against 0.34. Picking beat sorting in
  bench/picking.stet. On 8 shapes of 1 and 34 million values, no call took over 15 ns a value.
- slow/largest.sh, which passed.

Not tried: a JavaScript build, and `u32` ranks for exactly 2^32 values, which need 32 GB or more.

## 2027-01-07, at 4e252b0
This review looked where the one above didn't. **It found one small bug, in speed, and no wrong
answer.** Times are from one core of an Intel Xeon with AVX-512.

### Bug: `percentiles` doesn't beat sorting when every second reading is zero
- **Input.** 16 million bell-shaped values, with +0 at each odd position, as when a real signal is
  stored as complex pairs. Ask for 3 or 101 percentiles, in either format. To see it, have `draw` in
  bench/picking.stet give `0.0` at the odd positions of `:half_zeros`, and `bell` at the even ones.
- **Right answer.** It's quicker than copying and sorting. NOTES.md requires that for values that
  are half zeros.
- **What it did.** It took 16 to 19 ms, against 14 to 23 ms for copying and sorting. That's about
  level, and at worst 16% slower. The benchmark failed in 26 of 30 runs: 9 of 10 in a plain build, 9
  without AVX-512 and 8 in a release.
- **For comparison.** With the zeros at the even positions, it took 6 to 8 ms, and passed all 5
  runs. Zeros at random among a constant or slowly drifting reading were as slow, at 17 to 19 ms,
  but still beat sorting's 21 to 23.

### For the owner to decide
**Does "quicker than sorting again" cover row numbers of any type?** With `u32?` or `[u8; 3]` ones,
turning 128,000 values took up to 5% longer than sorting again, at 0.40 ms against 0.38. That needed
rows made for the purpose, with lone values mixed at random among runs of 6 to 10 ties. With `u8`,
`u16`, `u32` or `Int` ones, turning won on every row, though at times by 2% or less.

### What was tried
- Sorting, ranking, picking and turning round as JavaScript and as Wasm, by `stet test --js` and
  `--wasm`, and in plain, `--dev` and `--min` builds. All agreed with a comparison sort, on 0 to
  263,233 values in both formats and orders. The indexes included variants, optionals, Bools and
  padded records, and the values and their scratch space were two halves of one list.
- `u32` ranks for exactly 2^32 values, from C, with the scratch space mapped from a file. Every rank
  was right.
- The same calls from C, on 3,600 `F16` arrays, from four threads at once with 128 KB stacks. Each
  buffer began or ended at a page that can't be touched, and the input to ranking and picking was
  read-only. All were right, and valgrind found nothing in 96 of them.
- Sorting and turning round in a `const`, at build time, and with indexes of 64 KB and 1 MB each.
- Misuse. Overlapping buffers, and narrowed values, ranks or scratch space, don't compile. Picking
  into the start of the values' own list does, and gave the right answers.
- Speed. Turning round on 14 mixes of run lengths, with eight types of index and with none. Picking
  on about 30 shapes, most of them half zeros, where `first_few` won on all 12 that it was timed on.
- The demo, the four benchmarks and slow/generic_picking.sh, which all passed as they're committed.

Not tried: running on ARM (the demo builds for it), or building for a Mac or Windows, whose runtimes
aren't installed.
