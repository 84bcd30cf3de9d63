# Reviews

## 2027-01-07, at 8941679
**No bug was found.**

### For the owner to decide
**Turning round isn't quite "end for end".** This is the open question in NOTES.md. The values
1, 2, 2, 3, NaN with indexes 0, 1, 2, 3, 4 become 3, 2, 2, 1, NaN with indexes 3, 1, 2, 0, 4. That
keeps the sort's rules, and README.md says so. But a caller who goes by the ticket's words, and
reverses another column of their own to match, would get mismatched rows with no warning if there's
a NaN. With ties, that column would disagree with the indexes. An array that they reversed
themselves, such as NaN, 3, 1, is refused as descending.

### What was tried
- Sorting, ranking, picking, turning round and turning back, against a separate comparison sort, on
  18,302 arrays of 0 to 5 million values. They covered both formats, both orders and each size at
  which the method changes, with many ties, zeros, infinities and NaNs, dirty scratch space, and ten
  types of index. All agreed, in a plain build, one without AVX-512 and an importer's release.
- Turning a sorted array with two values swapped. It was refused, and left alone, just when the two
  didn't tie.
- The key of every bit pattern, in both formats and orders, against Python's decoding.
- README.md's example, from an importing project, and 13 calls with a wrong size, part or whole,
  each of which panicked.
- An importer's own `claim never allocates` and `claim never frees`, which held with `Int` ranks and
  with indexes of 0 and 4,096 bytes. Stack use was at most 49 KB for `sort` and 12 KB for the rest.
- Speed. Turning 128,000 values beat sorting again on all of 20 shapes, with three sizes of index,
  with and without AVX-512. Its closest was 0.29 ms against 0.34. Picking beat sorting in
  bench/picking.stet. On 8 shapes of 1 and 34 million values, no call took over 15 ns a value.
- slow/largest.sh, which passed.

Not tried: a JavaScript build, and `u32` ranks for exactly 2^32 values, which need 32 GB or more.
