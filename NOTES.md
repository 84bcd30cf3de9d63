# Notes

## Open questions
None.

## Rules that must always hold
1. My numbers come out in numeric order, with -0 just below +0.
2. No NaN ever comes before a number, whatever its sign or payload.
3. No value is lost, repeated or changed by so much as a bit.
4. Values that tie stay in the order that I gave them, in a descending sort too.
5. Each index stays with its value.
6. A value's rank is where the sort would put it.
7. Sorting, picking and turning an array round never touch the heap. They work in the buffers that I
   give them.
8. Scratch space beyond the documented size is left alone.
9. A call with the right arguments never panics, however long the array is.
10. Every value and position that I pick is just what the full sort would have at that place, bit
    for bit, and is never a NaN.
11. Picking never changes my values.
12. If I turn a sorted array round and then turn it back, I have just what I began with, bit for
    bit, and the same goes for its indexes.

## Other rules
- A descending sort puts +0 before -0.
- Both sorts make two byte-wide passes at every size, with either byte first. Any other call may use
  any method.
- The scratch space for picking may depend on how many answers are wanted, but may not grow with the
  number of values.
- Picking has to be quicker than copying and sorting, for the best 50 of 128,000 scores, and for 3
  or 101 percentiles of 16 million readings. That goes for values that are shuffled, already sorted
  either way, or half zeros. For percentiles, it holds wherever the zeros fall, in either format and
  order.
- Percentiles of bell-shaped values with zeros at the odd positions may take at most half as long
  again as with zeros at the even ones.
- No arrangement of the values may make the time to pick grow with their number times the number
  wanted.
- An array is in order if sorting it would change nothing. So it may have ties, with their indexes
  in any order, and any NaNs must be at its end. Turning round refuses any other array.
- The time to turn an array round may grow only in proportion to the number of values. For a row of
  128,000 with its row numbers, it has to be quicker than sorting again, but only if those are plain
  integers.
