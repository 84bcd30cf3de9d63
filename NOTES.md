# Notes

## Rules that must always hold
1. My numbers come out in numeric order, with -0 just below +0, so a descending sort puts +0 first.
2. No NaN ever comes before a number, whatever its sign or payload.
3. No value is lost, repeated or changed by so much as a bit.
4. Values that tie stay in the order that I gave them, in a descending sort too.
5. Each index stays with its value.
6. A value's rank is where the sort would put it.
7. Sorting, picking and turning an array round work in the buffers that I give them. They never
   touch the heap, or scratch space beyond the documented size.
8. A call with the right arguments never panics, however long the array is.
9. Every value and position that I pick is just what the full sort would have at that place, bit for
   bit, and is never a NaN.
10. Picking never changes my values.
11. If I turn a sorted array round and then turn it back, I have just what I began with, bit for
    bit, and the same goes for its indexes.

## Other rules
- The two sorts may take either byte first. Any other call may use any method.
- The scratch space for picking may grow with the number of answers wanted, but not with the number
  of values.
- Picking has to be quicker than copying and sorting, for the best 50 of 128,000 scores, and for 3
  or 101 percentiles of 16 million readings, whether they're shuffled, already sorted either way or
  half zeros. For percentiles, that holds wherever the zeros fall, in either format and order, and
  bell-shaped values with zeros at the odd positions may take at most half as long again as with
  zeros at the even ones.
