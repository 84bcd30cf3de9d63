# Notes

## Open questions
- **Where do NaNs go in a descending sort?** SPEC.md says "NaNs last", and also that a NaN's key is
  above every number's, which would put them first if descending only reversed the keys. They go
  last in both orders, so that "the largest few" are at the front and are numbers.
- **Which zero comes first in a descending sort?** SPEC.md says "negative zero before positive
  zero", without naming an order. Descending reverses that, as it does for other numbers, so +0
  comes before -0. The alternative is -0 first in both orders.
- **Do NaNs tie with each other?** SPEC.md only puts them above the numbers. They all get one key,
  so they keep their input order, whatever their signs and payloads.
- **What is the rank of values that tie?** A rank is the position, from 0, that the stable sort
  would give the value. So ties get consecutive ranks, and not a shared or an average one.
- **How far does "two byte-wide passes" bind?** It's taken as the method that both sorts have to use
  at every size, with either byte first, so there's no sorting network for short rows and no single
  16-bit pass for long ones, though those might be faster. SPEC.md gives no method for ranks, so a
  long array is ranked from a count of every key.

## Rules that must always hold
1. My numbers come out in numeric order, with -0 just below +0.
2. No NaN ever comes before a number, whatever its sign or payload.
3. No value is lost, repeated or changed by so much as a bit.
4. Values that tie stay in the order that I gave them, in a descending sort too.
5. Each index stays with its value.
6. A value's rank is where the sort would put it.
7. Sorting never touches the heap. It works in the buffers that I give it.
8. Scratch space beyond the number of values is left alone.
9. A call whose buffers are the right size never panics, however long they are.
