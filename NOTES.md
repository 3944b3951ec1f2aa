# Notes

## Open questions about the spec

- **How do minimums combine with largest remainders?** The spec doesn't say, and laws differ. Here a
  minimum is a floor, and not a bonus: a region whose quota is below its minimum gets just that
  minimum, and the quotas of the others are worked out again from the seats that are left, until
  none is below. Handing out the minimums first and sharing the rest would give other numbers.
- **Who gets a seat when there are fewer seats than regions?** Huntington-Hill, Dean and Adams divide
  by zero for a region's first seat. Here first seats go in order of population, so such a size is
  not marked impossible. Only the supplied minimums make a size impossible.

## Rules that must always hold

1. The seats add up to the size of the chamber. Seats that are tied for are counted, and given to
   nobody.
2. No region gets less than its minimum. A size is marked impossible when it is too small for the
   minimums, and only then.
3. No region holds a seat that another has a better claim to, however slightly better. Claims are
   compared in whole numbers, and never rounded.
4. A tie for the last seat is shown as a tie. The order of the file never changes anything.
5. A jump stops at the nearest size where adding a seat costs a region one, and skips none.
6. A file is read as it was meant or is refused. No population or minimum is guessed at or dropped.
