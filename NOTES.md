# Notes

## Open questions about the spec

- **How do minimums combine with largest remainders?** The spec doesn't say, and laws differ. Here a
  minimum is a floor, and not a bonus: a region whose quota is below its minimum gets just that
  minimum, and the quotas of the others are worked out again from the seats that are left, until
  none is below. Handing out the minimums first and sharing the rest would give other numbers.
- **Who gets a seat when there are fewer seats than regions?** Huntington-Hill, Dean and Adams divide
  by zero for a region's first seat. Here first seats go in order of population, so such a size is
  not marked impossible. Only the supplied minimums make a size impossible.
- **Can a region that isn't the runner-up have a near miss?** Here it can't, though a smaller region
  with a weaker bid may need fewer people. For the 2020 states at 607 seats under Sainte-Laguë, the
  runner-up is Texas, 8,904 people short, so `n` passes that size, and nothing shows that Maine is
  only 540 short. Counting every region would add 13 sizes to the 149 that `n` finds up to 2,000
  seats, and the ledger would need a column for the closest region.
- **Is it a reversal if a region is tied for the same seat at two sizes in a row?** Here it isn't,
  though it could win the first tie and lose the second. By largest remainders, regions of 600, 300
  and 100 people tie the smallest with the largest at 4 seats, and with the middle one at 5. Both
  ties are shown, but there's no `▽`, and `r` finds nothing. It could be marked where the rivals
  change, as they do there.

## Rules that must always hold

1. The seats add up to the size of the chamber. Seats that are tied for are counted, and given to
   nobody.
2. No region gets less than its minimum. A size is marked impossible when it is too small for the
   minimums, and only then.
3. No region holds a seat that another has a better claim to, however slightly better. Claims are
   compared in whole numbers, and never rounded.
4. A tie for the last seat is shown as a tie. The order of the file never changes anything.
5. A jump stops at the nearest size where adding a seat costs a region one, and skips none.
6. A file is read as it was meant or is refused. No population or minimum is guessed at or dropped.
7. Every file that's accepted gets an answer at every size, under every method.

## Other rules

- The axis ends at 1,000,000 seats, and a census at a trillion people, so that exact comparisons fit
  in 128 bits.
- A file is refused if it has an unknown column (it might be the minimums, misspelled), a population
  of 0, a number with separators, or two names that differ only in case. Names that differ in
  their inner spaces are different regions.
- The word "total" or "totals" is whole if it has no letter, of any script, just before or after it.
  An accented letter counts whether it's typed as one character or two. Such a row is refused as a
  total even if its numbers are bad too.
- A file with several faults is refused for the first of these: its header, broken CSV anywhere, and
  its first bad row.
- Regions are listed largest first, and then by name.
- Without `--size`, the chart opens at the first size that could give every region its minimum and
  at least one seat.
- A region's exact share is the size times its part of the population. It ignores minimums, so a
  region that a minimum lifts shows as overrepresented. Shares and people per seat are rounded only
  to be printed.
- The last seat is the one that was won by the weakest bid. Under largest remainders that's the
  smallest remainder to win, which needn't belong to a region that gained on the size before.
- Level bids that all win seats aren't a tie. They're shown as joint winners.
- The runner-up is the best losing bid from a region that isn't a winner of the last seat. Of several
  that are level, "people short" is for the smallest, and then the first by name. Only the ledger
  names the others.
- "People short" is the fewest more people that would make the runner-up sure of another seat, with
  the other regions unchanged. It's "out of reach" if no number within the census's limit would do.
- A near miss is a runner-up that's short by no more than 1/500 of the chamber's people per seat.
- A reversal is a fall, from the size before, in the seats that a region is sure of or in the most
  that it could get. A jump stops at the larger size, and selects the largest region that it affects.
- Jumps look at the methods on the screen, one size at a time, so among thousands of regions a long
  one takes minutes. Any key stops one that's still searching, and then does what it usually does.
- With one method on the screen, `≠` still compares it with the one that's hidden.
- A view that skips sizes marks no reversals, and a jump zooms in from it to show every size.
- What doesn't fit in a title or in a row of the ledger leaves an ellipsis. A long figure for people
  short takes room from the runner-up's name.
