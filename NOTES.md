# Notes

## Open questions about the spec

None.

## Rules that must always hold

1. The seats add up to the size of the chamber. Seats that are tied for are counted, and given to
   nobody.
2. No region gets less than its minimum. A size is marked impossible when it is too small for the
   minimums, and only then.
3. No region holds a seat that another has a better claim to, however slightly better. Claims are
   compared in whole numbers, and never rounded.
4. A tie for the last seat is shown as a tie. The order of the file never changes anything.
5. A jump stops at the nearest size where adding a seat costs a region one, and skips none.
6. A file is read as it was meant or is refused. No population, minimum or present seat is guessed
   at or dropped. README.md gives the slips that can't be told from a good file.
7. Every file that's accepted gets an answer at every size, under every method.
8. A jump to a near miss skips none, whichever region has it, and stops at no size without one.
9. Every near miss's figure is exact: that many more people would make the region sure of another
   seat, and one fewer wouldn't.
10. Every margin is exact. A region that lost its spare people would still be sure of its seats, and
    with one more lost it wouldn't. Its short would make it sure of another seat, and one fewer
    wouldn't.
11. `k` and `K` skip no size that turns safe, and stop at no other.
12. Without `--keep-present`, present seats never change anyone's seats, ties or margins.
13. With `--keep-present`, no region is losing at any possible size, under any method.
14. No accepted file has two names that are the same, by the rule in README.md.
15. `w` and `W` stop at the nearest size where the selected region gains a seat, and skip none.

## Other rules

- Under largest remainders a minimum is a floor, and not a bonus. A region whose quota is below its
  minimum gets just that minimum, and the quotas of the others are worked out again from the seats
  that are left, until none is below.
- With fewer seats than regions, first seats go in order of population under Huntington-Hill, Dean
  and Adams, which divide by zero for them. Only the supplied minimums, and present seats that are
  kept, make a size impossible.
- The axis ends at 1,000,000 seats, and a census at a trillion people, so that exact comparisons fit
  in 128 bits.
- A file is refused if it has an unknown column (it might be the minimums, misspelled), a population
  of 0, or a number with separators. A minimum or present cell such as 050 is refused whatever the
  file's separator and the order of its columns, and even in quotes. A population such as 050 isn't.
- The invisible characters in a name are those that Unicode calls default ignorable, and the control
  and format characters that aren't white space. An accent is the same whether it's typed as one
  character or two, and a dot above an i isn't one. `/` does nothing if all that's typed is invisible.
- The word "total" or "totals" is whole if it has no letter, of any script, just before or after it.
  An accented letter counts whether it's typed as one character or two. Such a row is refused as a
  total even if its numbers are bad too.
- A file with several faults is refused for the first of these: its header, broken CSV anywhere, and
  its first bad row.
- Regions are listed largest first, and then by name.
- Without `--size`, the chart opens at the sum of the present seats, even if that size is impossible.
  If there are none, or their sum is off the axis, it opens at the first size that could give every
  region its minimum and at least one seat. `--keep-present` doesn't change that size.
- A region's exact share is the size times its part of the population. It ignores minimums, so a
  region that a minimum lifts shows as overrepresented. Shares and people per seat are rounded only
  to be printed.
- The last seat is the one that was won by the weakest bid. Under largest remainders that's the
  smallest remainder to win, which needn't belong to a region that gained on the size before.
- Level bids that all win seats aren't a tie. They're shown as joint winners.
- The runner-up is the best losing bid from a region that isn't a winner of the last seat. Of several
  that are level, the title's "people short" is for the smallest, and then the first by name. Only
  the ledger names the others.
- "People short" is the fewest more people that would make a region sure of another seat, with
  the other regions unchanged. It's "out of reach" if no number within the census's limit would do.
- A near miss is measured in the same way, so there's none that would take the census past its
  limit. A size that's impossible, or has a tie for the last seat, has none either.
- If both methods have a near miss where a jump stops, it selects the upper one's closest region.
- The ledger marks a size with a near miss by coloring its runner-up and people short, whichever
  region has the miss. So the mark shows even where the closest region is cut off.
- With 3,000 regions, moving, zooming and paging the ledger answer within a second.
- Enter's wait grows with the regions times the near misses. If nearly every region has one, as in a
  chamber of a few seats, that's half a second for 3,000 regions, and minutes for 35,000.
- A reversal is a fall, from the size before, in the seats that a region is sure of or in the most
  that it could get. A jump stops at the larger size, and selects the largest region that it affects.
- Being tied for the same seat at two sizes in a row isn't a reversal, even if the rivals change.
- Jumps look at the methods on the screen, one size at a time, so among thousands of regions a long
  one takes minutes. Any key stops one that's still searching, and then does what it usually does.
  `k` and `K` first leap over the sizes that plainly don't turn safe. With a divisor method alone on
  the screen, `w` and `W` leap all the way, and answer within two seconds among 3,000 regions, even
  when they find nothing.
- With one method on the screen, `≠` still compares it with the one that's hidden.
- With 16 colors, two shades may look alike only if they're neighbors on the same side of even. With
  256, all nine differ.
- "window too short" takes the place of the panels and their titles, and says how many more rows the
  view needs. It's promised for windows of 6 rows or more.
- A view that skips sizes marks no reversals, and a jump zooms in from it to show every size.
- What doesn't fit in a title or in a row of the ledger leaves an ellipsis. A long figure for people
  short takes room from the runner-up's name.
- If a top line with "present seats kept" is too long, it leaves out the count of regions, and then
  cuts the number of people short. The details can cover that line, so their title has those words too.
- The briefing's counts of gaining and losing regions are in its own titles, and not in the chart's.
  They say "gaining 0, losing 0; " where every change is 0, and are left out where changes are blank.
- The briefing writes seats as the counts do, with no separators, and people with commas.
- `b` goes back to the zoom that it came from, even after a jump.
- Nobody is losing at an impossible size, so `k` keeps the selection at the first possible one. At
  size 0, every region with a present seat is losing.
- With 3,000 regions, moving about the briefing answers within a second, and `--table` within ten.
  `k` and `K` have no such limit, since any key stops them.
- `--table` ends its lines with LF, and prints names just as they were read.
