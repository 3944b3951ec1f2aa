# Notes

## Rules that must always hold

1. The seats add up to the size of the chamber. Seats that are tied for are counted, and given to
   nobody.
2. No region gets less than its minimum. A size is marked impossible when it is too small for the
   minimums, and only then.
3. No region holds a seat that another has a better claim to, however slightly better. Claims are
   compared in whole numbers, and never rounded.
4. A tie for the last seat is shown as a tie. The order of the file never changes anything.
5. A jump stops at the nearest size that has what it's looking for: a reversal, a tie, any region's
   near miss, the selected region's gain or loss, or a turn to safe. It skips none, and stops at no
   other.
6. Every short, spare and near miss is exact. A short or a near miss would make the region sure of
   another seat, and one person fewer wouldn't. A region that lost its spare would still be sure of
   its seats, and with one more lost it wouldn't.
7. Without `--keep-present`, present seats never change anyone's seats, ties or margins. With it, no
   region is losing at any possible size, under any method.
8. A file is read as it was meant or is refused. No population, minimum or present seat is guessed
   at or dropped, and no two names are the same. README.md says which names are, and gives the slips
   that can't be told from a good file.
9. Every file that's accepted gets an answer at every size, under every method.

## Other rules

These are the ones that neither SPEC.md nor README.md gives.

### The file

- A file is refused if it has an unknown column (it might be the minimums, misspelled) or a
  population of 0.
- A minimum or present cell such as 050 is refused whatever the file's separator and the order of its
  columns, and even in quotes. A population such as 050 isn't.
- The invisible characters in a name are those that Unicode calls default ignorable, and the control
  and format characters that aren't white space. An accent is the same whether it's typed as one
  character or two, and a dot above an i isn't one. `/` does nothing if all that's typed is invisible.
- The word "total" or "totals" is whole if it has no letter, of any script, just before or after it.
  An accented letter counts whether it's typed as one character or two. Invisible characters aren't
  skipped, so one inside the word hides it. A total is refused as one even if its numbers are bad too.
- A file with several faults is refused for the first of these: its header, broken CSV anywhere, and
  its first bad row.

### The seats

- Under largest remainders a minimum is a floor, and not a bonus. A region whose quota is below its
  minimum gets just that minimum, and the quotas of the others are worked out again from the seats
  that are left, until none is below.
- With fewer seats than regions, first seats go in order of population under Huntington-Hill, Dean
  and Adams, which divide by zero for them. That doesn't make a size impossible.
- A region's exact share is the size times its part of the population. It ignores minimums, so a
  region that a minimum lifts shows as overrepresented. Shares and people per seat are rounded only
  to be printed.
- Under largest remainders, the last seat goes with the smallest remainder to win. That needn't belong
  to a region that gained on the size before.
- Level bids that all win seats aren't a tie. They're shown as joint winners.
- Of level runners-up that are equally small, the title's "people short" is for the first by name.
  Only the ledger names the other runners-up.
- A size that's impossible, or has a tie for the last seat, has no near miss.

### Moving

- The chart opens at the sum of the present seats even if that size is impossible. If there are none,
  or their sum is off the axis, it opens at the first size that could give every region its minimum
  and at least one seat.
- A reversal, a gain or a loss is at the larger of the two sizes that it compares, and a jump stops
  there.
- A view that skips sizes marks no reversals, and a jump zooms in from it to show every size.
- `b` goes back to the zoom that it came from, even after a jump.
- Nobody is losing at an impossible size, so `k` keeps the selection at the first possible one. At
  size 0, every region with a present seat is losing.

### The screen and the table

- With one method on the screen, `≠` compares it with the one that's hidden.
- The ledger marks a size with a near miss by coloring its runner-up and people short, whichever
  region has the miss. So the mark shows even where the closest region is cut off.
- "window too short" takes the place of the panels and their titles, and says how many more rows the
  view needs. It's promised for windows of 6 rows or more.
- What doesn't fit in a title or in a row of the ledger leaves an ellipsis. A long figure for people
  short takes room from the runner-up's name.
- If a top line with "present seats kept" is too long, it leaves out the count of regions, and then
  cuts the number of people short. The details can cover that line, so their title has those words too.
- The briefing's titles say "gaining 0, losing 0" where every change is 0, and leave those counts out
  where the changes are blank.
- The briefing writes seats with no separators, and people with commas.
- `--table` ends its lines with LF. It doesn't disguise a name such as `=2+2`, which a spreadsheet
  would take for a formula.
