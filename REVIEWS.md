# Reviews

## 2027-01-07, at e2ac4fa

No bug found.

### What was tried

- `--table` against a new model in exact fractions, on 22,000 generated files: all six methods, up
  to a trillion people, ties, minimums, impossible sizes, each separator, and `--keep-present` on and
  off. Every seat, tie, change, short and spare agreed. So did 274 jumps on a terminal, of every kind
  and in both directions.
- About 60 odd files: byte order marks, line ends, stray quotes, short and long rows, repeated
  columns and names, other encodings, the same table twice and numbers at their limits. Also a link,
  a pipe, a full disk and bad options.
- Every view and dialog on a terminal, from 1 by 1 to 300 by 100, with wide, very long and control
  characters in names. Keys typed ahead, repeated jumps, Ctrl-Z, and stopping a search.
- Speed, on about 300 censuses of 3,000 regions, most with `--keep-present`. `--table` took at most
  4.2 s, and a key in the ledger or the briefing less than 0.1 s.

### For the owner to decide

README.md or NOTES.md allows each of these, or sets no limit on it, but each could hurt a user.

1. **`w` for a small region can take many minutes.** Take regions R1 to R3000, where Ri has
   30,000,000 / i people, rounded down, and add Tiny with 300. With Sainte-Laguë alone, select Tiny
   and press `w`. It reached the right size, 429,190, after 8 minutes. With both methods it was still
   searching after as long. `--table` gives any one of those sizes in a third of a second, so halving
   the range by hand is quicker. A key does stop it at once. You accepted a wait for `k` and `K`, but
   is it acceptable for "when does my county get a seat?"
2. **A total under another name takes half of the seats.** Add `United States,331108434,` to
   examples/us-2020.csv. At 435 under Huntington-Hill it gets 215, and California 26 in place of 52,
   with no warning. You chose this limit, and README.md gives it.
3. **A region that's entered twice counts twice if its spaces differ.** Add a second New York to that
   file, with two spaces in its name. Each gets 25 seats, and California 49, with no warning. A
   no-break space or a zero-width one gets through too, and then the two names look the same.
4. **With 35,000 regions, two things take two minutes.** One is Enter at 5 seats, where Ri has
   2,000,000 - i people, and the screen is frozen meanwhile. The other is
   `--table --method remainders`, where Ri has 300,000,000 / i. Speed is only promised for 3,000.
5. **`--keep-present` can make today's size impossible,** which is the open question in NOTES.md.
   North and South have 4 present seats each, and Isles has none but a minimum of 1. The chart is for
   8 seats, and `--table` fails with "the minimums need 9 seats". Read literally, the ticket would
   give Isles a minimum of 0.
6. **Two kinds of damage still look like a good file.** One that's cut off inside its last number,
   as with `B,60` for `B,600000`, is read as it stands. Under `region,population,minimum`, the row
   `A,600,000` is read as 600 people with a minimum of 0.

## 2027-01-07, at 4a38f6e

One small bug. This review looked where the one above didn't: at what the screen shows, and at
other terminals and alphabets.

### The bug

**A Turkish name that's entered twice, once in capitals, is counted twice.**

    region,population
    Ankara,5700000
    İzmir,4400000
    İZMİR,4400000

- **Input:** that file, with `--table --size 100`.
- **Right answer:** it's refused for line 4, with exit code 1. NOTES.md says that a file is refused
  if it has "two names that differ only in case", and `ANKARA` on that line is refused.
- **What it did:** it exited with 0 and no warning, and gave Ankara 40 seats and each İzmir 30.
  Without the repeat, Ankara gets 56 and İzmir 44.

`Aydın` with `AYDIN`, and `Işık` with `IŞIK`, get through too. `/` has the same trouble: where a file
has only `İzmir`, both `izmir` and `İZMİR` get "No region is called…".

### What was tried

- About 15,500 screens of the released program on a terminal, against a new model in exact
  fractions. They came from random keys, some typed ahead, and resizes, on 240 generated files of up
  to 12 regions, at sizes up to 1,000,000. They covered all nine zooms, the briefing, the details
  and short jumps of every kind. Every figure, mark, shade and selection agreed.
- Terminals with 16 colors or none. Signals, Ctrl-C and a closed terminal, in the chart, a search, a
  dialog and a prompt. Editing, pasting into, cancelling and reopening the prompts. Paging to the end
  of a tie among 3,000 regions.
- About 25 more odd files: bars, names that hold another separator, names in other alphabets, line
  numbers after a cell of two lines, and present seats whose sum is off the axis.
- Speed of every zoom at 200 by 60, in 14 runs with 3,000 regions, including rounded, equal and
  lopsided populations. Enter took at most about 0.6 s, and six zooms typed at once 1.1 s. A search of
  the whole axis for the 50 states took 14 s.

### For the owner to decide

The six points above still stand. These are new.

1. **With 16 colors, the shades are out of order.** That's with `TERM` set to `xterm`, `screen` or
   `linux`. Take examples/us-2020.csv at 435 under Huntington-Hill. New York, 2% under its share, has
   the same red as 25% under, while Delaware, 23% under, is yellow. Colorado, 5% over, has the same
   cyan as Wyoming, 32% over. Over and under are still told apart, and the legend repeats its colors
   in the same way. `NO_COLOR=1` shows `=`, `-`, `+` and `#`, which are in order.
2. **`--table` doesn't say which size it's for.** For examples/us-2020.csv with no `--size`, it's
   for 50 seats, so California gets 1. A saved table doesn't show its method or `--keep-present`
   either. You chose its columns, and README.md says which size is used.
3. **`--table` prints a name such as `=2+2` as it was read,** as NOTES.md says, and a spreadsheet
   would run that as a formula. It matters only if the census comes from a stranger.
