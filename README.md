# Seats at Every Size

A terminal chart of how a chamber's seats would be shared among regions at every size from 1 to
1,000,000. It sets largest remainders above a method that awards seats one at a time (Sainte-Laguë,
D'Hondt, Huntington-Hill, Dean or Adams), and shows their reversals, ties and near misses.

    stet release
    out/main examples/us-2020.csv --size 435 --method huntington-hill
    out/main examples/paradox.csv --minimum 1

In the first, New York misses the last seat by 89 people. In the second, press `r` to see the Isles
lose a seat as the chamber grows from 10 to 11.

## The file

    region,population,minimum
    Highlands,600000,
    Lowlands,600000,
    Isles,200000,2

It's CSV in UTF-8, with commas, semicolons or tabs, and numbers in plain digits. The `minimum` column
can be left out, and a region with no minimum gets the one from `--minimum`, or 0. There can be up
to a trillion people in all.

## The chart

There are three ways to look, and `+` and `-` zoom between them.

- **Colors** show who is overrepresented (blue) or underrepresented (orange) against their exact
  share. Further out, a column shows one size in 2, 5, 20 and so on.
- **Counts** show each region's seats. `▲` is a gain on the size before, `▼` a loss, and `▽` a loss
  that depends on a tie. `4?` is sure of four seats and tied for a fifth, and `x` is an impossible
  size. `≠` marks a region on which the two methods disagree.
- **The ledger** has a row for each size, with its last seat's winner and runner-up, and how many
  more people the runner-up needed.

| Key | What it does |
|-|-|
| `←` `→`, Home, End | Moves along the axis. With Shift, an arrow goes ten steps |
| A number, then Enter | Goes to that size |
| `↑` `↓`, Page Up, Page Down, `/` | Selects a region, or finds one by name |
| Enter | Shows that region under all six methods, and any ties in full |
| `r`, `t`, `n` | Jumps to the next reversal, tie or near miss. A capital goes back |
| `w`, `l` | Jumps to the next seat that the selected region wins or loses. A capital goes back |
| `m`, `v` | Changes the divisor method, or shows just one method |
| `c` | Colors by seats in place of percent, which suits large chambers |
| `?`, `q` | Lists the keys, or quits |

[NOTES.md](NOTES.md) says how minimums and other open points were decided.

## What's proved

For every set of regions, method and size, in any allocation that's returned:

- The seats, with those that are tied for, add up to the size. Every region has its minimum.
- A size is impossible exactly when it's below the sum of the minimums.
- Every seat above a minimum was won by a bid strictly higher than every losing bid. So a seat is
  never given to one of two level regions and kept from the other.
- A seat is left open only if more regions share the best losing bid than there are open seats, and
  just those regions are tied.
- No region does worse than one with no more people and no higher minimum. So two that differ only
  in name and place in the file get the same.

A search passes no size at which it detects what it's looking for, and reports only a size at which
it does.

## What's only tested

- That each method's bids, and so their ranking, are the textbook's. Allocations are compared with
  a slow model that follows every way of breaking a tie, with Balinski and Young's example and with
  the 2020 House.
- That shuffling the regions changes nothing, and that a divisor method never takes a seat away.
- Detecting reversals, ties and near misses for a search, and the winner, runner-up and people short.
- Reading the file, remembering results between frames, and all that's drawn.
- That an allocation is always returned. Arithmetic is in whole numbers, and an overflow that isn't
  ruled out by proof is checked for as the program runs, and would stop it.

## The code

| In src/ | What it has |
|-|-|
| census, census_file | The regions, and reading them |
| quota, method, award, allocation | Quotas, bids, awarding the seats and opening the ties. Their lemmas are in proofs/ |
| last_seat, change, balance, search | Near misses, reversals, overrepresentation and jumps |
| app, results | Where the user is, and the results on the screen |
| view, chart, ledger, dialogs, shading, drawing, wording | The screen and its keys |
