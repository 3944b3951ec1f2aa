# Seats at Every Size

Members keep asking a parliamentary library, **"What would my region get in a larger chamber?"**
This program is for the library's statistician, who has to answer them. It reads the regions'
populations from a file, and shows in a terminal how the seats would be shared at every size of
chamber from 1 to 1,000,000.

## A first answer

Say that a member from Ohio asks about a United States House of 500 seats. examples/house.csv has
the states' populations in 2020, with the 435 seats that they were given in 2010 as their present
ones. The House shares its seats by a method called Huntington-Hill. From the top of the project,
build the program and ask it:

    stet release
    out/main examples/house.csv --size 500 --method huntington-hill --table | grep -E '^(region|Ohio),'

The second command prints:

    region,population,present,seats,tied,change,short,spare
    Ohio,11808848,16,18,no,2,492470,197316

So Ohio would get 18 seats, which is 2 more than its present 16, and no tie puts that in doubt.
With 492,470 more people it would get another, and it could lose 197,316 and still keep its 18.

To look at other sizes, leave out `--table`, and the program fills the terminal with a chart:

    out/main examples/house.csv --method huntington-hill

It opens at today's 435 seats, where New York misses the last seat by 89 people. Try these keys:

1. `←` and `→` change the size of the chamber.
2. `b` opens the briefing, which has each state's gain or loss against its present seats.
3. `k` jumps to the next size at which the states stop losing seats. From 435, that's 454, where
   Huntington-Hill gives every state at least its present ones.
4. `?` lists the other keys, and `q` quits.

The answer depends on the method, so the screen compares two. The upper one is largest remainders,
which gives each region the whole seats in its share, and the rest to the largest fractions. The
lower one is a divisor method, which awards seats one at a time by dividing populations. `--method`
chooses it from `sainte-lague` (the default), `dhondt`, `huntington-hill`, `dean` and `adams`, and
`--method remainders` shows largest remainders alone.

Under largest remainders, adding a seat to the chamber can cost a region one. That's called a
reversal. Run this and press `r`, to see the Isles lose a seat as the chamber grows from 10 to 11:

    out/main examples/paradox.csv --minimum 1

The rules for sharing seats are proved, and so are the figures that get quoted. How they reach the
screen is only tested. [What's proved](#whats-proved) and [What's only tested](#whats-only-tested)
say just where that line is.

## The file

The file has a row of headings, and then a row for each region:

    region,population,minimum,present
    Highlands,600000,,4
    Lowlands,600000,,4
    Isles,200000,2,2

It's CSV in UTF-8, with commas, semicolons or tabs, and numbers in plain digits. The `minimum` column
can be left out, and a region with no minimum gets the one from `--minimum`, or 0. There can be up
to a trillion people in all.

The `present` column can be left out too. It has the seats that each region holds today, from 0 to
1,000,000, and can't have blanks. They aren't minimums, unless you give `--keep-present`. Without
`--size`, the chart opens at their sum.

Write numbers without separators. A comma splits a number in two, so a file is refused if a minimum
or present cell has exactly three digits and begins with 0, as in `A,600,000`. That can't catch every
slip: `A,600,250`, or a file that's cut off inside its last number, is read as it stands.

Leave out rows of totals. A file is refused if a row's name has "total" or "totals" as a whole word,
in any mix of capitals. That goes by the name alone, so a total under another name, such as "United
States", is still read as a region.

A file is also refused if it lists a region twice. Two names are the same if they differ only in:

- case, with I, İ, ı and i all counted as one letter
- invisible characters, such as a zero-width space or a soft hyphen, which count for nothing
- spacing, where any run of white space counts as one space, and as none at either end

`/` compares names in the same way, but they're shown and printed as they were read. Accents and
spelling still tell names apart, so Québec and Quebec are read as two regions, with no warning.

## The chart

The regions are listed largest first, and then by name. There are three ways to look at them, and
`+` and `-` zoom between them.

- **Colors** show who is overrepresented (blue) or underrepresented (orange) against their exact
  share. Further out, a column shows one size in 2, 5, 20 and so on. On a terminal with 16 colors,
  neighboring shades share one: red and yellow for under, white for even, and cyan and blue for
  over. With 256 colors, all nine shades differ.
- **Counts** show each region's seats. `▲` is a gain on the size before, `▼` a loss, and `▽` a loss
  that depends on a tie. `4?` is sure of four seats and tied for a fifth, and `x` is an impossible
  size. `≠` marks a region on which the two methods disagree.
- **The ledger** has a row for each size, with its last seat's winner and runner-up, and how many
  more people the runner-up needed. A size with a near miss is yellow.

A window with no room for the cursor's row under each method says "window too short", and the keys
still work. Twelve rows are enough for any view, or eight with one method.

Any region has a **near miss** if no more than 1/500 of the chamber's people per seat, added to its
own, would make it sure of another seat. The closest is the one that needs the fewest people, then
the smallest, then the first by name. If that isn't the runner-up, the method's title and the
ledger's row name it too, as in "Texas 8,904 people short; Maine only 540".

| Key | What it does |
|-|-|
| `←` `→`, Home, End | Moves along the axis. With Shift, an arrow goes ten steps |
| A number, then Enter | Goes to that size |
| `↑` `↓`, Page Up, Page Down, `/` | Selects a region, or finds one by name |
| Enter | Shows that region under all six methods, any ties in full, and every near miss under the methods on the screen. Page Up and Page Down scroll a long list |
| `r`, `t`, `n` | Jumps to the next reversal, tie or near miss. A capital goes back |
| `w`, `l` | Jumps to the next seat that the selected region wins or loses. A capital goes back |
| `k` | Jumps to the next size that turns safe. A capital goes back |
| `b` | Switches to the briefing, and back |
| `m`, `v` | Changes the divisor method, or shows just one method |
| `c` | Colors by seats in place of percent, which suits large chambers |
| `?`, `q` | Lists the keys, or quits |

A jump looks at the methods on the screen. If both have what it's looking for at the same size, it
goes by the upper one. Any key stops a jump that's still searching, and then does what it usually
does.

## The briefing

`b` shows a row for each region at the cursor's size, under each method on the screen. The keys work
as in the counts, but for `+`, `-` and `c`, which do nothing.

| Column | What it has |
|-|-|
| present | The seats that it holds today |
| seats | Its seats at this size, with `4?` and `x` as in the counts |
| change | The seats that it's sure of, less its present ones |
| short | The fewest more people that would make it sure of another seat, or "out of reach" |
| spare | The most people that it could lose and still be sure of as many seats, or "all" if one person left would do |

Short and spare suppose that no other region changes, and are blank where there's a tie for the last
seat. The title counts the regions that are gaining and losing.

A size is **safe** if it's possible and every region is sure of its present seats, and it **turns
safe** if the size before isn't. `k` and `K` stop at those sizes in any view, and select the largest
region that was losing at the size before.

    out/main examples/house.csv --table --size 435 --method huntington-hill

`--table` prints the briefing as CSV, and needs no terminal. It's for the size that the chart would
open at, and the method that `--method` names, or Sainte-Laguë. Its `seats` are the sure ones, and
`tied` is `yes` or `no`. An impossible size is an error, with exit code 1.

## Keeping the present seats

    out/main examples/house.csv --keep-present --size 440 --method huntington-hill

`--keep-present` shows who would get the new seats if no region could lose one. It makes each
region's present seats its minimum, unless the file or `--minimum` gives it a higher one. Seats, ties,
impossible sizes, margins, near misses and jumps all follow from those minimums, in every view and in
`--table`. Changes are still counted from the present seats, and the chart opens at the same size,
even if a higher minimum makes that size impossible.

These aren't the ordinary figures, so the top line says "present seats kept". `--table` has its usual
columns, and no such mark. A file with no `present` column is refused, with exit code 1.

[NOTES.md](NOTES.md) has the rules for minimums and other fine points.

## How long it takes

These limits hold for 3,000 regions.

- Moving, zooming and paging the ledger answer within a second, and so does moving about the
  briefing.
- `--table` answers within ten seconds.
- With a divisor method alone on the screen, `w` and `W` answer within two seconds, however far they
  go and even if they find nothing.

Other jumps have no limit, since any key stops them. Most look at one size at a time, so a long one
can take minutes among thousands of regions. That includes `w` and `W` while largest remainders is
on the screen, so it's quicker to hide it with `v`. `k` and `K` first leap over the sizes that
plainly don't turn safe, but can still take a while under largest remainders.

The wait after Enter grows with the number of regions times the number of near misses. If nearly
every region has one, as in a chamber of a few seats, that's half a second for 3,000 regions, and
minutes for 35,000.

## What's proved

Stet's compiler proves each of these for every input, and won't release the program otherwise.

**The seats,** for every census, method and size:

- There's always an answer. Working it out ends, and nothing in it overflows or goes out of range.
- The seats, with those that are tied for, add up to the size. Every region has its minimum. A size
  is impossible exactly when it's below the sum of the minimums.
- The regions' **quotas** add up to the size. A quota is a region's part of the chamber, in fractions
  of a seat, after allowing for minimums. If some seats are left after the minimums, and no minimum
  is above its region's exact share, the quotas are the exact shares. Otherwise, as is usual with
  `--keep-present`, a quota can be well away from the exact share on the screen.
- Each method ranks claims to a seat as src/textbook.stet defines it, by its divisor or by what's
  left of the quota.
- Every seat above a minimum was won by a claim strictly better than every losing one. A seat is
  left open only if more regions share the best losing claim than there are open seats, and just
  those regions are tied.
- Largest remainders gives each region its quota, rounded down or up. Under another method, the
  seats that regions are sure of can be a whole seat over their quotas, or a whole seat under, but
  never both in one chamber.
- A region does at least as well as any other that has no more people and no higher minimum. Gaining
  people never costs it a seat, if no other region changes.
- Only largest remainders can take a seat away as the chamber grows.
- Shuffling the regions changes nobody's seats, and no tie.
- Present seats change nobody's seats, no tie and no margin, unless they're made minimums.
- With the present seats kept, each region is sure of those and of its own minimum at every possible
  size. Its minimum becomes the higher of the two, and nothing else about it changes. Keeping them is
  refused exactly when the file has none.

**The figures that get quoted,** at every possible size. Here "more people" stops at the limit of a
trillion in all.

- Where there's no tie, the last seat's winners are just the regions with the weakest claim that won
  a seat above a minimum. Of the other regions, the runners-up are just those with the best losing
  claim.
- "People short" is for the smallest runner-up. That many more people would make it sure of another
  seat, and no smaller number would. It's "out of reach" only if no number would.
- Unless there's a tie, every region has a short and a spare. Its short is exact in the same way. It
  could lose its spare people and still be sure of its seats, and couldn't lose one more. Spare is
  "all" only if one person left would do.
- Where there's no tie, the list of near misses has every region that 1/500 of the people per seat
  would make sure of another seat, and no other. Each is there once, closest first, and its figure
  is exact: that many more people would do, and one fewer wouldn't.
- The closest near miss is found whenever there is one. Its figure is exact too, and no region is
  closer.
- A figure that's remembered as you scroll is the same as one worked out afresh.
- A region is shaded as over or under only if it is. Each shade begins exactly at 1%, 3%, 10% or 25%
  from the exact share, or with `c` at a tenth, a quarter, a half or the whole of a seat.

**The jumps,** under the methods on the screen:

- A jump goes to the nearest size that has its reversal, tie, near miss, gain or loss, or that turns
  safe. If it finds nothing, there's nothing as far as that end of the axis. Each step of a
  search gets further.
- A gain is a rise in the seats that a region is sure of. A reversal or a loss is a fall in those, or
  in the most that it could get. So being tied for the same seat at two sizes in a row isn't one.
- A jump selects the largest region that's affected, under one of those methods. For a near miss it
  selects the closest, and for a size that turns safe, the largest that was losing at the size
  before, if any was.

**The file,** once it has been split into rows of cells:

- Each row becomes one region, with the name, population, minimum and present seats that are written
  there. Only a blank or missing minimum gets the usual one.
- It's refused exactly when it has no rows, a row with no name or one that's named like a total, a
  repeated name, a number that isn't plain digits in range, a minimum or present cell of three digits
  that begins with 0, or too many people in all.
- Two accepted files with the same rows in any order give the very same census, largest first and
  then by name.

## Where the proofs stop

- Working out the seats, the last seat, "people short", the margins and the near misses is proved
  never to crash. Reading, searching and drawing aren't: there, an index or a sum that isn't proved
  safe is checked as the program runs, and a bad one would stop it. No proof covers time or memory.
- The textbook's definitions, and the reading of minimums in NOTES.md, are taken as right. They're
  tested against a separate slow model, Balinski and Young's example and the 2020 House.

## What's only tested

Tests try these on examples and on generated inputs, so they could miss a case.

- Splitting the file into cells is tested by writing generated files and reading them back. That
  covers the separator, quotes, the header and skipping empty rows. A library trims the cells.
- The rule for which names are the same, in a file and to `/`, is tested on generated spellings, and
  on every small letter, space and default ignorable character in Unicode. The rule for which names
  are like a total's is tested on generated names.
- Tests check that the proved figures reach the screen, in the right place and under the right
  method. For small generated censuses, they compare the counts, colors, ledgers and details of both
  panels with the slow model and with those figures. They do the same for the near misses that are
  marked, named and listed.
- The briefing's rows, its changes and its counts of gaining and losing regions are compared with
  the model too. What `--table` prints, and the size that a file opens at, are tested on examples.
- Tests check that a jump prefers the upper method where both have what it's looking for, and that
  `k` and `K` keep the selection if nobody was losing.
- Tests check that text which doesn't fit leaves an ellipsis, and they try the ledger at any width.
  They also check that the cursor's row shows under each method, or else that the screen says that
  the window is too short.
- Tests check which shades look alike with 16 colors, and that none do with 256.
- The wording, the legend, and the rounding of exact shares and people per seat are tested on
  examples.
- Tests check that the present seats are kept with `--keep-present` and only then, and that the
  screen says so.
- The options are tested, and so is what each key does: which methods it shows, which jump it starts
  and which way, and that any key stops one.
- Scripts run the built program on the largest inputs. With 3,000 regions, they time `--table`, and
  time the ledger, the briefing, `w` and `W` on a real terminal.

## The code

| In src/ | What it has |
|-|-|
| main | The options, and running on the terminal |
| census, census_file, region_name | The regions, reading them, telling their names apart, and keeping their present seats |
| quota, method, award, allocation | Quotas, bids, awarding the seats and opening the ties |
| textbook, proportion, comparison | Only claims: the methods' definitions, seats against quotas, and one allocation against another |
| last_seat, near_miss | The last seat, and which misses are near |
| margin, shortfall, spare | A region's margins: how many people short it is, and how many it could spare |
| halving, room, threshold | What both margins use: the search, and its test and its guess under largest remainders |
| present, change, balance | Gains and losses against today's seats, safe sizes, reversals and overrepresentation |
| target, search, leap | Jumps: what each looks for, going along the axis, and the sizes that it can pass over |
| app, results | Where the user is, and the results on the screen |
| view, chart, ledger, briefing, dialogs | The screen and its keys |
| region_list, shading, drawing, wording | What the parts of the screen share |
| printout | The briefing as CSV |
| proofs/ | The lemmas behind the claims |

A module's tests are in the .tests file of the same name. jumps.tests, keep_present.tests and
examples.tests are for subjects that span several modules. The tests share censuses from
samples.tests, keys and screens from screens.tests, runs of the whole program from main.tests, and
the slow model in model.tests. The scripts in test/ run the built program. A change has to pass
`stet prove --thorough` and `stet test --thorough --scripts`.
