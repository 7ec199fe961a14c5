# Where the Ship Refuels

`refuel` plans a cargo ship's fuel purchases. You describe the tanks, the voyage and what each port
sells. It chooses where to buy, which tanks to fill and which to burn first, and spends as little as
it can. It keeps each delivery in tanks of its own, burns no fuel before its lab test is due back,
and holds a reserve on every leg.

## Planning a voyage

A voyage is a text file, such as examples/singapore-rotterdam.txt:

```text
# The prices are made up.
reserve 150 t

tank 1P  600 t holds 480 t VLSFO
tank 1S  600 t holds 250 t VLSFO
tank 2   400 t
tank Aft 250 t holds 60 t MGO

port Singapore
  sells VLSFO at 585 fee 4000 test 4 days
  sells MGO   at 760 fee 2500 test 2 days
leg 5 days burns 260 t VLSFO

port Colombo
  sells VLSFO at 540 fee 5000 test 5 days
leg 9 days burns 470 t VLSFO

port Jeddah
  sells VLSFO at 660    fee 3000 test 3 days
  sells MGO   at 905.50 fee 2000 test 2 days
leg 10 days burns 520 t VLSFO

port Algeciras
  sells VLSFO at 560 fee 3500 test 3 days
  sells MGO   at 790 fee 1500 test 2 days
leg 4 days burns 210 t VLSFO
leg 2 days burns  95 t MGO reserve 40 t  # The Channel and the North Sea

port Rotterdam
```

Build the program, and give it the file:

    stet build -o refuel
    ./refuel examples/singapore-rotterdam.txt

```text
PURCHASES
Day  Port       Grade  Tons   Price       Fee        Cost  Test back  Tanks
  5  Colombo    VLSFO   880  540.00  5,000.00  480,200.00  day 10     1S: 600, 2: 280
 24  Algeciras  MGO      75  790.00  1,500.00   60,750.00  day 26     2: 75

Total cost 540,950.00. No plan costs less.

TANK LEVELS (tons; * is waiting for its test)
Day  Port               1P         1S          2           Aft
                size    600        600         400         250
  0  Singapore  arrive  480 VLSFO  250 VLSFO   -           60 MGO
  5  Colombo    arrive  470 VLSFO  -           -           60 MGO
                leave   470 VLSFO  600 VLSFO*  280 VLSFO*  60 MGO
 14  Jeddah     arrive  208 VLSFO  600 VLSFO   72 VLSFO    60 MGO
 24  Algeciras  arrive  -          360 VLSFO   -           60 MGO
                leave   -          360 VLSFO   75 MGO*     60 MGO
 30  Rotterdam  arrive  -          150 VLSFO   40 MGO      -

BURN ORDER
Leg  Toward     Grade  Reserve  Least usable  Day  Tank  Tons
  1  Colombo    VLSFO      150           470    0  1S     250
                                                4  1P      10
  2  Jeddah     VLSFO      150           208    5  1P     262
                                               10  2      208
  3  Algeciras  VLSFO      150           360   14  2       72
                                               15  1P     208
                                               19  1S     240
  4  Rotterdam  VLSFO      150           150   24  1S     210
  5  Rotterdam  MGO         40            40   28  Aft     60
                                               29  2       35

BALANCE (tons)
Grade  Start  Bought  Burned  Final
VLSFO    730     880    1460    150
MGO       60      75      95     40
```

"Least usable" is a leg's lowest level of tested fuel of its grade. A port has a "leave" row only if
fuel is bought there.

On a hard voyage, the search stops after about five seconds. It then prints its best plan, with the
most that another could save, in place of "No plan costs less". `--effort N` lets it search for
about N seconds, and `--round N` rounds deliveries up to multiples of N tons. Name `-` as the file
to read standard input.

| Exit code | Meaning |
|-|-|
| 0 | A plan was printed. |
| 1 | There is no safe plan. The message names a leg that can't be finished, and says why, or how much earlier the trouble may start. |
| 2 | The command or the file has a mistake. |
| 3 | The search stopped with no plan, though there may be one. |

## Writing a voyage

List the reserve and the tanks, and then the ports and legs in order, from a port to a port. Parts
in brackets are optional, and a `#` by itself starts a comment.

| Line | What it gives |
|-|-|
| `reserve TONS t` | The usable fuel to keep on every leg that has no reserve of its own. A file gives it once. |
| `tank NAME TONS t [holds TONS t GRADE [test DAYS days]]` | A tank's size, what it starts with, and the days until that fuel's test is back. |
| `takes GRADE [after cleaning DAYS days cost COST]` | A grade that the tank above may be filled with, and the cleaning that it needs first. A tank with no `takes` takes any grade, with no cleaning. |
| `port NAME` | A call at a port. |
| `sells GRADE at PRICE fee FEE test DAYS days` | An offer at the port above, which may have any number. The price is for each ton, and the fee is for each delivery, however many tanks it fills. The lab takes DAYS days. |
| `leg DAYS days burns TONS t GRADE [reserve TONS t]` | A passage, with its whole consumption and any reserve of its own. |

A leg burns its tons evenly over its days, with the running total rounded up to a whole ton. No
other grade can stand in for the leg's own, or count toward its reserve. Where the grade changes at
sea, write two legs in a row. Write days at a berth or at anchor as a leg too.

Tons and days are whole numbers, and money has up to two decimal places. The tanks may add up to
100,000 t, a leg may burn as much, and a voyage may take 3,650 days. A price, a fee or a cleaning's
cost may be up to 100,000,000.

## What's proved, and what's only tested

**Every plan is checked before it's printed,** rounded or not, by sailing it day by day. If it
breaks a rule, the program stops with no report. That check is proved to accept exactly the plans
that keep these rules:

- Fuel is bought only where it's sold, and goes only into an empty tank that has room for it. So
  different deliveries never share a tank.
- A tank is only filled with a grade that it takes. If the fill needs a cleaning, the tank is empty
  for all of that cleaning's days, which start no sooner than day 0.
- No fuel is burned before its test is due back, or on a leg that requires another grade.
- Each day burns exactly its share of the leg, and no tank gives more than it has.
- Tested fuel of the leg's grade is at or above the reserve at the end of every day, when it's
  lowest.

**These are proved too,** of every plan that passes:

- Each tank's level is what it started with, plus what went in, minus what was burned. For each
  grade, starting fuel plus purchases minus consumption equals final fuel, to the ton.
- The purchases are all of the plan's fills and no others, each listed once, on its day, and they
  add up to the balance's "Bought". A delivery costs its tons at the offer's price, plus one fee.
- Each cleaning that a fill needs is listed once, with its tank, grade, days and cost, and no other
  is. The total is the sum of the deliveries and the cleanings.
- Each leg burns all of its tons evenly, and its "Least usable" is right. Its lines in the burn
  order add up to the leg, and to what the plan burns from each tank.
- Rounding changes no port, offer, filled tank or cleaning. A delivery either stays as it was, or
  goes up by less than N tons to a multiple of N. What rounding is said to add is the rise in the
  total, which is the extra tons at their offers' prices.
- "Another could save at most" is the total less the search's figure for the least that any plan
  could cost. That this figure isn't above the total is checked on every run.

It's also proved that an accepted voyage starts and ends in port, that its ports fall between legs,
and that each offer is on the day of a call.

**All that the search says is only tested:** that no plan costs less, how much another could save,
that there's no plan, and which leg fails and why. Nothing proves that a plan is found whenever
there is one, or that the program never stops with no report.

**Reading the file and printing the report are only tested,** since the proofs start from the voyage
as it was read, and end at the figures before they're printed. The same goes for the days and the
order of the lines in the burn order, the order of the cleanings, and which deliveries are rounded
or pointed out. The last section says how far each test goes.

## The finer rules

NOTES.md has the few that aren't here.

### Comments and names

A `#` starts a comment, which runs to the end of the line, if it's the first thing on its line after
any indent, or if it's a word by itself. Anywhere else it's an ordinary character. So `FO#6` is a
grade, `tank #1 600 t` names a tank, and `port Pier #4` keeps its whole name, but
`leg 5 days burns 300 t FO #note` is a mistake.

A port's name may be several words, so a line that's run into it could be lost. A name is therefore
a mistake if it has `reserve`, `tank`, `sells` or `leg` anywhere before a word with a digit. It's
also a mistake if a word with a digit is directly followed by the word `t`, `day` or `days`, in any
case. So `port Kobeleg 9 days burns 450 t F` is refused, and `port Vopak Tank Terminal 2` is good.

That catches any whole `reserve`, `tank`, `sells` or `leg` line. **It can't catch** one that's also
cut short or mistyped, as in `port Kobeleg 9days burns 450t F`, or one that's run into a comment, as
in `port Kobe # busy leg 9 days burns 450 t F`.

A grade's case is ignored. A grade that no leg burns may be a misspelling, so each is pointed out,
with the spelling and the line of its first mention, and in that order. A leg of 0 t counts as
burning its grade.

    No leg burns VLSF0 (line 15), so none is bought or used. Check its spelling.

These lines follow the total cost, any saving and what rounding added. With exit 1 or 3, they follow
the message on standard error.

### The grades that a tank takes, and cleaning

A tank with `takes` lines is filled only with those grades. It may start with another, which is
burned as usual. Only blank lines, comments and other `takes` lines may come between a `takes` and
its tank, and a tank can't be given a grade twice.

- With `after cleaning`, the tank is cleaned before each fill of that grade, unless the last fuel
  that it held was the same grade. `holds 0 t MGO` says that it last held MGO. With no `holds`, it
  counts as having held some other grade.
- The cleaning takes the DAYS days just before the delivery, at sea or in port. Several tanks may be
  cleaned at once.
- COST is paid each time, and "No plan costs less" and the saving allow for it. DAYS and COST may be
  0.

examples/piraeus-rotterdam.txt has a cleaning that pays for itself. If a plan has cleanings, a
CLEANING table lists them, in order of first day and then of the tanks. If the file has a `takes`,
TANK LEVELS gets a `takes` row, which shows `any` for a tank with none. In such a file, a leg that
lacks room is explained by "no tank takes MGO" if that's so, and otherwise by "there aren't enough
empty tanks ready for MGO in time".

To take a tank out of service, comment out its `takes` lines too. A comment line whose first word is
exactly `tank`, after any `#`s and white space, ends the tank above, and a `takes` between it and
the next real tank is a mistake. That goes for a note such as `# tank was recoated` too, so write
`# Tank` there.

**This can't catch** a `tank` line that's deleted, or hidden in another way, as in
`# Tank 1S 500 t`, `# out: tank 1S 500 t` or a comment at the end of another line. Its `takes` lines
then go to the tank above, which only the report's `takes` row shows.

### The burn order

Tanks are burned in the *usual order*. First comes the one that must be empty soonest, for a
cleaning or a fill. Ties go to the one whose test was back first, then to the one with the fewest
tons, and then to the first in the file. That settles each day's tons. Within a leg, BURN ORDER
begins each day on yesterday's last tank, if that's burned, and lists the day's other tanks in the
usual order.

### Ordering in round figures

With `--round N`, where N is a whole number from 1 to 1000, the plan is chosen as usual. Then each
delivery, earliest first, is rounded up to a multiple of N tons, and the whole report shows the
rounded plan. The extra tons go into whichever of the delivery's tanks has the most room, or the
first in the file if there's a tie. With `--round 50`, the Singapore voyage buys 900 t and 100 t,
and says:

    Total cost 571,500.00. Rounding added 30,550.00 to the cheapest plan.

If the search stopped early, what rounding added gets a line of its own after the saving. The saving
is then measured from the rounded total, so it includes that amount. If rounding adds no tons, the
report is the same as without the option.

**A delivery isn't rounded if that would be unsafe,** because the extra tons don't fit in its tanks,
or would keep any tank from being empty for a later fill or cleaning. It stays as it was planned,
the others are still rounded, and the exit code is 0. A line on standard error points it out. Don't
round it up by hand, but try a smaller N.

### How cheap the plan is

With 8 tanks and 12 ports, the search ruled out every cheaper plan within a second in nearly every
trial with room to spare. It did in about three in four if a leg burns a quarter to a third of what
the ship holds, or if tanks have to be cleaned. Hundreds of tanks can take a few times as long as
the effort says.

**On a long voyage, read how much another plan could save.** This is the share of the total that it
came to, in about 1,000 trials of 4 to 24 tanks at the default effort:

| Voyage | Up to 25 ports | 40 to 50 ports | 100 ports |
|-|-|-|-|
| One grade, and a leg burns a tenth of what the ship holds | 0.1% at worst | 0.1% at worst | usually under 1%, and 5% at worst |
| One grade, and a leg burns more | under 1% | usually under 1%, and 9% at worst | usually 5% to 15%, and 18% at worst |
| Two grades that share tanks, with room to spare | under 1% | under 1% | about 1% at worst |
| Two grades that share barely enough tanks | a few percent, and 8% at worst | a few percent, and 8% at worst | a few percent, and 5% at worst |
| Tanks that have to be cleaned | usually under 4%, and 8% at worst | usually 1% to 4%, and 7% at worst | usually 2% to 6%, and 12% at worst |

The large figures can be real savings, even with room to spare, and they grow with the spread of the
prices. One voyage of 12 tanks and 50 ports, whose legs each burn a quarter of what the ship holds,
gets a plan that's 3.8% dearer than the cheapest, which `--effort 20` finds. With 100 ports it can
take `--effort 100` or more. The same file and effort always give the same plan. A higher effort is
a different search, and now and then ends on a slightly dearer plan.

**The plain way** is to fill every empty tank at every port, from the offer with the quickest test,
and burn in the usual order. It doesn't look ahead, so it burns the oldest tested fuel first.
Whenever that's safe, a voyage of one grade, no `takes` and up to 100 ports gets a plan, and never a
dearer one before rounding. It's tried on other voyages too, with each tank kept for one grade and
none cleaned, up to about 200 ports at the default effort.

**The search may find no plan, though there is one,** if the plain way isn't safe or the voyage has
more than about 200 ports. Where two grades share barely enough tanks, about one trial in 25 ended
with exit 3, even with 12 ports.

**Grades that share no tank are searched apart,** on as many cores as there are. So where each tank
takes just one grade, and starts with no other, the default effort settles the voyage if it settles
each grade alone within a second. If more than two such grades are hard, each can add about half to
the time, unless there's a core for it.

## For programmers

The rules are in src/plan.stet, and src/logbook.stet is the proved check. A *layout* (layout.stet)
sets tanks aside for offers, pricing.stet finds its cheapest quantities, and schedule.stet turns it
into a plan. planner.stet looks for the best layout through group_search.stet, where branch and
bound takes turns with simulated annealing. Each file begins by saying what it's for.

Run `stet prove --thorough`, and then `stet test --thorough --scripts`. The tests of the whole
command are in src/command/. These cover what isn't proved:

| What's tested | How | Up to |
|-|-|-|
| All that the search says, with `takes` and cleanings on up to 5 ports | model.tests tries every way to fill and burn. | 4 tanks of 5 t |
| The same, with prices in cents | linear_model.tests solves the rules as a linear program. Neither model shares code with the search. | 7 tanks of 9,000 t, 6 ports and 3 grades |
| The verdict and the saving beyond that size | test/follow_report.py makes voyages whose least cost is known, which have no `takes`. | 60 ports |
| No dearer plan than the plain way | plain_model.tests has a model of it. | 24 tanks and 100 ports |
| Grades in their own tanks | planner.tests compares drawn voyages with each grade alone, at a small effort. | 6 grades and 14 ports |
| The order of a day's tanks | passages.tests has a model. | 7 tanks and 5 ports |
| Which deliveries are rounded, and into which tank | rounding.tests has a model that allows for any burn order. | 7 tanks and 5 ports |
| Comments, commented-out tanks, lines in a port's name, and grades that no leg burns | The tests generate files. | A few tanks and ports |
| Reading the file, every column of the report, and pointing out unrounded deliveries | test/follow_report.py follows printed reports a ton at a time, including the awkward cases that it lists. | 20 tanks or 100 ports, and 40 ports with `--round` |
