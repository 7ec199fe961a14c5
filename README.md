# Where the Ship Refuels

`refuel` chooses where a ship buys fuel, which tanks it fills and which it burns first. It keeps
deliveries in separate tanks and untested fuel out of the engine, holds a reserve, and spends as
little as it can.

    stet build -o refuel
    ./refuel examples/singapore-rotterdam.txt

```text
PURCHASES
Day  Port       Grade  Tons   Price       Fee        Cost  Test back  Tanks
  5  Colombo    VLSFO   880  540.00  5,000.00  480,200.00  day 10     1S: 600, 2: 280
 24  Algeciras  MGO      75  790.00  1,500.00   60,750.00  day 26     2: 75

Total cost 540,950.00. No plan costs less.

TANK LEVELS (tons; * is waiting for its test)
Day  Port               1P         1S          2           Aft
                size    600        600         400         250
  0  Singapore  arrive  480 VLSFO  250 VLSFO   -           60 MGO
  5  Colombo    arrive  470 VLSFO  -           -           60 MGO
                leave   470 VLSFO  600 VLSFO*  280 VLSFO*  60 MGO
 14  Jeddah     arrive  208 VLSFO  600 VLSFO   72 VLSFO    60 MGO
 24  Algeciras  arrive  -          360 VLSFO   -           60 MGO
                leave   -          360 VLSFO   75 MGO*     60 MGO
 30  Rotterdam  arrive  -          150 VLSFO   40 MGO      -

BURN ORDER
Leg  Toward     Grade  Reserve  Least usable  Day  Tank  Tons
  1  Colombo    VLSFO      150           470    0  1S     250
                                                4  1P      10
  2  Jeddah     VLSFO      150           208    5  1P     262
                                               10  2      208
  3  Algeciras  VLSFO      150           360   14  2       72
                                               15  1P     208
                                               19  1S     240
  4  Rotterdam  VLSFO      150           150   24  1S     210
  5  Rotterdam  MGO         40            40   28  Aft     60
                                               29  2       35

BALANCE (tons)
Grade  Start  Bought  Burned  Final
VLSFO    730     880    1460    150
MGO       60      75      95     40
```

"Least usable" is the leg's lowest level of tested fuel of its grade. A port has a "leave" row only
if fuel is bought there.

Tanks are burned in the *usual order*: first the one that must be empty soonest, for a cleaning or a
fill, then the one whose test was back first, then the one with the fewest tons, and then the first in
the file. That settles each day's tons. Within a leg, BURN ORDER begins each day on yesterday's last
tank, if that's burned, and lists the day's other tanks in the usual order.

## The voyage file

List the reserve and the tanks, and then the ports and legs in order, from a port to a port. Name
`-` as the file to read standard input. Parts in brackets are optional.

| Line | Meaning |
|-|-|
| `reserve TONS t` | The usable fuel to keep on every leg. |
| `tank NAME TONS t [holds TONS t GRADE [test DAYS days]]` | A tank's size, what it starts with, and the days until that fuel's test is back. |
| `takes GRADE [after cleaning DAYS days cost COST]` | A grade that the tank above may be filled with, and the cleaning that it needs first. |
| `port NAME` | A call. |
| `sells GRADE at PRICE fee FEE test DAYS days` | An offer at the port above: a price for each ton, a fee for each delivery, and the days that the lab takes. A port may have any number. |
| `leg DAYS days burns TONS t GRADE [reserve TONS t]` | A passage, with its whole consumption and its own reserve, if it has one. |

Where the grade changes at sea, write two legs in a row. Write days at a berth or at anchor as a leg
too. Tons and days are whole numbers, and money has up to two decimal places. The tanks may add up to
100,000 t, a leg may burn as much, a voyage may take 3,650 days, and a price, a fee or a
cleaning's cost may be 100,000,000.

A `#` starts a comment, which runs to the end of the line, in just two places:

- as the first thing on its line, after any indent, whatever follows it;
- as a word by itself, with white space before it, and white space or the line's end after it.

Anywhere else it's an ordinary character. So `FO#6` is a grade, `tank #1 600 t` names a tank, and
`port Pier #4` keeps its whole name. `leg 5 days burns 300 t FO #note` is a mistake.

A port's name may be several words, so a line that's run into it could be lost. A name is a mistake if
it has `reserve`, `tank`, `sells` or `leg` anywhere before a word with a digit, or if a word with a
digit is directly followed by the word `t`, `day` or `days`, in any case. So
`port Kobeleg 9 days burns 450 t F` is refused, and `port Vopak Tank Terminal 2` is good. That catches
any whole `reserve`, `tank`, `sells` or `leg` line. It can't catch one that's also cut short or
mistyped, as in `port Kobeleg 9days burns 450t F`, or one that's run into a comment, as in
`port Kobe # busy leg 9 days burns 450 t F`.

A grade's case is ignored. The file may name a grade that no leg burns, but that may be a misspelling,
so each one gets a line, with the spelling and the line of its first mention, and in that order:

    No leg burns VLSF0 (line 15), so none is bought or used. Check its spelling.

A leg of 0 t counts as burning its grade. With a plan, these lines come straight after the total cost,
any saving and what rounding added. With exit 1 or 3, they follow the message on standard error.

## The grades that a tank takes, and cleaning

A tank with `takes` lines is filled only with those grades. It may start with another, which is burned
as usual. A tank with none takes any grade, with no cleaning. Only blank lines, comments and other
`takes` lines may come between a `takes` and its tank, and a tank can't be given a grade twice.

- With `after cleaning`, the tank is cleaned before each fill of that grade, unless the last fuel that
  it held was that same grade. `holds 0 t MGO` says that it last held MGO. With no `holds`, it counts
  as having held some other grade.
- The cleaning takes the DAYS days just before the delivery, at sea or in port, and the tank is empty
  throughout. None starts before day 0, and several tanks may be cleaned at once.
- Each cleaning costs its COST, each time. That's part of the total cost, so "No plan costs less" and
  the saving allow for it. DAYS and COST may be 0.
- The tank that must be empty soonest, for a cleaning or a fill, is burned first.

To take a tank out of service, comment out its `takes` lines too. A comment line whose first word is
exactly `tank`, after any `#`s and white space, ends the tank above, and a `takes` between it and the
next real tank is a mistake. That goes for a note such as `# tank was recoated` too, so write `# Tank`
there. It can't catch a `tank` line that's deleted, or hidden in another way, as in `# Tank 1S 500 t`,
`# out: tank 1S 500 t` or a comment at the end of another line. Its `takes` lines then go to the tank
above, which only the report's `takes` row shows.

In examples/piraeus-rotterdam.txt, the diesel tank is still full at Sines, where MGO is 200 a ton
cheaper than at Brest. But tank 2 can be cleaned for it:

    tank 2 400 t holds 300 t VLSFO
      takes VLSFO
      takes MGO after cleaning 3 days cost 12000

So the plan burns tank 2 dry by the start of day 3, and pays 12,000 to save 40,000:

```text
PURCHASES
Day  Port       Grade  Tons   Price       Fee        Cost  Test back  Tanks
  5  Algeciras  VLSFO   400  560.00  3,500.00  227,500.00  day 7      1P: 400
  6  Sines      MGO     200  700.00  2,000.00  142,000.00  day 8      2: 200

CLEANING
From  Ready  Tank  For       Cost
   3      6  2     MGO  12,000.00

Total cost 381,500.00. No plan costs less.

TANK LEVELS (tons; * is waiting for its test)
Day  Port               1P          2          Diesel   1S
                size    500         400        200      400
                takes   VLSFO       VLSFO/MGO  MGO      VLSFO
...
```

CLEANING is only printed if the plan has any, in order of first day and then of the tanks. The `takes`
row is only printed if the file has a `takes`, and shows `any` for a tank with none. In such a file, a
leg that lacks room is explained by "no tank takes MGO" if that's so, and otherwise by "there aren't
enough empty tanks ready for MGO in time".

## Ordering in round figures

With `--round N`, where N is a whole number of tons from 1 to 1000, the plan is chosen as usual, and
then each delivery is rounded up to a multiple of N. The ports, the offers, the tanks that are filled
and the cleanings don't change. The extra tons cost the offer's price, with no further fee, and go
into whichever of the delivery's tanks has the most room, or the first in the file if there's a tie.
The whole report shows the rounded plan:

    ./refuel examples/singapore-rotterdam.txt --round 50

```text
PURCHASES
Day  Port       Grade  Tons   Price       Fee        Cost  Test back  Tanks
  5  Colombo    VLSFO   900  540.00  5,000.00  491,000.00  day 10     1S: 600, 2: 300
 24  Algeciras  MGO     100  790.00  1,500.00   80,500.00  day 26     2: 100

Total cost 571,500.00. Rounding added 30,550.00 to the cheapest plan.
...
```

If the search stopped early, `Rounding added 30,550.00.` follows its two lines. The most that another
plan could save is then measured from the rounded total, so it includes that amount. If rounding adds
no tons, the report is the same as without the option.

**A delivery isn't rounded if that would be unsafe:** if the extra tons don't fit in its tanks, or
would keep any tank from being empty for a later fill or cleaning. It stays as it was planned, the
others are still rounded, earliest first, and the exit code is 0. Each one gets a line on standard
error. Don't round it up by hand, but try a smaller N:

    refuel: The 114 t of HFO at Alma (day 0) isn't rounded, since 150 t would overfill a tank or keep one from being empty in time.

## How cheap the plan is

The search stops once it has ruled out every cheaper plan, and then prints "No plan costs less". With
8 tanks and 12 ports, that took under a second in nearly every trial with room to spare. It did in
about three in four if a leg burns a quarter to a third of what the ship holds, or if tanks have to be
cleaned. Otherwise it stops within about five seconds, or N with `--effort N`, and prints its best plan
with the most that another could save. Hundreds of tanks can take a few times as long.

**On a long voyage, read that figure.** This is the share of the total that it came to, in about 1,000
trials of 4 to 24 tanks at the default effort:

| Voyage | Up to 25 ports | 40 to 50 ports | 100 ports |
|-|-|-|-|
| One grade, and a leg burns a tenth of what the ship holds | 0.1% at worst | 0.1% at worst | usually under 1%, and 5% at worst |
| One grade, and a leg burns more | under 1% | usually under 1%, and 9% at worst | usually 5% to 15%, and 18% at worst |
| Two grades that share tanks, with room to spare | under 1% | under 1% | about 1% at worst |
| Two grades that share barely enough tanks | a few percent, and 8% at worst | a few percent, and 8% at worst | a few percent, and 5% at worst |
| Tanks that have to be cleaned | usually under 4%, and 8% at worst | usually 1% to 4%, and 7% at worst | usually 2% to 6%, and 12% at worst |

The large figures can be real savings, even with room to spare, and they grow with the spread of the
prices. One voyage of 12 tanks and 50 ports, whose legs each burn a quarter of what the ship holds, gets
a plan that's 3.8% dearer than the cheapest, which `--effort 20` finds. With 100 ports it can take
`--effort 100` or more.

**The plain way** is to fill every empty tank at every port, from the offer with the quickest test, and
burn the oldest tested fuel first. Whenever that's safe, a voyage of one grade, no `takes` and up to
100 ports gets a plan, and never a dearer one before rounding. It's tried on other voyages too, with
each tank kept for one grade and none cleaned, up to about 200 ports at the default effort.

**Grades that share no tank are searched apart,** on as many cores as there are. So where each tank
takes just one grade, and starts with no other, the default effort settles the voyage if it settles
each grade alone within a second. If more than two such grades are hard, each can add about half to the
time, unless there's a core for it.

It may find no plan, though there is one, if the plain way isn't safe or the voyage has more than about
200 ports. Where two grades share barely enough tanks, about one trial in 25 ended with exit 3, even
with 12 ports. The effort is counted in steps, so the same file and effort always give the same plan.
A higher effort is a different search, and now and then ends on a slightly dearer plan.

| Exit code | Meaning |
|-|-|
| 0 | A plan was printed. |
| 1 | There is no safe plan. The message names a leg that can't be finished, and says why, or how much earlier the trouble may start. |
| 2 | The command or the file has a mistake. |
| 3 | The search stopped with no plan, though there may be one. |

## What's proved, checked and tested

**Checked on every run.** Before a plan is printed, rounded or not, it's sailed day by day. If it breaks
a rule, the program stops with no report. That check (src/logbook.stet) is **proved** to accept exactly
the plans that keep these rules (src/plan.stet):

- Fuel is bought only where it's sold, and goes only into an empty tank that has room for it. So
  different deliveries never share a tank.
- A tank is only filled with a grade that it takes. If the fill needs a cleaning, the tank is empty for
  all of that cleaning's days, which start no sooner than day 0.
- No fuel is burned before its test is due back, or on a leg that requires another grade.
- Each day burns exactly its share of the leg, and no tank gives more than it has.
- Tested fuel of the leg's grade is at or above the reserve at the end of every day, when it's lowest.

**Also proved,** of every plan that passes:

- **Levels and balance.** Each tank's level is what it started with, plus what went in, minus what was
  burned. For each grade, starting fuel plus purchases minus consumption equals final fuel, to the ton.
- **The bill.** The purchases are all of the plan's fills and no others, each listed once, on its day.
  A delivery costs its tons at the offer's price, plus one fee. The tons listed for a grade are the
  balance's "Bought". The total is the sum of the deliveries and the cleanings.
- **The cleanings.** Each one that a fill needs is listed and billed once, with its tank, grade, days
  and cost, and no other is.
- **Each leg.** It burns all of its tons, at a steady rate, with the running total rounded up to a
  whole ton each day. "Least usable" is the lowest that its tested fuel gets, and is at or above its
  reserve. Its lines in the burn order add up to the leg, and to what the plan burns from each tank.
- **"Another could save at most"** is the total less the search's figure for the least that any plan
  could cost. That this figure isn't above the total is checked on every run. That no plan costs less
  than it is only tested.
- **Rounding** changes no port, offer, filled tank or cleaning. Each delivery either stays as it was,
  or goes up by less than N tons to a multiple of N. What it's said to add is the total less the total
  before rounding, and is the extra tons at their offers' prices. That a delivery is rounded whenever
  that's safe, and that you're told when it isn't, are only tested.

Of any file that's accepted, it's proved that the voyage starts and ends in port, that ports fall
between legs, and that each offer is on the day of a call.

**Where the proofs stop.** They start from the voyage as it was read, and end at the figures before
they're printed. So they don't show that every line of your file was read as you meant it. Nor do they
show that a plan is found whenever there is one, or rule out the program stopping with no report.

**Only tested:**

- **All that the search says:** that no plan costs less, how much another could save, that there's no
  plan, and which leg fails and why. These are compared with two models that share no code with the
  search. One (src/model.tests) tries every way to fill and burn, on up to 4 tanks of up to 5 t. The
  other (src/linear_model.tests) solves the rules as a linear program, on up to 7 tanks of up to
  9,000 t, 6 ports, three grades and prices in cents. Both cover `takes` and cleanings, on up to 5
  ports. Beyond that size, the verdict and the saving are tested only on 60-port voyages that are made
  so that their least cost is known, and those have no `takes`.
- **That there's a plan wherever the plain way is safe, and no dearer one.** It's compared with a model
  (src/plain_model.tests), on up to 24 tanks and 100 ports.
- **That grades in their own tanks are settled as soon as each alone.** Drawn voyages of up to 6 grades
  and 14 ports are compared with the same voyages planned a grade at a time, at a small effort.
- **The order of a day's tanks in the burn order.** It's compared with a model (src/passages.tests), on
  up to 7 tanks and 5 ports.
- **Which deliveries are rounded, and which tank gets the extra tons.** These are compared with a model
  (src/rounding.tests) that allows for any burn order, on up to 7 tanks and 5 ports. The script below
  checks the wording, and that each delivery that's left alone is pointed out, on up to 40 ports.
- **Telling comments from names, refusing a `takes` under a commented-out tank or a line in a port's
  name, and pointing out the grades that no leg burns.** These are tested on drawn files.
- **Reading the file's numbers and names, printing the tables, the order of the cleanings, and the
  days of the lines in the burn order.** A script (test/follow_report.py) follows printed
  reports of up to 20 tanks or 100 ports a ton at a time, and checks every column. They include starting
  fuel that waits for its test, a change of grade at sea, two deliveries of one grade at a port, a port
  that sells nothing, and a tank that's cleaned twice.

## How it works

A *layout* (src/layout.stet) sets tanks aside for offers, which settles the cleanings too. Given one,
the cheapest quantities are a flow problem (src/quantities.stet), and the tank that's needed soonest is
burned first (src/schedule.stet). src/planner.stet looks for the best layout by branch and bound
(src/exact_search.stet, with its bound in src/outlook.stet and src/cleaning_bound.stet), taking turns with
simulated annealing (src/annealing.stet), which can start from the plain way (src/plain_way.stet). It
does that for each group of grades that shares no tank with the others (src/groups.stet).
src/rounding.stet then tops up one delivery at a time, and keeps each change that the logbook accepts.
