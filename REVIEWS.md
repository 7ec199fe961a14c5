# Reviews

## 2027-01-09, of 18c4790

### What I tried
- About 10,500 drawn voyages of up to 8 tanks and 10 ports, each written to fit a known plan, with
  twin tanks, ties, free fuel, late tests, `takes` and cleanings. I followed their reports a ton at
  a time, with and without `--round`, and ran them again with the tanks and offers shuffled, and
  with a tank made larger, freed of its `takes` or added. No plan was unsafe, no bill, verdict or
  saving was wrong, and nothing panicked.
- About 1,000 voyages of up to 30 tanks and 250 ports, many of them against the plain rule "fill
  every empty tank at every port". That found bug 1. With 20 tanks and 3,650 ports, a run took 5 s
  and 930 MB, and ended with exit 3.
- A byte-order mark, CRLF, odd spaces, odd numbers, `#` in names, a file given twice or cut short,
  the report piped back in, bad values for `--round`, and lines run together. That found bug 2.

### Bugs
**1. No plan is found for easy voyages of 60 to 100 ports, with one grade and room to spare.**

```sh
voyage() {  # tanks, ports, tons for each leg
  echo 'reserve 200 t'
  for i in $(seq $1); do echo "tank T$i 500 t holds $((i > $1 / 2 ? 0 : 500)) t F"; done
  for i in $(seq $2); do
    printf 'port P%s\nsells F at %s fee 3000 test 3 days\nleg 7 days burns %s t F\n' \
      $i $((500 + i * 37 % 100)) $3
  done
  echo 'port End'
}
voyage 12 60 1500 | tmp/main -
```

- *The right answer* is a plan. Half of the tanks start full, and a leg burns a quarter of what the
  ship holds. Filling three empty tanks at each port, and burning the three oldest, always leaves
  1,500 t usable. README.md allows for finding no plan only "with several hundred ports, or with
  about 40 if the tanks are barely enough", and says that up to 100 ports usually get within 1%.
- *The program* exits with 3: "no plan was found, but there may be one: try a higher --effort".
  `--effort 10` finds one. `voyage 8 100 1000` and `voyage 16 100 1200` end with 3 too.
  `voyage 12 100 1500` still does at `--effort 20`. `voyage 24 100 4000` still does at
  `--effort 100`, after 35 s, and got a plan at `--effort 300`, after 81 s.

**2. A line that's run into a port's name with no space between is lost, and the plan is then wrong.**
This is minor: it takes a typing slip, and the long name shows in the tables.

```text
reserve 50 t
tank A 900 t
port Busan
sells F at 500 fee 0 test 0 days
leg 2 days burns 100 t F
port Kobeleg 9 days burns 450 t F
leg 1 day burns 50 t F
port Guam
```

- *The right answer* is exit 2 for line 6, as `port Kobe leg 9 days …` gets. NOTES.md has two lines
  that were run together refused, and this is what deleting one line break leaves.
- *The program* exits with 0, buys 200 t where the voyage needs 650 t, and says "No plan costs less".
  An offer is lost in the same way. In examples/singapore-rotterdam.txt, `port Colombosells VLSFO …`
  or `port Colombo Sells VLSFO …` gives 616,850.00 as the least cost, in place of 540,950.00.

### For the owner to decide
These are as README.md or NOTES.md describes them, but could hurt.

- **A delivery that `--round` leaves alone isn't marked in the report** (open question 1 in NOTES.md).
  The line goes to standard error and the exit code is 0, so a saved or printed report has no
  warning against rounding it by hand. It's left alone even if a spare tank is empty: with empty
  tanks of 900 t and 400 t and one leg of 890 t, `--round 200` orders 890 t.
- **A plan from a search that stopped early can be 5% dearer, even with room to spare.**
  `voyage 12 50 1500` costs 39,252,964.00, and `--effort 100` finds 37,327,733.00. The saving that's
  printed is true, but README.md leads one to expect under 1%.

## 2027-01-09, of 389e1eb

The program hasn't changed since the review above, so its two bugs are still open.

### What I tried
- About 4,300 drawn voyages of 3 to 5 small tanks and 7 to 26 ports, with `takes` and cleanings, which
  is longer than the models in the tests go. I compared each with a separate program that tries every
  way to fill and burn. No "No plan costs less", saving, "no plan" or named leg was wrong.
- About 14,000 voyages in real tons on which each tank takes one grade, against the same voyage planned
  a grade at a time. No verdict or saving was wrong, but that found both bugs.
- About 9,400 voyages of up to 8 tanks and 13 ports, with up to 8 suppliers of each grade at a port,
  and single runs with 200 suppliers, 200 unused grades or 1,000 tanks. Nothing panicked or overran.
- Lines commented out, invisible characters, a link, a folder, an empty file and a full disk.

### Bugs
**1. It takes minutes to learn that an ordinary voyage has no plan, and the default run never says so.**

```sh
voyage() {  # ports before the two diesel legs
  echo 'reserve 100 t'
  for t in 700 800 900; do printf 'tank F%s %s t holds %s t VLSFO\ntakes VLSFO\n' $t $t $t; done
  printf 'tank D1 100 t holds 100 t MGO\ntakes MGO\ntank D2 100 t\ntakes MGO\n'
  for i in $(seq $1); do
    printf 'port P%s\nsells VLSFO at %s fee 3000 test 3 days\nleg 7 days burns 400 t VLSFO\n' \
      $i $((500 + i * 37 % 100))
  done
  printf 'port A\nsells MGO at 800 fee 2000 test 3 days\nleg 3 days burns 50 t MGO reserve 0 t\n'
  printf 'port B\nsells MGO at 800 fee 2000 test 0 days\nleg 3 days burns 200 t MGO reserve 0 t\n'
  echo 'port End'
}
voyage 11 | tmp/main -
```

- *The right answer* is exit 1 within seconds, naming leg 13 and MGO. D1 still holds 50 t at B, so it
  can't be filled, and D2 adds only 100 t. That's 150 t for a leg of 200 t, whatever VLSFO is bought.
  `voyage 7` says so in 0.01 s, and with that leg at 150 t, `voyage 11` gets its cheapest plan at once.
- *The program* exits with 3: "no plan was found, but there may be one: try a higher --effort". It
  still does at `--effort 100`, after 79 s. It gave the right answer at `--effort 300`, after 242 s.
  `voyage 10` ends with 3 too, even at `--effort 20`. Of the 3,600 among those 14,000 voyages that had no
  plan, 72 ended with 3, though each was settled within seconds when planned a grade at a time.

**2. No plan is found for a voyage of 5 tanks and 16 ports that has one.** This is rare: I saw it once
in those 14,000. Unlike bug 1 of the last review, the voyage is short and its tanks are tight.

```sh
tank() { printf 'tank %s %s t holds %s t %s\ntakes %s\n' $1 $2 $3 $4 $4; }
call() {  # a name, the days to the next port, the days on diesel, and each GRADE:PRICE:FEE:TEST
  echo "port $1"; days=$2 diesel=$3; shift 3
  for offer; do printf 'sells %s at %s fee %s test %s days\n' $(echo $offer | tr : ' '); done
  [ $days = 0 ] || echo "leg $days days burns $((days * 60)) t F"
  [ $diesel = 0 ] || echo "leg $diesel days burns $((diesel * 60)) t G reserve 30 t"
}
tight() {
  echo 'reserve 100 t'
  tank F1 700 700 F; tank F2 500 500 F; tank G1 150 150 G; tank G2 350 350 G; tank G3 350 0 G
  call A 10 0
  call B 8 0 F:661:5000:5 G:812:1000:2
  call C 3 0 F:647:3500:5
  call D 7 0 F:548:2500:2
  call E 8 1 F:546:3000:3 G:799:5500:5 G:800:1000:4
  call F 12 3 F:641:1000:2 G:793:4500:2 G:798:2000:3
  call G 4 1 F:624:4500:3 G:766:2500:2 G:772:5000:2
  call H 5 0 F:580:1500:4 F:583:2000:3 G:858:3000:3 G:858:1000:3
  call I 10 0 F:596:4500:2
  call J 5 0 F:644:5000:4 F:646:2500:4
  call K 9 3 F:668:4500:5
  call L 10 0 F:532:5500:2
  call M 8 0 F:534:3500:4
  call N 0 3 F:591:1000:3
  call O 9 0 G:767:1500:3 G:768:4500:5
  call P 0 0
}
tight | tmp/main -
```

- *The right answer* is a plan, and the cheapest costs 3,323,560.00. README.md allows for finding none
  on barely enough tanks only at about 40 ports. Each grade alone gets its plan in under 0.1 s, and the
  two share no tank.
- *The program* exits with 3. `--effort 10` finds the plan.

### For the owner to decide
- **Commenting out a tank gives its `takes` lines to the tank above, with no warning.** That's as
  README.md describes it, but it's the natural way to take a tank out of service. Here the plan puts
  150 t of HFO into the diesel tank, with no cleaning, and exits with 0. Only the `takes` row shows why.

  ```text
  reserve 0 t
  tank Diesel 200 t
    takes MGO
  # tank 1S 500 t
    takes HFO
  tank 1P 500 t
    takes HFO
  port A
  sells HFO at 400 fee 0 test 0 days
  leg 5 days burns 650 t HFO
  leg 1 day burns 0 t MGO
  port B
  ```
