# Reviews

## 2027-01-09, of 18c4790

### What I tried
- About 10,500 drawn voyages of up to 8 tanks and 10 ports, each written to fit a known plan, with
  twin tanks, ties, free fuel, late tests, `takes` and cleanings. I followed their reports a ton at
  a time, with and without `--round`, and ran them again with the tanks and offers shuffled, and
  with a tank made larger, freed of its `takes` or added. No plan was unsafe, no bill, verdict or
  saving was wrong, and nothing panicked.
- About 1,000 voyages of up to 30 tanks and 250 ports, many of them against the plain rule "fill
  every empty tank at every port". That found bug 1. With 20 tanks and 3,650 ports, a run took 5 s
  and 930 MB, and ended with exit 3.
- A byte-order mark, CRLF, odd spaces, odd numbers, `#` in names, a file given twice or cut short,
  the report piped back in, bad values for `--round`, and lines run together. That found bug 2.

### Bugs
**1. No plan is found for easy voyages of 60 to 100 ports, with one grade and room to spare.**

```sh
voyage() {  # tanks, ports, tons for each leg
  echo 'reserve 200 t'
  for i in $(seq $1); do echo "tank T$i 500 t holds $((i > $1 / 2 ? 0 : 500)) t F"; done
  for i in $(seq $2); do
    printf 'port P%s\nsells F at %s fee 3000 test 3 days\nleg 7 days burns %s t F\n' \
      $i $((500 + i * 37 % 100)) $3
  done
  echo 'port End'
}
voyage 12 60 1500 | tmp/main -
```

- *The right answer* is a plan. Half of the tanks start full, and a leg burns a quarter of what the
  ship holds. Filling three empty tanks at each port, and burning the three oldest, always leaves
  1,500 t usable. README.md allows for finding no plan only "with several hundred ports, or with
  about 40 if the tanks are barely enough", and says that up to 100 ports usually get within 1%.
- *The program* exits with 3: "no plan was found, but there may be one: try a higher --effort".
  `--effort 10` finds one. `voyage 8 100 1000` and `voyage 16 100 1200` end with 3 too.
  `voyage 12 100 1500` still does at `--effort 20`. `voyage 24 100 4000` still does at
  `--effort 100`, after 35 s, and got a plan at `--effort 300`, after 81 s.

**2. A line that's run into a port's name with no space between is lost, and the plan is then wrong.**
This is minor: it takes a typing slip, and the long name shows in the tables.

```text
reserve 50 t
tank A 900 t
port Busan
sells F at 500 fee 0 test 0 days
leg 2 days burns 100 t F
port Kobeleg 9 days burns 450 t F
leg 1 day burns 50 t F
port Guam
```

- *The right answer* is exit 2 for line 6, as `port Kobe leg 9 days …` gets. NOTES.md has two lines
  that were run together refused, and this is what deleting one line break leaves.
- *The program* exits with 0, buys 200 t where the voyage needs 650 t, and says "No plan costs less".
  An offer is lost in the same way. In examples/singapore-rotterdam.txt, `port Colombosells VLSFO …`
  or `port Colombo Sells VLSFO …` gives 616,850.00 as the least cost, in place of 540,950.00.

### For the owner to decide
These are as README.md or NOTES.md describes them, but could hurt.

- **A delivery that `--round` leaves alone isn't marked in the report** (open question 1 in NOTES.md).
  The line goes to standard error and the exit code is 0, so a saved or printed report has no
  warning against rounding it by hand. It's left alone even if a spare tank is empty: with empty
  tanks of 900 t and 400 t and one leg of 890 t, `--round 200` orders 890 t.
- **A plan from a search that stopped early can be 5% dearer, even with room to spare.**
  `voyage 12 50 1500` costs 39,252,964.00, and `--effort 100` finds 37,327,733.00. The saving that's
  printed is true, but README.md leads one to expect under 1%.
