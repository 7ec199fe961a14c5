// Runs the real main on a simulated machine. The tests of each topic are in command/.
import server/scenarios { CommandResult, run_command }

with scenarios

// The cheap fuel at Brava needs an empty tank, and two days for its test.
pub const two_calls = """
  reserve 10 t
  tank A 100 t holds 30 t HFO
  tank B 100 t
  port Alma
    sells HFO at 900 fee 50 test 1 day
  leg 5 days burns 50 t HFO
  port Brava
    sells HFO at 100.25 fee 50 test 2 days
  leg 5 days burns 50 t HFO
  port Cruz
  """

// Runs the command on a new machine, whose only file is `two_calls` as voyage.txt.
pub fn refuel(arguments: Str, input: Str = "") -> CommandResult {
  var answer = CommandResult {}
  scenarios.run(main, autostart: false, files: [("voyage.txt", two_calls)], () => {
    answer = run_command(arguments, input: input)
  })

  answer
}

// The answer when there's no safe plan. `unburned` is a grade that no leg burns, with its line.
pub fn refusal(leg: Str, reserve: Int, cause: Str, unburned: Str? = none) -> CommandResult {
  var stderr = "refuel: no plan gets through leg {leg} with its reserve of {reserve} t: {cause}\n"
  if unburned is some(grade) {
    stderr += "refuel: No leg burns {grade}, so none is bought or used. Check its spelling.\n"
  }

  CommandResult { exit_code: 1, stderr }
}

// The answer to a mistake in the command or the file.
pub fn mistake(message: Str) -> CommandResult {
  CommandResult { exit_code: 2, stderr: "refuel: {message}\n" }
}

test "a voyage is planned from a file or from standard input" {
  stdout = """
    PURCHASES
    Day  Port   Grade  Tons   Price    Fee       Cost  Test back  Tanks
      0  Alma   HFO      50  900.00  50.00  45,050.00  day 1      B: 50
      5  Brava  HFO      30  100.25  50.00   3,057.50  day 7      A: 30

    Total cost 48,107.50. No plan costs less.

    TANK LEVELS (tons; * is waiting for its test)
    Day  Port           A        B
                size    100      100
      0  Alma   arrive  30 HFO   -
                leave   30 HFO   50 HFO*
      5  Brava  arrive  -        30 HFO
                leave   30 HFO*  30 HFO
     10  Cruz   arrive  10 HFO   -

    BURN ORDER
    Leg  Toward  Grade  Reserve  Least usable  Day  Tank  Tons
      1  Brava   HFO         10            20    0  A       30
                                                 3  B       20
      2  Cruz    HFO         10            10    5  B       30
                                                 8  A       20

    BALANCE (tons)
    Grade  Start  Bought  Burned  Final
    HFO       30      80     100     10

    """
  expect refuel("voyage.txt") == CommandResult { stdout }
  expect refuel("-", two_calls) == CommandResult { stdout }
}

test "rounding leaves a round delivery and a cleaning as they are" {
  input = """
    reserve 50 t
    tank 1 600 t holds 250 t VLSFO
      takes VLSFO
    tank 2 400 t holds 100 t VLSFO
      takes VLSFO
      takes MGO after cleaning 2 days cost 9000
    tank 3 500 t
      takes VLSFO
    port Malta
      sells VLSFO at 571 fee 3000 test 2 days
    leg 6 days burns 300 t VLSFO
    leg 1 day burns 50 t VLSFO
    port Sines
      sells MGO at 702.35 fee 2000 test 1 day
    leg 3 days burns 150 t VLSFO
    leg 3 days burns 114 t MGO reserve 20 t
    port Hamburg
    """
  stdout = """
    PURCHASES
    Day  Port   Grade  Tons   Price       Fee        Cost  Test back  Tanks
      0  Malta  VLSFO   200  571.00  3,000.00  117,200.00  day 2      3: 200
      7  Sines  MGO     150  702.35  2,000.00  107,352.50  day 8      2: 150

    CLEANING
    From  Ready  Tank  For      Cost
       5      7  2     MGO  9,000.00

    Total cost 233,552.50. Rounding added 11,237.60 to the cheapest plan.

    TANK LEVELS (tons; * is waiting for its test)
    Day  Port             1          2          3
                  size    600        400        500
                  takes   VLSFO      VLSFO/MGO  VLSFO
      0  Malta    arrive  250 VLSFO  100 VLSFO  -
                  leave   250 VLSFO  100 VLSFO  200 VLSFO*
      7  Sines    arrive  -          -          200 VLSFO
                  leave   -          150 MGO*   200 VLSFO
     13  Hamburg  arrive  -          36 MGO     50 VLSFO

    BURN ORDER
    Leg  Toward   Grade  Reserve  Least usable  Day  Tank  Tons
      1  Sines    VLSFO       50           250    0  2      100
                                                  2  1      200
      2  Sines    VLSFO       50           200    6  1       50
      3  Hamburg  VLSFO       50            50    7  3      150
      4  Hamburg  MGO         20            36   10  2      114

    BALANCE (tons)
    Grade  Start  Bought  Burned  Final
    VLSFO    350     200     500     50
    MGO        0     150     114     36

    """
  expect refuel("- --round 25", input) == CommandResult { stdout }
}

test "the extra tons go into the tank with room, which may change the burn order" {
  input = """
    reserve 100 t
    tank 1 300 t holds 300 t VLSFO
    tank 2 400 t
    tank 3 700 t
    port Santos
      sells VLSFO at 548.50 fee 4000 test 3 days
      sells MG0 at 810 fee 2000 test 2 days
    leg 4 days burns 180 t VLSFO
    leg 20 days burns 921 t VLSFO
    port Durban
    """
  stdout = """
    PURCHASES
    Day  Port    Grade  Tons   Price       Fee        Cost  Test back  Tanks
      0  Santos  VLSFO  1000  548.50  4,000.00  552,500.00  day 3      2: 300, 3: 700

    Total cost 552,500.00. Rounding added 54,301.50 to the cheapest plan.
    No leg burns MG0 (line 7), so none is bought or used. Check its spelling.

    TANK LEVELS (tons; * is waiting for its test)
    Day  Port            1          2           3
                 size    300        400         700
      0  Santos  arrive  300 VLSFO  -           -
                 leave   300 VLSFO  300 VLSFO*  700 VLSFO*
     24  Durban  arrive  -          -           199 VLSFO

    BURN ORDER
    Leg  Toward  Grade  Reserve  Least usable  Day  Tank  Tons
      1  Durban  VLSFO      100           165    0  1      180
      2  Durban  VLSFO      100           199    4  1      120
                                                 6  2      300
                                                13  3      501

    BALANCE (tons)
    Grade  Start  Bought  Burned  Final
    VLSFO    300    1000    1101    199
    MG0        0       0       0      0

    """
  expect refuel("- --round 100", input) == CommandResult { stdout }
}

test "with nothing to buy, there's nothing to round" {
  input = """
    reserve 100 t
    tank 1 500 t holds 433 t VLSFO
    port Busan
      sells VLSFO at 600 fee 3000 test 3 days
    leg 3 days burns 157 t VLSFO
    port Kobe
    """
  stdout = """
    PURCHASES
    None are needed.

    Total cost 0.00. No plan costs less.

    TANK LEVELS (tons; * is waiting for its test)
    Day  Port           1
                size    500
      0  Busan  arrive  433 VLSFO
      3  Kobe   arrive  276 VLSFO

    BURN ORDER
    Leg  Toward  Grade  Reserve  Least usable  Day  Tank  Tons
      1  Kobe    VLSFO      100           276    0  1      157

    BALANCE (tons)
    Grade  Start  Bought  Burned  Final
    VLSFO    433       0     157    276

    """
  expect refuel("- --round 50", input) == CommandResult { stdout }
}

test "with no plan, --round changes nothing" {
  expect refuel("- --round 7", two_calls.replace("100 t", "49 t")) == refusal(
    "2 (toward Cruz)",
    reserve: 10,
    cause: "there aren't enough empty tanks to load the HFO in time",
  )
}

test "rounding that adds only free fuel still says so" {
  expect refuel("- --round 50", two_calls.replace("at 100.25", "at 0")).stdout
    .contains("\nTotal cost 45,100.00. Rounding added 0.00 to the cheapest plan.\n\n")
}

test "--round takes a whole number from 1 to 1000, as --help says" {
  (value, fault) = each(
    ("0", "must be 1 to 1000"),
    ("1001", "must be 1 to 1000"),
    ("-5", "must be 1 to 1000"),
    ("2.5", "has to be an integer"),
    ("ten", "has to be an integer"),
  )
  expect refuel("voyage.txt --round {value}") == mistake("--round {fault} (see --help)")
  expect refuel("--help").stdout.contains("--round N   round each delivery up")
}

test "a delivery that can't be rounded safely is left alone, and pointed out" {
  input = """
    reserve 0 t
    tank A 200 t
    port Alma
      sells HFO at 900 fee 50 test 0 days
    leg 2 days burns 114 t HFO
    port Brava
      sells HFO at 100 fee 50 test 0 days
    leg 2 days burns 130 t HFO
    port Cruz
    """
  stdout = """
    PURCHASES
    Day  Port   Grade  Tons   Price    Fee        Cost  Test back  Tanks
      0  Alma   HFO     114  900.00  50.00  102,650.00  day 0      A: 114
      2  Brava  HFO     150  100.00  50.00   15,050.00  day 2      A: 150

    Total cost 117,700.00. Rounding added 2,000.00 to the cheapest plan.

    TANK LEVELS (tons; * is waiting for its test)
    Day  Port           A
                size    200
      0  Alma   arrive  -
                leave   114 HFO
      2  Brava  arrive  -
                leave   150 HFO
      4  Cruz   arrive  20 HFO

    BURN ORDER
    Leg  Toward  Grade  Reserve  Least usable  Day  Tank  Tons
      1  Brava   HFO          0             0    0  A      114
      2  Cruz    HFO          0            20    2  A      130

    BALANCE (tons)
    Grade  Start  Bought  Burned  Final
    HFO        0     264     244     20

    """
  harm = "would overfill a tank or keep one from being empty in time."
  expect refuel("- --round 50", input) == CommandResult {
    stdout,
    stderr: "refuel: The 114 t of HFO at Alma (day 0) isn't rounded, since 150 t {harm}\n",
  }

  // Neither fits, so no tons are added, and the report is the one without the option.
  expect refuel("- --round 201", input) == CommandResult {
    stdout: refuel("-", input).stdout,
    stderr: "refuel: The 114 t of HFO at Alma (day 0) isn't rounded, since 201 t {harm}\n"
      + "refuel: The 130 t of HFO at Brava (day 2) isn't rounded, since 201 t {harm}\n",
  }
}

test "a delivery that's pointed out can't send commands to the terminal" {
  input = two_calls.replace(each("HFO", "Alma"), "H\u{1b}[2J")
  stderr = refuel("- --round 1000", input).stderr
  expect stderr.contains("isn't rounded") and not stderr.contains("\u{1b}")
}

test "within a day, the older fuel is listed first" {
  input = """
    reserve 0 t
    tank A 100 t holds 30 t VLSFO test 1 day
    tank B 100 t holds 40 t VLSFO
    tank C 500 t holds 400 t VLSFO test 2 days
    tank D 100 t holds 100 t MGO
    port Alma
    leg 2 days burns 80 t MGO
    leg 2 days burns 200 t VLSFO
    port Brest
    """
  stdout = """
    PURCHASES
    None are needed.

    Total cost 0.00. No plan costs less.

    TANK LEVELS (tons; * is waiting for its test)
    Day  Port           A          B         C           D
                size    100        100       500         100
      0  Alma   arrive  30 VLSFO*  40 VLSFO  400 VLSFO*  100 MGO
      4  Brest  arrive  -          -         270 VLSFO   20 MGO

    BURN ORDER
    Leg  Toward  Grade  Reserve  Least usable  Day  Tank  Tons
      1  Brest   MGO          0            20    0  D       80
      2  Brest   VLSFO        0           270    2  B       40
                                                 2  A       30
                                                 2  C      130

    BALANCE (tons)
    Grade  Start  Bought  Burned  Final
    VLSFO    470       0     200    270
    MGO      100       0      80     20

    """
  expect refuel("-", input) == CommandResult { stdout }
}

test "within a day, the tank that's needed sooner is listed first" {
  input = """
    reserve 0 t
    tank A 100 t holds 20 t VLSFO
      takes MGO
    tank B 300 t holds 40 t VLSFO
    tank C 200 t holds 140 t VLSFO
      takes MGO
    port Alma
    leg 1 day burns 100 t VLSFO
    port Brest
      sells VLSFO at 500 fee 1000 test 1 day
    leg 4 days burns 400 t VLSFO
    port Cadiz
    """
  stdout = """
    PURCHASES
    Day  Port   Grade  Tons   Price       Fee        Cost  Test back  Tanks
      1  Brest  VLSFO   300  500.00  1,000.00  151,000.00  day 2      B: 300

    Total cost 151,000.00. No plan costs less.
    No leg burns MGO (line 3), so none is bought or used. Check its spelling.

    TANK LEVELS (tons; * is waiting for its test)
    Day  Port           A         B           C
                size    100       300         200
                takes   MGO       any         MGO
      0  Alma   arrive  20 VLSFO  40 VLSFO    140 VLSFO
      1  Brest  arrive  -         -           100 VLSFO
                leave   -         300 VLSFO*  100 VLSFO
      5  Cadiz  arrive  -         -           -

    BURN ORDER
    Leg  Toward  Grade  Reserve  Least usable  Day  Tank  Tons
      1  Brest   VLSFO        0           100    0  B       40
                                                 0  A       20
                                                 0  C       40
      2  Cadiz   VLSFO        0             0    1  C      100
                                                 2  B      300

    BALANCE (tons)
    Grade  Start  Bought  Burned  Final
    VLSFO    200     300     500      0
    MGO        0       0       0      0

    """
  expect refuel("-", input) == CommandResult { stdout }
}
