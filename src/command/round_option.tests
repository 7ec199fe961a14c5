// Ordering in round figures, with --round.
import server/scenarios { CommandResult }
import /src/main { mistake, refuel, refusal, two_calls }

with scenarios

test "--round takes a whole number from 1 to 1000, as --help says" {
  (value, fault) = each(
    ("0", "must be 1 to 1000"),
    ("1001", "must be 1 to 1000"),
    ("-5", "must be 1 to 1000"),
    ("2.5", "has to be an integer"),
    ("ten", "has to be an integer"),
  )
  expect refuel("voyage.txt --round {value}") == mistake("--round {fault} (see --help)")
  expect refuel("--help").stdout.contains("--round N   round each delivery up")
}

test "rounding leaves a round delivery and a cleaning as they are" {
  input = """
    reserve 50 t
    tank 1 600 t holds 250 t VLSFO
      takes VLSFO
    tank 2 400 t holds 100 t VLSFO
      takes VLSFO
      takes MGO after cleaning 2 days cost 9000
    tank 3 500 t
      takes VLSFO
    port Malta
      sells VLSFO at 571 fee 3000 test 2 days
    leg 6 days burns 300 t VLSFO
    leg 1 day burns 50 t VLSFO
    port Sines
      sells MGO at 702.35 fee 2000 test 1 day
    leg 3 days burns 150 t VLSFO
    leg 3 days burns 114 t MGO reserve 20 t
    port Hamburg
    """
  stdout = """
    PURCHASES
    Day  Port   Grade  Tons   Price       Fee        Cost  Test back  Tanks
      0  Malta  VLSFO   200  571.00  3,000.00  117,200.00  day 2      3: 200
      7  Sines  MGO     150  702.35  2,000.00  107,352.50  day 8      2: 150

    CLEANING
    From  Ready  Tank  For      Cost
       5      7  2     MGO  9,000.00

    Total cost 233,552.50. Rounding added 11,237.60 to the cheapest plan.

    TANK LEVELS (tons; * is waiting for its test)
    Day  Port             1          2          3
                  size    600        400        500
                  takes   VLSFO      VLSFO/MGO  VLSFO
      0  Malta    arrive  250 VLSFO  100 VLSFO  -
                  leave   250 VLSFO  100 VLSFO  200 VLSFO*
      7  Sines    arrive  -          -          200 VLSFO
                  leave   -          150 MGO*   200 VLSFO
     13  Hamburg  arrive  -          36 MGO     50 VLSFO

    BURN ORDER
    Leg  Toward   Grade  Reserve  Least usable  Day  Tank  Tons
      1  Sines    VLSFO       50           250    0  2      100
                                                  2  1      200
      2  Sines    VLSFO       50           200    6  1       50
      3  Hamburg  VLSFO       50            50    7  3      150
      4  Hamburg  MGO         20            36   10  2      114

    BALANCE (tons)
    Grade  Start  Bought  Burned  Final
    VLSFO    350     200     500     50
    MGO        0     150     114     36

    """
  expect refuel("- --round 25", input) == CommandResult { stdout }
}

test "the extra tons go into the tank with room, which may change the burn order" {
  input = """
    reserve 100 t
    tank 1 300 t holds 300 t VLSFO
    tank 2 400 t
    tank 3 700 t
    port Santos
      sells VLSFO at 548.50 fee 4000 test 3 days
      sells MG0 at 810 fee 2000 test 2 days
    leg 4 days burns 180 t VLSFO
    leg 20 days burns 921 t VLSFO
    port Durban
    """
  stdout = """
    PURCHASES
    Day  Port    Grade  Tons   Price       Fee        Cost  Test back  Tanks
      0  Santos  VLSFO  1000  548.50  4,000.00  552,500.00  day 3      2: 300, 3: 700

    Total cost 552,500.00. Rounding added 54,301.50 to the cheapest plan.
    No leg burns MG0 (line 7), so none is bought or used. Check its spelling.

    TANK LEVELS (tons; * is waiting for its test)
    Day  Port            1          2           3
                 size    300        400         700
      0  Santos  arrive  300 VLSFO  -           -
                 leave   300 VLSFO  300 VLSFO*  700 VLSFO*
     24  Durban  arrive  -          -           199 VLSFO

    BURN ORDER
    Leg  Toward  Grade  Reserve  Least usable  Day  Tank  Tons
      1  Durban  VLSFO      100           165    0  1      180
      2  Durban  VLSFO      100           199    4  1      120
                                                 6  2      300
                                                13  3      501

    BALANCE (tons)
    Grade  Start  Bought  Burned  Final
    VLSFO    300    1000    1101    199
    MG0        0       0       0      0

    """
  expect refuel("- --round 100", input) == CommandResult { stdout }
}

test "with nothing to buy, there's nothing to round" {
  input = """
    reserve 100 t
    tank 1 500 t holds 433 t VLSFO
    port Busan
      sells VLSFO at 600 fee 3000 test 3 days
    leg 3 days burns 157 t VLSFO
    port Kobe
    """
  stdout = """
    PURCHASES
    None are needed.

    Total cost 0.00. No plan costs less.

    TANK LEVELS (tons; * is waiting for its test)
    Day  Port           1
                size    500
      0  Busan  arrive  433 VLSFO
      3  Kobe   arrive  276 VLSFO

    BURN ORDER
    Leg  Toward  Grade  Reserve  Least usable  Day  Tank  Tons
      1  Kobe    VLSFO      100           276    0  1      157

    BALANCE (tons)
    Grade  Start  Bought  Burned  Final
    VLSFO    433       0     157    276

    """
  expect refuel("- --round 50", input) == CommandResult { stdout }
}

test "with no plan, --round changes nothing" {
  expect refuel("- --round 7", two_calls.replace("100 t", "49 t")) == refusal(
    "2 (toward Cruz)",
    reserve: 10,
    cause: "there aren't enough empty tanks to load the HFO in time",
  )
}

test "rounding that adds only free fuel still says so" {
  expect refuel("- --round 50", two_calls.replace("at 100.25", "at 0")).stdout
    .contains("\nTotal cost 45,100.00. Rounding added 0.00 to the cheapest plan.\n\n")
}

const harm = "would overfill a tank or keep one from being empty in time."

test "a delivery that can't be rounded safely is left alone, and pointed out" {
  input = """
    reserve 0 t
    tank A 200 t
    port Alma
      sells HFO at 900 fee 50 test 0 days
    leg 2 days burns 114 t HFO
    port Brava
      sells HFO at 100 fee 50 test 0 days
    leg 2 days burns 130 t HFO
    port Cruz
    """
  stdout = """
    PURCHASES
    Day  Port   Grade  Tons   Price    Fee        Cost  Test back  Tanks
      0  Alma   HFO     114  900.00  50.00  102,650.00  day 0      A: 114
      2  Brava  HFO     150  100.00  50.00   15,050.00  day 2      A: 150

    Total cost 117,700.00. Rounding added 2,000.00 to the cheapest plan.

    TANK LEVELS (tons; * is waiting for its test)
    Day  Port           A
                size    200
      0  Alma   arrive  -
                leave   114 HFO
      2  Brava  arrive  -
                leave   150 HFO
      4  Cruz   arrive  20 HFO

    BURN ORDER
    Leg  Toward  Grade  Reserve  Least usable  Day  Tank  Tons
      1  Brava   HFO          0             0    0  A      114
      2  Cruz    HFO          0            20    2  A      130

    BALANCE (tons)
    Grade  Start  Bought  Burned  Final
    HFO        0     264     244     20

    """
  expect refuel("- --round 50", input) == CommandResult {
    stdout,
    stderr: "refuel: The 114 t of HFO at Alma (day 0) isn't rounded, since 150 t {harm}\n",
  }

  // Neither fits, so no tons are added, and the report is the one without the option.
  expect refuel("- --round 201", input) == CommandResult {
    stdout: refuel("-", input).stdout,
    stderr: "refuel: The 114 t of HFO at Alma (day 0) isn't rounded, since 201 t {harm}\n"
      + "refuel: The 130 t of HFO at Brava (day 2) isn't rounded, since 201 t {harm}\n",
  }
}

test "a delivery that's pointed out can't send commands to the terminal" {
  input = two_calls.replace(each("HFO", "Alma"), "H\u{1b}[2J")
  stderr = refuel("- --round 1000", input).stderr
  expect stderr.contains("isn't rounded") and not stderr.contains("\u{1b}")
}

test "a delivery that would hold up a cleaning is left alone, and the next is rounded" {
  input = """
    reserve 0 t
    tank 1 300 t holds 0 t VLSFO
      takes VLSFO
      takes MGO after cleaning 2 days cost 6000
    tank 2 100 t holds 100 t VLSFO test 2 days
      takes VLSFO
    port Malta
      sells VLSFO at 560 fee 3000 test 0 days
    leg 2 days burns 120 t VLSFO
    leg 2 days burns 100 t VLSFO
    port Sines
      sells MGO at 700 fee 2000 test 0 days
    leg 2 days burns 80 t MGO
    port Brest
    """
  stdout = """
    PURCHASES
    Day  Port   Grade  Tons   Price       Fee       Cost  Test back  Tanks
      0  Malta  VLSFO   120  560.00  3,000.00  70,200.00  day 0      1: 120
      4  Sines  MGO     100  700.00  2,000.00  72,000.00  day 4      1: 100

    CLEANING
    From  Ready  Tank  For      Cost
       2      4  1     MGO  6,000.00

    Total cost 148,200.00. Rounding added 14,000.00 to the cheapest plan.

    TANK LEVELS (tons; * is waiting for its test)
    Day  Port           1          2
                size    300        100
                takes   VLSFO/MGO  VLSFO
      0  Malta  arrive  -          100 VLSFO*
                leave   120 VLSFO  100 VLSFO*
      4  Sines  arrive  -          -
                leave   100 MGO    -
      6  Brest  arrive  20 MGO     -

    BURN ORDER
    Leg  Toward  Grade  Reserve  Least usable  Day  Tank  Tons
      1  Sines   VLSFO        0             0    0  1      120
      2  Sines   VLSFO        0             0    2  2      100
      3  Brest   MGO          0            20    4  1       80

    BALANCE (tons)
    Grade  Start  Bought  Burned  Final
    VLSFO    100     120     220      0
    MGO        0     100      80     20

    """
  stderr = "refuel: The 120 t of VLSFO at Malta (day 0) isn't rounded, since 150 t {harm}\n"
  expect refuel("- --round 50", input) == CommandResult { stdout, stderr }
}

test "a delivery that would overfill its tank is left alone, and another grade's is rounded" {
  input = """
    reserve 0 t
    tank Main 440 t
      takes VLSFO
    tank Diesel 200 t
      takes MGO
    port Busan
      sells VLSFO at 600 fee 3000 test 0 days
      sells MGO at 790.25 fee 1500 test 2 days
    leg 6 days burns 420 t VLSFO
    leg 1 day burns 70 t MGO
    port Kobe
    """
  stdout = """
    PURCHASES
    Day  Port   Grade  Tons   Price       Fee        Cost  Test back  Tanks
      0  Busan  VLSFO   420  600.00  3,000.00  255,000.00  day 0      Main: 420
      0  Busan  MGO     100  790.25  1,500.00   80,525.00  day 2      Diesel: 100

    Total cost 335,525.00. Rounding added 23,707.50 to the cheapest plan.

    TANK LEVELS (tons; * is waiting for its test)
    Day  Port           Main       Diesel
                size    440        200
                takes   VLSFO      MGO
      0  Busan  arrive  -          -
                leave   420 VLSFO  100 MGO*
      7  Kobe   arrive  -          30 MGO

    BURN ORDER
    Leg  Toward  Grade  Reserve  Least usable  Day  Tank    Tons
      1  Kobe    VLSFO        0             0    0  Main     420
      2  Kobe    MGO          0            30    6  Diesel    70

    BALANCE (tons)
    Grade  Start  Bought  Burned  Final
    VLSFO      0     420     420      0
    MGO        0     100      70     30

    """
  stderr = "refuel: The 420 t of VLSFO at Busan (day 0) isn't rounded, since 450 t {harm}\n"
  expect refuel("- --round 50", input) == CommandResult { stdout, stderr }
}
