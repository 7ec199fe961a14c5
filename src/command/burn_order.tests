// The order in which the report lists a day's tanks.
import server/scenarios { CommandResult }
import /src/main { refuel }

with scenarios

test "within a day, the older fuel is listed first" {
  input = """
    reserve 0 t
    tank A 100 t holds 30 t VLSFO test 1 day
    tank B 100 t holds 40 t VLSFO
    tank C 500 t holds 400 t VLSFO test 2 days
    tank D 100 t holds 100 t MGO
    port Alma
    leg 2 days burns 80 t MGO
    leg 2 days burns 200 t VLSFO
    port Brest
    """
  stdout = """
    PURCHASES
    None are needed.

    Total cost 0.00. No plan costs less.

    TANK LEVELS (tons; * is waiting for its test)
    Day  Port           A          B         C           D
                size    100        100       500         100
      0  Alma   arrive  30 VLSFO*  40 VLSFO  400 VLSFO*  100 MGO
      4  Brest  arrive  -          -         270 VLSFO   20 MGO

    BURN ORDER
    Leg  Toward  Grade  Reserve  Least usable  Day  Tank  Tons
      1  Brest   MGO          0            20    0  D       80
      2  Brest   VLSFO        0           270    2  B       40
                                                 2  A       30
                                                 2  C      130

    BALANCE (tons)
    Grade  Start  Bought  Burned  Final
    VLSFO    470       0     200    270
    MGO      100       0      80     20

    """
  expect refuel("-", input) == CommandResult { stdout }
}

test "within a day, the tank that's needed sooner is listed first" {
  input = """
    reserve 0 t
    tank A 100 t holds 20 t VLSFO
      takes MGO
    tank B 300 t holds 40 t VLSFO
    tank C 200 t holds 140 t VLSFO
      takes MGO
    port Alma
    leg 1 day burns 100 t VLSFO
    port Brest
      sells VLSFO at 500 fee 1000 test 1 day
    leg 4 days burns 400 t VLSFO
    port Cadiz
    """
  stdout = """
    PURCHASES
    Day  Port   Grade  Tons   Price       Fee        Cost  Test back  Tanks
      1  Brest  VLSFO   300  500.00  1,000.00  151,000.00  day 2      B: 300

    Total cost 151,000.00. No plan costs less.
    No leg burns MGO (line 3), so none is bought or used. Check its spelling.

    TANK LEVELS (tons; * is waiting for its test)
    Day  Port           A         B           C
                size    100       300         200
                takes   MGO       any         MGO
      0  Alma   arrive  20 VLSFO  40 VLSFO    140 VLSFO
      1  Brest  arrive  -         -           100 VLSFO
                leave   -         300 VLSFO*  100 VLSFO
      5  Cadiz  arrive  -         -           -

    BURN ORDER
    Leg  Toward  Grade  Reserve  Least usable  Day  Tank  Tons
      1  Brest   VLSFO        0           100    0  B       40
                                                 0  A       20
                                                 0  C       40
      2  Cadiz   VLSFO        0             0    1  C      100
                                                 2  B      300

    BALANCE (tons)
    Grade  Start  Bought  Burned  Final
    VLSFO    200     300     500      0
    MGO        0       0       0      0

    """
  expect refuel("-", input) == CommandResult { stdout }
}

test "a tank that's needed sooner is burned as soon as its test is back" {
  input = """
    reserve 0 t
    tank A 500 t holds 500 t VLSFO
    tank B 200 t holds 50 t VLSFO test 1 day
    port Alma
    leg 3 days burns 300 t VLSFO
    port Brest
      sells VLSFO at 500 fee 1000 test 0 days
    leg 4 days burns 400 t VLSFO
    port Cadiz
    """
  stdout = """
    PURCHASES
    Day  Port   Grade  Tons   Price       Fee       Cost  Test back  Tanks
      3  Brest  VLSFO   150  500.00  1,000.00  76,000.00  day 3      B: 150

    Total cost 76,000.00. No plan costs less.

    TANK LEVELS (tons; * is waiting for its test)
    Day  Port           A          B
                size    500        200
      0  Alma   arrive  500 VLSFO  50 VLSFO*
      3  Brest  arrive  250 VLSFO  -
                leave   250 VLSFO  150 VLSFO
      7  Cadiz  arrive  -          -

    BURN ORDER
    Leg  Toward  Grade  Reserve  Least usable  Day  Tank  Tons
      1  Brest   VLSFO        0           250    0  A      150
                                                 1  B       50
                                                 2  A      100
      2  Cadiz   VLSFO        0             0    3  A      250
                                                 5  B      150

    BALANCE (tons)
    Grade  Start  Bought  Burned  Final
    VLSFO    550     150     700      0

    """
  expect refuel("-", input) == CommandResult { stdout }
}
