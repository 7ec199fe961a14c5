// The voyages in examples/, and what README.md shows of them.
import server/scenarios { CommandResult }
import /src/main { mistake, refuel }

with scenarios

const singapore: Str = embed "../../examples/singapore-rotterdam.txt"
const piraeus: Str = embed "../../examples/piraeus-rotterdam.txt"
const readme: Str = embed "../../README.md"

test "the Singapore example gets its cheapest plan" {
  stdout = """
    PURCHASES
    Day  Port       Grade  Tons   Price       Fee        Cost  Test back  Tanks
      5  Colombo    VLSFO   880  540.00  5,000.00  480,200.00  day 10     1S: 600, 2: 280
     24  Algeciras  MGO      75  790.00  1,500.00   60,750.00  day 26     2: 75

    Total cost 540,950.00. No plan costs less.

    TANK LEVELS (tons; * is waiting for its test)
    Day  Port               1P         1S          2           Aft
                    size    600        600         400         250
      0  Singapore  arrive  480 VLSFO  250 VLSFO   -           60 MGO
      5  Colombo    arrive  470 VLSFO  -           -           60 MGO
                    leave   470 VLSFO  600 VLSFO*  280 VLSFO*  60 MGO
     14  Jeddah     arrive  208 VLSFO  600 VLSFO   72 VLSFO    60 MGO
     24  Algeciras  arrive  -          360 VLSFO   -           60 MGO
                    leave   -          360 VLSFO   75 MGO*     60 MGO
     30  Rotterdam  arrive  -          150 VLSFO   40 MGO      -

    BURN ORDER
    Leg  Toward     Grade  Reserve  Least usable  Day  Tank  Tons
      1  Colombo    VLSFO      150           470    0  1S     250
                                                    4  1P      10
      2  Jeddah     VLSFO      150           208    5  1P     262
                                                   10  2      208
      3  Algeciras  VLSFO      150           360   14  2       72
                                                   15  1P     208
                                                   19  1S     240
      4  Rotterdam  VLSFO      150           150   24  1S     210
      5  Rotterdam  MGO         40            40   28  Aft     60
                                                   29  2       35

    BALANCE (tons)
    Grade  Start  Bought  Burned  Final
    VLSFO    730     880    1460    150
    MGO       60      75      95     40

    """
  expect refuel("-", singapore) == CommandResult { stdout }
}

test "README.md shows the Singapore example and its report just as they are" {
  expect readme.contains("```text\n{singapore}```")
  expect readme.contains("```text\n{refuel("-", singapore).stdout}```")
}

test "each delivery is rounded up, and the whole report follows" {
  stdout = """
    PURCHASES
    Day  Port       Grade  Tons   Price       Fee        Cost  Test back  Tanks
      5  Colombo    VLSFO   900  540.00  5,000.00  491,000.00  day 10     1S: 600, 2: 300
     24  Algeciras  MGO     100  790.00  1,500.00   80,500.00  day 26     2: 100

    Total cost 571,500.00. Rounding added 30,550.00 to the cheapest plan.

    TANK LEVELS (tons; * is waiting for its test)
    Day  Port               1P         1S          2           Aft
                    size    600        600         400         250
      0  Singapore  arrive  480 VLSFO  250 VLSFO   -           60 MGO
      5  Colombo    arrive  470 VLSFO  -           -           60 MGO
                    leave   470 VLSFO  600 VLSFO*  300 VLSFO*  60 MGO
     14  Jeddah     arrive  208 VLSFO  600 VLSFO   92 VLSFO    60 MGO
     24  Algeciras  arrive  -          380 VLSFO   -           60 MGO
                    leave   -          380 VLSFO   100 MGO*    60 MGO
     30  Rotterdam  arrive  -          170 VLSFO   65 MGO      -

    BURN ORDER
    Leg  Toward     Grade  Reserve  Least usable  Day  Tank  Tons
      1  Colombo    VLSFO      150           470    0  1S     250
                                                    4  1P      10
      2  Jeddah     VLSFO      150           208    5  1P     262
                                                   10  2      208
      3  Algeciras  VLSFO      150           380   14  2       92
                                                   15  1P     208
                                                   19  1S     220
      4  Rotterdam  VLSFO      150           170   24  1S     210
      5  Rotterdam  MGO         40            65   28  Aft     60
                                                   29  2       35

    BALANCE (tons)
    Grade  Start  Bought  Burned  Final
    VLSFO    730     900    1460    170
    MGO       60     100      95     65

    """
  expect refuel("- --round 50", singapore) == CommandResult { stdout }
}

test "an offer isn't lost in its port's name for having a capital" {
  input = singapore.replace("Colombo\n  sells", "Colombo Sells")
  expect refuel("-", input)
    == mistake("line 14: a port's name can't have '5 days', which looks like part of another line")
}

test "a cleaning that pays is listed and billed, and its tank is burned first" {
  stdout = """
    PURCHASES
    Day  Port       Grade  Tons   Price       Fee        Cost  Test back  Tanks
      5  Algeciras  VLSFO   400  560.00  3,500.00  227,500.00  day 7      1P: 400
      6  Sines      MGO     200  700.00  2,000.00  142,000.00  day 8      2: 200

    CLEANING
    From  Ready  Tank  For       Cost
       3      6  2     MGO  12,000.00

    Total cost 381,500.00. No plan costs less.

    TANK LEVELS (tons; * is waiting for its test)
    Day  Port               1P          2          Diesel   1S
                    size    500         400        200      400
                    takes   VLSFO       VLSFO/MGO  MGO      VLSFO
      0  Piraeus    arrive  200 VLSFO   300 VLSFO  200 MGO  400 VLSFO
      5  Algeciras  arrive  -           -          200 MGO  400 VLSFO
                    leave   400 VLSFO*  -          200 MGO  400 VLSFO
      6  Sines      arrive  400 VLSFO*  -          200 MGO  300 VLSFO
                    leave   400 VLSFO*  200 MGO*   200 MGO  300 VLSFO
     14  Brest      arrive  100 VLSFO   200 MGO    -        -
     16  Rotterdam  arrive  100 VLSFO   -          -        -

    BURN ORDER
    Leg  Toward     Grade  Reserve  Least usable  Day  Tank    Tons
      1  Algeciras  VLSFO      100           400    0  2        300
                                                    3  1P       200
      2  Sines      VLSFO      100           300    5  1S       100
      3  Brest      VLSFO      100           100    6  1S       300
                                                    9  1P       300
      4  Brest      MGO          0           200   12  Diesel   200
      5  Rotterdam  MGO          0             0   14  2        200

    BALANCE (tons)
    Grade  Start  Bought  Burned  Final
    VLSFO    900     400    1200    100
    MGO      200     200     400      0

    """
  expect refuel("-", piraeus) == CommandResult { stdout }

  // Its deliveries are round already, so rounding adds no tons.
  expect refuel("- --round 100", piraeus) == CommandResult { stdout }
}
