// The grades that a tank takes, and the cleanings that it needs.
import server/scenarios { CommandResult }
import /src/main { refuel }

with scenarios

test "each tank is only filled with the grades that it takes" {
  input = """
    reserve 100 t
    tank 1P 600 t holds 300 t VLSFO
      takes VLSFO
    tank 1S 400 t
      takes vlsfo
    tank Diesel 300 t
      takes MGO
    tank Spare 100 t
    port Singapore
      sells VLSFO at 560 fee 4000 test 2 days
    leg 3 days burns 300 t VLSFO
    port Colombo
      sells VLSFO at 640 fee 3000 test 2 days
      sells MGO at 800 fee 2000 test 2 days
    leg 7 days burns 700 t VLSFO
    leg 1 day burns 100 t MGO
    port Suez
    """
  stdout = """
    PURCHASES
    Day  Port       Grade  Tons   Price       Fee        Cost  Test back  Tanks
      0  Singapore  VLSFO   500  560.00  4,000.00  284,000.00  day 2      1S: 400, Spare: 100
      3  Colombo    VLSFO   300  640.00  3,000.00  195,000.00  day 5      1P: 300
      3  Colombo    MGO     200  800.00  2,000.00  162,000.00  day 5      Diesel: 200

    Total cost 641,000.00. No plan costs less.

    TANK LEVELS (tons; * is waiting for its test)
    Day  Port               1P          1S          Diesel    Spare
                    size    600         400         300       100
                    takes   VLSFO       VLSFO       MGO       any
      0  Singapore  arrive  300 VLSFO   -           -         -
                    leave   300 VLSFO   400 VLSFO*  -         100 VLSFO*
      3  Colombo    arrive  -           400 VLSFO   -         100 VLSFO
                    leave   300 VLSFO*  400 VLSFO   200 MGO*  100 VLSFO
     11  Suez       arrive  100 VLSFO   -           100 MGO   -

    BURN ORDER
    Leg  Toward   Grade  Reserve  Least usable  Day  Tank    Tons
      1  Colombo  VLSFO      100           100    0  1P       300
      2  Suez     VLSFO      100           100    3  Spare    100
                                                  4  1S       400
                                                  8  1P       200
      3  Suez     MGO        100           100   10  Diesel   100

    BALANCE (tons)
    Grade  Start  Bought  Burned  Final
    VLSFO    300     800    1000    100
    MGO        0     200     100    100

    """
  expect refuel("-", input) == CommandResult { stdout }
}

test "a cleaning that costs a cent more than it saves isn't done" {
  input = """
    reserve 0 t
    tank 1 900 t holds 600 t VLSFO
      takes VLSFO
    tank 2 400 t holds 300 t VLSFO
      takes VLSFO
      takes MGO after cleaning 3 days cost 40000.01
    tank Diesel 200 t holds 200 t MGO
      takes MGO
    port Piraeus
    leg 6 days burns 600 t VLSFO
    port Sines
      sells MGO at 700 fee 2000 test 2 days
    leg 2 days burns 200 t VLSFO
    leg 2 days burns 200 t MGO
    port Brest
      sells MGO at 900 fee 2000 test 0 days
    leg 2 days burns 200 t MGO
    port Rotterdam
    """
  stdout = """
    PURCHASES
    Day  Port   Grade  Tons   Price       Fee        Cost  Test back  Tanks
     10  Brest  MGO     200  900.00  2,000.00  182,000.00  day 10     Diesel: 200

    Total cost 182,000.00. No plan costs less.

    TANK LEVELS (tons; * is waiting for its test)
    Day  Port               1          2          Diesel
                    size    900        400        200
                    takes   VLSFO      VLSFO/MGO  MGO
      0  Piraeus    arrive  600 VLSFO  300 VLSFO  200 MGO
      6  Sines      arrive  300 VLSFO  -          200 MGO
     10  Brest      arrive  100 VLSFO  -          -
                    leave   100 VLSFO  -          200 MGO
     12  Rotterdam  arrive  100 VLSFO  -          -

    BURN ORDER
    Leg  Toward     Grade  Reserve  Least usable  Day  Tank    Tons
      1  Sines      VLSFO        0           300    0  2        300
                                                    3  1        300
      2  Brest      VLSFO        0           100    6  1        200
      3  Brest      MGO          0             0    8  Diesel   200
      4  Rotterdam  MGO          0             0   10  Diesel   200

    BALANCE (tons)
    Grade  Start  Bought  Burned  Final
    VLSFO    900       0     800    100
    MGO      200     200     400      0

    """
  expect refuel("-", input) == CommandResult { stdout }
}

test "a tank isn't cleaned for the grade that it last held" {
  input = """
    reserve 0 t
    tank A 200 t holds 0 t MGO
      takes MGO after cleaning 1 day cost 5000
    tank B 200 t
      takes VLSFO
      takes MGO after cleaning 1 day cost 1500.50
    tank C 100 t holds 100 t VLSFO
      takes ULSF0
    port Oslo
      sells MGO at 650 fee 1000 test 0 days
    leg 1 day burns 100 t VLSFO
    port Gothenburg
      sells MGO at 700 fee 1000 test 0 days
    leg 4 days burns 400 t MGO
    port Hamburg
      sells MGO at 680 fee 1000 test 0 days
    leg 4 days burns 400 t MGO
    port Brest
      sells VLSFO at 550 fee 1000 test 0 days
    leg 2 days burns 200 t VLSFO
    port Lisbon
    """
  stdout = """
    PURCHASES
    Day  Port        Grade  Tons   Price       Fee        Cost  Test back  Tanks
      0  Oslo        MGO     200  650.00  1,000.00  131,000.00  day 0      A: 200
      1  Gothenburg  MGO     200  700.00  1,000.00  141,000.00  day 1      B: 200
      5  Hamburg     MGO     400  680.00  1,000.00  273,000.00  day 5      A: 200, B: 200
      9  Brest       VLSFO   200  550.00  1,000.00  111,000.00  day 9      B: 200

    CLEANING
    From  Ready  Tank  For      Cost
       0      1  B     MGO  1,500.50

    Total cost 657,500.50. No plan costs less.
    No leg burns ULSF0 (line 8), so none is bought or used. Check its spelling.

    TANK LEVELS (tons; * is waiting for its test)
    Day  Port                A        B          C
                     size    200      200        100
                     takes   MGO      VLSFO/MGO  ULSF0
      0  Oslo        arrive  -        -          100 VLSFO
                     leave   200 MGO  -          100 VLSFO
      1  Gothenburg  arrive  200 MGO  -          -
                     leave   200 MGO  200 MGO    -
      5  Hamburg     arrive  -        -          -
                     leave   200 MGO  200 MGO    -
      9  Brest       arrive  -        -          -
                     leave   -        200 VLSFO  -
     11  Lisbon      arrive  -        -          -

    BURN ORDER
    Leg  Toward      Grade  Reserve  Least usable  Day  Tank  Tons
      1  Gothenburg  VLSFO        0             0    0  C      100
      2  Hamburg     MGO          0             0    1  A      200
                                                     3  B      200
      3  Brest       MGO          0             0    5  B      200
                                                     7  A      200
      4  Lisbon      VLSFO        0             0    9  B      200

    BALANCE (tons)
    Grade  Start  Bought  Burned  Final
    MGO        0     800     800      0
    VLSFO    100     200     300      0
    ULSF0      0       0       0      0

    """
  expect refuel("-", input) == CommandResult { stdout }
}

test "a tank is cleaned at each change of grade, even if that takes no time" {
  input = """
    reserve 0 t
    tank 1 300 t holds 100 t VLSFO
      takes VLSFO after cleaning 0 days cost 500
      takes MGO after cleaning 2 days cost 8000
    tank 2 200 t holds 200 t VLSFO
      takes VLSFO
    port Malta
    leg 3 days burns 300 t VLSFO
    port Sines
      sells MGO at 700 fee 2000 test 0 days
    leg 3 days burns 300 t MGO
    port Hamburg
      sells VLSFO at 520 fee 3000 test 0 days
    leg 5 days burns 500 t VLSFO
    port Lisbon
    """
  stdout = """
    PURCHASES
    Day  Port     Grade  Tons   Price       Fee        Cost  Test back  Tanks
      3  Sines    MGO     300  700.00  2,000.00  212,000.00  day 3      1: 300
      6  Hamburg  VLSFO   500  520.00  3,000.00  263,000.00  day 6      1: 300, 2: 200

    CLEANING
    From  Ready  Tank  For        Cost
       1      3  1     MGO    8,000.00
       6      6  1     VLSFO    500.00

    Total cost 483,500.00. No plan costs less.

    TANK LEVELS (tons; * is waiting for its test)
    Day  Port             1          2
                  size    300        200
                  takes   VLSFO/MGO  VLSFO
      0  Malta    arrive  100 VLSFO  200 VLSFO
      3  Sines    arrive  -          -
                  leave   300 MGO    -
      6  Hamburg  arrive  -          -
                  leave   300 VLSFO  200 VLSFO
     11  Lisbon   arrive  -          -

    BURN ORDER
    Leg  Toward   Grade  Reserve  Least usable  Day  Tank  Tons
      1  Sines    VLSFO        0             0    0  1      100
                                                  1  2      200
      2  Hamburg  MGO          0             0    3  1      300
      3  Lisbon   VLSFO        0             0    6  2      200
                                                  8  1      300

    BALANCE (tons)
    Grade  Start  Bought  Burned  Final
    VLSFO    300     500     800      0
    MGO        0     300     300      0

    """
  expect refuel("-", input) == CommandResult { stdout }
}
