// Telling comments from names that have a #, and commenting out a tank.
import server/scenarios { CommandResult }
import /src/main { mistake, refuel, refusal }

with scenarios

test "a # in a grade doesn't let its fuel be burned before its test is back" {
  input = """
    reserve 100 t
    tank A 1000 t holds 600 t FO#6 test 3 days
    port Houston
    leg 5 days burns 300 t FO#6
    port Cristobal
    """
  expect refuel("-", input) == refusal(
    "1 (toward Cristobal)",
    reserve: 100,
    cause: "the FO#6 aboard falls 280 t short before any more can be bought and tested",
  )
}

test "tanks, piers and fuels keep the # in their names, beside comments" {
  input = """
    #Tanks by their numbers
    reserve 100 t # on every leg
    tank #1 1000 t holds 600 t FO#6\t#\tsounded today
    tank #2 800 t #
    port Houston Pier #4
      #sells FO#6 at 100 fee 0 test 0 days
      sells FO#6 at 500 fee 2000 test 2 days
    leg 5 days burns 300 t FO#6 reserve 400 t
    port Cristobal
    """
  stdout = """
    PURCHASES
    Day  Port             Grade  Tons   Price       Fee       Cost  Test back  Tanks
      0  Houston Pier #4  FO#6    100  500.00  2,000.00  52,000.00  day 2      #2: 100

    Total cost 52,000.00. No plan costs less.

    TANK LEVELS (tons; * is waiting for its test)
    Day  Port                     #1        #2
                          size    1000      800
      0  Houston Pier #4  arrive  600 FO#6  -
                          leave   600 FO#6  100 FO#6*
      5  Cristobal        arrive  300 FO#6  100 FO#6

    BURN ORDER
    Leg  Toward     Grade  Reserve  Least usable  Day  Tank  Tons
      1  Cristobal  FO#6       400           400    0  #1     300

    BALANCE (tons)
    Grade  Start  Bought  Burned  Final
    FO#6     600     100     300    400

    """
  expect refuel("-", input) == CommandResult { stdout }
}

test "FO#6 isn't burned as FO#2" {
  input = """
    reserve 10 t
    tank A 1000 t holds 600 t FO#6
    tank B 100 t holds 20 t FO#2
    port Houston
    leg 5 days burns 300 t FO#2
    port Cristobal
    """
  expect refuel("-", input) == refusal(
    "1 (toward Cristobal)",
    reserve: 10,
    cause: "the FO#2 aboard falls 290 t short before any more can be bought and tested",
    unburned: "FO#6 (line 2)",
  )
}

test "heavy fuel isn't let into the diesel tank by commenting out the next one" {
  input = """
    reserve 0 t
    tank Diesel 200 t
      takes MGO
    # tank 1S 500 t
      takes HFO
    tank 1P 500 t
      takes HFO
    port A
    sells HFO at 400 fee 0 test 0 days
    leg 5 days burns 650 t HFO
    leg 1 day burns 0 t MGO
    port B
    """
  expect refuel("-", input)
    == mistake("line 5: this 'takes' has no tank, since its tank is commented out")
}

test "a commented-out tank may have several #s, and comments under it" {
  input = """
    reserve 0 t
    tank Diesel 200 t
      takes MGO

      ##tank 1S 500 t, out of service
      # takes VLSFO

      takes HFO
    tank 1P 500 t
    port Alma
      sells HFO at 400 fee 0 test 0 days
    leg 5 days burns 650 t HFO
    port Brest
    """
  expect refuel("-", input)
    == mistake("line 8: this 'takes' has no tank, since its tank is commented out")
}

test "other comments may mention tanks, and a port's name may have a number" {
  input = """
    reserve 0 t
    tank Diesel 200 t
      takes MGO
    # tank 1S 500 t
    #   takes HFO
    tank 1P 500 t
      # Tank 1P was recoated last year.
      # tanks on this side are heated.
      takes HFO
    port Vopak Tank Terminal 2
      sells HFO at 400 fee 1000 test 0 days
      sells MGO at 800 fee 500 test 2 days
    leg 4 days burns 400 t HFO
    port Bootleg Bay Pier 3 # may wait 2 days
    leg 1 day burns 100 t MGO
    port May Day Quay 1
    """
  stdout = """
    PURCHASES
    Day  Port                   Grade  Tons   Price       Fee        Cost  Test back  Tanks
      0  Vopak Tank Terminal 2  HFO     400  400.00  1,000.00  161,000.00  day 0      1P: 400
      0  Vopak Tank Terminal 2  MGO     100  800.00    500.00   80,500.00  day 2      Diesel: 100

    Total cost 241,500.00. No plan costs less.

    TANK LEVELS (tons; * is waiting for its test)
    Day  Port                           Diesel    1P
                                size    200       500
                                takes   MGO       HFO
      0  Vopak Tank Terminal 2  arrive  -         -
                                leave   100 MGO*  400 HFO
      4  Bootleg Bay Pier 3     arrive  100 MGO   -
      5  May Day Quay 1         arrive  -         -

    BURN ORDER
    Leg  Toward              Grade  Reserve  Least usable  Day  Tank    Tons
      1  Bootleg Bay Pier 3  HFO          0             0    0  1P       400
      2  May Day Quay 1      MGO          0             0    4  Diesel   100

    BALANCE (tons)
    Grade  Start  Bought  Burned  Final
    MGO        0     100     100      0
    HFO        0     400     400      0

    """
  expect refuel("-", input) == CommandResult { stdout }
}
