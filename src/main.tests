// These tests run the real main on a simulated machine.
import server/scenarios { CommandResult, run_command }

// The cheap fuel at Brava needs an empty tank, and two days for its test.
const two_calls = """
  reserve 10 t
  tank A 100 t holds 30 t HFO
  tank B 100 t
  port Alma
    sells HFO at 900 fee 50 test 1 day
  leg 5 days burns 50 t HFO
  port Brava
    sells HFO at 100.25 fee 50 test 2 days
  leg 5 days burns 50 t HFO
  port Cruz
  """

fn with_tool(scene: fn()) {
  scenarios.run(main, autostart: false, files: [("voyage.txt", two_calls)], scene)
}

test "a voyage is planned from a file or from standard input" with scenarios {
  stdout = """
    PURCHASES
    Day  Port   Grade  Tons   Price    Fee       Cost  Test back  Tanks
      0  Alma   HFO      50  900.00  50.00  45,050.00  day 1      B: 50
      5  Brava  HFO      30  100.25  50.00   3,057.50  day 7      A: 30

    Total cost 48,107.50. No plan costs less.

    TANK LEVELS (tons; * is waiting for its test)
    Day  Port           A        B
                size    100      100
      0  Alma   arrive  30 HFO   -
                leave   30 HFO   50 HFO*
      5  Brava  arrive  -        30 HFO
                leave   30 HFO*  30 HFO
     10  Cruz   arrive  10 HFO   -

    BURN ORDER
    Leg  Toward  Grade  Reserve  Least usable  Day  Tank  Tons
      1  Brava   HFO         10            20    0  A       30
                                                 3  B       20
      2  Cruz    HFO         10            10    5  B       30
                                                 8  A       20

    BALANCE (tons)
    Grade  Start  Bought  Burned  Final
    HFO       30      80     100     10

    """
  with_tool(() => {
    expect run_command("voyage.txt") == CommandResult { stdout }
    expect run_command("-", input: two_calls) == CommandResult { stdout }
  })
}

test "a voyage that needs nothing says so, and points out a grade that's never burned"
    with scenarios {
  input = two_calls.replace("burns 50", "burns 0").replace("HFO at 900", "HF0 at 900")
  with_tool(() => {
    stdout = run_command("-", input: input).stdout
    expect stdout.starts_with(
      "PURCHASES\nNone are needed.\n\nTotal cost 0.00. No plan costs less.\n"
    )
    expect stdout.contains("\n  2  Cruz    HFO         10            30\n")
    expect stdout.ends_with("\nHF0        0       0       0      0  no leg burns it\n")
  })
}

fn refusal(leg: Str, cause: Str) -> CommandResult {
  stderr = "refuel: no plan gets through leg {leg} with its reserve of 10 t: {cause}\n"
  CommandResult { exit_code: 1, stderr }
}

test "a voyage with no safe plan exits with 1, and says where and why" with scenarios {
  with_tool(() => {
    expect run_command("-", input: two_calls.replace("test 1 day", "test 3 days")) == refusal(
      "1 (toward Brava)",
      "the HFO aboard falls 10 t short before any more can be bought and tested",
    )
    expect run_command("-", input: two_calls.replace("100 t", "49 t"))
      == refusal("2 (toward Cruz)", "there aren't enough empty tanks to load the HFO in time")
  })
}

test "a # in a grade doesn't let its fuel be burned before its test is back" with scenarios {
  input = """
    reserve 100 t
    tank A 1000 t holds 600 t FO#6 test 3 days
    port Houston
    leg 5 days burns 300 t FO#6
    port Cristobal
    """
  stderr = "refuel: no plan gets through leg 1 (toward Cristobal) with its reserve of 100 t: "
    + "the FO#6 aboard falls 280 t short before any more can be bought and tested\n"
  with_tool(() => {
    expect run_command("-", input: input) == CommandResult { exit_code: 1, stderr }
  })
}

test "tanks, piers and fuels keep the # in their names, beside comments" with scenarios {
  input = """
    #Tanks by their numbers
    reserve 100 t # on every leg
    tank #1 1000 t holds 600 t FO#6\t#\tsounded today
    tank #2 800 t #
    port Houston Pier #4
      #sells FO#6 at 100 fee 0 test 0 days
      sells FO#6 at 500 fee 2000 test 2 days
    leg 5 days burns 300 t FO#6 reserve 400 t
    port Cristobal
    """
  stdout = """
    PURCHASES
    Day  Port             Grade  Tons   Price       Fee       Cost  Test back  Tanks
      0  Houston Pier #4  FO#6    100  500.00  2,000.00  52,000.00  day 2      #2: 100

    Total cost 52,000.00. No plan costs less.

    TANK LEVELS (tons; * is waiting for its test)
    Day  Port                     #1        #2
                          size    1000      800
      0  Houston Pier #4  arrive  600 FO#6  -
                          leave   600 FO#6  100 FO#6*
      5  Cristobal        arrive  300 FO#6  100 FO#6

    BURN ORDER
    Leg  Toward     Grade  Reserve  Least usable  Day  Tank  Tons
      1  Cristobal  FO#6       400           400    0  #1     300

    BALANCE (tons)
    Grade  Start  Bought  Burned  Final
    FO#6     600     100     300    400

    """
  with_tool(() => {
    expect run_command("-", input: input) == CommandResult { stdout }
  })
}

test "FO#6 isn't burned as FO#2" with scenarios {
  input = """
    reserve 10 t
    tank A 1000 t holds 600 t FO#6
    tank B 100 t holds 20 t FO#2
    port Houston
    leg 5 days burns 300 t FO#2
    port Cristobal
    """
  with_tool(() => {
    expect run_command("-", input: input) == refusal(
      "1 (toward Cristobal)",
      "the FO#2 aboard falls 290 t short before any more can be bought and tested",
    )
  })
}

test "a mistake in the file or the command exits with 2" with scenarios {
  with_tool(() => {
    expect run_command("x")
      == CommandResult { exit_code: 2, stderr: "refuel: \"x\": no such file or folder\n" }
    expect run_command("-", input: "\ntank A 0 t")
      == CommandResult { exit_code: 2, stderr: "refuel: line 2: a tank's size is at least 1 t\n" }
    expect run_command("-", input: "")
      == CommandResult { exit_code: 2, stderr: "refuel: the ship has no tanks\n" }
    expect run_command("voyage.txt --effort 0").exit_code == 2
  })
}
