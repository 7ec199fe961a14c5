// Runs the real main on a simulated machine. The tests of each topic are in command/.
import server/scenarios { CommandResult, run_command }

with scenarios

// The cheap fuel at Brava needs an empty tank, and two days for its test.
pub const two_calls = """
  reserve 10 t
  tank A 100 t holds 30 t HFO
  tank B 100 t
  port Alma
    sells HFO at 900 fee 50 test 1 day
  leg 5 days burns 50 t HFO
  port Brava
    sells HFO at 100.25 fee 50 test 2 days
  leg 5 days burns 50 t HFO
  port Cruz
  """

// Runs the command on a new machine, whose only file is `two_calls` as voyage.txt.
pub fn refuel(arguments: Str, input: Str = "") -> CommandResult {
  var answer = CommandResult {}
  scenarios.run(main, autostart: false, files: [("voyage.txt", two_calls)], () => {
    answer = run_command(arguments, input: input)
  })

  answer
}

// The answer when there's no safe plan. `unburned` is a grade that no leg burns, with its line.
pub fn refusal(leg: Str, reserve: Int, cause: Str, unburned: Str? = none) -> CommandResult {
  var stderr = "refuel: no plan gets through leg {leg} with its reserve of {reserve} t: {cause}\n"
  if unburned is some(grade) {
    stderr += "refuel: No leg burns {grade}, so none is bought or used. Check its spelling.\n"
  }

  CommandResult { exit_code: 1, stderr }
}

// The answer to a mistake in the command or the file.
pub fn mistake(message: Str) -> CommandResult {
  CommandResult { exit_code: 2, stderr: "refuel: {message}\n" }
}

test "a voyage is planned from a file or from standard input" {
  stdout = """
    PURCHASES
    Day  Port   Grade  Tons   Price    Fee       Cost  Test back  Tanks
      0  Alma   HFO      50  900.00  50.00  45,050.00  day 1      B: 50
      5  Brava  HFO      30  100.25  50.00   3,057.50  day 7      A: 30

    Total cost 48,107.50. No plan costs less.

    TANK LEVELS (tons; * is waiting for its test)
    Day  Port           A        B
                size    100      100
      0  Alma   arrive  30 HFO   -
                leave   30 HFO   50 HFO*
      5  Brava  arrive  -        30 HFO
                leave   30 HFO*  30 HFO
     10  Cruz   arrive  10 HFO   -

    BURN ORDER
    Leg  Toward  Grade  Reserve  Least usable  Day  Tank  Tons
      1  Brava   HFO         10            20    0  A       30
                                                 3  B       20
      2  Cruz    HFO         10            10    5  B       30
                                                 8  A       20

    BALANCE (tons)
    Grade  Start  Bought  Burned  Final
    HFO       30      80     100     10

    """
  expect refuel("voyage.txt") == CommandResult { stdout }
  expect refuel("-", two_calls) == CommandResult { stdout }
}

test "a file saved on Windows is planned, with two deliveries at one port" {
  input = """
    reserve 50 t
    tank 1 300 t holds 150 t VLSFO
    tank 2 200 t
    tank 3 600 t
    port Santos
      sells VLSFO at 620 fee 2000 test 1 day
      sells VLSFO at 540.50 fee 3000 test 5 days
    leg 15 days burns 750 t VLSFO
    port Durban
    """
  stdout = """
    PURCHASES
    Day  Port    Grade  Tons   Price       Fee        Cost  Test back  Tanks
      0  Santos  VLSFO   150  620.00  2,000.00   95,000.00  day 1      2: 150
      0  Santos  VLSFO   500  540.50  3,000.00  273,250.00  day 5      3: 500

    Total cost 368,250.00. No plan costs less.

    TANK LEVELS (tons; * is waiting for its test)
    Day  Port            1          2           3
                 size    300        200         600
      0  Santos  arrive  150 VLSFO  -           -
                 leave   150 VLSFO  150 VLSFO*  500 VLSFO*
     15  Durban  arrive  -          -           50 VLSFO

    BURN ORDER
    Leg  Toward  Grade  Reserve  Least usable  Day  Tank  Tons
      1  Durban  VLSFO       50            50    0  1      150
                                                 3  2      150
                                                 6  3      450

    BALANCE (tons)
    Grade  Start  Bought  Burned  Final
    VLSFO    150     650     750     50

    """
  expect refuel("-", "\u{feff}" + input.replace("\n", "\r\n") + "\r\n") == CommandResult { stdout }
}
