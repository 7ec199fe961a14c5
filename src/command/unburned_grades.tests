// Pointing out the grades that no leg burns.
import random
import server/scenarios { CommandResult }
import /src/main { refuel, refusal, two_calls }

with scenarios

test "a voyage that needs nothing says so, and points out a grade that's never burned" {
  input = two_calls.replace("burns 50", "burns 0").replace("HFO at 900", "HF0 at 900")
  stdout = refuel("-", input).stdout
  expect stdout.starts_with(
    "PURCHASES\nNone are needed.\n\nTotal cost 0.00. No plan costs less.\n"
      + "No leg burns HF0 (line 5), so none is bought or used. Check its spelling.\n\n"
  )
  expect stdout.contains("\n  2  Cruz    HFO         10            30\n")
  expect stdout.ends_with("\nHF0        0       0       0      0\n")
}

test "a grade that's misspelled in an offer is pointed out with the total cost" {
  input = """
    reserve 100 t
    tank A 600 t holds 400 t VLSFO
    tank B 600 t

    port Singapore
      sells VLSFO at 585 fee 4000 test 4 days
    leg 5 days burns 250 t VLSFO
    port Colombo
      sells VLSF0 at 540 fee 4000 test 1 day
    leg 9 days burns 450 t VLSFO
    port Jeddah
    """
  stdout = """
    PURCHASES
    Day  Port       Grade  Tons   Price       Fee        Cost  Test back  Tanks
      0  Singapore  VLSFO   400  585.00  4,000.00  238,000.00  day 4      B: 400

    Total cost 238,000.00. No plan costs less.
    No leg burns VLSF0 (line 9), so none is bought or used. Check its spelling.

    TANK LEVELS (tons; * is waiting for its test)
    Day  Port               A          B
                    size    600        600
      0  Singapore  arrive  400 VLSFO  -
                    leave   400 VLSFO  400 VLSFO*
      5  Colombo    arrive  150 VLSFO  400 VLSFO
     14  Jeddah     arrive  -          100 VLSFO

    BURN ORDER
    Leg  Toward   Grade  Reserve  Least usable  Day  Tank  Tons
      1  Colombo  VLSFO      100           200    0  A      250
      2  Jeddah   VLSFO      100           100    5  A      150
                                                  8  B      300

    BALANCE (tons)
    Grade  Start  Bought  Burned  Final
    VLSFO    400     400     700    100
    VLSF0      0       0       0      0

    """
  expect refuel("-", input) == CommandResult { stdout }
}

test "a grade that's misspelled in a tank is pointed out when there's no plan" {
  input = """
    reserve 100 t
    tank A 600 t holds 400 t VSLFO
    tank B 600 t
    port Singapore
      sells VLSFO at 585 fee 4000 test 4 days
    leg 5 days burns 250 t VLSFO
    port Colombo
    """
  expect refuel("-", input) == refusal(
    "1 (toward Colombo)",
    reserve: 100,
    cause: "the VLSFO aboard falls 300 t short before any more can be bought and tested",
    unburned: "VSLFO (line 2)",
  )
}

test "unburned grades are listed by first mention, and a leg of 0 t burns its grade" {
  input = """
    # The MGO is kept, though none is burned.
    reserve 100 t
    tank A 600 t holds 500 t VLSFO
    tank B 300 t holds 40 t ULSFO
    tank C 200 t holds 120 t MGO
    port Singapore
      sells HSFO at 450 fee 4000 test 3 days
      sells ulsfo at 700 fee 2000 test 2 days
    leg 5 days burns 250 t vlsfo
    leg 1 day burns 0 t mgo
    port Colombo
      sells hsfo at 470 fee 4000 test 3 days
    """
  stdout = """
    PURCHASES
    None are needed.

    Total cost 0.00. No plan costs less.
    No leg burns ULSFO (line 4), so none is bought or used. Check its spelling.
    No leg burns HSFO (line 7), so none is bought or used. Check its spelling.

    TANK LEVELS (tons; * is waiting for its test)
    Day  Port               A          B         C
                    size    600        300       200
      0  Singapore  arrive  500 VLSFO  40 ULSFO  120 MGO
      6  Colombo    arrive  250 VLSFO  40 ULSFO  120 MGO

    BURN ORDER
    Leg  Toward   Grade  Reserve  Least usable  Day  Tank  Tons
      1  Colombo  VLSFO      100           250    0  A      250
      2  Colombo  MGO        100           120

    BALANCE (tons)
    Grade  Start  Bought  Burned  Final
    VLSFO    500       0     250    250
    ULSFO     40       0       0     40
    MGO      120       0       0    120
    HSFO       0       0       0      0

    """
  expect refuel("-", input) == CommandResult { stdout }
}

// Each row has two spellings of one grade.
const spellings: List<List<Text>> = [["F", "f"], ["F#6", "f#6"], ["MGO", "Mgo"], ["Öl", "öL"]]

// A voyage file, and what has to be said of the grades in it that no leg burns.
fn file_with_stray_grades(seed: u64) -> (Text, List<Text>) {
  var rng = random.new(seed), lines: List<Text> = ["reserve 0 t", "port Alma"]
  var first_mentions = Map<Int, Text>(), burned = Set<Int>()
  for line in [
    "tank A 9 t holds {rng.below(2) * 9} t GRADE",
    "sells GRADE at 5 fee 1 test 0 days",
    "tank B 9 t holds {rng.below(2) * 9} t GRADE test 1 day",
    "leg 1 day burns {rng.below(2)} t GRADE",
    "leg 1 day burns {rng.below(2)} t GRADE",
    "port Brava",
    "sells GRADE at 5 fee 1 test 0 days",
  ] {
    if rng.chance(0.3) { lines.push(" ") }
    if rng.chance(0.3) { lines.push("#leg 1 day burns 1 t MGO") }
    grade = rng.below(spellings.size)
    name = spellings[grade][rng.below(2)]
    lines.push(line.replace("GRADE", name))
    if line.contains("GRADE") and not first_mentions.has(grade) {
      first_mentions[grade] = "{name} (line {lines.size})"
    }

    if line.starts_with("leg") { burned.add(grade) }
  }

  first_mentions.retain((grade, _) => not burned.has(grade))
  warnings = first_mentions.map(
    (_, mention) => "No leg burns {mention}, so none is bought or used. Check its spelling."
  )
  (lines.join(["\n", "\r\n", "\r"][rng.below(3)]), warnings)
}

test "just the grades that no leg burns are pointed out, with a plan or without" {
  var met = Set<(Int, Int)>()
  for seed in 0..200 {
    (input, warnings) = file_with_stray_grades(u64(seed))
    answer = refuel("-", input)
    met.add((answer.exit_code, warnings.size))
    if answer.exit_code == 0 {
      verdict = answer.stdout.split_text("\n\n").get(1) else panic("the report has no verdict")
      expect verdict.lines()[1..].join("\n") == warnings.join("\n") and answer.stderr == ""
      expect answer.stdout.lower_ascii().count("no leg burns") == warnings.size
    } else {
      expect answer.exit_code == 1 and answer.stdout == ""
      expect answer.stderr.lines()[1..].join("\n")
        == warnings.map(warning => "refuel: {warning}").join("\n")
    }

    // A mistake is reported alone.
    expect refuel("-", input + "\nship").stderr.lines().size == 1
  }

  // There were from 0 to 3 such grades, both with a plan and without.
  expect met.size == 8
}

test "a grade that's pointed out can't send commands to the terminal" {
  input = two_calls.replace("HFO at {each("100.25", "900")}", "H\u{1b}[2J at 5")
  answer = refuel("-", input)
  printed = answer.stdout + answer.stderr
  expect printed.contains("No leg burns H") and not printed.contains("\u{1b}")
}
