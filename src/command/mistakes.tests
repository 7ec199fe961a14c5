// Mistakes in the command or the file. voyage_file.tests has the rest of the messages.
import server/scenarios
import /src/main { mistake, refuel }

with scenarios

test "a mistake in the file or the command exits with 2" {
  expect refuel("x") == mistake("\"x\": no such file or folder")
  expect refuel("-", "\ntank A 0 t") == mistake("line 2: a tank's size is at least 1 t")
  expect refuel("-", "") == mistake("the ship has no tanks")
  expect refuel("voyage.txt --effort 0").exit_code == 2
}

test "a takes line under a port is a mistake" {
  input = """
    reserve 100 t
    tank 1 400 t holds 300 t VLSFO

      # It's piped for heavy fuel only.
      takes VLSFO
    port Lisbon
      takes MGO
    leg 1 day burns 100 t VLSFO
    port Vigo
    """
  expect refuel("-", input) == mistake("line 7: 'takes' belongs straight under its tank")
}

test "a tank can't be given the same grade twice" {
  input = """
    reserve 100 t
    tank 1 400 t holds 300 t VLSFO
      takes MGO
      takes VLSFO
      takes mgo after cleaning 2 days cost 8000
    port Lisbon
    leg 1 day burns 100 t VLSFO
    port Vigo
    """
  expect refuel("-", input) == mistake("line 5: tank '1' already takes 'mgo'")
}

test "a leg isn't lost by running into its port's name with no space" {
  input = """
    reserve 50 t
    tank A 900 t
    port Busan
    sells F at 500 fee 0 test 0 days
    leg 2 days burns 100 t F
    port Kobeleg 9 days burns 450 t F
    leg 1 day burns 50 t F
    port Guam
    """
  expect refuel("-", input)
    == mistake("line 6: a port's name can't have '9 days', which looks like part of another line")
}

test "a missing leg is reported before a quantity in the port's name" {
  input = """
    reserve 50 t
    tank 1 600 t holds 400 t VLSFO
    port Busan
    port Kobeleg 3 days burns 150 t VLSFO
    port Guam
    """
  expect refuel("-", input) == mistake("line 4: two ports need a leg between them")
}
