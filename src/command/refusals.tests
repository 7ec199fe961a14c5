// Voyages with no safe plan, and the reasons that are given.
import server/scenarios
import /src/main { refuel, refusal, two_calls }

with scenarios

test "a voyage with no safe plan exits with 1, and says where and why" {
  expect refuel("-", two_calls.replace("test 1 day", "test 3 days")) == refusal(
    "1 (toward Brava)",
    reserve: 10,
    cause: "the HFO aboard falls 10 t short before any more can be bought and tested",
  )
  expect refuel("-", two_calls.replace("100 t", "49 t")) == refusal(
    "2 (toward Cruz)",
    reserve: 10,
    cause: "there aren't enough empty tanks to load the HFO in time",
  )
}

test "a grade that no tank takes is the reason that there's no plan" {
  input = """
    reserve 0 t
    tank 1 400 t holds 300 t VLSFO
      takes VLSFO
    tank 2 400 t
      takes VLSFO
    port Lisbon
    leg 3 days burns 300 t VLSFO
    leg 1 day burns 0 t VLSFO
    port Brest
      sells MGO at 800 fee 2000 test 0 days
    leg 2 days burns 200 t MGO
    port Rotterdam
    """
  expect refuel("-", input)
    == refusal("3 (toward Rotterdam)", reserve: 0, cause: "no tank takes MGO")
}

test "a tank that can't be cleaned in time is the reason that there's no plan" {
  input = """
    reserve 0 t
    tank 1 400 t holds 300 t VLSFO
      takes VLSFO
      takes MGO after cleaning 2 days cost 8000
    tank 2 400 t
      takes VLSFO
    port Lisbon
    leg 3 days burns 300 t VLSFO
    leg 1 day burns 0 t VLSFO
    port Brest
      sells MGO at 800 fee 2000 test 0 days
    leg 2 days burns 200 t MGO
    port Rotterdam
    """
  expect refuel("-", input) == refusal(
    "3 (toward Rotterdam)",
    reserve: 0,
    cause: "there aren't enough empty tanks ready for MGO in time",
  )
}

test "diesel that can't fit is refused, whatever heavy fuel is bought" {
  var input = """
    reserve 100 t
    tank F700 700 t holds 700 t VLSFO
    takes VLSFO
    tank F800 800 t holds 800 t VLSFO
    takes VLSFO
    tank F900 900 t holds 900 t VLSFO
    takes VLSFO
    tank D1 100 t holds 100 t MGO
    takes MGO
    tank D2 100 t
    takes MGO

    """
  for call in 1..=11 {
    input += "port P{call}\nsells VLSFO at {500 + call * 37 % 100} fee 3000 test 3 days\n"
    input += "leg 7 days burns 400 t VLSFO\n"
  }

  input += """
    port A
    sells MGO at 800 fee 2000 test 3 days
    leg 3 days burns 50 t MGO reserve 0 t
    port B
    sells MGO at 800 fee 2000 test 0 days
    leg 3 days burns 200 t MGO reserve 0 t
    port End
    """
  expect refuel("-", input) == refusal(
    "13 (toward End)",
    reserve: 0,
    cause: "there aren't enough empty tanks ready for MGO in time",
  )
}

test "a tank that's never empty can't be topped up" {
  input = """
    reserve 50 t
    tank 1 600 t holds 400 t VLSFO
    port Busan
    leg 3 days burns 150 t VLSFO
    port Kobe
      sells VLSFO at 600 fee 3000 test 1 day
    leg 6 days burns 300 t VLSFO
    port Guam
    """
  expect refuel("-", input) == refusal(
    "2 (toward Guam)",
    reserve: 50,
    cause: "there aren't enough empty tanks to load the VLSFO in time",
  )
}

test "if two grades in their own tanks both lack room, the earlier leg is named" {
  input = """
    reserve 0 t
    tank Main 500 t holds 300 t VLSFO
      takes VLSFO
    tank Diesel 200 t holds 200 t MGO
      takes MGO
    port Oslo
    leg 1 day burns 100 t MGO
    port Bergen
      sells MGO at 800 fee 2000 test 0 days
    leg 2 days burns 200 t MGO
    port Leith
    leg 2 days burns 200 t VLSFO
    port Brest
      sells VLSFO at 550 fee 3000 test 0 days
    leg 4 days burns 400 t VLSFO
    port Lisbon
    """
  expect refuel("-", input) == refusal(
    "2 (toward Leith)",
    reserve: 0,
    cause: "there aren't enough empty tanks ready for MGO in time",
  )
}
