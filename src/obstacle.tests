import ./model { least_cents }
import ./samples { small_voyage, voyage_of }

const plenty = 1_000_000_000

test "the obstacle is the first leg that the model can't finish" (seed: u64) {
  voyage = small_voyage(seed)
  if least_cents(voyage) is not none { return }
  leg = find_obstacle(voyage, plenty).leg
  expect least_cents(Voyage { ..voyage, legs: voyage.legs[..leg] }) is not none
  expect least_cents(Voyage { ..voyage, legs: voyage.legs[..leg + 1] }) is none
}

const one_tank = """
  reserve 2 t; tank A 10 t holds 8 t F
  port X; leg 1 day burns 4 t F
  port Y; sells F at 1 fee 0 test 1 day; leg 2 days burns 4 t F
  port Z; leg 1 day burns 1 t F
  port End
  """

test "fuel that's for sale in time is useless without an empty tank" {
  expect find_obstacle(voyage_of(one_tank), plenty) == Obstacle { leg: 1, day: 1, cause: :no_room }
}

test "a slow test is told apart from a lack of room" {
  voyage = voyage_of(one_tank.replace("test 1 day", "test 2 days"))
  expect find_obstacle(voyage, plenty) == Obstacle { leg: 1, day: 1, cause: :too_late(2) }
}
