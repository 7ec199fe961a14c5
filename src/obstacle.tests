import ./groups { groups_of }
import ./helpers { plenty }
import ./linear_model
import ./model { least_cents }
import ./samples { Kind, small_voyage, small_voyage_with_cleanings, voyage_of }
import ./voyage { Cleaning, Fuel, Intake, Tank, Tons, max_tons }

fn obstacle_of(voyage: Voyage, work: Int) -> Obstacle {
  find_obstacle(voyage, groups_of(voyage).map(group => group.voyage), work)
}

test "the obstacle is the first leg that the model can't finish" (seed: u64) {
  voyage = each(small_voyage(seed), small_voyage_with_cleanings(seed))
  if least_cents(voyage) is not none { return }
  leg = obstacle_of(voyage, plenty).leg
  expect least_cents(Voyage { ..voyage, legs: voyage.legs[..leg] }) is not none
  expect least_cents(Voyage { ..voyage, legs: voyage.legs[..leg + 1] }) is none
}

// Whether the linear model can sail the first `legs` legs. It's quicker if all is free.
fn can_sail(voyage: Voyage, legs: Size) -> Bool {
  offers = voyage.offers.map(offer => Offer { ..offer, price: 0, fee: 0 })
  tanks = voyage.tanks.map(tank => Tank { ..tank, intakes: tank.intakes.map(for_nothing) })
  linear_model.least_cents(Voyage { ..voyage, tanks, offers, legs: voyage.legs[..legs] })
    is not none
}

fn for_nothing(intake: Intake) -> Intake {
  Intake { ..intake, cleaning: intake.cleaning.map(each => Cleaning { ..each, cost: 0 }) }
}

// Adds a huge empty tank for each grade, and a tank with some tested fuel.
fn with_room_and_fuel(voyage: Voyage, grade: Size, tons: Tons) -> Voyage {
  var tanks = voyage.tanks + voyage.grades.map(each => Tank { name: each.name, capacity: max_tons })
  if tons > 0 {
    tanks.push(Tank { name: "more", capacity: tons, tons, fuel: Fuel { grade, tested_on: 0 } })
  }

  Voyage { ..voyage, tanks }
}

// No plan gets through the leg, and just what the cause says is missing would get one through.
fn expect_true(voyage: Voyage, obstacle: Obstacle) {
  legs = obstacle.leg + 1
  grade = voyage.legs[obstacle.leg].grade
  expect not can_sail(voyage, legs)
  match obstacle.cause {
    :no_room => {
      expect can_sail(voyage, obstacle.leg)  // Or an earlier leg is what lacks the room.
      expect can_sail(with_room_and_fuel(voyage, grade, 0), legs)
    }
    :unsettled(from_leg) => {
      expect from_leg < obstacle.leg and can_sail(voyage, from_leg)
      expect can_sail(with_room_and_fuel(voyage, grade, 0), legs)
    }
    :too_late(tons) => {
      expect can_sail(with_room_and_fuel(voyage, grade, tons), legs)
      expect not can_sail(with_room_and_fuel(voyage, grade, tons - 1), legs)
    }
  }
}

test "in real tons, the leg and its cause are true, even if the effort runs out" {
  set_time_limit(120s)
  var causes = List<Cause>(), named_later = 0
  kind = each(Kind.all)
  for seed in 600..900 {
    voyage = kind.varied_voyage(seed)
    if can_sail(voyage, voyage.legs.size) { continue }
    first = obstacle_of(voyage, plenty)
    expect can_sail(voyage, first.leg) and first.cause is not :unsettled(_)
    expect_true(voyage, first)
    causes.push(first.cause)

    hurried = obstacle_of(voyage, 0)
    expect_true(voyage, hurried)
    named_later += Int(hurried.leg > first.leg)
  }

  // The samples reach each case.
  expect 20 <= causes.count(cause => cause is :no_room) <= causes.size - 20 and named_later > 0
}

const one_tank = """
  reserve 2 t; tank A 10 t holds 8 t F
  port X; leg 1 day burns 4 t F
  port Y; sells F at 1 fee 0 test 1 day; leg 2 days burns 4 t F
  port Z; leg 1 day burns 1 t F
  port End
  """

test "fuel that's for sale in time is useless without an empty tank" {
  expect obstacle_of(voyage_of(one_tank), plenty) == Obstacle { leg: 1, day: 1, cause: :no_room }
}

test "a slow test is told apart from a lack of room" {
  voyage = voyage_of(one_tank.replace("test 1 day", "test 2 days"))
  expect obstacle_of(voyage, plenty) == Obstacle { leg: 1, day: 1, cause: :too_late(2) }
}

// The first three legs need five tanks, which only a search finds out.
const too_few_tanks = """
  reserve 0 t; tank A 1 t; tank B 2 t; tank C 10 t; tank D 10 t
  port X
  sells F at 1 fee 0 test 0 days; sells G at 1 fee 0 test 0 days; sells H at 1 fee 0 test 0 days
  leg 1 day burns 1 t F; leg 1 day burns 1 t G; leg 1 day burns 21 t H
  port Y; leg 1 day burns 0 t MGO
  port Z
  """

test "a leg that needs no fuel isn't said to lack room, even if the effort runs out" {
  voyage = voyage_of(too_few_tanks)
  expect obstacle_of(voyage, plenty) == Obstacle { leg: 2, day: 2, cause: :no_room }
  expect obstacle_of(voyage, 0) == Obstacle { leg: 3, day: 3, cause: :unsettled(0) }
}
