import ./linear_model
import ./logbook { sail }
import ./model { least_cents }
import ./samples { Kind, small_voyage, small_voyage_with_cleanings, voyage_of, with_takes }
import ./schedule { plan_for }

fn cheapest(voyage: Voyage, work_per_run: Int) -> Solution? {
  problem = Problem(voyage)
  var search = ExactSearch(problem), best: Solution? = none
  while not search.is_finished() { search.run(problem, edit best, work_per_run) }
  best
}

fn expect_as_model(voyage: Voyage) -> Bool {
  best = cheapest(voyage, 100)
  expect best?.cents == least_cents(voyage)
  expect sail(voyage, plan_for(voyage, (best else return false).layout)) succeeds
  true
}

test "the search finds the model's least cost, or agrees that there's no plan" (seed: u64) {
  _ = expect_as_model(small_voyage(seed))
}

test "the sample voyages often have a plan, and often don't" {
  var planned = 0
  for seed in 0..400 { planned += Int(expect_as_model(small_voyage(u64(seed)))) }
  expect 120 <= planned <= 280
}

test "the search agrees with the model on tanks that take only some grades" {
  set_time_limit(120s)
  var planned = 0
  for seed in 0..2000 {
    planned += Int(expect_as_model(with_takes(small_voyage(u64(seed)), u64(seed))))
  }

  expect 400 <= planned <= 1400
}

test "the search agrees with the model on cleanings" {
  set_time_limit(120s)
  var planned = 0
  for seed in 0..3000 {
    planned += Int(expect_as_model(small_voyage_with_cleanings(u64(seed))))
  }

  expect 500 <= planned <= 2000
}

// Annealing may hand the search any plan, so the floor has to hold with the worst one too.
test "wherever the search pauses, its floor is at most the linear model's least cost" {
  set_time_limit(120s)
  kind = each(Kind.all)
  for seed in 600..900 {
    voyage = kind.varied_voyage(seed)
    least = linear_model.least_cents(voyage) else continue
    problem = Problem(voyage)
    worst = Solution { layout: Layout(voyage), cents: Int.max_value() }
    var search = ExactSearch(problem), best: Solution? = none
    while not search.is_finished() {
      expect search.floor(best else worst) <= least
      search.run(problem, edit best, 1)
    }
  }
}

// The next tests are at the edges of the search's shortcuts, which random voyages seldom reach.
test "tanks of one size aren't twins if they start with different tons, grades or tests" {
  first = each("5 t F", "2 t G", "2 t F test 2 days")
  expect expect_as_model(voyage_of("""
    reserve 0 t; tank A 5 t holds {first}; tank B 5 t holds 2 t F
    port X; leg 1 day burns 2 t F
    port Y; sells H at 1 fee 0 test 0 days; leg 1 day burns 5 t H
    port Z
    """))
}

test "a delivery of a single ton isn't taken to be wasted" {
  expect expect_as_model(voyage_of("""
    reserve 0 t; tank A 5 t
    port W; sells F at 9 fee 0 test 0 days; leg 1 day burns 2 t F
    port X; sells F at 1 fee 0 test 0 days; leg 1 day burns 1 t F
    port Y; sells F at 1 fee 0 test 0 days; leg 1 day burns 5 t F
    port Z
    """))
}

test "tanks of one size aren't twins if they take different grades" {
  expect expect_as_model(voyage_of("""
    reserve 0 t; tank A 5 t holds 1 t F; tank B 5 t holds 1 t F; takes F
    port X; leg 1 day burns 2 t F
    port Y; sells F at 1 fee 0 test 0 days; sells G at 1 fee 0 test 0 days
    leg 1 day burns 5 t F; leg 1 day burns 5 t G
    port Z
    """))
}

// The first delivery of G is given both unused tanks, though it only needs one.
test "an unused tank is still free after the first delivery that it takes" {
  expect expect_as_model(voyage_of("""
    reserve 0 t; tank A 5 t; takes F; tank B 5 t; takes G; tank C 4 t; takes G
    port X; sells F at 1 fee 0 test 0 days
    sells G at 1 fee 0 test 2 days; sells G at 9 fee 0 test 0 days
    leg 1 day burns 5 t F; leg 1 day burns 4 t G; leg 1 day burns 5 t G
    port Y
    """))
}

test "empty tanks of one size aren't twins if only one needs cleaning" {
  expect expect_as_model(voyage_of("""
    reserve 0 t
    tank A 5 t {each("", "holds 0 t F")}; takes G after cleaning 0 days cost 7
    tank B 5 t holds 0 t G; takes G after cleaning 0 days cost 7
    port X; sells G at 1 fee 0 test 0 days; leg 1 day burns 5 t G
    port Y
    """))
}

test "an unused tank isn't given the first delivery if it would then need cleaning" {
  expect expect_as_model(voyage_of("""
    reserve 0 t; tank A 5 t
    tank B 5 t holds 0 t G; takes F; takes G after cleaning 0 days cost 7
    port X; sells F at 1 fee 0 test 0 days; leg 1 day burns 5 t F
    port Y; sells G at 1 fee 0 test 0 days; leg 1 day burns 10 t G
    port Z
    """))
}
