import ./linear_model
import ./logbook { sail }
import ./model { least_cents }
import ./samples { small_voyage, varied_voyage }
import ./schedule { plan_for }

fn cheapest(voyage: Voyage, work_per_run: Int) -> Solution? {
  problem = Problem(voyage)
  var search = ExactSearch(problem), best: Solution? = none
  while not search.is_finished() { search.run(problem, edit best, work_per_run) }
  best
}

fn expect_as_model(voyage: Voyage) -> Bool {
  best = cheapest(voyage, 100)
  expect best?.cents == least_cents(voyage)
  expect sail(voyage, plan_for(voyage, (best else return false).layout)) succeeds
  true
}

test "the search finds the model's least cost, or agrees that there's no plan" (seed: u64) {
  _ = expect_as_model(small_voyage(seed))
}

test "the sample voyages often have a plan, and often don't" {
  var planned = 0
  for seed in 0..400 { planned += Int(expect_as_model(small_voyage(u64(seed)))) }
  expect 120 <= planned <= 280
}

// Annealing may hand the search any plan, so the floor has to hold with the worst one too.
test "wherever the search pauses, its floor is at most the linear model's least cost" {
  set_time_limit(120s)
  for seed in 600..900 {
    voyage = varied_voyage(u64(seed), 3 + seed % 3)
    least = linear_model.least_cents(voyage) else continue
    problem = Problem(voyage)
    worst = Solution { layout: Layout(voyage), cents: Int.max_value() }
    var search = ExactSearch(problem), best: Solution? = none
    while not search.is_finished() {
      expect search.floor(best else worst) <= least
      search.run(problem, edit best, 1)
    }
  }
}
