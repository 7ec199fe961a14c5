import ./bill { total_cost }
import ./exact_search { ExactSearch }
import ./logbook { sail }
import ./model { least_cents }
import ./samples { medium_voyage, small_voyage, with_cleanings, with_takes }
import ./schedule { plan_for }
import ./voyage { Voyage }

// Returns the cost of what annealing finds alone, having checked that it's safe and priced right.
fn annealed_cents(voyage: Voyage, work: Int) -> Int? {
  var best: Solution? = none, rng = random.new(7)
  anneal(Problem(voyage), edit best, edit rng, work)
  solution = try best
  expect total_cost(sail(voyage, plan_for(voyage, solution.layout))).units == solution.cents
  solution.cents
}

test "what annealing finds is safe, and no cheaper than the model allows" (seed: u64) {
  voyage = each(small_voyage(seed), with_takes(small_voyage(seed), seed))
  if annealed_cents(voyage, 50_000) is some(cents) {
    expect least_cents(voyage) is some(least) and least <= cents
  }
}

// A layout pays for cleaning a tank that then gets nothing, and its plan doesn't.
test "with cleanings, what annealing finds is safe, and costs no more than it says" (seed: u64) {
  voyage = with_cleanings(small_voyage(seed), seed, 300)
  var best: Solution? = none, rng = random.new(7)
  anneal(Problem(voyage), edit best, edit rng, 50_000)
  solution = best else return
  billed = total_cost(sail(voyage, plan_for(voyage, solution.layout))).units
  expect least_cents(voyage) is some(least) and least <= billed <= solution.cents
}

// These are too large for the model, so each search is the other's check.
test "in real tons, annealing comes within 1% of the exact search and never beats it" {
  set_time_limit(120s)
  voyage = medium_voyage(u64(each(0..12)))
  problem = Problem(voyage)
  var exact = ExactSearch(problem), best: Solution? = none
  exact.run(problem, edit best, Int.max_value())
  least = best?.cents else panic("these voyages have plans")
  expect annealed_cents(voyage, 20_000_000) is some(cents) and least <= cents <= least + least / 100
}
