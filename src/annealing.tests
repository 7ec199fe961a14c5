import ./bill { total_cost }
import ./exact_search { ExactSearch }
import ./logbook { sail }
import ./model { least_cents }
import ./samples { medium_voyage, small_voyage, small_voyage_with_cleanings, with_takes }
import ./schedule { plan_for }
import ./voyage { Voyage }

// What annealing says that its layout costs, and the bill for the plan that's made from it.
data Annealed { cents: Int, billed_cents: Int }

// Runs annealing alone, and checks that what it finds is safe.
fn annealed(voyage: Voyage, work: Int) -> Annealed? {
  var best: Solution? = none, rng = random.new(7)
  anneal(Problem(voyage), edit best, edit rng, work)
  solution = try best
  logbook = sail(voyage, plan_for(voyage, solution.layout))
  Annealed { cents: solution.cents, billed_cents: total_cost(logbook).units }
}

// For a voyage with no cleanings, where the two have to agree.
fn annealed_cents(voyage: Voyage, work: Int) -> Int? {
  found = try annealed(voyage, work)
  expect found.billed_cents == found.cents
  found.cents
}

test "what annealing finds is safe, and no cheaper than the model allows" (seed: u64) {
  voyage = each(small_voyage(seed), with_takes(small_voyage(seed), seed))
  if annealed_cents(voyage, 50_000) is some(cents) {
    expect least_cents(voyage) is some(least) and least <= cents
  }
}

// A layout pays for cleaning a tank that then gets nothing, and its plan doesn't.
test "with cleanings, what annealing finds is safe, and costs no more than it says" (seed: u64) {
  voyage = small_voyage_with_cleanings(seed)
  found = annealed(voyage, 50_000) else return
  expect least_cents(voyage) is some(least) and least <= found.billed_cents <= found.cents
}

// These are too large for the model, so each search is the other's check.
test "in real tons, annealing comes within 1% of the exact search and never beats it" {
  set_time_limit(120s)
  voyage = medium_voyage(u64(each(0..12)))
  problem = Problem(voyage)
  var exact = ExactSearch(problem), best: Solution? = none
  exact.run(problem, edit best, Int.max_value())
  least = best?.cents else panic("these voyages have plans")
  expect annealed_cents(voyage, 20_000_000) is some(cents) and least <= cents <= least + least / 100
}
