// Finds the cheapest plan that it can, in a fixed amount of work.
import random
import ./annealing { anneal }
import ./bill { total_cents, total_cost }
import ./exact_search { ExactSearch }
import ./logbook { Logbook, sail }
import ./obstacle { Obstacle, find_obstacle }
import ./plain_way { plain_solution }
import ./problem { Problem, Solution }
import ./rounding {
  Step, cents_added, is_rounding_of, only_the_extra_tons_are_billed, round_deliveries,
}
import ./schedule { plan_for }
import ./voyage { Money, Voyage }

// No plan costs less than `floor`. If the search finished, that's this plan's own cost before
// rounding. `rounding_cost` is none unless rounding added some tons, which may have been free.
pub type Planned {
  pub readonly logbook: Logbook,
  pub readonly floor: Money,
  pub readonly rounding_cost: Money? = none,
}
  claim @floor.units <= total_cents(@logbook)

// The most that another plan could save.
pub fn Planned.possible_saving(self) -> Money {
  claim result.units == total_cents(@logbook) - @floor.units and result >= 0

  total_cost(@logbook) - @floor
}

pub fn Planned.rounded(take self, step: Step) -> Planned {
  require @rounding_cost is none
  claim is_rounding_of(@logbook, result.logbook, step) and result.floor == @floor

  // What rounding is said to add is the difference in the totals, which is the extra tons' price.
  spec said = result.rounding_cost?.units else 0
  claim said == total_cents(result.logbook) - total_cents(@logbook)
  claim said == cents_added(@logbook.voyage, @logbook.plan, result.logbook.plan)

  logbook = round_deliveries(@logbook, step)
  proof only_the_extra_tons_are_billed(@logbook, logbook, step)
  if logbook.plan == @logbook.plan { return self }
  Planned { logbook, floor: @floor, rounding_cost: total_cost(logbook) - total_cost(@logbook) }
}

pub type NoPlan = impossible(Obstacle) | gave_up

pub fn plan_voyage(voyage: Voyage, work: Int) -> Planned {
  claim if succeeds { result.logbook.voyage == voyage }

  problem = Problem(voyage)
  (exact, best) = search(problem, work)
  solution = best else {
    if exact.is_finished() { fail NoPlan.impossible(find_obstacle(voyage, work)) }
    fail NoPlan.gave_up
  }

  logbook = sail(voyage, plan_for(voyage, solution.layout)) catch breach {
    panic("the search proposed a plan that breaks a rule: {breach}")
  }

  floor = Money.units(exact.floor(solution))
  if floor > total_cost(logbook) {
    panic("the search's lower bound is above its own plan's bill")
  }

  Planned { logbook, floor }
}

// The two searches take turns, each twice as long as the last, so that a small voyage ends early.
// Annealing starts from the plain way, unless the exact search has done better. The seed is fixed,
// so the same file always gives the same plan.
fn search(problem: Problem, work: Int) -> (ExactSearch, Solution?) {
  var exact = ExactSearch(problem), best: Solution? = none, rng = random.new(1)
  for halvings in reverse 2..8 {
    if exact.is_finished() { break }
    if halvings == 6 and plain_solution(problem, work) is some(plain) {
      if not (best is some(known) and known.cents <= plain.cents) { best = plain }
    }

    if halvings < 7 { anneal(problem, edit best, edit rng, work >> halvings) }
    exact.run(problem, edit best, work >> halvings)
  }

  (exact, best)
}
