// Finds the cheapest plan that it can, in a fixed amount of work.
import ./exact_search { ExactSearch }
import ./logbook { Logbook, sail }
import ./problem { Problem, Solution }
import ./schedule { plan_for }
import ./voyage { Money, Voyage }

// No plan costs less than `floor`. That's this plan's own cost if the search finished.
pub data Planned { logbook: Logbook, floor: Money }

pub type NoPlan = impossible | gave_up

pub fn plan_voyage(voyage: Voyage, work: Int) -> Planned {
  claim if succeeds { result.logbook.voyage == voyage }

  problem = Problem(voyage)
  var exact = ExactSearch(problem), best: Solution? = none
  exact.run(problem, edit best, work)
  solution = best else fail if exact.is_finished() { NoPlan.impossible } else { NoPlan.gave_up }
  logbook = sail(voyage, plan_for(voyage, solution.layout)) catch breach {
    panic("the search proposed a plan that breaks a rule: {breach}")
  }

  Planned { logbook, floor: Money.units(exact.floor(solution)) }
}
