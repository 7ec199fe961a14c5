// Finds the cheapest plan that it can, in a fixed amount of work.
import random { Rng }
import ./annealing { anneal }
import ./answer { Planned }
import ./exact_search { ExactSearch }
import ./groups { Group, groups_of }
import ./layout { Layout }
import ./logbook { sail }
import ./obstacle { Obstacle, find_obstacle }
import ./plain_way { plain_solution }
import ./problem { Problem, Solution, keep_if_cheaper }
import ./schedule { plan_for }
import ./voyage { Money, Voyage }

pub type NoPlan = impossible(Obstacle) | gave_up

pub fn plan_voyage(voyage: Voyage, work: Int) -> Planned {
  claim if succeeds { result.logbook.voyage == voyage }

  searches = search_groups(voyage, work)
  if searches.any(search => search.is_impossible()) {
    // Those that are known to fail go first, which leaves fewer legs to try for the others.
    suspects = searches
      .filter(search => search.best is none)
      .sorted_by(search => not search.is_impossible())
      .map(search => search.group.voyage)
    fail NoPlan.impossible(find_obstacle(voyage, suspects, work))
  }

  var layout = Layout(voyage), floor_cents = 0
  for search in searches {
    solution = search.best else fail NoPlan.gave_up
    search.group.add_to(edit layout, solution.layout)
    floor_cents += search.exact.floor(solution)
  }

  logbook = sail(voyage, plan_for(voyage, layout)) catch breach {
    panic("the search proposed a plan that breaks a rule: {breach}")
  }

  Planned(logbook, Money.units(floor_cents))
}

// How far the search of one group of grades has got.
type Search { group: Group, problem: Problem, exact: ExactSearch, rng: Rng, best: Solution? = none }

// The seed is fixed, so the same file always gives the same plan.
fn Search.new(take group: Group) -> Search {
  problem = Problem(group.voyage)
  exact = ExactSearch(problem)
  Search { group, problem, exact, rng: random.new(1) }
}

fn Search.is_impossible(self) -> Bool { @exact.is_finished() and @best is none }

// Once any group is impossible, the others only need some plan, to show that they aren't at fault.
fn Search.needs_turn(self, is_refused: Bool) -> Bool {
  not @exact.is_finished() and (@best is none or not is_refused)
}

// Each turn is twice as long as the last, so that a small voyage ends early.
const turn_count = 6

// Every group gets the same turns as if it were the whole voyage, so it's settled as soon. But the
// last turn is half of all the work, and only goes to a group that's left on its own.
fn search_groups(voyage: Voyage, work: Int) -> List<Search> {
  var searches = groups_of(voyage).map(group => Search(group))
  for turn in 1..=turn_count {
    is_refused = searches.any(search => search.is_impossible())
    if turn == turn_count and searches.count(search => search.needs_turn(is_refused)) > 1 { break }
    searches.parallel_each((_, edit search) => {
      if search.needs_turn(is_refused) { search.take_turn(turn, work) }
    })
  }

  searches
}

// Annealing joins in on the second turn. It starts from the plain way, unless the exact search has
// done better.
fn Search.take_turn(edit self, turn: Int, work: Int) {
  if turn == 2 and plain_solution(@problem, work) is some(plain) {
    keep_if_cheaper(edit @best, plain.layout, plain.cents)
  }

  share = work >> (turn_count + 2 - turn)
  if turn > 1 { anneal(@problem, edit @best, edit @rng, share) }
  @exact.run(@problem, edit @best, share)
}
