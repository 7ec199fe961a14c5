// Finds the cheapest plan that it can, in a fixed amount of work.
import random { Rng }
import ./annealing { anneal }
import ./bill { total_cents, total_cost }
import ./exact_search { ExactSearch }
import ./groups { Group, groups_of }
import ./layout { Layout }
import ./logbook { Logbook, sail }
import ./obstacle { Obstacle, find_obstacle }
import ./plain_way { plain_solution }
import ./problem { Problem, Solution, keep_if_cheaper }
import ./rounding {
  Step, cents_added, is_rounding_of, only_the_extra_tons_are_billed, round_deliveries,
}
import ./schedule { plan_for }
import ./voyage { Money, Voyage }

// No plan costs less than `floor`. If the search finished, that's this plan's own cost before
// rounding. `rounding_cost` is none unless rounding added some tons, which may have been free.
pub type Planned {
  pub readonly logbook: Logbook,
  pub readonly floor: Money,
  pub readonly rounding_cost: Money? = none,
}
  claim @floor.units <= total_cents(@logbook)

// The most that another plan could save.
pub fn Planned.possible_saving(self) -> Money {
  claim result.units == total_cents(@logbook) - @floor.units and result >= 0

  total_cost(@logbook) - @floor
}

pub fn Planned.rounded(take self, step: Step) -> Planned {
  require @rounding_cost is none
  claim is_rounding_of(@logbook, result.logbook, step) and result.floor == @floor

  // What rounding is said to add is the difference in the totals, which is the extra tons' price.
  spec said = result.rounding_cost?.units else 0
  claim said == total_cents(result.logbook) - total_cents(@logbook)
  claim said == cents_added(@logbook.voyage, @logbook.plan, result.logbook.plan)

  logbook = round_deliveries(@logbook, step)
  proof only_the_extra_tons_are_billed(@logbook, logbook, step)
  if logbook.plan == @logbook.plan { return self }
  Planned { logbook, floor: @floor, rounding_cost: total_cost(logbook) - total_cost(@logbook) }
}

pub type NoPlan = impossible(Obstacle) | gave_up

pub fn plan_voyage(voyage: Voyage, work: Int) -> Planned {
  claim if succeeds { result.logbook.voyage == voyage }

  searches = search_groups(voyage, work)
  if searches.any(search => search.is_impossible()) {
    // Those that are known to fail go first, which leaves fewer legs to try for the others.
    suspects = searches
      .filter(search => search.best is none)
      .sorted_by(search => not search.is_impossible())
      .map(search => search.group.voyage)
    fail NoPlan.impossible(find_obstacle(voyage, suspects, work))
  }

  var layout = Layout(voyage), floor_cents = 0
  for search in searches {
    solution = search.best else fail NoPlan.gave_up
    search.group.add_to(edit layout, solution.layout)
    floor_cents += search.exact.floor(solution)
  }

  logbook = sail(voyage, plan_for(voyage, layout)) catch breach {
    panic("the search proposed a plan that breaks a rule: {breach}")
  }

  floor = Money.units(floor_cents)
  if floor > total_cost(logbook) {
    panic("the search's lower bound is above its own plan's bill")
  }

  Planned { logbook, floor }
}

// How far the search of one group of grades has got.
type Search { group: Group, problem: Problem, exact: ExactSearch, rng: Rng, best: Solution? = none }

// The seed is fixed, so the same file always gives the same plan.
fn Search.new(take group: Group) -> Search {
  problem = Problem(group.voyage)
  exact = ExactSearch(problem)
  Search { group, problem, exact, rng: random.new(1) }
}

fn Search.is_impossible(self) -> Bool { @exact.is_finished() and @best is none }

// Once any group is impossible, the others only need some plan, to show that they aren't at fault.
fn Search.needs_turn(self, is_refused: Bool) -> Bool {
  not @exact.is_finished() and (@best is none or not is_refused)
}

// Each turn is twice as long as the last, so that a small voyage ends early.
const turn_count = 6

// Every group gets the same turns as if it were the whole voyage, so it's settled as soon. But the
// last turn is half of all the work, and only goes to a group that's left on its own.
fn search_groups(voyage: Voyage, work: Int) -> List<Search> {
  var searches = groups_of(voyage).map(group => Search(group))
  for turn in 1..=turn_count {
    is_refused = searches.any(search => search.is_impossible())
    if turn == turn_count and searches.count(search => search.needs_turn(is_refused)) > 1 { break }
    searches.parallel_each((_, edit search) => {
      if search.needs_turn(is_refused) { search.take_turn(turn, work) }
    })
  }

  searches
}

// Annealing joins in on the second turn. It starts from the plain way, unless the exact search has
// done better.
fn Search.take_turn(edit self, turn: Int, work: Int) {
  if turn == 2 and plain_solution(@problem, work) is some(plain) {
    keep_if_cheaper(edit @best, plain.layout, plain.cents)
  }

  share = work >> (turn_count + 2 - turn)
  if turn > 1 { anneal(@problem, edit @best, edit @rng, share) }
  @exact.run(@problem, edit @best, share)
}
