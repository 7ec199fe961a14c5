// Searches each group of grades, and shares out the work between the exact search and annealing.
import random { Rng }
import ./annealing { anneal }
import ./exact_search { ExactSearch }
import ./groups { Group, groups_of }
import ./plain_way { plain_solution }
import ./problem { Problem, Solution, keep_if_cheaper }
import ./voyage { Voyage }

// The two searches take turns, since a cheap plan from annealing lets the exact search skip more.
// Each that runs on a turn gets the work divided by `divisor`, and that adds up to just under all
// of it. The turns start short and double, so that a small voyage ends early. The exact search has
// the first to itself, since that's enough for most small voyages. On the second, annealing starts
// from the plain way, unless the exact search has done better.
table Turn | divisor: Int | tries_plain_way: Bool | anneals: Bool {
  first    | 128          | false                 | false
  second   | 64           | true                  | true
  third    | 32           | false                 | true
  fourth   | 16           | false                 | true
  fifth    | 8            | false                 | true
  last     | 4            | false                 | true
}

// How far the search of one group of grades has got.
pub type GroupSearch {
  pub readonly group: Group,
  problem: Problem,
  pub readonly exact: ExactSearch,
  rng: Rng,
  pub readonly best: Solution? = none,
}

// Every group gets the same turns as if it were the whole voyage, so it's settled as soon. But the
// last turn is half of all the work, and only goes to a group that's left on its own.
pub fn search_groups(voyage: Voyage, work: Int) -> List<GroupSearch> {
  var searches = groups_of(voyage).map(group => GroupSearch(group))
  for turn in Turn.all {
    is_refused = searches.any(search => search.is_impossible())
    if turn is :last and searches.count(search => search.needs_turn(is_refused)) > 1 { break }
    searches.parallel_each((_, edit search) => {
      if search.needs_turn(is_refused) { search.take_turn(turn, work) }
    })
  }

  searches
}

// The seed is fixed, so the same file always gives the same plan.
fn GroupSearch.new(take group: Group) -> GroupSearch {
  problem = Problem(group.voyage)
  exact = ExactSearch(problem)
  GroupSearch { group, problem, exact, rng: random.new(1) }
}

pub fn GroupSearch.is_impossible(self) -> Bool { @exact.is_finished() and @best is none }

// Once any group is impossible, the others only need some plan, to show that they aren't at fault.
fn GroupSearch.needs_turn(self, is_refused: Bool) -> Bool {
  not @exact.is_finished() and (@best is none or not is_refused)
}

fn GroupSearch.take_turn(edit self, turn: Turn, work: Int) {
  if turn.tries_plain_way and plain_solution(@problem, work) is some(plain) {
    keep_if_cheaper(edit @best, plain.layout, plain.cents)
  }

  if turn.anneals { anneal(@problem, edit @best, edit @rng, work / turn.divisor) }
  @exact.run(@problem, edit @best, work / turn.divisor)
}

// The voyages of the groups that may have no plan. Those that are known to have none go first,
// which leaves fewer legs to try for the others.
pub fn suspects(searches: [GroupSearch]) -> List<Voyage> {
  searches
    .filter(search => search.best is none)
    .sorted_by(search => not search.is_impossible())
    .map(search => search.group.voyage)
}

test "the turns use nearly all of the work, and no more" {
  expect Turn.all.sum(turn => (1 + Int(turn.anneals)) * 128 / turn.divisor) == 125
}
