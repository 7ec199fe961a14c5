// Finds the cheapest plan that it can, in a fixed amount of work.
import ./answer { Planned }
import ./group_search { search_groups, suspects }
import ./layout { Layout }
import ./logbook { sail }
import ./obstacle { Obstacle, find_obstacle }
import ./schedule { plan_for }
import ./voyage { Money, Voyage }

pub type NoPlan = impossible(Obstacle) | gave_up

pub fn plan_voyage(voyage: Voyage, work: Int) -> Planned {
  claim if succeeds { result.logbook.voyage == voyage }

  searches = search_groups(voyage, work)
  if searches.any(search => search.is_impossible()) {
    fail NoPlan.impossible(find_obstacle(voyage, suspects(searches), work))
  }

  var layout = Layout(voyage), floor_cents = 0
  for search in searches {
    solution = search.best else fail NoPlan.gave_up
    search.group.add_to(edit layout, solution.layout)
    floor_cents += search.exact.floor(solution)
  }

  logbook = sail(voyage, plan_for(voyage, layout)) catch breach {
    panic("the search proposed a plan that breaks a rule: {breach}")
  }

  Planned(logbook, Money.units(floor_cents))
}
