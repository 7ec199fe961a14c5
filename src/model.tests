// A slow planner, written from the spec alone. It tries every way to fill and burn, a ton at a
// time.
import ./voyage { Offer, Tank, Voyage }

// An empty tank keeps the grade that it last held. `days_empty` counts whole days.
type Held { tons: Int, grade: Int, days_to_test: Int, days_empty: Int = 0 }

const empty = Held { tons: 0, grade: -1, days_to_test: 0 }

// The least that it costs, in cents, to have the tanks in each state.
type Costs = Map<List<Held>, Int>

// Returns none if there's no safe plan.
pub fn least_cents(voyage: Voyage) -> Int? {
  start = voyage.tanks.map(tank => {
    fuel = tank.fuel else return empty
    Held { tons: tank.tons, grade: fuel.grade, days_to_test: fuel.tested_on }
  })

  var costs: Costs = Map.of_pairs([(start, 0)]), today = 0
  for leg in voyage.legs {
    for offer in voyage.offers {
      if offer.day == today { costs = maybe_buy(voyage, costs, offer) }
    }

    var burned = 0
    for day in 1..=leg.days {
      while burned * leg.days < leg.tons * day {
        costs = burn_a_ton(costs, leg.grade)
        burned += 1
      }

      costs.retain((tanks, _) => usable(tanks, leg.grade) >= leg.reserve)
      costs = next_day(voyage, costs)
      today += 1
    }
  }

  costs.values().min()
}

fn keep_cheaper(edit costs: Costs, tanks: List<Held>, cents: Int) {
  edit known = costs.get_or_insert(tanks, cents)
  known = min(known, cents)
}

fn maybe_buy(voyage: Voyage, costs: Costs, offer: Offer) -> Costs {
  var after: Costs = Map()
  for tanks, cents in costs { after[tanks] = cents + offer.fee.units }
  for number, tank in voyage.tanks {
    for tanks, cents in copy after {
      if tanks[number].tons > 0 { continue }
      cleaning = cents_to_prepare(tank, tanks[number], offer.grade) else continue
      for tons in 1..=tank.capacity {
        var filled = copy tanks
        filled[number] = Held { tons, grade: offer.grade, days_to_test: offer.test_days }
        keep_cheaper(edit after, filled, cents + cleaning + tons * offer.price.units)
      }
    }
  }

  for tanks, cents in costs { keep_cheaper(edit after, tanks, cents) }
  after
}

// Returns none if this empty tank can't be given the grade today.
fn cents_to_prepare(tank: Tank, held: Held, grade: Int) -> Int? {
  if tank.intakes.is_empty() { return 0 }
  line = try tank.intakes.first_where(each => each.grade == grade)
  cleaning = line.cleaning else return 0
  if held.grade == grade { return 0 }
  if held.days_empty >= cleaning.days { cleaning.cost.units } else { none }
}

fn usable(tanks: [Held], grade: Int) -> Int {
  tanks.filter(held => held.grade == grade and held.days_to_test == 0).sum(held => held.tons)
}

fn burn_a_ton(costs: Costs, grade: Int) -> Costs {
  var after: Costs = Map()
  for tanks, cents in costs {
    for number, held in tanks {
      if usable([held], grade) == 0 { continue }
      var lower = copy tanks
      lower[number] = Held { ..held, tons: held.tons - 1, days_empty: -1 }  // Today won't count.
      keep_cheaper(edit after, lower, cents)
    }
  }

  after
}

fn next_day(voyage: Voyage, costs: Costs) -> Costs {
  var after: Costs = Map()
  for tanks, cents in costs {
    older = List.filled_by(tanks.size, number => a_day_older(voyage.tanks[number], tanks[number]))
    keep_cheaper(edit after, older, cents)
  }

  after
}

// To keep the states few, it forgets what no cleaning of this tank depends on.
fn a_day_older(tank: Tank, held: Held) -> Held {
  if held.tons > 0 {
    return Held { tons: held.tons, grade: held.grade, days_to_test: max(held.days_to_test - 1, 0) }
  }

  longest = tank.intakes.filter_map(each => each.cleaning?.days).max() else return empty
  Held { ..empty, grade: held.grade, days_empty: min(held.days_empty + 1, longest) }
}
