// A second slow planner, written from the spec alone, whose time doesn't depend on the tons. It
// shares no code with the search. It states the rules as sums, and splits cases for the two that
// aren't sums: a fee is paid in full or not at all, and two deliveries never share a tank.
import ./model
import ./samples { small_voyage, with_takes }
import ./simplex { Rule, Tableau }
import ./voyage { Voyage }

// Days of one leg, starting with `day`, after the first of which no test comes back.
type Spell { day: Int, grade: Int, tons: Int, reserve: Int }

// A variable: the tons that go into one tank from one offer, and are burned in one spell.
type Portion { tank: Size, offer: Int, grade: Int, loaded_on: Int, tested_on: Int, burned_on: Int }

const starting_fuel = -1      // In place of an offer
const kept = Int.max_value()  // In place of the day when it's burned

// Returns none if there's no safe plan. Fractions of a ton are allowed, which can only lower it.
pub fn least_cents(voyage: Voyage) -> Int? {
  spells = spells_of(voyage)
  portions = portions_of(voyage, spells)
  prices = portions.map(portion => voyage.offers.get(portion.offer)?.price.units else 0)
  var least: Int? = none
  explore(voyage, portions, Tableau(prices, rules_of(voyage, spells, portions)), [], edit least)
  least
}

fn spells_of(voyage: Voyage) -> List<Spell> {
  tests = voyage.offers.map(offer => offer.day + offer.test_days)
    + voyage.tanks.filter_map(tank => tank.fuel?.tested_on)
  var spells = List<Spell>(), today = 0
  for leg in voyage.legs {
    var burned = 0
    for day in 1..=leg.days {
      if day == 1 or tests.has(today) {
        spells.push(Spell { day: today, grade: leg.grade, tons: 0, reserve: leg.reserve })
      }

      while burned * leg.days < leg.tons * day {
        spells[spells.size - 1].tons += 1
        burned += 1
      }

      today += 1
    }
  }

  spells
}

// Untested fuel and the wrong grade have no variable for being burned, and a grade that a tank
// doesn't take has none for being loaded.
fn portions_of(voyage: Voyage, spells: [Spell]) -> List<Portion> {
  var portions = List<Portion>()
  for tank, details in voyage.tanks {
    if details.fuel is some(fuel) {
      portions.push(Portion {
        tank,
        offer: starting_fuel,
        grade: fuel.grade,
        loaded_on: 0,
        tested_on: fuel.tested_on,
        burned_on: kept,
      })
    }

    for offer, sold in voyage.offers {
      if details.intakes.size > 0 and details.intakes.all(each => each.grade != sold.grade) {
        continue
      }

      tested_on = sold.day + sold.test_days
      portions.push(Portion {
        tank,
        offer,
        grade: sold.grade,
        loaded_on: sold.day,
        tested_on,
        burned_on: kept,
      })
    }
  }

  for portion in copy portions {
    for spell in spells {
      if portion.suits(spell) { portions.push(Portion { ..portion, burned_on: spell.day }) }
    }
  }

  portions
}

fn Portion.suits(self, spell: Spell) -> Bool { @grade == spell.grade and @tested_on <= spell.day }

fn Portion.is_in(self, tank: Size, day: Int) -> Bool {
  @tank == tank and @loaded_on <= day <= @burned_on
}

// Whether this is still in the tank when a later offer is delivered into it.
fn Portion.is_under(self, later: Portion) -> Bool {
  @offer < later.offer and @is_in(later.tank, later.loaded_on)
}

fn positions(portions: [Portion], is_wanted: fn(Portion) -> Bool) -> List<Size> {
  List.filled_by(portions.size, at => Size(at)).filter(at => is_wanted(portions[at]))
}

fn rules_of(voyage: Voyage, spells: [Spell], portions: [Portion]) -> List<Rule> {
  var rules = List<Rule>()
  for spell in spells {
    burned = positions(portions, each => each.burned_on == spell.day)
    left = positions(portions, each => each.suits(spell) and each.burned_on > spell.day)
    rules.push(Rule { variables: burned, bound: :exactly, total: spell.tons })
    rules.push(Rule { variables: left, bound: :at_least, total: spell.reserve })
  }

  for number, tank in voyage.tanks {
    start = positions(portions, each => each.tank == number and each.offer == starting_fuel)
    rules.push(Rule { variables: start, bound: :exactly, total: tank.tons })
    for port in voyage.ports {
      aboard = positions(portions, each => each.is_in(number, port.day))
      rules.push(Rule { variables: aboard, bound: :at_most, total: tank.capacity })
    }
  }

  rules
}

// Lowers `least` to the cost of any cheaper plan in this case, which pays the fees of `paid`.
fn explore(voyage: Voyage, portions: [Portion], take case: Tableau, paid: [Int], edit least: Int?) {
  fees = paid.sum(offer => voyage.offers[offer].fee.units)
  cents = case.solve((least else Int.max_value()) - fees) else return
  used = case.in_use().filter_map(variable => portions.get(variable))
  unpaid = used.first_where(each => each.offer != starting_fuel and not paid.has(each.offer))
  mixed = used.filter(later => used.any(each => each.is_under(later))).min_by(each => each.offer)
  if unpaid?.offer is some(offer) {
    explore(voyage, portions, case, paid + [offer], edit least)
    not_bought = without(case, portions, each => each.offer == offer)
    explore(voyage, portions, not_bought, paid, edit least)
  } else if mixed is some(later) {
    emptied = without(case, portions, each => each.is_under(later))
    explore(voyage, portions, emptied, paid, edit least)
    passed_over =
      without(case, portions, each => each.offer == later.offer and each.tank == later.tank)
    explore(voyage, portions, passed_over, paid, edit least)
  } else {
    least = cents + fees
  }
}

fn without(take tableau: Tableau, portions: [Portion], is_banned: fn(Portion) -> Bool) -> Tableau {
  for variable in positions(portions, is_banned) { tableau.pin(variable) }
  tableau
}

test "the two models agree" (seed: u64) {
  voyage = small_voyage(seed)
  expect least_cents(voyage) == model.least_cents(voyage)
}

test "the two models agree on tanks that take only some grades" (seed: u64) {
  voyage = with_takes(small_voyage(seed), seed)
  expect least_cents(voyage) == model.least_cents(voyage)
}
