// A second slow planner, written from the spec alone, whose time doesn't depend on the tons. It
// shares no code with the search. It states the rules as sums, and splits cases for the three that
// aren't sums: a fee is paid in full or not at all, two deliveries never share a tank, and a tank
// is cleaned when it has to be.
import ./helpers { positions }
import ./model
import ./samples { small_voyage, small_voyage_with_cleanings, with_takes }
import ./simplex { Rule, Tableau }
import ./voyage { Cleaning, Voyage }

// Days of one leg, starting with `day`, after the first of which no test comes back and no
// cleaning could start.
type Spell { day: Int, grade: Int, tons: Int, reserve: Int }

// A variable: the tons that go into one tank from one offer, and are burned in one spell.
type Portion { tank: Size, offer: Int, grade: Int, loaded_on: Int, tested_on: Int, burned_on: Int }

// What a case has decided: the offers whose fees it pays, the fills that it cleans for, and those
// that it has made sure of. A fill is a tank and an offer. `cents` is the fees and the cleanings.
type Choices {
  paid: List<Int> = [],
  cleaned: List<(Size, Int)> = [],
  prepared: List<(Size, Int)> = [],
  cents: Int = 0,
}

const starting_fuel = -1      // In place of an offer
const kept = Int.max_value()  // In place of the day when it's burned

// Returns none if there's no safe plan. Fractions of a ton are allowed, which can only lower it.
pub fn least_cents(voyage: Voyage) -> Int? {
  spells = spells_of(voyage)
  portions = portions_of(voyage, spells)
  prices = portions.map(portion => voyage.offers.get(portion.offer)?.price.units else 0)
  var least: Int? = none
  explore(
    voyage,
    portions,
    Tableau(prices, rules_of(voyage, spells, portions)),
    Choices {},
    edit least,
  )
  least
}

fn spells_of(voyage: Voyage) -> List<Spell> {
  tests = voyage.offers.map(offer => offer.day + offer.test_days)
    + voyage.tanks.filter_map(tank => tank.fuel?.tested_on)
  lengths = voyage.tanks.flat_map(tank => tank.intakes.filter_map(each => each.cleaning?.days))
  cleanings = lengths.flat_map(days => voyage.offers.map(offer => offer.day - days))
  var spells = List<Spell>(), today = 0
  for leg in voyage.legs {
    var burned = 0
    for day in 1..=leg.days {
      if day == 1 or tests.has(today) or cleanings.has(today) {
        spells.push(Spell { day: today, grade: leg.grade, tons: 0, reserve: leg.reserve })
      }

      while burned * leg.days < leg.tons * day {
        spells[spells.size - 1].tons += 1
        burned += 1
      }

      today += 1
    }
  }

  spells
}

// Untested fuel and the wrong grade have no variable for being burned, and a grade that a tank
// doesn't take has none for being loaded.
fn portions_of(voyage: Voyage, spells: [Spell]) -> List<Portion> {
  var portions = List<Portion>()
  for tank, details in voyage.tanks {
    if details.fuel is some(fuel) {
      portions.push(Portion {
        tank,
        offer: starting_fuel,
        grade: fuel.grade,
        loaded_on: 0,
        tested_on: fuel.tested_on,
        burned_on: kept,
      })
    }

    for offer, sold in voyage.offers {
      if details.intakes.size > 0 and details.intakes.all(each => each.grade != sold.grade) {
        continue
      }

      tested_on = sold.day + sold.test_days
      portions.push(Portion {
        tank,
        offer,
        grade: sold.grade,
        loaded_on: sold.day,
        tested_on,
        burned_on: kept,
      })
    }
  }

  for portion in copy portions {
    for spell in spells {
      if portion.suits(spell) { portions.push(Portion { ..portion, burned_on: spell.day }) }
    }
  }

  portions
}

fn Portion.suits(self, spell: Spell) -> Bool { @grade == spell.grade and @tested_on <= spell.day }

fn Portion.is_in(self, tank: Size, day: Int) -> Bool {
  @tank == tank and @loaded_on <= day <= @burned_on
}

// Whether this is still in the tank when a later offer is delivered into it.
fn Portion.is_under(self, later: Portion) -> Bool {
  @offer < later.offer and @is_in(later.tank, later.loaded_on)
}

fn rules_of(voyage: Voyage, spells: [Spell], portions: [Portion]) -> List<Rule> {
  var rules = List<Rule>()
  for spell in spells {
    burned = positions(portions, (_, each) => each.burned_on == spell.day)
    left = positions(portions, (_, each) => each.suits(spell) and each.burned_on > spell.day)
    rules.push(Rule { variables: burned, bound: :exactly, total: spell.tons })
    rules.push(Rule { variables: left, bound: :at_least, total: spell.reserve })
  }

  for number, tank in voyage.tanks {
    start = positions(portions, (_, each) => each.tank == number and each.offer == starting_fuel)
    rules.push(Rule { variables: start, bound: :exactly, total: tank.tons })
    for port in voyage.ports {
      aboard = positions(portions, (_, each) => each.is_in(number, port.day))
      rules.push(Rule { variables: aboard, bound: :at_most, total: tank.capacity })
    }
  }

  rules
}

// Lowers `least` to the cost of any cheaper plan in this case.
fn explore(
  voyage: Voyage,
  portions: [Portion],
  take case: Tableau,
  chosen: Choices,
  edit least: Int?,
) {
  cents = case.solve((least else Int.max_value()) - chosen.cents) else return
  used = case.in_use().filter_map(variable => portions.get(variable))
  unpaid = used.first_where(each => each.offer != starting_fuel and not chosen.paid.has(each.offer))
  mixed = used.filter(later => used.any(each => each.is_under(later))).min_by(each => each.offer)
  dirty = used
    .filter(
      each => needs_cleaning(voyage, used, each)
        and not chosen.prepared.has((each.tank, each.offer))
    )
    .min_by(each => each.offer)
  if unpaid?.offer is some(offer) {
    fee = voyage.offers[offer].fee.units
    paying = Choices { ..chosen, paid: chosen.paid + [offer], cents: chosen.cents + fee }
    explore(voyage, portions, case, paying, edit least)
    not_bought = without(case, portions, each => each.offer == offer)
    explore(voyage, portions, not_bought, chosen, edit least)
  } else if mixed is some(later) and not (dirty is some(fill) and fill.offer <= later.offer) {
    // Mending the earlier fault first makes for far fewer cases.
    emptied = without(case, portions, each => each.is_under(later))
    explore(voyage, portions, emptied, chosen, edit least)
    passed_over =
      without(case, portions, each => each.offer == later.offer and each.tank == later.tank)
    explore(voyage, portions, passed_over, chosen, edit least)
  } else if dirty is some(fill) {
    passed_over =
      without(case, portions, each => each.offer == fill.offer and each.tank == fill.tank)
    explore(voyage, portions, passed_over, chosen, edit least)
    for since in starting_fuel..=fill.offer {
      (ready, choices) = prepared_since(voyage, portions, case, chosen, fill, since) else continue
      explore(voyage, portions, ready, choices, edit least)
    }
  } else {
    least = cents + chosen.cents
  }
}

fn listed_cleaning(voyage: Voyage, fill: Portion) -> Cleaning? {
  (try voyage.tanks[fill.tank].intakes.first_where(each => each.grade == fill.grade)).cleaning
}

fn needs_cleaning(voyage: Voyage, used: [Portion], fill: Portion) -> Bool {
  if fill.offer == starting_fuel or listed_cleaning(voyage, fill) is none { return false }
  earlier = used.filter(each => each.tank == fill.tank and each.offer < fill.offer)
  last =
    earlier.max_by(each => each.offer) else return voyage.tanks[fill.tank].fuel?.grade != fill.grade
  last.grade != fill.grade
}

// The case in which the fill's tank has had no other grade since the voyage began, or since it was
// cleaned for the offer `since`.
fn prepared_since(
  voyage: Voyage,
  portions: [Portion],
  case: Tableau,
  take chosen: Choices,
  fill: Portion,
  since: Int,
) -> (Tableau, Choices)? {
  chosen.prepared.push((fill.tank, fill.offer))
  kept_for_it = without(
    case,
    portions,
    each => each.tank == fill.tank and each.grade != fill.grade and since < each.offer < fill.offer,
  )
  if since == starting_fuel {
    if voyage.tanks[fill.tank].fuel?.grade != fill.grade { return none }
    return (kept_for_it, chosen)
  }

  cleaning = try listed_cleaning(voyage, fill)
  first_day = voyage.offers[since].day - cleaning.days
  if voyage.offers[since].grade != fill.grade or first_day < 0 { return none }
  if not chosen.cleaned.has((fill.tank, since)) {
    chosen.cleaned.push((fill.tank, since))
    chosen.cents += cleaning.cost.units
  }

  emptied = without(
    kept_for_it,
    portions,
    each => each.tank == fill.tank and each.offer < since and each.burned_on >= first_day,
  )
  (emptied, chosen)
}

fn without(take tableau: Tableau, portions: [Portion], is_banned: fn(Portion) -> Bool) -> Tableau {
  for variable in positions(portions, (_, each) => is_banned(each)) { tableau.pin(variable) }
  tableau
}

test "the two models agree" (seed: u64) {
  voyage = small_voyage(seed)
  expect least_cents(voyage) == model.least_cents(voyage)
}

test "the two models agree on tanks that take only some grades" (seed: u64) {
  voyage = with_takes(small_voyage(seed), seed)
  expect least_cents(voyage) == model.least_cents(voyage)
}

test "the two models agree on cleanings" {
  set_time_limit(120s)
  var dearer = 0
  for seed in 0..2000 {
    voyage = small_voyage_with_cleanings(u64(seed))
    least = model.least_cents(voyage)
    expect least_cents(voyage) == least
    dearer += Int(
      least is not none and least != least_cents(with_takes(small_voyage(u64(seed)), u64(seed)))
    )
  }

  expect dearer >= 50  // The cleanings often matter.
}
