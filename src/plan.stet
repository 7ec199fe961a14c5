// A plan, and the rules that it has to keep. The rules are written for the prover, in terms of the
// plan's whole history, and share no code with the logbook that enforces them.
import ./voyage { Cleaning, Fuel, SeaDay, Tons, Voyage }

// The part of a delivery that goes into one tank.
pub data Fill { offer: Size, tons: Tons } where tons >= 1

// What happens to one tank on one day: first the fill, and then the burn.
pub data Order { fill: Fill? = none, burn: Tons = 0 }

// `days[day][tank]` is that tank's order for that day.
pub data Plan { days: List<List<Order>> }

pub spec fn order_for(plan: Plan, tank: Int, day: Int) -> Order {
  orders = plan.days.get(day) else return Order {}
  orders.get(tank) else Order {}
}

pub spec fn tons_filled(order: Order) -> Int { order.fill?.tons else 0 }

// The tons in a tank at the start of a day, before any delivery.
pub spec fn level(voyage: Voyage, plan: Plan, tank: Int, day: Int) -> Int {
  if day <= 0 { return voyage.tanks.get(tank)?.tons else 0 }
  order = order_for(plan, tank, day - 1)
  level(voyage, plan, tank, day - 1) + tons_filled(order) - order.burn
}

// The last fuel that went into a tank before a day.
pub spec fn last_fuel(voyage: Voyage, plan: Plan, tank: Int, day: Int) -> Fuel? {
  if day <= 0 { return (try voyage.tanks.get(tank)).fuel }
  fill = order_for(plan, tank, day - 1).fill else return last_fuel(voyage, plan, tank, day - 1)
  offer = try voyage.offers.get(fill.offer)
  Fuel { grade: offer.grade, tested_on: offer.day + offer.test_days }
}

// Whether a tank's fuel is of this grade, and has its test back by the start of the day.
pub spec fn may_burn(voyage: Voyage, plan: Plan, tank: Int, day: Int, grade: Int) -> Bool {
  last_fuel(voyage, plan, tank, day + 1) is some(fuel)
    and fuel.grade == grade
    and fuel.tested_on <= day
}

// A tank takes the grades that are listed for it, or any grade if none is.
pub spec fn is_taken(voyage: Voyage, tank: Int, grade: Int) -> Bool {
  details = voyage.tanks.get(tank) else return false
  details.intakes.size == 0 or any intake in details.intakes { intake.grade == grade }
}

// Fuel is bought where it's sold, and goes into an empty tank that takes it and has room for it.
pub spec fn fill_is_safe(voyage: Voyage, plan: Plan, tank: Int, day: Int) -> Bool {
  fill = order_for(plan, tank, day).fill else return true
  offer = voyage.offers.get(fill.offer) else return false
  offer.day == day
    and is_taken(voyage, tank, offer.grade)
    and level(voyage, plan, tank, day) == 0
    and fill.tons <= (voyage.tanks.get(tank)?.capacity else 0)
}

// The cleaning that a tank needs for its fill on a day: the one that's listed for the fill's grade,
// unless that's the grade of the last fuel that the tank held.
pub spec fn cleaning_due(voyage: Voyage, plan: Plan, tank: Int, day: Int) -> Cleaning? {
  fill = try order_for(plan, tank, day).fill
  grade = (try voyage.offers.get(fill.offer)).grade
  if last_fuel(voyage, plan, tank, day)?.grade == grade { return none }
  intakes = (try voyage.tanks.get(tank)).intakes
  (try intakes.first_where(intake => intake.grade == grade)).cleaning
}

// Whether a tank has nothing in it at any time on a day.
pub spec fn stays_empty(voyage: Voyage, plan: Plan, tank: Int, day: Int) -> Bool {
  level(voyage, plan, tank, day) == 0 and order_for(plan, tank, day).fill is none
}

// A cleaning takes the days just before its fill, from day 0 on, and the tank is empty throughout.
pub spec fn cleaning_is_done(voyage: Voyage, plan: Plan, tank: Int, day: Int) -> Bool {
  cleaning = cleaning_due(voyage, plan, tank, day) else return true
  day - cleaning.days >= 0
    and every past in day - cleaning.days..day { stays_empty(voyage, plan, tank, past) }
}

// The engine gets only tested fuel of the right grade, and no more than the tank has.
pub spec fn burn_is_safe(voyage: Voyage, plan: Plan, tank: Int, day: Int, grade: Int) -> Bool {
  order_for(plan, tank, day).burn == 0
    or (may_burn(voyage, plan, tank, day, grade) and level(voyage, plan, tank, day + 1) >= 0)
}

// Fuel only becomes usable at the start of a day, so there's least of it at the end of one.
pub spec fn usable_after(voyage: Voyage, plan: Plan, day: Int, grade: Int) -> Int {
  range_list(0, voyage.tanks.size).sum(tank => if may_burn(voyage, plan, tank, day, grade) {
    level(voyage, plan, tank, day + 1)
  } else {
    0
  })
}

pub spec fn day_is_safe(voyage: Voyage, plan: Plan, day: Int, needs: SeaDay) -> Bool {
  orders = plan.days.get(day) else return false
  orders.size == voyage.tanks.size
    and every tank in 0..orders.size {
      fill_is_safe(voyage, plan, tank, day)
        and cleaning_is_done(voyage, plan, tank, day)
        and burn_is_safe(voyage, plan, tank, day, needs.grade)
    }
    and orders.sum(order => order.burn) == needs.tons
    and usable_after(voyage, plan, day, needs.grade) >= needs.reserve
}

pub spec fn is_safe(voyage: Voyage, plan: Plan, sea_days: [SeaDay]) -> Bool {
  plan.days.size == sea_days.size
    and every day in 0..sea_days.size { day_is_safe(voyage, plan, day, sea_days[day]) }
}

// All the tons of a grade that the plan puts into any tank, on any day.
pub spec fn tons_bought(voyage: Voyage, plan: Plan, grade: Int) -> Int {
  plan.days.sum(orders => orders.sum(order => tons_of_grade(voyage, order, grade)))
}

pub spec fn tons_of_grade(voyage: Voyage, order: Order, grade: Int) -> Int {
  fill = order.fill else return 0
  if voyage.offers.get(fill.offer)?.grade == grade { fill.tons } else { 0 }
}

// All the tons that the plan takes from one offer, into any tank and on any day.
pub spec fn tons_from(plan: Plan, offer: Int) -> Int {
  plan.days.sum(orders => orders.sum(order => tons_of_offer(order, offer)))
}

pub spec fn tons_of_offer(order: Order, offer: Int) -> Int {
  if order.fill is some(fill) and fill.offer == offer { fill.tons } else { 0 }
}

// Whether two plans differ only in their burns.
pub spec fn has_same_fills(a: Plan, b: Plan) -> Bool {
  a.days.size == b.days.size and every day, orders in a.days {
    orders.size == b.days[day].size
      and every tank, order in orders { order.fill == b.days[day][tank].fill }
  }
}

// Each ton costs its offer's price, and an offer's fee is due once if anything is taken from it.
pub spec fn cents_due(voyage: Voyage, plan: Plan, number: Int) -> Int {
  offer = voyage.offers.get(number) else return 0
  tons = tons_from(plan, number)
  if tons > 0 { tons * offer.price.units + offer.fee.units } else { 0 }
}

pub spec fn cleaning_cents(voyage: Voyage, plan: Plan, tank: Int, day: Int) -> Int {
  cleaning_due(voyage, plan, tank, day)?.cost.units else 0
}

// The harm that the rules are there to prevent: no tank ever spills, or gives fuel that it lacks.
pub proof fn no_tank_spills_or_goes_below_empty(
  voyage: Voyage,
  plan: Plan,
  sea_days: [SeaDay],
  tank: Int,
  day: Int,
) {
  require is_safe(voyage, plan, sea_days), 0 <= tank < voyage.tanks.size, 0 <= day < sea_days.size
  claim level(voyage, plan, tank, day + 1) >= 0
  claim level(voyage, plan, tank, day) + tons_filled(order_for(plan, tank, day))
    <= voyage.tanks[tank].capacity

  if day > 0 {
    no_tank_spills_or_goes_below_empty(voyage, plan, sea_days, tank, day - 1)
  }
}

// The harm that `takes` is there to prevent: whatever is in a tank, on any day, is either what it
// started with or a grade that it takes.
pub proof fn no_tank_holds_a_grade_that_it_does_not_take(
  voyage: Voyage,
  plan: Plan,
  sea_days: [SeaDay],
  tank: Int,
  day: Int,
) {
  require is_safe(voyage, plan, sea_days), 0 <= tank < voyage.tanks.size, 0 <= day <= sea_days.size
  claim last_fuel(voyage, plan, tank, day) == voyage.tanks[tank].fuel
    or (last_fuel(voyage, plan, tank, day) is some(fuel) and is_taken(voyage, tank, fuel.grade))

  if day > 0 {
    no_tank_holds_a_grade_that_it_does_not_take(voyage, plan, sea_days, tank, day - 1)
  }
}

// While a tank is being cleaned, it's dry from morning to night, the engine doesn't draw on it, and
// no other cleaning of it comes to an end.
pub proof fn no_tank_is_used_while_it_is_cleaned(
  voyage: Voyage,
  plan: Plan,
  sea_days: [SeaDay],
  tank: Int,
  day: Int,
  ready: Int,
) {
  require is_safe(voyage, plan, sea_days), 0 <= tank < voyage.tanks.size, 0 <= ready < sea_days.size
  require cleaning_due(voyage, plan, tank, ready) is some(due) and ready - due.days <= day < ready
  claim day >= 0 and level(voyage, plan, tank, day) == 0 and level(voyage, plan, tank, day + 1) == 0
  claim order_for(plan, tank, day).burn == 0 and cleaning_due(voyage, plan, tank, day) is none
}
