// Sails a plan day by day, and refuses it if it breaks a rule. Only a Logbook can be printed, so
// the search for a plan doesn't have to be trusted.
import ./plan {
  Order, Plan, burn_is_safe, cleaning_due, cleaning_is_done, day_is_safe, fill_is_safe, is_safe,
  last_fuel, level, order_for, tons_filled, usable_after,
}
import ./voyage { Cleaning, Fuel, SeaDay, Tons, Voyage, follows_legs }

// An empty tank still names the last fuel that it held.
pub data Contents { tons: Tons, fuel: Fuel? }

pub type Breach =
  | wrong_shape
  | not_sold_here
  | grade_not_taken
  | tank_not_empty
  | tank_not_cleaned
  | tank_overflows
  | fuel_not_usable
  | tank_runs_dry
  | wrong_consumption
  | below_reserve

spec fn is_state_on(voyage: Voyage, plan: Plan, day: Int, tanks: [Contents]) -> Bool {
  tanks.size == voyage.tanks.size and every tank in 0..tanks.size {
    tanks[tank].tons == level(voyage, plan, tank, day)
      and tanks[tank].fuel == last_fuel(voyage, plan, tank, day)
  }
}

// `mornings[day]` has every tank at the start of that day, before any delivery. The last one is the
// end of the voyage.
pub type Logbook {
  pub readonly voyage: Voyage,
  pub readonly plan: Plan,
  pub readonly sea_days: List<SeaDay>,
  pub readonly mornings: List<List<Contents>>,
}
  claim @sea_days == @voyage.sea_days()
  claim follows_legs(@sea_days, @voyage.legs)
  claim is_safe(@voyage, @plan, @sea_days)
  claim @mornings.size == @sea_days.size + 1
  claim every day in 0..@mornings.size { is_state_on(@voyage, @plan, day, @mornings[day]) }

pub fn sail(voyage: Voyage, plan: Plan) -> Logbook {
  claim succeeds == is_safe(voyage, plan, voyage.sea_days())
  claim if succeeds {
    result.voyage == voyage and result.plan == plan and result.sea_days == voyage.sea_days()
  }

  sea_days = voyage.sea_days()
  if plan.days.size != sea_days.size { fail Breach.wrong_shape }
  var mornings: List<List<Contents>> = [
    voyage.tanks.map(tank => Contents { tons: tank.tons, fuel: tank.fuel }),
  ]
  for day, needs in sea_days {
    // Each morning so far is what the rules say that the plan leads to.
    invariant every past in 0..mornings.size { is_state_on(voyage, plan, past, mornings[past]) }

    mornings.push(sail_day(voyage, plan, day, needs, mornings))
  }

  Logbook { voyage, plan, sea_days, mornings }
}

// The tested fuel of the day's grade that's left at the end of that day.
pub fn Logbook.usable_at_end_of(self, day: Size) -> Int {
  require day < @sea_days.size
  claim result == usable_after(@voyage, @plan, day, @sea_days[day].grade)
  claim result >= @sea_days[day].reserve

  usable_tons(@mornings[day + 1], day, @sea_days[day].grade)
}

// Every tank once a day's deliveries are aboard, and before anything is burned.
pub fn Logbook.departure(self, day: Size) -> List<Contents> {
  require day < @sea_days.size
  claim result.size == @voyage.tanks.size
  claim every tank in 0..result.size {
    result[tank].tons == level(@voyage, @plan, tank, day) + tons_filled(order_for(@plan, tank, day))
      and result[tank].fuel == last_fuel(@voyage, @plan, tank, day + 1)
  }

  List.filled_by(@voyage.tanks.size, tank => @departure_of(tank, day))
}

// One tank of the day's `departure`.
pub fn Logbook.departure_of(self, tank: Size, day: Size) -> Contents {
  require day < @sea_days.size, tank < @voyage.tanks.size

  evening = @mornings[day + 1][tank]
  Contents { ..evening, tons: evening.tons + @plan.days[day][tank].burn }
}

// The cleaning that a tank was given for its fill on a day, if it needed one.
pub fn Logbook.cleaning(self, tank: Size, day: Size) -> Cleaning? {
  require day < @sea_days.size, tank < @voyage.tanks.size
  claim result == cleaning_due(@voyage, @plan, tank, day)

  cleaning_needed(@voyage, tank, @mornings[day][tank], @plan.days[day][tank])
}

// Returns the tanks at the end of the day. `mornings` ends with this day's.
fn sail_day(
  voyage: Voyage,
  plan: Plan,
  day: Size,
  needs: SeaDay,
  mornings: [List<Contents>],
) -> List<Contents> {
  proved require day < plan.days.size and mornings.size == day + 1
  proved require every past in 0..mornings.size { is_state_on(voyage, plan, past, mornings[past]) }
  proved require every past in 0..day { plan.days[past].size == voyage.tanks.size }
  claim succeeds == day_is_safe(voyage, plan, day, needs)
  claim if succeeds { is_state_on(voyage, plan, day + 1, result) }

  orders = plan.days[day]
  morning = mornings[day]
  if orders.size != morning.size { fail Breach.wrong_shape }
  var evening = List<Contents>()
  for tank, order in orders {
    invariant evening.size == tank
    invariant every done in 0..tank {
      fill_is_safe(voyage, plan, done, day)
        and cleaning_is_done(voyage, plan, done, day)
        and burn_is_safe(voyage, plan, done, day, needs.grade)
        and evening[done].tons == level(voyage, plan, done, day + 1)
        and evening[done].fuel == last_fuel(voyage, plan, done, day + 1)
    }

    filled = after_fill(voyage, tank, day, morning[tank], order)
    if cleaning_needed(voyage, tank, morning[tank], order) is some(cleaning)
        and not is_empty_between(plan, mornings, tank, day - cleaning.days, day) {
      fail Breach.tank_not_cleaned
    }

    evening.push(after_burn(day, needs.grade, filled, order.burn))
  }

  if orders.sum(order => order.burn) != needs.tons { fail Breach.wrong_consumption }
  usable = usable_tons(evening, day, needs.grade)
  if usable < needs.reserve { fail Breach.below_reserve }
  evening
}

fn after_fill(voyage: Voyage, tank: Size, day: Size, contents: Contents, order: Order) -> Contents {
  fill = order.fill else return contents
  offer = voyage.offers.get(fill.offer) else fail Breach.not_sold_here
  if offer.day != day { fail Breach.not_sold_here }
  if not voyage.tanks[tank].takes(offer.grade) { fail Breach.grade_not_taken }
  if contents.tons > 0 { fail Breach.tank_not_empty }
  if fill.tons > voyage.tanks[tank].capacity { fail Breach.tank_overflows }
  Contents { tons: fill.tons, fuel: offer.fuel() }
}

fn cleaning_needed(voyage: Voyage, tank: Size, contents: Contents, order: Order) -> Cleaning? {
  offer = voyage.offers[(try order.fill).offer]
  voyage.tanks[tank].cleaning_for(offer.grade, contents.fuel?.grade)
}

// A fill may be burned on its own day, so the mornings alone don't show that a tank stayed empty.
fn is_empty_between(
  plan: Plan,
  mornings: [List<Contents>],
  tank: Size,
  from: Int,
  to: Size,
) -> Bool {
  if from < 0 { return false }
  for day in from..to {
    if mornings[day][tank].tons > 0 or plan.days[day][tank].fill is not none { return false }
  }

  true
}

fn after_burn(day: Size, grade: Size, contents: Contents, tons: Tons) -> Contents {
  if tons > 0 and not contents.is_usable(day, grade) { fail Breach.fuel_not_usable }
  if tons > contents.tons { fail Breach.tank_runs_dry }
  Contents { ..contents, tons: contents.tons - tons }
}

fn Contents.is_usable(self, day: Size, grade: Size) -> Bool {
  @fuel is some(fuel) and fuel.grade == grade and fuel.tested_on <= day
}

fn usable_tons(tanks: [Contents], day: Size, grade: Size) -> Int {
  tanks.sum(contents => if contents.is_usable(day, grade) { contents.tons } else { 0 })
}
