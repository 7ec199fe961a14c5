// Turns a layout into orders: how much goes into each tank, and which tank to burn on each day.
import ./layout { Layout }
import ./lists { positions }
import ./plan { Fill, Order, Plan, has_same_fills }
import ./pricing { shares_of_safe }
import ./problem { Problem }
import ./stocks { Stock, burn_day, no_deadline, starting_stocks }
import ./voyage { SeaDay, Voyage }

// The layout has to be one that keeps the reserve.
pub fn plan_for(voyage: Voyage, layout: Layout) -> Plan {
  sea_days = voyage.sea_days()
  var plan = Plan { days: List.filled(sea_days.size, List.filled(voyage.tanks.size, Order {})) }
  add_fills(edit plan, voyage, layout)
  add_burns(edit plan, voyage, sea_days)
  plan
}

fn tons_by_offer(voyage: Voyage, layout: Layout) -> List<Int> {
  var tons = List.filled(voyage.offers.size, 0)
  for share in shares_of_safe(Problem(voyage), layout) {
    for supply in share.supplies { tons[supply.offer] = supply.tons }
  }

  tons
}

// A delivery goes first into the tanks that can keep it longest, which never makes it harder to
// burn in time, then into those that need no cleaning, and then into the largest, so that it takes
// up few.
fn add_fills(edit plan: Plan, voyage: Voyage, layout: Layout) {
  var next_use = List.filled(voyage.tanks.size, no_deadline)
  for offer, tons in reverse tons_by_offer(voyage, layout) {
    day = voyage.offers[offer].day
    tanks = positions(voyage.tanks, (tank, _) => layout.has(offer, tank))
    var left = tons
    in_turn = tanks.sorted_by(
      tank => (
        -next_use[tank],
        layout.cleaning_for(voyage, offer, tank) is not none,
        -voyage.tanks[tank].capacity,
      )
    )
    for tank in in_turn {
      share = min(left, voyage.tanks[tank].capacity)
      if share > 0 { plan.days[day][tank].fill = Fill { offer, tons: share } }
      left -= share
      next_use[tank] = layout.needed_on(voyage, offer, tank)
    }
  }
}

// Works out the burns for the plan's fills, in place of any that it had for other tons.
pub fn add_burns(edit plan: Plan, voyage: Voyage, sea_days: [SeaDay]) {
  claim has_same_fills(plan, old plan)

  var stocks = starting_stocks(voyage)
  for edit stock in stocks {
    stock.empty_by = next_needed(voyage, plan, stock.tank, stock.fuel?.grade, 0)
  }

  for day, needs in sea_days {
    for tank in 0..stocks.size {
      plan.days[day][tank].burn = 0
      fill = plan.days[day][tank].fill else continue
      fuel = voyage.offers[fill.offer].fuel()
      empty_by = next_needed(voyage, plan, tank, fuel.grade, day + 1)
      stocks[tank] = Stock { tank, tons: fill.tons, fuel, empty_by }
    }

    for burn in burn_day(edit stocks, day, needs) { plan.days[day][burn.tank].burn = burn.tons }
  }
}

// The day when a tank that holds `grade` has to be empty, for its next fill from `from_day` on.
pub fn next_needed(voyage: Voyage, plan: Plan, tank: Size, grade: Size?, from_day: Size) -> Int {
  for orders in plan.days[from_day..] {
    if orders[tank].fill is some(fill) {
      return voyage.tanks[tank].needed_on(voyage.offers[fill.offer], grade)
    }
  }

  no_deadline
}
