// Turns a layout into orders: how much goes into each tank, and which tank to burn on each day.
import ./layout { Layout }
import ./plan { Fill, Order, Plan, has_same_fills }
import ./pricing { shares_of_safe }
import ./problem { Problem }
import ./voyage { Fuel, SeaDay, Tons, Voyage }

// A day after every voyage, for a tank that's never needed again.
pub const no_deadline = Int.max_value()

// The fuel in a tank, and the day when that tank is next cleaned or filled.
pub data Stock { tank: Size, tons: Tons, fuel: Fuel?, empty_by: Int }

// The usual order, in which the least goes first. Burning the tank that's needed soonest empties
// every tank in time, if any order does. After that the older fuel goes first, and then the lower
// tank, so that the engine stays on one until it's dry.
pub fn Stock.turn(self) -> (Int, Int, Int, Int) {
  (@empty_by, @fuel?.tested_on else 0, @tons, @tank)
}

// The layout has to be one that keeps the reserve.
pub fn plan_for(voyage: Voyage, layout: Layout) -> Plan {
  sea_days = voyage.sea_days()
  var plan = Plan { days: List.filled(sea_days.size, List.filled(voyage.tanks.size, Order {})) }
  add_fills(edit plan, voyage, layout)
  add_burns(edit plan, voyage, sea_days)
  plan
}

fn tons_by_offer(voyage: Voyage, layout: Layout) -> List<Int> {
  var tons = List.filled(voyage.offers.size, 0)
  for share in shares_of_safe(Problem(voyage), layout) {
    for supply in share.supplies { tons[supply.offer] = supply.tons }
  }

  tons
}

// A delivery goes first into the tanks that can keep it longest, which never makes it harder to
// burn in time, then into those that need no cleaning, and then into the largest, so that it takes
// up few.
fn add_fills(edit plan: Plan, voyage: Voyage, layout: Layout) {
  var next_use = List.filled(voyage.tanks.size, no_deadline)
  for offer, tons in reverse tons_by_offer(voyage, layout) {
    day = voyage.offers[offer].day
    tanks = List.filled_by(voyage.tanks.size, tank => tank).filter(tank => layout.has(offer, tank))
    var left = tons
    in_turn = tanks.sorted_by(
      tank => (
        -next_use[tank],
        layout.cleaning_for(voyage, offer, tank) is not none,
        -voyage.tanks[tank].capacity,
      )
    )
    for tank in in_turn {
      share = min(left, voyage.tanks[tank].capacity)
      if share > 0 { plan.days[day][tank].fill = Fill { offer, tons: share } }
      left -= share
      next_use[tank] = layout.needed_on(voyage, offer, tank)
    }
  }
}

// Works out the burns for the plan's fills, in place of any that it had for other tons.
pub fn add_burns(edit plan: Plan, voyage: Voyage, sea_days: [SeaDay]) {
  claim has_same_fills(plan, old plan)

  var stocks = List<Stock>()
  for number, tank in voyage.tanks {
    empty_by = next_needed(voyage, plan, number, tank.fuel?.grade, 0)
    stocks.push(Stock { tank: number, tons: tank.tons, fuel: tank.fuel, empty_by })
  }

  for day, needs in sea_days {
    for tank in 0..stocks.size {
      fill = plan.days[day][tank].fill else continue
      fuel = voyage.offers[fill.offer].fuel()
      empty_by = next_needed(voyage, plan, tank, fuel.grade, day + 1)
      stocks[tank] = Stock { tank, tons: fill.tons, fuel, empty_by }
    }

    var left = needs.tons
    for tank in burn_order(stocks, day, needs.grade) {
      tons = min(left, stocks[tank].tons)
      plan.days[day][tank].burn = tons
      stocks[tank].tons -= tons
      left -= tons
    }
  }
}

// The day when a tank that holds `grade` has to be empty, for its next fill from `from_day` on.
pub fn next_needed(voyage: Voyage, plan: Plan, tank: Size, grade: Size?, from_day: Size) -> Int {
  for orders in plan.days[from_day..] {
    if orders[tank].fill is some(fill) {
      return voyage.tanks[tank].needed_on(voyage.offers[fill.offer], grade)
    }
  }

  no_deadline
}

// The tanks that may be burned on this day, in the usual order.
pub fn burn_order(stocks: [Stock], day: Int, grade: Size) -> List<Size> {
  stocks
    .filter(stock => stock.fuel is some(fuel) and fuel.grade == grade and fuel.tested_on <= day)
    .sorted_by(stock => stock.turn())
    .map(stock => stock.tank)
}
