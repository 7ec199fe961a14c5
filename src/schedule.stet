// Turns a layout into orders: how much goes into each tank, and which tank to burn on each day.
import ./demand { Demand }
import ./layout { Layout }
import ./plan { Fill, Order, Plan }
import ./quantities { buy }
import ./voyage { Fuel, SeaDay, Tons, Voyage }

// A day after every voyage, for a tank that's never needed again.
const no_deadline = Int.max_value()

// The fuel in a tank, and the day when that tank is next filled.
type Stock { tank: Size, tons: Tons, fuel: Fuel?, empty_by: Int }

// The layout has to be one that keeps the reserve.
pub fn plan_for(voyage: Voyage, layout: Layout) -> Plan {
  sea_days = voyage.sea_days()
  var plan = Plan { days: List.filled(sea_days.size, List.filled(voyage.tanks.size, Order {})) }
  add_fills(edit plan, voyage, layout)
  add_burns(edit plan, voyage, sea_days)
  plan
}

fn tons_by_offer(voyage: Voyage, layout: Layout) -> List<Int> {
  var tons = List.filled(voyage.offers.size, 0)
  for grade in 0..voyage.grades.size {
    demand = Demand(voyage, grade)
    quantities = buy(voyage, demand, layout.lots(voyage, grade), demand.last_day())
      else panic("the layout has been priced before")
    for offer in 0..tons.size { tons[offer] += quantities.tons_from(offer) }
  }

  tons
}

// A delivery goes first into the tanks that can keep it longest, which never makes it harder to
// burn in time, and then into the largest, so that it takes up few.
fn add_fills(edit plan: Plan, voyage: Voyage, layout: Layout) {
  var next_use = List.filled(voyage.tanks.size, no_deadline)
  for offer, tons in reverse tons_by_offer(voyage, layout) {
    day = voyage.offers[offer].day
    tanks = List.filled_by(voyage.tanks.size, tank => tank).filter(tank => layout.has(offer, tank))
    var left = tons
    for tank in tanks.sorted_by(tank => (-next_use[tank], -voyage.tanks[tank].capacity)) {
      share = min(left, voyage.tanks[tank].capacity)
      if share > 0 { plan.days[day][tank].fill = Fill { offer, tons: share } }
      left -= share
      next_use[tank] = day
    }
  }
}

fn add_burns(edit plan: Plan, voyage: Voyage, sea_days: [SeaDay]) {
  var stocks = List<Stock>()
  for number, tank in voyage.tanks {
    empty_by = next_fill(plan, number, 0)
    stocks.push(Stock { tank: number, tons: tank.tons, fuel: tank.fuel, empty_by })
  }

  for day, needs in sea_days {
    for tank in 0..stocks.size {
      fill = plan.days[day][tank].fill else continue
      fuel = voyage.offers[fill.offer].fuel()
      stocks[tank] = Stock { tank, tons: fill.tons, fuel, empty_by: next_fill(plan, tank, day + 1) }
    }

    var left = needs.tons
    for tank in burn_order(stocks, day, needs.grade) {
      tons = min(left, stocks[tank].tons)
      plan.days[day][tank].burn = tons
      stocks[tank].tons -= tons
      left -= tons
    }
  }
}

fn next_fill(plan: Plan, tank: Size, from_day: Size) -> Int {
  wait = plan.days[from_day..].find_where(orders => orders[tank].fill is not none)
    else return no_deadline
  from_day + wait
}

// Burning the tank that's needed soonest empties every tank in time, if any order does. After that
// the older fuel goes first, and then the lower tank, so that the engine stays on one until it's
// dry.
fn burn_order(stocks: [Stock], day: Int, grade: Size) -> List<Size> {
  stocks
    .filter(stock => stock.fuel is some(fuel) and fuel.grade == grade and fuel.tested_on <= day)
    .sorted_by(stock => (stock.empty_by, stock.fuel?.tested_on else day, stock.tons))
    .map(stock => stock.tank)
}
