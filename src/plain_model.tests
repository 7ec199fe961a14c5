// The plain way, written from the owner's words alone: fill every empty tank at every port, from
// the offer with the quickest test, and burn in the usual order.
import ./bill { total_cost }
import ./helpers { positions }
import ./logbook { sail }
import ./plan { Fill, Order, Plan }
import ./voyage { Money, Voyage }

// The voyage has one grade and no `takes`. Returns none if the plain way isn't safe. Of offers that
// are as quick, it takes the one that makes the bill least.
pub fn plain_cost(voyage: Voyage) -> Money? {
  var plan = Plan { days: [] }
  var tons: List<Int> = voyage.tanks.map(tank => Int(tank.tons))
  var tested_on = voyage.tanks.map(tank => tank.fuel?.tested_on else 0)
  for day, needs in voyage.sea_days() {
    var orders = List.filled(tons.size, Order {})
    empty = positions(tons, (_, held) => held == 0)
    room = empty.sum(tank => voyage.tanks[tank].capacity)
    quickest = positions(voyage.offers, (_, offer) => offer.day == day)
      .sorted_by(offer => voyage.offers[offer].price.units * room + voyage.offers[offer].fee.units)
      .min_by(offer => voyage.offers[offer].test_days)
    if quickest is some(offer) {
      for tank in empty {
        tons[tank] = voyage.tanks[tank].capacity
        tested_on[tank] = day + voyage.offers[offer].test_days
        orders[tank].fill = Fill { offer, tons: tons[tank] }
      }
    }

    var left: Int = needs.tons
    while left > 0 {
      tank = try positions(tons, (tank, held) => held > 0 and tested_on[tank] <= day)
        .min_by(tank => (tested_on[tank], tons[tank]))
      orders[tank].burn = min(left, tons[tank])
      tons[tank] -= orders[tank].burn
      left -= orders[tank].burn
    }

    plan.days.push(orders)
  }

  logbook = sail(voyage, plan) catch :below_reserve { return none }
  total_cost(logbook)
}
