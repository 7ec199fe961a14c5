// What a plan buys, and what that costs.
part proofs/bill

import ./cleanings { cents_for_cleaning, cleaning_cost }
import ./logbook { Logbook }
import ./plan { Fill, Order, Plan, cents_due, tons_bought, tons_from, tons_of_grade, tons_of_offer }
import ./voyage { Money, Offer, Tons, Voyage }

// `number` is the offer's position in the voyage. `fills` has each tank that the delivery goes
// into, with its tons.
pub data Delivery { number: Size, offer: Offer, fills: List<(Size, Tons)> }

pub fn Delivery.tons(self) -> Int {
  claim result == tons_in(self)

  @fills.sum(((_, tons)) => tons)
}

pub fn Delivery.cost(self) -> Money {
  claim result.units == cents_for(self)

  @offer.price * @tons() + @offer.fee
}

spec fn tons_in(delivery: Delivery) -> Int { delivery.fills.sum(fill => fill.1) }

spec fn cents_for(delivery: Delivery) -> Int {
  tons_in(delivery) * delivery.offer.price.units + delivery.offer.fee.units
}

// Whether this is one of the voyage's offers, with just the fills that the plan takes from it.
spec fn is_delivered(logbook: Logbook, delivery: Delivery) -> Bool {
  orders = logbook.plan.days.get(delivery.offer.day) else return false
  logbook.voyage.offers.get(delivery.number) == delivery.offer
    and delivery.fills.size > 0
    and are_fills_from(orders, delivery.number, delivery.fills)
}

spec fn are_fills_from(orders: [Order], offer: Int, fills: [(Size, Tons)]) -> Bool {
  every (tank, tons) in fills {
    orders.get(tank)?.fill is some(fill) and fill.offer == offer and fill.tons == tons
  }
    and every tank, order in orders {
      if order.fill is some(fill) and fill.offer == offer { fills.has((tank, fill.tons)) }
    }
    and every at in 1..fills.size { fills[at - 1].0 < fills[at].0 }
}

spec fn is_listed(listed: [Delivery], day: Int, tank: Size, fill: Fill) -> Bool {
  any delivery in listed {
    delivery.number == fill.offer
      and delivery.offer.day == day
      and delivery.fills.has((tank, fill.tons))
  }
}

pub fn deliveries(logbook: Logbook) -> List<Delivery> {
  // Nothing is listed that the plan doesn't buy.
  claim every delivery in result { is_delivered(logbook, delivery) }

  // A delivery's tons are all that the plan takes from its offer.
  claim every delivery in result {
    tons_in(delivery) == tons_from(logbook.plan, delivery.number)
  }

  // No offer is listed twice, so no fee is charged twice.
  claim every at in 1..result.size { result[at - 1].number < result[at].number }

  // Every fill is listed, on its day.
  claim every day, orders in logbook.plan.days {
    every tank, order in orders {
      if order.fill is some(fill) { is_listed(result, day, tank, fill) }
    }
  }

  // The tons listed for a grade are what the balance calls "Bought".
  claim every grade: Size {
    result.sum(delivery => if delivery.offer.grade == grade { tons_in(delivery) } else { 0 })
      == tons_bought(logbook.voyage, logbook.plan, grade)
  } by {
    bought_by_offer(logbook.voyage, logbook.plan, grade)
  }

  // The deliveries cost what's due for the plan's fuel.
  claim result.sum(delivery => cents_for(delivery)) == cents_for_fuel(logbook)

  var bought = List<Delivery>()
  for number, offer in logbook.voyage.offers {
    invariant every grade: Size {
      bought.sum(delivery => if delivery.offer.grade == grade { tons_in(delivery) } else { 0 })
        == range_list(0, number).sum(each => supplied(logbook.voyage, logbook.plan, each, grade))
    }

    invariant bought.sum(delivery => cents_for(delivery))
      == range_list(0, number).sum(each => cents_due(logbook.voyage, logbook.plan, each))
    invariant every delivery in bought {
      delivery.number < number
        and is_delivered(logbook, delivery)
        and tons_in(delivery) == tons_from(logbook.plan, delivery.number)
    }

    invariant every day, orders in logbook.plan.days {
      every tank, order in orders {
        if order.fill is some(fill) and fill.offer < number { is_listed(bought, day, tank, fill) }
      }
    }

    proof taken_on_its_day(logbook, number, logbook.plan.days.size)
    orders = logbook.plan.days.get(offer.day) else continue  // The voyage ends at this port.
    fills = fills_from(orders, number)
    if not fills.is_empty() { bought.push(Delivery { number, offer, fills }) }
  }

  bought
}

fn fills_from(orders: [Order], offer: Size) -> List<(Size, Tons)> {
  claim are_fills_from(orders, offer, result)
  claim result.sum(fill => fill.1) == orders.sum(order => tons_of_offer(order, offer))
  claim result.sum(fill => fill.1) >= result.size

  var fills = List<(Size, Tons)>()
  for tank, order in orders {
    if order.fill is some(fill) and fill.offer == offer { fills.push((tank, fill.tons)) }
  }

  fills
}

// What's due for all of the voyage's offers, worked out from the plan and not from the list above.
spec fn cents_for_fuel(logbook: Logbook) -> Int {
  range_list(0, logbook.voyage.offers.size)
    .sum(offer => cents_due(logbook.voyage, logbook.plan, offer))
}

pub spec fn total_cents(logbook: Logbook) -> Int {
  cents_for_fuel(logbook) + cents_for_cleaning(logbook, logbook.sea_days.size)
}

pub fn total_cost(logbook: Logbook) -> Money {
  claim result.units == total_cents(logbook)

  deliveries(logbook).sum(each => each.cost()) + cleaning_cost(logbook)
}
