// What a plan buys, and what that costs.
import ./logbook { Logbook }
import ./plan { Order, order_for }
import ./voyage { Money, Offer, Tons }

// `number` is the offer's position in the voyage. `fills` has each tank that the delivery goes
// into, with its tons.
pub data Delivery { number: Size, offer: Offer, fills: List<(Size, Tons)> }

pub fn Delivery.tons(self) -> Int { @fills.sum(((_, tons)) => tons) }

pub fn Delivery.cost(self) -> Money { @offer.price * @tons() + @offer.fee }

// Whether this is one of the voyage's offers, with just the fills that the plan takes from it.
spec fn is_delivered(logbook: Logbook, delivery: Delivery) -> Bool {
  orders = logbook.plan.days.get(delivery.offer.day) else return false
  logbook.voyage.offers.get(delivery.number) == delivery.offer
    and delivery.fills.size > 0
    and are_fills_from(orders, delivery.number, delivery.fills)
}

spec fn are_fills_from(orders: [Order], offer: Int, fills: [(Size, Tons)]) -> Bool {
  every (tank, tons) in fills {
    orders.get(tank)?.fill is some(fill) and fill.offer == offer and fill.tons == tons
  }
    and every tank, order in orders {
      if order.fill is some(fill) and fill.offer == offer { fills.has((tank, fill.tons)) }
    }
    and every at in 1..fills.size { fills[at - 1].0 < fills[at].0 }
}

pub fn deliveries(logbook: Logbook) -> List<Delivery> {
  // Nothing is listed that the plan doesn't buy.
  claim every delivery in result { is_delivered(logbook, delivery) }

  // No offer is listed twice, so no fee is charged twice.
  claim every at in 1..result.size { result[at - 1].number < result[at].number }

  // Every fill is listed, on its day.
  claim every day, orders in logbook.plan.days {
    every tank, order in orders {
      if order.fill is some(fill) {
        any delivery in result {
          delivery.number == fill.offer
            and delivery.offer.day == day
            and delivery.fills.has((tank, fill.tons))
        }
      }
    }
  }

  var bought = List<Delivery>()
  for number, offer in logbook.voyage.offers {
    invariant every delivery in bought {
      delivery.number < number and is_delivered(logbook, delivery)
    }

    invariant every at in 1..bought.size { bought[at - 1].number < bought[at].number }
    invariant every day, orders in logbook.plan.days {
      every tank, order in orders {
        if order.fill is some(fill) and fill.offer < number {
          any delivery in bought {
            delivery.number == fill.offer
              and delivery.offer.day == day
              and delivery.fills.has((tank, fill.tons))
          }
        }
      }
    }

    orders = logbook.plan.days.get(offer.day) else continue  // The voyage ends at this port.
    fills = fills_from(orders, number)
    if not fills.is_empty() { bought.push(Delivery { number, offer, fills }) }
  }

  bought
}

fn fills_from(orders: [Order], offer: Size) -> List<(Size, Tons)> {
  claim are_fills_from(orders, offer, result)

  var fills = List<(Size, Tons)>()
  for tank, order in orders {
    invariant are_fills_from(orders[..tank], offer, fills)

    if order.fill is some(fill) and fill.offer == offer { fills.push((tank, fill.tons)) }
  }

  fills
}

pub fn total_cost(logbook: Logbook) -> Money { deliveries(logbook).sum(each => each.cost()) }
