// What a plan buys, and what that costs.
import ./logbook { Logbook }
import ./voyage { Money, Offer }

// `fills` has each tank that the delivery goes into, with its tons.
pub data Delivery { offer: Offer, fills: List<(Size, Int)> }

pub fn Delivery.tons(self) -> Int { @fills.sum(((_, tons)) => tons) }

pub fn Delivery.cost(self) -> Money { @offer.price * @tons() + @offer.fee }

pub fn deliveries(logbook: Logbook) -> List<Delivery> {
  var bought = List<Delivery>()
  for number, offer in logbook.voyage.offers {
    orders = logbook.plan.days.get(offer.day) else break  // The voyage ends at this port.
    var fills = List<(Size, Int)>()
    for tank, order in orders {
      if order.fill is some(fill) and fill.offer == number { fills.push((tank, fill.tons)) }
    }

    if not fills.is_empty() { bought.push(Delivery { offer, fills }) }
  }

  bought
}

pub fn total_cost(logbook: Logbook) -> Money { deliveries(logbook).sum(each => each.cost()) }
