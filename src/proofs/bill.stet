// Why adding up a plan offer by offer gives the same tons as adding it up day by day.
part of bill

// The tons of a grade that one offer supplies.
spec fn supplied(voyage: Voyage, plan: Plan, offer: Int, grade: Int) -> Int {
  if voyage.offers.get(offer)?.grade == grade { tons_from(plan, offer) } else { 0 }
}

// In the first `days` days, a safe plan takes nothing from an offer except on the day of its call.
proof fn taken_on_its_day(logbook: Logbook, offer: Int, days: Int) {
  require 0 <= offer < logbook.voyage.offers.size, 0 <= days <= logbook.plan.days.size

  spec call = logbook.voyage.offers[offer].day
  claim logbook.plan.days[..days].sum(orders => orders.sum(order => tons_of_offer(order, offer)))
    == if call < days {
      logbook.plan.days[call].sum(order => tons_of_offer(order, offer))
    } else {
      0
    }

  if days > 0 {
    taken_on_its_day(logbook, offer, days - 1)
    prove if call != days - 1 {
      every order in logbook.plan.days[days - 1] { tons_of_offer(order, offer) == 0 }
    }
  }
}

proof fn bought_by_offer(voyage: Voyage, plan: Plan, grade: Int) {
  claim tons_bought(voyage, plan, grade)
    == range_list(0, voyage.offers.size).sum(offer => supplied(voyage, plan, offer, grade))

  bought_from_first(voyage, plan, grade, voyage.offers.size)
}

spec fn tons_from_first(voyage: Voyage, order: Order, grade: Int, offers: Int) -> Int {
  if order.fill is some(fill) and fill.offer < offers {
    tons_of_grade(voyage, order, grade)
  } else {
    0
  }
}

// The same for the first `offers` offers.
proof fn bought_from_first(voyage: Voyage, plan: Plan, grade: Int, offers: Int) {
  require 0 <= offers <= voyage.offers.size
  claim plan.days.sum(orders => orders.sum(order => tons_from_first(voyage, order, grade, offers)))
    == range_list(0, offers).sum(offer => supplied(voyage, plan, offer, grade))

  if offers > 0 {
    bought_from_first(voyage, plan, grade, offers - 1)
    one_more_offer(voyage, plan.days, grade, offers - 1)
  }
}

proof fn one_more_offer(voyage: Voyage, days: [List<Order>], grade: Int, offer: Int) {
  claim days.sum(orders => orders.sum(order => tons_from_first(voyage, order, grade, offer + 1)))
    == days.sum(orders => orders.sum(order => tons_from_first(voyage, order, grade, offer)))
      + if voyage.offers.get(offer)?.grade == grade {
        days.sum(orders => orders.sum(order => tons_of_offer(order, offer)))
      } else {
        0
      }

  if days.size > 0 { one_more_offer(voyage, days[..days.size - 1], grade, offer) }
}
