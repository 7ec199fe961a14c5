// Rounds a plan's deliveries up to round figures, wherever the plan then still keeps every rule.
part proofs/rounding

import ./bill { Delivery, deliveries, total_cents }
import ./cleanings { cents_for_cleaning }
import ./logbook { Logbook, sail }
import ./plan {
  Fill, Plan, cents_due, cleaning_due, has_same_fills, last_fuel, order_for, tons_filled, tons_from,
  tons_of_offer,
}
import ./schedule { add_burns }
import ./voyage { Voyage }

// Deliveries are rounded up to a multiple of this many tons.
pub type Step = Int where 1 <= it <= 1000

// Whether the same tanks are filled, on the same days and from the same offers, and none with less.
spec fn only_tops_up(before: Plan, after: Plan) -> Bool {
  every tank: Int, day: Int {
    order_for(after, tank, day).fill?.offer == order_for(before, tank, day).fill?.offer
      and tons_filled(order_for(after, tank, day)) >= tons_filled(order_for(before, tank, day))
  }
}

spec fn tons_added(before: Plan, after: Plan, offer: Int) -> Int {
  tons_from(after, offer) - tons_from(before, offer)
}

// No delivery gets smaller, or a whole step larger, and one that changes becomes a round figure.
spec fn is_rounded_or_kept(before: Plan, after: Plan, offer: Int, step: Step) -> Bool {
  added = tons_added(before, after, offer)
  added == 0 or (0 < added < step and tons_from(after, offer) % step == 0)
}

pub spec fn is_rounding_of(before: Logbook, after: Logbook, step: Step) -> Bool {
  after.voyage == before.voyage
    and only_tops_up(before.plan, after.plan)
    and every offer: Int { is_rounded_or_kept(before.plan, after.plan, offer, step) }
}

// The added tons at their offers' prices.
pub spec fn cents_added(voyage: Voyage, before: Plan, after: Plan) -> Int {
  range_list(0, voyage.offers.size)
    .sum(offer => tons_added(before, after, offer) * (voyage.offers.get(offer)?.price.units else 0))
}

// More fuel never makes a tank easier to empty, so a delivery that's refused needs no second try.
pub fn round_deliveries(logbook: Logbook, step: Step) -> Logbook {
  claim is_rounding_of(logbook, result, step)

  var rounded = logbook
  listed = deliveries(logbook)
  for at, delivery in listed {
    invariant rounded.voyage == logbook.voyage and only_tops_up(logbook.plan, rounded.plan)
    invariant every offer: Int {
      if at == 0 or offer > listed[at - 1].number {
        tons_added(logbook.plan, rounded.plan, offer) == 0
      }
    }

    invariant every tank: Int, day: Int {
      if order_for(logbook.plan, tank, day).fill is some(fill)
          and (at == 0 or fill.offer > listed[at - 1].number) {
        order_for(rounded.plan, tank, day).fill == fill
      }
    }

    extra = delivery.tons().round_up(step) - delivery.tons()
    if extra > 0 and with_extra(rounded, delivery, extra) is some(fuller) { rounded = fuller }
  }

  rounded
}

// Returns none if the extra tons don't fit, or keep some tank from being empty when it's needed.
// A plan fills all of a delivery's tanks but one to the brim, so the others have no room for them.
fn with_extra(logbook: Logbook, delivery: Delivery, extra: Size) -> Logbook? {
  proved require every (tank, tons) in delivery.fills {
    order_for(logbook.plan, tank, delivery.offer.day).fill is some(fill)
      and fill.offer == delivery.number
      and fill.tons == tons
  }

  claim if result is some(fuller) {
    fuller.voyage == logbook.voyage
      and only_tops_up(logbook.plan, fuller.plan)
      and every offer: Int {
        tons_added(logbook.plan, fuller.plan, offer)
          == if offer == delivery.number { extra } else { 0 }
      }
      and every tank: Int, day: Int {
        if order_for(logbook.plan, tank, day).fill is some(fill) and fill.offer != delivery.number {
          order_for(fuller.plan, tank, day).fill == fill
        }
      }
  }

  voyage = logbook.voyage
  (tank, tons) = delivery.fills.max_by(((tank, tons)) => voyage.tanks[tank].capacity - tons)
    else panic("a delivery fills a tank")
  if tons + extra > voyage.tanks[tank].capacity { return none }

  var plan = logbook.plan
  plan.days[delivery.offer.day][tank].fill = Fill { offer: delivery.number, tons: tons + extra }
  add_burns(edit plan, voyage, logbook.sea_days)
  sail(voyage, plan) catch breach {
    if breach is :tank_not_empty | :tank_not_cleaned { return none }
    panic("rounding broke a rule that more fuel can't break: {breach}")
  }
}
