// Rounds a plan's deliveries up to round figures, wherever the plan then still keeps every rule.
import ./bill { Delivery, deliveries }
import ./logbook { Logbook, sail }
import ./plan { Fill }
import ./schedule { add_burns }

// Deliveries are rounded up to a multiple of this many tons.
pub type Step = Int where 1 <= it <= 1000

// More fuel never makes a tank easier to empty, so a delivery that's refused needs no second try.
pub fn round_deliveries(take logbook: Logbook, step: Step) -> Logbook {
  for delivery in deliveries(logbook) {
    extra = delivery.tons().round_up(step) - delivery.tons()
    if extra > 0 and with_extra(logbook, delivery, extra) is some(rounded) { logbook = rounded }
  }

  logbook
}

// Returns none if the extra tons don't fit, or keep some tank from being empty when it's needed.
// A plan fills all of a delivery's tanks but one to the brim, so the others have no room for them.
fn with_extra(logbook: Logbook, delivery: Delivery, extra: Int) -> Logbook? {
  voyage = logbook.voyage
  (tank, tons) = delivery.fills.max_by(((tank, tons)) => voyage.tanks[tank].capacity - tons)
    else panic("a delivery fills a tank")
  if tons + extra > voyage.tanks[tank].capacity { return none }

  var plan = logbook.plan
  plan.days[delivery.offer.day][tank].fill = Fill { offer: delivery.number, tons: tons + extra }
  add_burns(edit plan, voyage, logbook.sea_days)
  sail(voyage, plan) catch breach {
    if breach is :tank_not_empty | :tank_not_cleaned { return none }
    panic("rounding broke a rule that more fuel can't break: {breach}")
  }
}
