// Why topping up a plan's fills adds only the price of the extra tons to its bill.
part of rounding

// Rounding brings no further fee and changes no cleaning, so it never lowers the bill either.
pub proof fn only_the_extra_tons_are_billed(before: Logbook, after: Logbook, step: Step) {
  require is_rounding_of(before, after, step)
  claim every tank: Int, day: Int {
    cleaning_due(after.voyage, after.plan, tank, day)
      == cleaning_due(before.voyage, before.plan, tank, day)
  } by {
    same_last_fuel(before.voyage, before.plan, after.plan, tank, day)
  }

  claim total_cents(after)
    == total_cents(before) + cents_added(before.voyage, before.plan, after.plan)
  claim cents_added(before.voyage, before.plan, after.plan) >= 0

  prove every tank: Int, day: Int {
    cleaning_due(after.voyage, after.plan, tank, day)
      == cleaning_due(before.voyage, before.plan, tank, day)
  }

  prove cents_for_cleaning(after, after.sea_days.size)
    == cents_for_cleaning(before, before.sea_days.size)
  prove every offer in 0..before.voyage.offers.size {
    cents_due(after.voyage, after.plan, offer)
      == cents_due(before.voyage, before.plan, offer)
        + tons_added(before.plan, after.plan, offer) * before.voyage.offers[offer].price.units
  } by {
    no_new_offer(before.plan, after.plan, offer)
  }
}

proof fn same_last_fuel(voyage: Voyage, before: Plan, after: Plan, tank: Int, day: Int) {
  require only_tops_up(before, after)
  claim last_fuel(voyage, after, tank, day) == last_fuel(voyage, before, tank, day)

  if day > 0 { same_last_fuel(voyage, before, after, tank, day - 1) }
}

proof fn no_new_offer(before: Plan, after: Plan, offer: Int) {
  require only_tops_up(before, after)
  claim tons_from(before, offer) >= 0
  claim if tons_from(before, offer) == 0 { tons_from(after, offer) == 0 }

  prove if tons_from(before, offer) == 0 {
    every day, orders in after.days {
      every tank, order in orders {
        order == order_for(after, tank, day) and tons_of_offer(order, offer) == 0
      }
    }
  }
}
