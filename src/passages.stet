// Sums up each leg of a logbook: which tanks it burns, and how near it comes to the reserve.
import ./lists { positions }
import ./logbook { Logbook }
import ./plan { order_for, usable_after }
import ./schedule { next_needed }
import ./stocks { Stock }
import ./voyage { Leg, is_leg_at }

// The engine changes to `tank` on `day`, and burns `tons` from it.
pub data Draw { day: Int, tank: Size, tons: Int }

pub data Passage { leg: Leg, first_day: Int, draws: List<Draw>, least_usable: Int }

// Whether `least_usable` is the lowest that tested fuel of the leg's grade gets on the leg's days.
spec fn has_least_usable(logbook: Logbook, passage: Passage) -> Bool {
  end = passage.first_day + passage.leg.days
  every day in passage.first_day..end {
    passage.least_usable <= usable_after(logbook.voyage, logbook.plan, day, passage.leg.grade)
  }
    and any day in passage.first_day..end {
      passage.least_usable == usable_after(logbook.voyage, logbook.plan, day, passage.leg.grade)
    }
}

// Whether the draws add up to the leg, and to what the plan burns from each tank on the leg's days.
spec fn has_all_draws(logbook: Logbook, passage: Passage) -> Bool {
  days = range_list(passage.first_day, passage.first_day + passage.leg.days)
  passage.draws.sum(draw => draw.tons) == passage.leg.tons
    and every tank in 0..logbook.voyage.tanks.size {
      drawn_from(passage.draws, tank) == days.sum(day => order_for(logbook.plan, tank, day).burn)
    }
}

spec fn drawn_from(draws: [Draw], tank: Int) -> Int {
  draws.sum(draw => if draw.tank == tank { draw.tons } else { 0 })
}

pub fn passages(logbook: Logbook) -> List<Passage> {
  claim result.size == logbook.voyage.legs.size
  claim every number, passage in result {
    passage.leg == logbook.voyage.legs[number]
      and passage.first_day == logbook.voyage.legs[..number].sum(leg => leg.days)
  }

  claim every passage in result { has_all_draws(logbook, passage) }

  // The reserve holds in the file's own terms: on each leg, for that leg's grade and reserve.
  claim every passage in result {
    has_least_usable(logbook, passage) and passage.least_usable >= passage.leg.reserve
  }

  var sailed = List<Passage>(), first_day = 0
  for number, leg in logbook.voyage.legs {
    invariant sailed.size == number
    invariant first_day == logbook.voyage.legs[..number].sum(each => each.days)

    sailed.push(passage_of(logbook, leg, first_day))
    first_day += leg.days
  }

  sailed
}

fn passage_of(logbook: Logbook, leg: Leg, first_day: Size) -> Passage {
  proved require is_leg_at(logbook.sea_days, first_day, leg)
  claim result.leg == leg and result.first_day == first_day
  claim has_all_draws(logbook, result)
  claim has_least_usable(logbook, result) and result.least_usable >= leg.reserve

  var draws = List<Draw>(), least_usable = Int.max_value()
  for day in first_day..first_day + leg.days {
    invariant draws.sum(draw => draw.tons)
      == logbook.sea_days[first_day..day].sum(each => each.tons)
    invariant every tank in 0..logbook.voyage.tanks.size {
      drawn_from(draws, tank)
        == range_list(first_day, day).sum(past => order_for(logbook.plan, tank, past).burn)
    }

    invariant every past in first_day..day {
      least_usable <= usable_after(logbook.voyage, logbook.plan, past, leg.grade)
    }

    invariant if day == first_day {
      least_usable == Int.max_value()
    } else {
      any past in first_day..day {
        least_usable == usable_after(logbook.voyage, logbook.plan, past, leg.grade)
      }
    }

    add_draws(edit draws, logbook, day)
    least_usable = min(least_usable, logbook.usable_at_end_of(day))
  }

  Passage { leg, first_day, draws, least_usable }
}

// Any order is safe within a day. This one stays on yesterday's last tank, and then follows the
// usual order.
fn add_draws(edit draws: List<Draw>, logbook: Logbook, day: Size) {
  require day < logbook.sea_days.size
  claim draws.sum(draw => draw.tons)
    == (old draws).sum(draw => draw.tons) + logbook.sea_days[day].tons
  claim every tank in 0..logbook.voyage.tanks.size {
    drawn_from(draws, tank) == drawn_from(old draws, tank) + order_for(logbook.plan, tank, day).burn
  }

  orders = logbook.plan.days[day]
  current = draws.last()?.tank
  tanks = positions(orders, (_, order) => order.burn > 0)
  prove tanks.sum(tank => orders[tank].burn) == orders.sum(order => order.burn)
  prove every tank in 0..orders.size {
    tanks.count_of(tank) == if orders[tank].burn > 0 { 1 } else { 0 }
  }

  in_turn = tanks.sorted_by(tank => (current != tank, stock_on(logbook, tank, day).turn()))
  prove in_turn.sum(tank => orders[tank].burn) == orders.sum(order => order.burn)
  prove every tank in 0..orders.size {
    in_turn.count_of(tank) == if orders[tank].burn > 0 { 1 } else { 0 }
  }

  for at, tank in in_turn {
    invariant draws.sum(draw => draw.tons)
      == (old draws).sum(draw => draw.tons) + in_turn[..at].sum(each => orders[each].burn)
    invariant every each in 0..orders.size {
      drawn_from(draws, each)
        == drawn_from(old draws, each) + in_turn[..at].count_of(each) * orders[each].burn
    }

    if draws.last()?.tank == tank {
      draws[draws.size - 1].tons += orders[tank].burn
    } else {
      draws.push(Draw { day, tank, tons: orders[tank].burn })
    }
  }
}

// A tank as the day's burning begins.
fn stock_on(logbook: Logbook, tank: Size, day: Size) -> Stock {
  contents = logbook.departure_of(tank, day)
  empty_by = next_needed(logbook.voyage, logbook.plan, tank, contents.fuel?.grade, day + 1)
  Stock { tank, tons: contents.tons, fuel: contents.fuel, empty_by }
}
