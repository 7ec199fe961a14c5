// Sums up each leg of a logbook: which tanks it burns, and how near it comes to the reserve.
import ./logbook { Logbook }
import ./voyage { Leg }

// The engine changes to `tank` on `day`, and burns `tons` from it.
pub data Draw { day: Int, tank: Size, tons: Int }

pub data Passage { leg: Leg, first_day: Int, draws: List<Draw>, least_usable: Int }

pub fn passages(logbook: Logbook) -> List<Passage> {
  var sailed = List<Passage>(), first_day = 0
  for leg in logbook.voyage.legs {
    var draws = List<Draw>(), least_usable = Int.max_value()
    for day in first_day..first_day + leg.days {
      add_draws(edit draws, logbook, day)
      least_usable = min(least_usable, logbook.usable_at_end_of(day))
    }

    sailed.push(Passage { leg, first_day, draws, least_usable })
    first_day += leg.days
  }

  sailed
}

// Any order is safe within a day. This one stays on yesterday's tank, and ends on one that has
// fuel.
fn add_draws(edit draws: List<Draw>, logbook: Logbook, day: Size) {
  orders = logbook.plan.days[day]
  evening = logbook.mornings[day + 1]
  current = draws.last()?.tank
  tanks = List.filled_by(orders.size, tank => tank).filter(tank => orders[tank].burn > 0)
  for tank in tanks.sorted_by(tank => (current != tank, evening[tank].tons)) {
    if draws.last()?.tank == tank {
      draws[draws.size - 1].tons += orders[tank].burn
    } else {
      draws.push(Draw { day, tank, tons: orders[tank].burn })
    }
  }
}
