// The fuel account of a voyage. Each figure is added up from its own source, and none is worked out
// from the others.
import ./logbook { Contents, Logbook }
import ./plan { Order, tons_bought }
import ./voyage { SeaDay, Tons, Voyage }

pub data Balance { start: Int, bought: Int, burned: Int, left: Int }

pub fn balance_of(logbook: Logbook, grade: Size) -> Balance {
  claim result.start + result.bought - result.burned == result.left
  claim result.start
    == logbook.voyage.tanks.sum(tank => if tank.fuel?.grade == grade { tank.tons } else { 0 })
  claim result.bought == tons_bought(logbook.voyage, logbook.plan, grade)
  claim result.burned == logbook.sea_days.sum(day => if day.grade == grade { day.tons } else { 0 })
  claim result.left
    == logbook.mornings[logbook.sea_days.size].sum(contents => if contents.fuel?.grade == grade {
      contents.tons
    } else {
      0
    })

  proof balances_after(logbook, grade, logbook.sea_days.size)
  Balance {
    start: logbook.mornings[0].sum(contents => held(contents, grade)),
    bought: logbook.plan.days.sum(
      orders => orders.sum(order => bought(logbook.voyage, order, grade))
    ),
    burned: logbook.sea_days.sum(day => needed(day, grade)),
    left: logbook.mornings[logbook.sea_days.size].sum(contents => held(contents, grade)),
  }
}

fn held(contents: Contents, grade: Size) -> Tons {
  if contents.fuel?.grade == grade { contents.tons } else { 0 }
}

fn bought(voyage: Voyage, order: Order, grade: Size) -> Tons {
  fill = order.fill else return 0
  if voyage.offers.get(fill.offer)?.grade == grade { fill.tons } else { 0 }
}

fn needed(day: SeaDay, grade: Size) -> Tons {
  if day.grade == grade { day.tons } else { 0 }
}

proof fn balances_after(logbook: Logbook, grade: Size, days: Int) {
  require 0 <= days <= logbook.sea_days.size
  claim logbook.mornings[days].sum(contents => held(contents, grade))
    == logbook.mornings[0].sum(contents => held(contents, grade))
      + logbook.plan.days[..days].sum(
        orders => orders.sum(order => bought(logbook.voyage, order, grade))
      )
      - logbook.sea_days[..days].sum(day => needed(day, grade))

  if days > 0 {
    balances_after(logbook, grade, days - 1)
    tanks_balance(logbook, grade, days - 1, logbook.voyage.tanks.size)
  }
}

// One day's account for the first `tanks` tanks.
proof fn tanks_balance(logbook: Logbook, grade: Size, day: Int, tanks: Int) {
  require 0 <= day < logbook.sea_days.size, 0 <= tanks <= logbook.voyage.tanks.size
  claim logbook.mornings[day + 1][..tanks].sum(contents => held(contents, grade))
    == logbook.mornings[day][..tanks].sum(contents => held(contents, grade))
      + logbook.plan.days[day][..tanks].sum(order => bought(logbook.voyage, order, grade))
      - if logbook.sea_days[day].grade == grade {
        logbook.plan.days[day][..tanks].sum(order => order.burn)
      } else {
        0
      }

  if tanks > 0 { tanks_balance(logbook, grade, day, tanks - 1) }
}
