import ./helpers
import ./logbook { sail }
import ./plan { Order, Plan }
import ./planner { plan_voyage }
import ./samples { Kind, voyage_of }

test "a leg stays on one tank while it can, and is lowest before a test comes back" {
  voyage = voyage_of("""
    reserve 1 t; tank A 20 t holds 20 t F test 1 day; tank B 9 t holds 7 t F
    port X; leg 3 days burns 12 t F; port Y
    """)
  burns: List<List<Int>> = [[0, 4], [1, 3], [4, 0]]
  plan = Plan { days: burns.map(day => day.map(tons => Order { burn: tons })) }
  [passage] = passages(sail(voyage, plan)) else panic("there's one leg")
  expect passage.draws == [Draw { day: 0, tank: 1, tons: 7 }, Draw { day: 1, tank: 0, tons: 5 }]
  expect passage.least_usable == 3
}

// What decides a tank's turn on a day, from the rule's words: the day when it must next be empty,
// the day of its test, the tons that it begins with, and its place in the file.
fn turn_of(logbook: Logbook, tank: Size, day: Size) -> (Int, Int, Int, Int) {
  var empty_by = Int.max_value()
  for later in reverse day + 1..logbook.sea_days.size {
    if logbook.plan.days[later][tank].fill is not none {
      empty_by = later - (logbook.cleaning(tank, later)?.days else 0)
    }
  }

  if logbook.plan.days[day][tank].fill is some(fill) {
    return (empty_by, day + logbook.voyage.offers[fill.offer].test_days, fill.tons, tank)
  }

  morning = logbook.mornings[day][tank]
  (empty_by, morning.fuel?.tested_on else panic("it's burned"), morning.tons, tank)
}

// An engineer who only changes tanks when that's needed, and then takes the one whose turn it is.
fn draws_in_turn(logbook: Logbook, passage: Passage) -> List<Draw> {
  var draws = List<Draw>()
  for day in passage.first_day..passage.first_day + passage.leg.days {
    var left = logbook.plan.days[day].map(order => Int(order.burn))
    if edit draws.last() is some(last) { last.tons += replace(edit left[last.tank], 0) }
    loop {
      waiting = helpers.positions(left, (_, tons) => tons > 0)
      tank = waiting.min_by(tank => turn_of(logbook, tank, day)) else break
      draws.push(Draw { day, tank, tons: replace(edit left[tank], 0) })
    }
  }

  draws
}

test "each day begins on yesterday's last tank, and takes the rest in the usual order" {
  set_time_limit(120s)
  kind = each(Kind.all)
  var changes_in_a_day = 0
  for seed in 0..600 {
    planned = plan_voyage(kind.varied_voyage(seed), 1_000_000) catch _ { continue }
    for logbook in [planned.logbook, planned.rounded(50).logbook] {
      for passage in passages(logbook) {
        expect passage.draws == draws_in_turn(logbook, passage)
        changes_in_a_day += passage.draws.size - Set.of(passage.draws.map(draw => draw.day)).size
      }
    }
  }

  expect changes_in_a_day >= 100
}
