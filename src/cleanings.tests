import ./bill { total_cost }
import ./helpers { fill }
import ./logbook { sail }
import ./plan { Order, Plan }
import ./samples { voyage_of }

// A and B get G on day 3, and C gets it on day 2. Then C gets G again, F, and G once more.
fn busy_voyage() -> Logbook {
  voyage = voyage_of("""
    reserve 0 t
    tank A 1 t; takes F; takes G after cleaning 2 days cost 0.25
    tank B 1 t; takes G after cleaning 3 days cost 0
    tank C 1 t; takes F after cleaning 0 days cost 30; takes G after cleaning 1 day cost 500
    port U; leg 2 days burns 0 t F
    port V; sells G at 1 fee 0 test 0 days; leg 1 day burns 1 t G
    port W; sells G at 1 fee 0 test 0 days; leg 1 day burns 3 t G
    port X; sells F at 1 fee 0 test 0 days; leg 2 days burns 1 t F
    port Y; sells G at 1 fee 0 test 0 days; leg 1 day burns 1 t G
    port Z
    """)
  var plan = Plan { days: List.filled(7, List.filled(3, Order {})) }
  for (offer, tank) in [(0, 2), (1, 0), (1, 1), (1, 2), (2, 2), (3, 2)] {
    plan.days[voyage.offers[offer].day][tank] = fill(offer, 1, burn: 1)
  }

  sail(voyage, plan)
}

test "cleanings are listed by first day and then by tank, even if they're free or instant" {
  expect cleanings(busy_voyage()) == [
    Job { from: 0, ready: 3, tank: 1, grade: 1, cost: 0 },
    Job { from: 1, ready: 3, tank: 0, grade: 1, cost: 0.25 },
    Job { from: 1, ready: 2, tank: 2, grade: 1, cost: 500 },
    Job { from: 4, ready: 4, tank: 2, grade: 0, cost: 30 },
    Job { from: 5, ready: 6, tank: 2, grade: 1, cost: 500 },
  ]
}

test "the total cost has each cleaning, each time" { expect total_cost(busy_voyage()) == 1036.25 }
