import ./logbook { sail }
import ./plan { Order, Plan }
import ./samples { voyage_of }

test "a leg stays on one tank while it can, and is lowest before a test comes back" {
  voyage = voyage_of("""
    reserve 1 t; tank A 20 t holds 20 t F test 1 day; tank B 9 t holds 7 t F
    port X; leg 3 days burns 12 t F; port Y
    """)
  burns: List<List<Int>> = [[0, 4], [1, 3], [4, 0]]
  plan = Plan { days: burns.map(day => day.map(tons => Order { burn: tons })) }
  [passage] = passages(sail(voyage, plan)) else panic("there's one leg")
  expect passage.draws == [Draw { day: 0, tank: 1, tons: 7 }, Draw { day: 1, tank: 0, tons: 5 }]
  expect passage.least_usable == 3
}
