import ./helpers { fill }
import ./logbook { sail }
import ./plan { Plan }
import ./samples { voyage_of }

// X has the same offer twice, and one that isn't taken. Tank A is filled twice.
fn two_calls() -> Logbook {
  voyage = voyage_of("""
    reserve 0 t; tank A 10 t; tank B 10 t; tank C 10 t
    port X; sells F at 1.25 fee 7 test 0 days; sells F at 1.25 fee 7 test 0 days
    sells F at 1 fee 900 test 0 days; leg 1 day burns 4 t F
    port Y; sells G at 0.01 fee 0.50 test 0 days; leg 1 day burns 1 t G
    port Z; sells G at 1 fee 900 test 0 days
    """)
  at_x: List<Order> = [fill(0, 4, burn: 4), fill(1, 2), fill(0, 6)]
  at_y: List<Order> = [fill(3, 3, burn: 1), Order {}, Order {}]
  sail(voyage, Plan { days: [at_x, at_y] })
}

test "each offer that's taken is one delivery, even if another is just like it" {
  expect deliveries(two_calls()).map(each => (each.number, each.fills))
    == [(0, [(0, 4), (2, 6)]), (1, [(1, 2)]), (3, [(0, 3)])]
}

test "a delivery pays one fee, however many tanks it fills" {
  expect deliveries(two_calls()).map(each => each.cost()) == [19.50, 9.50, 0.53]
  expect total_cost(two_calls()) == 29.53
}
