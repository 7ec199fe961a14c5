import ./helpers { fill }
import ./logbook { sail }
import ./plan { Plan }
import ./samples { voyage_of }

test "each grade has its own account, even when a tank changes grade" {
  voyage = voyage_of("""
    reserve 0 t; tank A 10 t holds 6 t F; tank B 10 t holds 1 t G
    port X; leg 1 day burns 6 t F
    port Y; sells G at 1 fee 0 test 0 days; leg 1 day burns 4 t G
    port Z
    """)
  refill = fill(0, 9, burn: 4)
  logbook = sail(voyage, Plan { days: [[Order { burn: 6 }, Order {}], [refill, Order {}]] })
  expect balance_of(logbook, 0) == Balance { start: 6, bought: 0, burned: 6, left: 0 }
  expect balance_of(logbook, 1) == Balance { start: 1, bought: 9, burned: 4, left: 6 }
}
