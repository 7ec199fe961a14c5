import ./helpers { fill }
import ./samples { voyage_of }

// Offer 0 is tested on day 1, offer 1 is of another grade, and offer 2 is at the last port.
const crossing = """
  reserve 2 t; tank A 10 t holds 8 t F; tank B 10 t
  port X; sells F at 1 fee 0 test 1 day; sells G at 1 fee 0 test 0 days
  leg 2 days burns 10 t F
  port Y; sells F at 1 fee 0 test 0 days
  """

fn burn(tons: Tons) -> Order { Order { burn: tons } }

fn sail_crossing(first_day: List<Order>, second_day: List<Order>) -> Logbook {
  sail(voyage_of(crossing), Plan { days: [first_day, second_day] })
}

test "a plan that ends exactly on the reserve is logged" {
  logbook = sail_crossing([burn(5), fill(0, 4)], [burn(3), burn(2)])
  expect logbook.mornings.map(tanks => tanks.map(tank => tank.tons)) == [[8, 0], [3, 4], [0, 2]]
}

test "a tank can't be topped up, even with the same grade" {
  expect sail_crossing([fill(0, 2, 5), fill(0, 4)], [burn(3), burn(2)]) fails :tank_not_empty
}

test "a tank can't be overfilled" {
  expect sail_crossing([burn(5), fill(0, 11)], [burn(3), burn(2)]) fails :tank_overflows
}

test "a tank is only filled with a grade that it takes, and burns whatever it starts with" {
  plan = Plan { days: [[burn(5), fill(0, 4)], [burn(3), burn(2)]] }
  text = crossing.replace("; tank B 10 t", "; takes G; tank B 10 t; takes G")
  expect sail(voyage_of(text), plan) fails :grade_not_taken
  expect sail(voyage_of(text.replace("B 10 t", "B 10 t; takes F")), plan) succeeds
}

test "fuel is only bought where it's sold" {
  expect sail_crossing([burn(5), fill(each(2, 3), 4)], [burn(3), burn(2)]) fails :not_sold_here
}

test "untested fuel and the wrong grade stay out of the engine" {
  expect sail_crossing([burn(4), fill(each(0, 1), 4, 1)], [burn(4), burn(1)]) fails :fuel_not_usable
}

test "a tank can't give more than it has" {
  expect sail_crossing([burn(5), fill(0, 9)], [burn(4), burn(1)]) fails :tank_runs_dry
}

test "a day burns exactly what it needs" {
  expect sail_crossing([burn(each(4, 6)), fill(0, 9)], [burn(0), burn(5)]) fails :wrong_consumption
}

test "a ton below the reserve is refused" {
  expect sail_crossing([burn(5), fill(0, 3)], [burn(3), burn(2)]) fails :below_reserve
}

test "untested fuel and the wrong grade don't count toward the reserve" {
  voyage = voyage_of(crossing.replace("reserve 2 t", "reserve 4 t"))
  plan = Plan { days: [[burn(5), fill(each(0, 1), 10)], [burn(0), burn(5)]] }
  expect sail(voyage, plan) fails :below_reserve
}

test "a plan has to cover every day and every tank" {
  expect sail(voyage_of(crossing), Plan { days: [] }) fails :wrong_shape
  expect sail_crossing([burn(5)], [burn(5)]) fails :wrong_shape
}

// On day 3, tank A is filled with G. Before that it may be given a ton of F on day 1.
fn sail_to_cleaning(holds: Str, cleaning_days: Int, first_days: List<Order>) -> Logbook {
  voyage = voyage_of("""
    reserve 0 t; tank A 10 t {holds}; takes F; takes G after cleaning {cleaning_days} days cost 5
    port X; leg 1 day burns {first_days[0].burn} t F
    port Y; sells F at 1 fee 0 test 0 days
    leg 1 day burns {first_days[1].burn} t F; leg 1 day burns 0 t F
    port Z; sells G at 1 fee 0 test 0 days; leg 1 day burns 1 t G
    port End
    """)
  orders = first_days + [burn(0), fill(1, 1, 1)]
  sail(voyage, Plan { days: orders.map(order => List.filled(1, order)) })
}

test "a tank has to be empty from the start of its cleaning's first day" {
  logbook = sail_to_cleaning("holds 2 t F", 2, [burn(2), burn(0)])
  expect logbook.cleaning(0, 3) == Cleaning { days: 2, cost: 5 }
  expect sail_to_cleaning("holds 2 t F", 2, [burn(1), burn(1)]) fails :tank_not_cleaned
}

test "a cleaning may start on day 0, and no sooner" {
  expect sail_to_cleaning("", 3, [burn(0), burn(0)]) succeeds
  expect sail_to_cleaning(each("", "holds 0 t F"), 4, [burn(0), burn(0)]) fails :tank_not_cleaned
}

test "a tank that last held the same grade needs no cleaning" {
  expect sail_to_cleaning("holds 0 t G", 4, [burn(0), burn(0)]).cleaning(0, 3) is none
}

test "a fill that's burned on its own day interrupts a cleaning, and makes one necessary" {
  expect sail_to_cleaning("holds 0 t G", 1, [burn(0), fill(0, 1, 1)]).cleaning(0, 3) is not none
  expect sail_to_cleaning("holds 0 t G", 2, [burn(0), fill(0, 1, 1)]) fails :tank_not_cleaned
}
