import ./plan { Fill }
import ./samples { voyage_of }

// Offer 0 is tested on day 1, offer 1 is of another grade, and offer 2 is at the last port.
const crossing = """
  reserve 2 t; tank A 10 t holds 8 t F; tank B 10 t
  port X; sells F at 1 fee 0 test 1 day; sells G at 1 fee 0 test 0 days
  leg 2 days burns 10 t F
  port Y; sells F at 1 fee 0 test 0 days
  """

fn burn(tons: Tons) -> Order { Order { burn: tons } }

fn fill(offer: Size, tons: Tons, burned: Tons = 0) -> Order {
  Order { fill: Fill { offer, tons }, burn: burned }
}

fn sail_crossing(first_day: List<Order>, second_day: List<Order>) -> Logbook {
  sail(voyage_of(crossing), Plan { days: [first_day, second_day] })
}

test "a plan that ends exactly on the reserve is logged" {
  logbook = sail_crossing([burn(5), fill(0, 4)], [burn(3), burn(2)])
  expect logbook.mornings.map(tanks => tanks.map(tank => tank.tons)) == [[8, 0], [3, 4], [0, 2]]
}

test "a tank can't be topped up, even with the same grade" {
  expect sail_crossing([fill(0, 2, 5), fill(0, 4)], [burn(3), burn(2)]) fails :tank_not_empty
}

test "a tank can't be overfilled" {
  expect sail_crossing([burn(5), fill(0, 11)], [burn(3), burn(2)]) fails :tank_overflows
}

test "a tank is only filled with a grade that it takes, and burns whatever it starts with" {
  plan = Plan { days: [[burn(5), fill(0, 4)], [burn(3), burn(2)]] }
  text = crossing.replace("; tank B 10 t", "; takes G; tank B 10 t; takes G")
  expect sail(voyage_of(text), plan) fails :grade_not_taken
  expect sail(voyage_of(text.replace("B 10 t", "B 10 t; takes F")), plan) succeeds
}

test "fuel is only bought where it's sold" {
  expect sail_crossing([burn(5), fill(each(2, 3), 4)], [burn(3), burn(2)]) fails :not_sold_here
}

test "untested fuel and the wrong grade stay out of the engine" {
  expect sail_crossing([burn(4), fill(each(0, 1), 4, 1)], [burn(4), burn(1)]) fails :fuel_not_usable
}

test "a tank can't give more than it has" {
  expect sail_crossing([burn(5), fill(0, 9)], [burn(4), burn(1)]) fails :tank_runs_dry
}

test "a day burns exactly what it needs" {
  expect sail_crossing([burn(each(4, 6)), fill(0, 9)], [burn(0), burn(5)]) fails :wrong_consumption
}

test "a ton below the reserve is refused" {
  expect sail_crossing([burn(5), fill(0, 3)], [burn(3), burn(2)]) fails :below_reserve
}

test "untested fuel and the wrong grade don't count toward the reserve" {
  voyage = voyage_of(crossing.replace("reserve 2 t", "reserve 4 t"))
  plan = Plan { days: [[burn(5), fill(each(0, 1), 10)], [burn(0), burn(5)]] }
  expect sail(voyage, plan) fails :below_reserve
}

test "a plan has to cover every day and every tank" {
  expect sail(voyage_of(crossing), Plan { days: [] }) fails :wrong_shape
  expect sail_crossing([burn(5)], [burn(5)]) fails :wrong_shape
}
