import ./plan { Order, Plan }
import ./planner { plan_voyage }
import ./samples { voyage_of }

// The tanks and tons of each delivery of the cheapest plan, once it's rounded.
fn rounded_fills(lines: Str, step: Step) -> List<List<(Size, Int)>> {
  fills_of(round_deliveries(plan_voyage(voyage_of(lines), 1_000_000_000).logbook, step))
}

fn fills_of(logbook: Logbook) -> List<List<(Size, Int)>> {
  deliveries(logbook).map(delivery => delivery.fills.map(((tank, tons)) => (tank, Int(tons))))
}

test "a delivery goes up to the next multiple, unless it's one already" {
  lines = """
    reserve 0 t; tank A 1000 t
    port X; sells F at 1 fee 0 test 0 days; leg 1 day burns 114 t F; port Y
    """
  (step, tons) = each((1, 114), (2, 114), (5, 115), (113, 226), (114, 114), (1000, 1000))
  expect rounded_fills(lines, step) == [[(0, tons)]]
}

test "the extra tons go into the delivery's tank with the most room, or the first of a tie" {
  voyage = voyage_of("""
    reserve 0 t; tank A 20 t; tank B 90 t; tank C 30 t; tank D 30 t; tank E 99 t
    port X; sells F at 1 fee 0 test 0 days; leg 1 day burns 0 t F; port Y
    """)
  var orders = [1, 80, 5, 5].map(tons => Order { fill: Fill { offer: 0, tons } })
  orders.push(Order {})
  expect fills_of(round_deliveries(sail(voyage, Plan { days: [orders] }), 10))
    == [[(0, 1), (1, 80), (2, 14), (3, 5)]]
}

test "a delivery is rounded to the brim of its tanks, but not past it or into another tank" {
  lines = """
    reserve 0 t; tank A 100 t; tank B 50 t; tank C 20 t
    port X; sells F at 1 fee 0 test 0 days; leg 1 day burns 114 t F; port Y
    """
  expect rounded_fills(lines, 150) == [[(0, 100), (1, 50)]]
  expect rounded_fills(lines, 151) == [[(0, 100), (1, 14)]]
}

test "a delivery isn't rounded if the next one would land on it, but that one is" {
  lines = """
    reserve 0 t; tank A 200 t
    port X; sells F at 2 fee 0 test 0 days; leg 1 day burns 114 t F
    port Y; sells F at 1 fee 0 test 0 days; leg 1 day burns 114 t F; port Z
    """
  expect rounded_fills(lines, 50) == [[(0, 114)], [(0, 150)]]
}

test "a delivery isn't rounded if its tank would be empty too late for a cleaning" {
  lines = """
    reserve 0 t; tank A 200 t; takes F; takes G after cleaning 2 days cost 1
    tank B 60 t holds 60 t F test 1 day; takes F
    port X; sells F at 1 fee 0 test 0 days; leg 1 day burns 114 t F; leg 2 days burns 60 t F
    port Y; sells G at 1 fee 0 test 0 days; leg 1 day burns 100 t G; port Z
    """
  expect rounded_fills(lines, 20) == [[(0, 114)], [(0, 100)]]

  // With a day more to burn it in, the extra fuel is gone in time.
  expect rounded_fills(lines.replace("cleaning 2", "cleaning 1"), 20) == [[(0, 120)], [(0, 100)]]
}

// A and B are both filled again at Z, and only 6 t more can be burned from them by then.
test "if either of two deliveries can be rounded, but not both, the earlier one is" {
  lines = """
    reserve 0 t; tank A 20 t; takes F; takes G; tank B 20 t; takes F; takes G
    tank C 9 t holds 9 t F test 2 days; takes F
    port X; sells F at 2 fee 0 test 0 days; leg 1 day burns 15 t F
    port Y; sells F at 1 fee 0 test 0 days; leg 1 day burns 15 t F; leg 1 day burns 6 t F
    port Z; sells G at 1 fee 0 test 0 days; leg 1 day burns 40 t G; port End
    """
  expect rounded_fills(lines, 10).map(fills => fills.sum(fill => fill.1)) == [20, 15, 40]
}
