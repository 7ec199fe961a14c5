import ./helpers { fill, plenty }
import ./plan { Order, Plan }
import ./planner { plan_voyage }
import ./samples { Kind, voyage_of }
import ./voyage { SeaDay }

// The tanks and tons of each delivery of the cheapest plan, once it's rounded.
fn rounded_fills(lines: Str, step: Step) -> List<List<(Size, Int)>> {
  fills_of(round_deliveries(plan_voyage(voyage_of(lines), plenty).logbook, step))
}

fn fills_of(logbook: Logbook) -> List<List<(Size, Int)>> {
  deliveries(logbook).map(delivery => delivery.fills.map(((tank, tons)) => (tank, Int(tons))))
}

test "a delivery goes up to the next multiple, unless it's one already" {
  lines = """
    reserve 0 t; tank A 1000 t
    port X; sells F at 1 fee 0 test 0 days; leg 1 day burns 114 t F; port Y
    """
  (step, tons) = each((1, 114), (2, 114), (5, 115), (113, 226), (114, 114), (1000, 1000))
  expect rounded_fills(lines, step) == [[(0, tons)]]
}

test "the extra tons go into the delivery's tank with the most room, or the first of a tie" {
  voyage = voyage_of("""
    reserve 0 t; tank A 20 t; tank B 90 t; tank C 30 t; tank D 30 t; tank E 99 t
    port X; sells F at 1 fee 0 test 0 days; leg 1 day burns 0 t F; port Y
    """)
  var orders = [1, 80, 5, 5].map(tons => fill(0, tons))
  orders.push(Order {})
  expect fills_of(round_deliveries(sail(voyage, Plan { days: [orders] }), 10))
    == [[(0, 1), (1, 80), (2, 14), (3, 5)]]
}

test "a delivery is rounded to the brim of its tanks, but not past it or into another tank" {
  lines = """
    reserve 0 t; tank A 100 t; tank B 50 t; tank C 20 t
    port X; sells F at 1 fee 0 test 0 days; leg 1 day burns 114 t F; port Y
    """
  expect rounded_fills(lines, 150) == [[(0, 100), (1, 50)]]
  expect rounded_fills(lines, 151) == [[(0, 100), (1, 14)]]
}

test "a delivery isn't rounded if the next one would land on it, but that one is" {
  lines = """
    reserve 0 t; tank A 200 t
    port X; sells F at 2 fee 0 test 0 days; leg 1 day burns 114 t F
    port Y; sells F at 1 fee 0 test 0 days; leg 1 day burns 114 t F; port Z
    """
  expect rounded_fills(lines, 50) == [[(0, 114)], [(0, 150)]]
}

test "a delivery isn't rounded if its tank would be empty too late for a cleaning" {
  lines = """
    reserve 0 t; tank A 200 t; takes F; takes G after cleaning 2 days cost 1
    tank B 60 t holds 60 t F test 1 day; takes F
    port X; sells F at 1 fee 0 test 0 days; leg 1 day burns 114 t F; leg 2 days burns 60 t F
    port Y; sells G at 1 fee 0 test 0 days; leg 1 day burns 100 t G; port Z
    """
  expect rounded_fills(lines, 20) == [[(0, 114)], [(0, 100)]]

  // With a day more to burn it in, the extra fuel is gone in time.
  expect rounded_fills(lines.replace("cleaning 2", "cleaning 1"), 20) == [[(0, 120)], [(0, 100)]]
}

// A and B are both filled again at Z, and only 6 t more can be burned from them by then.
test "if either of two deliveries can be rounded, but not both, the earlier one is" {
  lines = """
    reserve 0 t; tank A 20 t; takes F; takes G; tank B 20 t; takes F; takes G
    tank C 9 t holds 9 t F test 2 days; takes F
    port X; sells F at 2 fee 0 test 0 days; leg 1 day burns 15 t F
    port Y; sells F at 1 fee 0 test 0 days; leg 1 day burns 15 t F; leg 1 day burns 6 t F
    port Z; sells G at 1 fee 0 test 0 days; leg 1 day burns 40 t G; port End
    """
  expect rounded_fills(lines, 10).map(fills => fills.sum(((_, tons)) => tons)) == [20, 15, 40]
}

// One fill, or a tank's starting fuel. It may be burned from the day `from`, and has to be gone by
// the start of the day `until`, if its tank is wanted again.
data Load { offer: Size?, tank: Size, grade: Size, tons: Int, from: Int, until: Int? = none }

fn loads_of(logbook: Logbook) -> List<Load> {
  var loads = List<Load>()
  for tank, details in logbook.voyage.tanks {
    if details.starting_fuel() is some(fuel) {
      loads.push(Load {
        offer: none,
        tank,
        grade: fuel.grade,
        tons: details.tons,
        from: fuel.tested_on,
      })
    }

    for day, orders in logbook.plan.days {
      filled = orders[tank].fill else continue
      if edit loads.last_where(load => load.tank == tank) is some(before) {
        before.until = day - (logbook.cleaning(tank, day)?.days else 0)
      }

      offer = logbook.voyage.offers[filled.offer]
      loads.push(Load {
        offer: filled.offer,
        tank,
        grade: offer.grade,
        tons: filled.tons,
        from: day + offer.test_days,
      })
    }
  }

  loads
}

// Some burn order empties every tank in time unless some run of days has to burn more of a grade
// than its legs do. This tries every run, and so needs no burn order.
fn can_be_emptied(loads: [Load], sea_days: [SeaDay]) -> Bool {
  for first in loads {
    for last in loads {
      until = last.until else continue
      due = loads.filter(
        load => load.grade == first.grade
          and load.from >= first.from
          and load.until is some(day)
          and day <= until
      )
      burned = sea_days[min(first.from, until)..until].filter(day => day.grade == first.grade)
      if due.sum(load => load.tons) > burned.sum(day => day.tons) { return false }
    }
  }

  true
}

type Outcome = rounded | already_round | too_full | too_late

// A slow model of rounding, which adds the tons one at a time to whichever tank has the most room.
fn round_loads(edit loads: List<Load>, logbook: Logbook, offer: Size, step: Step) -> Outcome {
  var more = copy loads
  tanks = logbook.voyage.tanks
  while more.filter(load => load.offer == offer).sum(load => load.tons) % step != 0 {
    edit roomiest = more.max_by(
      load => (load.offer == offer, tanks[load.tank].capacity - load.tons)
    ) else panic("the delivery has a load")
    if roomiest.tons == tanks[roomiest.tank].capacity { return :too_full }
    roomiest.tons += 1
  }

  if more == loads { return :already_round }
  if not can_be_emptied(more, logbook.sea_days) { return :too_late }
  loads = more
  :rounded
}

test "a delivery is only left unrounded if no burn order could make it safe" {
  set_time_limit(120s)
  kind = each(Kind.all)
  var outcomes = List<Outcome>()
  for seed in 0..600 {
    planned = plan_voyage(kind.varied_voyage(seed), 1_000_000) catch _ { continue }
    logbook = planned.logbook
    for step in [2, 3, 10, 50, 1000] {
      var loads = loads_of(logbook)
      for offer in 0..logbook.voyage.offers.size {
        if loads.any(load => load.offer == offer) {
          outcomes.push(round_loads(edit loads, logbook, offer, step))
        }
      }

      expect loads_of(round_deliveries(logbook, step)) == loads
    }
  }

  expect Outcome.all.all(outcome => outcomes.count(each => each == outcome) >= 30)
}
