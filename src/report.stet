// Prints a plan for the engineer.
import printf
import unicode
import ./answer { Planned }
import ./balance { balance_of }
import ./bill { deliveries, total_cost }
import ./cleanings { cleanings }
import ./logbook { Contents, Logbook }
import ./obstacle { Obstacle }
import ./passages { passages }
import ./rounding { Step }
import ./voyage { Money, Tank, Voyage }

pub fn report(planned: Planned) -> Text {
  logbook = planned.logbook
  [
    purchases(logbook) + cleaning_section(logbook),
    verdict(total_cost(logbook), planned.possible_saving(), planned.rounding_cost)
      + grade_warnings(logbook.voyage).map(warning => "{warning}\n").join(""),
    tank_levels(logbook),
    burn_order(logbook),
    balances(logbook),
  ].join("\n")
}

pub fn explain(voyage: Voyage, obstacle: Obstacle) -> Text {
  leg = voyage.legs[obstacle.leg]
  grade = voyage.grades[leg.grade].name
  cause = match obstacle.cause {
    :too_late(tons) =>
      "the {grade} aboard falls {tons} t short before any more can be bought and tested"
    :no_room if not voyage.tanks.any(tank => tank.takes(leg.grade)) => "no tank takes {grade}"
    :no_room if voyage.limits_grades() =>
      "there aren't enough empty tanks ready for {grade} in time"
    :no_room => "there aren't enough empty tanks to load the {grade} in time"
    :unsettled(from_leg) =>
      "the trouble may start as early as leg {from_leg + 1}, and a higher --effort may find where"
  }

  "no plan gets through leg {obstacle.leg + 1} (toward {voyage.next_port(obstacle.day).name}) "
    + "with its reserve of {leg.reserve} t: {cause}"
}

// A line for each grade that no leg burns, since that's how a misspelled one shows up.
pub fn grade_warnings(voyage: Voyage) -> List<Text> {
  var warnings = List<Text>()
  for number, grade in voyage.grades {
    if voyage.legs.any(leg => leg.grade == number) { continue }
    name = printf.replace_control_chars(grade.name)
    warnings.push(
      "No leg burns {name} (line {grade.line}), so none is bought or used. Check its spelling."
    )
  }

  warnings
}

// A line for each delivery that rounding left alone, so that nobody rounds it up by hand.
pub fn rounding_warnings(logbook: Logbook, step: Step) -> List<Text> {
  voyage = logbook.voyage
  var warnings = List<Text>()
  for delivery in deliveries(logbook) {
    tons = delivery.tons()
    if tons % step == 0 { continue }
    offer = delivery.offer
    warnings.push(
      "The {tons} t of {voyage.grades[offer.grade].name} at {port_name(voyage, offer.day)} "
        + "(day {offer.day}) isn't rounded, since {tons.round_up(step)} t would overfill a tank "
        + "or keep one from being empty in time."
    )
  }

  warnings
}

fn purchases(logbook: Logbook) -> Text {
  voyage = logbook.voyage
  var rows: List<List<Text>> = [
    ["Day", "Port", "Grade", "Tons", "Price", "Fee", "Cost", "Test back", "Tanks"],
  ]
  for delivery in deliveries(logbook) {
    offer = delivery.offer
    rows.push([
      "{offer.day}",
      port_name(voyage, offer.day),
      voyage.grades[offer.grade].name,
      "{delivery.tons()}",
      money(offer.price),
      money(offer.fee),
      money(delivery.cost()),
      "day {offer.fuel().tested_on}",
      delivery.fills.map(((tank, tons)) => "{voyage.tanks[tank].name}: {tons}").join(", "),
    ])
  }

  if rows.size == 1 { return "PURCHASES\nNone are needed.\n" }
  "PURCHASES\n" + unicode.format_table(rows, [:right, :left, :left, :right, :right, :right, :right])
}

// It begins with a blank line, since a plan with no cleanings has no such section.
fn cleaning_section(logbook: Logbook) -> Text {
  var rows: List<List<Text>> = [["From", "Ready", "Tank", "For", "Cost"]]
  for job in cleanings(logbook) {
    rows.push([
      "{job.from}",
      "{job.ready}",
      logbook.voyage.tanks[job.tank].name,
      logbook.voyage.grades[job.grade].name,
      money(job.cost),
    ])
  }

  if rows.size == 1 { return "" }
  "\nCLEANING\n" + unicode.format_table(rows, [:right, :right, :left, :left, :right])
}

// The saving is measured from `cost`, so it includes what rounding added.
fn verdict(cost: Money, saving: Money, rounding_cost: Money? = none) -> Text {
  if rounding_cost is some(added) and added == saving {
    return "Total cost {money(cost)}. Rounding added {money(added)} to the cheapest plan.\n"
  }

  if saving == 0 { return "Total cost {money(cost)}. No plan costs less.\n" }
  "Total cost {money(cost)}. This is the best plan found before the search stopped.\n"
    + "Another could save at most {money(saving)}. A higher --effort searches longer.\n"
    + if rounding_cost is some(added) { "Rounding added {money(added)}.\n" } else { "" }
}

fn tank_levels(logbook: Logbook) -> Text {
  voyage = logbook.voyage
  var rows: List<List<Text>> = [["Day", "Port", ""], ["", "", "size"]]
  rows[0].append(voyage.tanks.map(tank => tank.name))
  rows[1].append(voyage.tanks.map(tank => "{tank.capacity}"))
  if voyage.limits_grades() {
    rows.push(["", "", "takes"])
    rows[2].append(voyage.tanks.map(tank => grades_taken(voyage, tank)))
  }

  for port in voyage.ports {
    arrival = logbook.mornings[port.day]
    rows.push(level_row(voyage, ["{port.day}", port.name, "arrive"], arrival, port.day))
    if logbook.plan.days.get(port.day) is some(orders)
        and orders.any(order => order.fill is not none) {
      rows.push(level_row(voyage, ["", "", "leave"], logbook.departure(port.day), port.day))
    }
  }

  "TANK LEVELS (tons; * is waiting for its test)\n" + unicode.format_table(rows, [:right])
}

fn grades_taken(voyage: Voyage, tank: Tank) -> Text {
  if tank.intakes.is_empty() { return "any" }
  tank.intakes.map(intake => voyage.grades[intake.grade].name).join("/")
}

fn level_row(voyage: Voyage, take row: List<Text>, tanks: [Contents], day: Int) -> List<Text> {
  for contents in tanks {
    if contents.tons > 0 and contents.fuel is some(fuel) {
      mark = if fuel.tested_on > day { "*" } else { "" }
      row.push("{contents.tons} {voyage.grades[fuel.grade].name}{mark}")
    } else {
      row.push("-")
    }
  }

  row
}

fn burn_order(logbook: Logbook) -> Text {
  voyage = logbook.voyage
  var rows: List<List<Text>> = [
    ["Leg", "Toward", "Grade", "Reserve", "Least usable", "Day", "Tank", "Tons"],
  ]
  for number, passage in passages(logbook) {
    var row: List<Text> = [
      "{number + 1}",
      voyage.next_port(passage.first_day).name,
      voyage.grades[passage.leg.grade].name,
      "{passage.leg.reserve}",
      "{passage.least_usable}",
    ]

    if passage.draws.is_empty() { rows.push(row) }
    for draw in passage.draws {
      rows.push(row + ["{draw.day}", voyage.tanks[draw.tank].name, "{draw.tons}"])
      row.fill("")
    }
  }

  "BURN ORDER\n"
    + unicode.format_table(rows, [:right, :left, :left, :right, :right, :right, :left, :right])
}

fn balances(logbook: Logbook) -> Text {
  var rows: List<List<Text>> = [["Grade", "Start", "Bought", "Burned", "Final"]]
  for number, grade in logbook.voyage.grades {
    balance = balance_of(logbook, number)
    rows.push([
      grade.name,
      "{balance.start}",
      "{balance.bought}",
      "{balance.burned}",
      "{balance.left}",
    ])
  }

  "BALANCE (tons)\n" + unicode.format_table(rows, [:left, :right, :right, :right, :right])
}

fn port_name(voyage: Voyage, day: Int) -> Str {
  voyage.ports.first_where(port => port.day == day)?.name else panic("fuel is only sold in port")
}

fn money(amount: Money) -> Text { amount.text().with_commas() }
