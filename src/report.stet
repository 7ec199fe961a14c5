// Prints a plan for the engineer.
import unicode
import ./bill { deliveries, total_cost }
import ./logbook { Logbook }
import ./planner { Planned }
import ./voyage { Money, Voyage }

pub fn report(planned: Planned) -> Text {
  [purchases(planned.logbook), verdict(total_cost(planned.logbook), planned.floor)].join("\n")
}

fn purchases(logbook: Logbook) -> Text {
  voyage = logbook.voyage
  var rows: List<List<Text>> = [
    ["Day", "Port", "Grade", "Tons", "Price", "Fee", "Cost", "Test back", "Tanks"],
  ]
  for delivery in deliveries(logbook) {
    offer = delivery.offer
    rows.push([
      "{offer.day}",
      port_name(voyage, offer.day),
      voyage.grades[offer.grade],
      "{delivery.tons()}",
      money(offer.price),
      money(offer.fee),
      money(delivery.cost()),
      "day {offer.fuel().tested_on}",
      delivery.fills.map(((tank, tons)) => "{voyage.tanks[tank].name}: {tons}").join(", "),
    ])
  }

  if rows.size == 1 { return "PURCHASES\nNone are needed.\n" }
  "PURCHASES\n" + unicode.format_table(rows, [:right, :left, :left, :right, :right, :right, :right])
}

fn verdict(cost: Money, floor: Money) -> Text {
  if cost == floor { return "Total cost {money(cost)}. No plan costs less.\n" }
  "Total cost {money(cost)}. This is the best plan found before the search stopped.\n"
    + "Another could save at most {money(cost - floor)}. A higher --effort searches longer.\n"
}

fn port_name(voyage: Voyage, day: Int) -> Str {
  voyage.ports.first_where(port => port.day == day)?.name else panic("fuel is only sold in port")
}

fn money(amount: Money) -> Text { amount.text().with_commas() }
