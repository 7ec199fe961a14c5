import ./linear_model
import ./planner { plan_voyage }
import ./samples { Kind, voyage_of }

test "the verdict gives the saving to the cent, and only a saving of 0 makes a plan the cheapest" {
  expect verdict(1234.50, 0) == "Total cost 1,234.50. No plan costs less.\n"
  expect verdict(1234.50, 0.01) == """
    Total cost 1,234.50. This is the best plan found before the search stopped.
    Another could save at most 0.01. A higher --effort searches longer.

    """
}

test "a rounded plan is only said to come from the cheapest if rounding is all that it could save" {
  expect verdict(1234.50, 30, 30)
    == "Total cost 1,234.50. Rounding added 30.00 to the cheapest plan.\n"
  expect verdict(1234.50, 30.01, 30) == """
    Total cost 1,234.50. This is the best plan found before the search stopped.
    Another could save at most 30.01. A higher --effort searches longer.
    Rounding added 30.00.

    """
}

test "an obstacle that isn't settled blames no grade, and says where else to look" {
  voyage = voyage_of(
    "reserve 5 t; tank A 9 t; port X; leg 1 day burns 1 t F; leg 1 day burns 0 t G; port Y"
  )
  expect explain(voyage, Obstacle { leg: 1, day: 1, cause: :unsettled(0) })
    == "no plan gets through leg 2 (toward Y) with its reserve of 5 t: "
      + "the trouble may start as early as leg 1, and a higher --effort may find where"
}

// The amount that's printed after some words.
fn cents_after(printed: Str, words: Str) -> Int {
  (_, some(rest)) = printed.cut_text(words) else panic("the report lacks '{words}'")
  (amount, _) = rest.cut_text(". ")
  Money.read(amount.replace(",", ""))?.units else panic("'{amount}' isn't money")
}

// Checks the verdict on a rounded plan. Returns whether it gave both a saving and a rounding.
fn expect_true_of_rounding(unrounded: Str, rounded: Str, least_cents: Int) -> Bool {
  if rounded == unrounded { return false }
  total = cents_after(rounded, "Total cost ")
  added = Money.units(total - cents_after(unrounded, "Total cost "))
  expect not rounded.contains("No plan costs less")
  if unrounded.contains("No plan costs less") {
    expect rounded.contains(". Rounding added {money(added)} to the cheapest plan.\n")
    return false
  }

  expect rounded.contains(" searches longer.\nRounding added {money(added)}.\n")
  expect total - least_cents <= cents_after(rounded, "Another could save at most ")
  true
}

test "the printed saving is never less than the linear model's plan would save" {
  set_time_limit(120s)
  var beaten = 0, exactly = 0, rounded = 0
  kind = each(Kind.all)
  for seed in 600..1200 {
    voyage = kind.varied_voyage(seed)
    least = linear_model.least_cents(voyage) else continue
    for doublings in 8..20 {
      planned = plan_voyage(voyage, 1 << doublings) catch e {
        expect e is :gave_up
        continue
      }

      printed = report(planned)
      rounded += Int(expect_true_of_rounding(printed, report(planned.rounded(10)), least))
      saved = cents_after(printed, "Total cost ") - least
      if printed.contains("No plan costs less") {
        expect saved == 0
        break
      }

      at_most = cents_after(printed, "Another could save at most ")
      expect 0 <= saved <= at_most
      beaten += Int(saved > 0)
      exactly += Int(saved == at_most)
    }
  }

  // The search often stopped on a dearer plan, and often a cent less would have been untrue.
  expect beaten >= 20 and exactly >= 10
  expect rounded >= 20
}

test "a tank with no takes line takes the grade too, so it's the room that's lacking" {
  voyage =
    voyage_of("reserve 5 t; tank A 9 t; takes G; tank B 1 t; port X; leg 1 day burns 1 t F; port Y")
  expect explain(voyage, Obstacle { leg: 0, day: 0, cause: :no_room })
    .ends_with(": there aren't enough empty tanks ready for F in time")
}
