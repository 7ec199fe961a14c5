import ./bill { total_cost }
import ./model { least_cents }
import ./samples { small_voyage }

const plenty = 1_000_000_000

test "the bill is the model's least cost" (seed: u64) {
  voyage = small_voyage(seed)
  if least_cents(voyage) is some(cents) {
    planned = plan_voyage(voyage, plenty)
    expect total_cost(planned.logbook).units == cents and planned.floor.units == cents
  } else {
    expect plan_voyage(voyage, plenty) fails :impossible(_)
  }
}

test "a search that's cut short never says more than it knows" (seed: u64, work: u16) {
  voyage = small_voyage(seed)
  least = least_cents(voyage)
  planned = plan_voyage(voyage, work) catch e {
    expect e is :gave_up or least is none
    return
  }

  expect least is some(cents) and planned.floor.units <= cents <= total_cost(planned.logbook).units
}
