// The planner's answer: a checked plan, the most that another could save, and what rounding added.
import ./bill { total_cents, total_cost }
import ./logbook { Logbook }
import ./rounding {
  Step, cents_added, is_rounding_of, only_the_extra_tons_are_billed, round_deliveries,
}
import ./voyage { Money }

// No plan costs less than `floor`. If the search finished, that's this plan's own cost before
// rounding. `rounding_cost` is none unless rounding added some tons, which may have been free.
pub type Planned {
  pub readonly logbook: Logbook,
  pub readonly floor: Money,
  pub readonly rounding_cost: Money? = none,
}
  claim @floor.units <= total_cents(@logbook)

pub fn Planned.new(take logbook: Logbook, floor: Money) -> Planned {
  claim result.logbook == logbook and result.floor == floor and result.rounding_cost is none

  if floor > total_cost(logbook) {
    panic("the search's lower bound is above its own plan's bill")
  }

  Planned { logbook, floor }
}

// The most that another plan could save.
pub fn Planned.possible_saving(self) -> Money {
  claim result.units == total_cents(@logbook) - @floor.units and result >= 0

  total_cost(@logbook) - @floor
}

pub fn Planned.rounded(take self, step: Step) -> Planned {
  require @rounding_cost is none
  claim is_rounding_of(@logbook, result.logbook, step) and result.floor == @floor

  // What rounding is said to add is the difference in the totals, which is the extra tons' price.
  spec said = result.rounding_cost?.units else 0
  claim said == total_cents(result.logbook) - total_cents(@logbook)
  claim said == cents_added(@logbook.voyage, @logbook.plan, result.logbook.plan)

  logbook = round_deliveries(@logbook, step)
  proof only_the_extra_tons_are_billed(@logbook, logbook, step)
  if logbook.plan == @logbook.plan { return self }
  Planned { logbook, floor: @floor, rounding_cost: total_cost(logbook) - total_cost(@logbook) }
}
