// Prices a layout for the whole voyage, a grade at a time, at its cheapest quantities.
import ./demand { Demand }
import ./layout { Layout, Lot }
import ./problem { Problem }
import ./quantities { Supply, buy }
import ./voyage { Voyage }

// One grade's part of a layout. `shortfall` is 0 if it keeps the reserve, and `work` is a measure
// of the time that its quantities took to find.
pub type Share {
  lots: List<Lot>,
  pub readonly supplies: List<Supply>,
  fuel_cents: Int,
  fee_cents: Int,
  cleaning_cents: Int,
  pub readonly shortfall: Int,
  pub readonly work: Int,
}

// Like a Solution's, these are all the costs: the fuel, the fees and the cleanings.
pub fn Share.cents(self) -> Int { @fuel_cents + @fee_cents + @cleaning_cents }

// Returns none if a tank is wanted before its starting fuel can be burned. `known` is this grade's
// share of some other layout, whose quantities are used again if the lots are the same.
pub fn share_of(
  voyage: Voyage,
  demand: Demand,
  layout: Layout,
  known: read Share? = none,
) -> Share? {
  lots = layout.lots(voyage, demand.grade)
  cleaning_cents = layout.cleaning_cents(voyage, demand.grade)
  if known is some(share) and share.lots == lots {
    return Share { ..share, cleaning_cents, work: 0 }
  }

  quantities = try buy(voyage, demand, lots, demand.last_day())
  supplies = quantities.supplies()
  fee_cents = supplies.sum(supply => voyage.offers[supply.offer].fee.units)
  Share {
    lots,
    supplies,
    fuel_cents: quantities.fuel_cents,
    fee_cents,
    cleaning_cents,
    shortfall: quantities.shortfall,
    work: quantities.work(),
  }
}

// The share of each grade, for a layout that's known to keep every rule.
pub fn shares_of_safe(problem: Problem, layout: Layout) -> List<Share> {
  problem.demands.map(demand => {
    share =
      share_of(problem.voyage, demand, layout) else panic("a safe layout fills only empty tanks")
    if share.shortfall > 0 { panic("a safe layout keeps the reserve") }
    share
  })
}
