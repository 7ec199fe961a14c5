// Simulated annealing over layouts, for voyages that are too large for the exact search to finish.
// It can change any part of the voyage, while the exact search mostly revisits the end.
import random { Rng }
import ./layout { Layout }
import ./pricing { Share, share_of }
import ./problem { Problem, Solution, keep_if_cheaper }

// Temperatures, as shares of the cost of a typical tankful. A walk that has no plan to start from
// begins hotter, since it may have to give up whole tankfuls on its way to one.
const hot = 1.0
const warm = 0.01
const cold = 0.0003

// `shares` has an item for each grade of `layout`.
type Walk { layout: Layout, shares: List<Share>, work: Int = 0 }

// Wanders from the best layout, or from buying nothing, and replaces `best` with anything cheaper.
pub fn anneal(problem: Problem, edit best: Solution?, edit rng: Rng, work: Int) {
  if problem.useful_offers.is_empty() { return }
  var walk = Walk { layout: best?.layout else Layout(problem.voyage), shares: [] }
  walk.shares = walk.shares_of(problem, walk.layout) else panic("the first layout has been priced")
  scale = Scale(problem)
  heat = if best is none { hot } else { warm }
  while walk.work < work {
    layout = neighbor(problem, walk.layout, edit rng)
    shares = walk.shares_of(problem, layout) else continue
    if shares.all(share => share.shortfall == 0) {
      keep_if_cheaper(edit best, layout, shares.sum(share => share.cents()))
    }

    temperature = scale.tankful * heat * (cold / heat).pow(F64(walk.work) / F64(work))
    rise = scale.energy(shares) - scale.energy(walk.shares)
    if rise <= 0.0 or rng.float() < (-rise / temperature).exp() {
      walk.layout = layout
      walk.shares = shares
    }
  }
}

// Prices a layout, and reuses the grades that it leaves alone.
fn Walk.shares_of(edit self, problem: Problem, layout: Layout) -> List<Share>? {
  var shares = List<Share>()
  for grade, demand in problem.demands {
    @work += layout.size()
    share = try share_of(problem.voyage, demand, layout, @shares.get(grade))
    @work += share.work
    shares.push(share)
  }

  shares
}

// In cents, the dearest ton, the dearest fee plus the dearest cleaning, and a typical tankful.
type Scale { ton: F64, fee_and_cleaning: F64, tankful: F64 }

fn Scale.new(problem: Problem) -> Scale {
  var ton = 1.0, fee = 0.0
  for number in problem.useful_offers {
    offer = problem.voyage.offers[number]
    ton = max(ton, F64(offer.price.units))
    fee = max(fee, F64(offer.fee.units))
  }

  tanks = problem.voyage.tanks
  cleanings = tanks.flat_map(tank => tank.intakes.filter_map(intake => intake.cleaning))
  fee_and_cleaning = fee + F64(cleanings.map(cleaning => cleaning.cost.units).max() else 0)
  tankful = fee_and_cleaning + ton * F64(tanks.sum(tank => tank.capacity)) / F64(tanks.size)
  Scale { ton, fee_and_cleaning, tankful }
}

// The walk may pass through layouts that miss the reserve, but that costs more than buying would.
fn Scale.energy(self, shares: [Share]) -> F64 {
  var energy = 0.0
  for share in shares {
    energy += F64(share.cents())
    if share.shortfall > 0 {
      energy += 2.0 * (@fee_and_cleaning + @ton * F64(share.shortfall))
    }
  }

  energy
}

type Move = toggle_tank | move_tank | move_delivery | split_delivery | drop_delivery | trade_tanks

fn neighbor(problem: Problem, take layout: Layout, edit rng: Rng) -> Layout {
  offers = problem.useful_offers
  tank_count = problem.voyage.tanks.size

  // Most changes that help are to a delivery that's already made.
  var at = rng.below(offers.size)
  for _ in 0..8 {
    if not layout.uses(offers[at]) { at = rng.below(offers.size) }
  }

  offer = offers[at]
  nearby = offers[rng.between(max(at - 4, 0), min(at + 4, offers.size - 1))]
  tank = rng.below(tank_count)
  move = Move.all[rng.below(Move.all.size)]
  match move {
    :toggle_tank => layout.set(offer, tank, not layout.has(offer, tank))
    :move_tank => layout.swap((offer, tank), (nearby, tank))
    :move_delivery => for each in 0..tank_count { layout.swap((offer, each), (nearby, each)) }
    :split_delivery => for each in 0..tank_count {
      if rng.chance(0.5) { layout.swap((offer, each), (nearby, each)) }
    }
    :drop_delivery => for each in 0..tank_count { layout.set(offer, each, false) }
    :trade_tanks => {
      other = rng.below(tank_count)
      end = if rng.chance(0.5) { offers.size } else { min(at + rng.between(1, 8), offers.size) }
      for later in offers[at..end] { layout.swap((later, tank), (later, other)) }
    }
  }

  layout.drop_unfit(problem.voyage)
  layout
}
