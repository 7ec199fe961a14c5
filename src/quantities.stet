// Works out the cheapest quantities to buy for one grade, once the layout is chosen.
//
// This is a flow problem. A ton starts from the stretch of the voyage that will burn it, passes
// through the lot that holds it, where it's paid for, and ends at the day when it's first needed,
// for the engine or the reserve. A lot whose tanks are never needed again doesn't have to be
// burned, so its tons come straight from the source.
import ./curve { Curve, Piece }
import ./demand { Demand }
import ./layout { Lot }
import ./network { Network, Shipment, source }
import ./voyage { Voyage }

// `shortfall` is 0 if the reserve is kept, and otherwise grows with how badly it's missed.
pub type Quantities {
  pub readonly fuel_cents: Int = 0,
  pub readonly shortfall: Int = 0,
  bought: Int = 0,
  network: Network = Network(),
  purchases: List<Purchase> = [],
  last_test: TestDay? = none,
}

// All the tons that are bought from one offer.
pub data Supply { offer: Size, tons: Int }

// The flow on `arc` is the quantity that one lot takes from `offer`.
type Purchase { offer: Size, arc: Size }

// Part of the voyage, measured in tons of this grade burned since the start.
type Stretch { from: Int, to: Int, node: Size }

// All that has been tested by `day` can reach `node`.
type TestDay { day: Int, node: Size }

const unlimited = Int.max_value()

// Buys what's needed for the days before `horizon`. Returns none if a tank is wanted before its
// starting fuel can be burned.
pub fn buy(voyage: Voyage, demand: Demand, lots: [Lot], horizon: Int) -> Quantities? {
  var quantities = Quantities {}
  nodes = add_lots(edit quantities.network, demand, lots)
  test_days = quantities.add_purchases(voyage, lots, nodes)
  quantities.last_test = test_days.last()
  for at, lot in lots {
    if lot.offer is none and not send_all(edit quantities.network, nodes[at], lot.tons) {
      return none
    }
  }

  quantities.shortfall = demand.needed_before(min(test_days.first()?.day else horizon, horizon))
  for at, test_day in test_days {
    if test_day.day >= horizon { break }
    next_day = min(test_days.get(at + 1)?.day else horizon, horizon)
    quantities.buy_up_to(demand.needed_before(next_day), test_day.node)
  }

  quantities
}

// Returns a node for each lot, which is fed by the stretches that can burn it.
fn add_lots(edit network: Network, demand: Demand, lots: [Lot]) -> List<Size> {
  stretches = add_stretches(edit network, demand, lots)
  var nodes = List<Size>()
  for lot in lots {
    (from, to) = burn_window(demand, lot) else {
      nodes.push(source)
      continue
    }

    node = network.add_node()
    for stretch in stretches {
      if from <= stretch.from and stretch.to <= to {
        _ = network.add_arc(stretch.node, node, unlimited)
      }
    }

    nodes.push(node)
  }

  nodes
}

// Cuts the voyage wherever a lot's window opens or closes.
fn add_stretches(edit network: Network, demand: Demand, lots: [Lot]) -> List<Stretch> {
  var cuts = List<Int>(), stretches = List<Stretch>()
  for lot in lots {
    if burn_window(demand, lot) is some((from, to)) and from < to { cuts.extend([from, to]) }
  }

  cuts.sort()
  cuts.dedup()
  for at in 1..cuts.size {
    stretch = Stretch { from: cuts[at - 1], to: cuts[at], node: network.add_node() }
    _ = network.add_arc(source, stretch.node, stretch.to - stretch.from)
    stretches.push(stretch)
  }

  stretches
}

// The part of the voyage that has to burn all of a lot, if there is one.
fn burn_window(demand: Demand, lot: Lot) -> (Int, Int)? {
  (demand.burned_before(lot.tested_on), demand.burned_before(try lot.empty_by))
}

fn Quantities.add_purchases(
  edit self,
  voyage: Voyage,
  lots: [Lot],
  nodes: [Size],
) -> List<TestDay> {
  var test_days = List<TestDay>()
  for at, lot in lots {
    offer = lot.offer else continue
    if test_days.last()?.day != lot.tested_on {
      node = @network.add_node()
      if test_days.last() is some(earlier) { _ = @network.add_arc(earlier.node, node, unlimited) }
      test_days.push(TestDay { day: lot.tested_on, node })
    }

    tested = test_days[test_days.size - 1].node
    arc = @network.add_arc(nodes[at], tested, lot.tons, voyage.offers[offer].price.units)
    @purchases.push(Purchase { offer, arc })
  }

  test_days
}

fn send_all(edit network: Network, target: Size, tons: Int) -> Bool {
  var left = tons
  while left > 0 { left -= (network.send(target, left) else return false).tons }
  true
}

fn Quantities.buy_up_to(edit self, total: Int, target: Size) {
  while @bought < total {
    shipment = @network.send(target, total - @bought) else break
    @pay_for(shipment)
  }

  @shortfall += total - @bought
}

// Goes on buying, up to `total` tons, and returns the cost of each amount on the way.
pub fn Quantities.buy_more(edit self, total: Int) -> Curve {
  var pieces: List<Piece> = [Piece { from: @bought, to: @bought, cents: @fuel_cents, slope: 0 }]
  while @bought < total and @last_test is some(test_day) {
    shipment = @network.send(test_day.node, total - @bought) else break
    pieces.push(Piece {
      from: @bought,
      to: @bought + shipment.tons,
      cents: @fuel_cents,
      slope: shipment.price,
    })

    @pay_for(shipment)
  }

  Curve { pieces }
}

fn Quantities.pay_for(edit self, shipment: Shipment) {
  @bought += shipment.tons
  @fuel_cents += shipment.tons * shipment.price
}

// Each offer that supplies anything is listed once, since an offer's lots are next to each other.
pub fn Quantities.supplies(self) -> List<Supply> {
  var supplies = List<Supply>()
  for purchase in @purchases {
    tons = @network.flow(purchase.arc)
    if edit supplies.last() is some(last) and last.offer == purchase.offer {
      last.tons += tons
    } else if tons > 0 {
      supplies.push(Supply { offer: purchase.offer, tons })
    }
  }

  supplies
}

pub fn Quantities.work(self) -> Int { @network.work }
