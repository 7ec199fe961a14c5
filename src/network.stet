// A least-cost flow that's built up one route at a time. The graph library only solves a whole
// problem at once, while the planner meets its needs in order and uses the price of each route.

// Every route starts at this node.
pub const source = 0

type Arc { from: Size, to: Size, capacity: Int, price: Int, flow: Int = 0 }

// The last step of the cheapest known route to a node.
type Step { price: Int, arc: Size }

const unreached = Step { price: Int.max_value(), arc: 0 }

// `work` counts the arcs that have been looked at, as a measure of time that's the same on every
// run.
pub type Network {
  arcs: List<Arc> = [],
  steps: List<Step> = [unreached],
  pub readonly work: Int = 0,
}

// Some tons that were sent, and the price of each.
pub data Shipment { tons: Int, price: Int }

pub fn Network.new() -> Network { Network {} }

pub fn Network.add_node(edit self) -> Size {
  @steps.push(unreached)
  @steps.size - 1
}

// Returns the arc's number. All arcs have to be added before anything is sent.
pub fn Network.add_arc(edit self, from: Size, to: Size, capacity: Int, price: Int = 0) -> Size {
  @arcs.push(Arc { from, to, capacity, price })
  @arcs.size - 1
}

pub fn Network.flow(self, arc: Size) -> Int { @arcs[arc].flow }

// Sends up to `tons` along the cheapest route to `target`, which may reroute earlier shipments.
// Returns none if there's no route left.
pub fn Network.send(edit self, target: Size, tons: Int) -> Shipment? {
  @find_routes()
  price = @steps[target].price
  if price == unreached.price { return none }

  var sent = tons, node = target
  while node != source {
    arc = @arcs[@steps[node].arc]
    sent = min(sent, if arc.to == node { arc.capacity - arc.flow } else { arc.flow })
    node = if arc.to == node { arc.from } else { arc.to }
  }

  node = target
  while node != source {
    edit arc = @arcs[@steps[node].arc]
    arc.flow += if arc.to == node { sent } else { -sent }
    node = if arc.to == node { arc.from } else { arc.to }
  }

  Shipment { tons: sent, price }
}

// Bellman-Ford. It takes few rounds if arcs were added in the order that a route meets them.
fn Network.find_routes(edit self) {
  @steps.fill(unreached)
  @steps[source].price = 0
  var changed = true
  while changed {
    changed = false
    @work += @arcs.size
    for number, arc in @arcs {
      if arc.flow < arc.capacity and improve(edit @steps, arc.from, arc.to, arc.price, number) {
        changed = true
      }
    }

    for number, arc in reverse @arcs {
      if arc.flow > 0 and improve(edit @steps, arc.to, arc.from, -arc.price, number) {
        changed = true
      }
    }
  }
}

fn improve(edit steps: [Step], from: Size, to: Size, price: Int, arc: Size) -> Bool {
  if steps[from].price == unreached.price { return false }
  total = steps[from].price + price
  if total >= steps[to].price { return false }
  steps[to] = Step { price: total, arc }
  true
}

test "a later shipment reroutes an earlier one" {
  var network = Network()
  shared_stock = network.add_node()
  near = network.add_node()
  far = network.add_node()
  _ = network.add_arc(source, shared_stock, 5, 1)
  to_near = network.add_arc(shared_stock, near, 9)
  _ = network.add_arc(shared_stock, far, 9)
  _ = network.add_arc(source, near, 9, 7)

  expect network.send(near, 3) == Shipment { tons: 3, price: 1 }
  expect network.send(far, 9) == Shipment { tons: 2, price: 1 }
  expect network.send(far, 7) == Shipment { tons: 3, price: 7 }
  expect network.send(far, 4) is none
  expect network.flow(to_near) == 0
}
