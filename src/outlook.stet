// The least that the rest of a voyage can cost for one grade, given the tons bought so far.
//
// It's a lower bound, since it supposes that fuel of one grade can be mixed and pumped between
// tanks at no cost. But it pays every fee, waits for tests, only puts a delivery into whole tanks
// that take it, and leaves starting fuel where it is.
import ./curve { Curve, cheaper }
import ./demand { Demand }
import ./problem { Problem }
import ./voyage { Offer, Tank, Tons, Voyage }

// Pricing one number of tons takes about as long as looking at this many arcs of a flow.
const work_per_ton = 4

// `curves[i]` is for when `offers[i..]` are still to come. The last is for when none are.
// `work` is a measure of the time that it took to make.
pub type Outlook { offers: List<Size>, curves: List<Curve>, pub readonly work: Int }

// `cents[i]` is the least still to pay, if `first + i` tons have been bought.
type Costs { first: Int, cents: List<Int?> }

// The tanks in `closed` are treated as if they didn't take the grade.
pub fn Outlook.new(problem: Problem, grade: Size, closed: [Size]) -> Outlook {
  offers = problem.useful_offers.filter(offer => problem.voyage.offers[offer].grade == grade)
  var costs = Costs { first: problem.demands[grade].total(), cents: [0] }
  var curves: List<Curve> = [Curve.through(costs.first, costs.cents)]
  var work = 0
  if not offers.is_empty() {
    space = Space(problem.voyage, grade, closed)
    work += space.total() * problem.voyage.tanks.size
    for offer in reverse offers {
      costs = costs_before(problem, space, offer, costs)
      work += costs.cents.size * work_per_ton
      curves.push(Curve.through(costs.first, costs.cents))
    }
  }

  curves.reverse()
  Outlook { offers, curves, work }
}

pub fn Outlook.from(self, next_offer: Size) -> read Curve {
  @curves[@offers.partition_point(offer => offer < next_offer)]
}

// A total that a purchase could bring the ship to. `cents` is the cost from there on, plus the
// price of that whole total, so that targets compare in the same way from any starting point.
type Target { tons: Int, cents: Int }

fn costs_before(problem: Problem, space: Space, number: Size, after: Costs) -> Costs {
  offer = problem.voyage.offers[number]
  demand = problem.demands[offer.grade]
  price = offer.price.units
  others = space_for_other_grades(problem, space, offer)
  first = demand.needed_before(problem.horizon(offer.grade, number))
  last = min(
    demand.total(),
    space.total() + space.grades[offer.grade].elsewhere - demand.aboard(offer.day, 0),
  )
  var cents: List<Int?> = List.filled(max(last - first + 1, 0), none)

  // Each target is cheaper than all that are nearer, and the nearest is last.
  var targets = List<Target>()
  for bought in reverse first..=last {
    var least = after.cents.get(bought - after.first) else none
    if least is some(rest) {
      target = Target { tons: bought, cents: rest + bought * price }
      while targets.last() is some(farther) and farther.cents >= target.cents { _ = targets.pop() }
      targets.push(target)
    }

    in_use = space.to_hold(space.for_grade(demand, offer.day, bought) + others)
    most = bought + space.total() - in_use
    if targets.get(targets.partition_point(target => target.tons > most)) is some(target) {
      least = cheaper(least, offer.fee.units + target.cents - bought * price)
    }

    cents[bought - first] = least
  }

  Costs { first, cents }
}

// The ship has to leave port with enough of each other grade to last until more can be used.
fn space_for_other_grades(problem: Problem, space: Space, offer: Offer) -> Int {
  next_offer = problem.voyage.offers.partition_point(each => each.day <= offer.day)
  problem.demands.sum(demand => {
    if demand.grade == offer.grade { return 0 }
    needed = demand.needed_before(problem.horizon(demand.grade, next_offer))
    space.for_grade(demand, offer.day, needed)
  })
}

// The tanks that are open to one grade. `least[tons]` is the least total size of any of them that
// can hold that much. `grades` has an item for each grade of the voyage.
type Space { least: List<Int>, grades: List<Room> }

// `starting[tons]` is the least total size of any open tanks that start the voyage with that much
// of a grade. The other tanks start with `starting_elsewhere` of it, and can hold `elsewhere`.
type Room { starting: List<Int>, starting_elsewhere: Int, elsewhere: Int }

fn Space.new(voyage: Voyage, taken: Size, closed: [Size]) -> Space {
  var open = List<Tank>(), others = List<Tank>()
  for number, tank in voyage.tanks {
    if tank.takes(taken) and not closed.has(number) { open.push(tank) } else { others.push(tank) }
  }

  var space = Space { least: least_sizes(open, tank => tank.capacity), grades: [] }
  for grade in 0..voyage.grades.size {
    starting_elsewhere = others.sum(tank => starting_tons(tank, grade))
    space.grades.push(Room {
      starting: least_sizes(open.filter(tank => starting_tons(tank, grade) > 0), tank => tank.tons),
      starting_elsewhere,
      elsewhere: others.sum(tank => if grade != taken and tank.takes(grade) {
        tank.capacity
      } else {
        starting_tons(tank, grade)
      }),
    })
  }

  space
}

fn starting_tons(tank: Tank, grade: Size) -> Tons {
  if tank.fuel?.grade == grade { tank.tons } else { 0 }
}

// For each number of tons, the least total size of any of these tanks that hold that much.
fn least_sizes(tanks: [Tank], holds: fn(Tank) -> Tons) -> List<Int> {
  total = tanks.sum(tank => holds(tank))
  var least = List.filled(total + 1, tanks.sum(tank => tank.capacity))
  least[0] = 0
  for tank in tanks {
    held = holds(tank)
    for tons in reverse 1..=total {
      least[tons] = min(least[tons], tank.capacity + least[max(tons - held, 0)])
    }
  }

  least
}

fn Space.total(self) -> Int { @least.size - 1 }

// More than these tanks can hold takes up all of them.
fn Space.to_hold(self, tons: Int) -> Int { @least[min(tons, @total())] }

// The least that a grade takes up at the start of a day, if `bought` tons have been bought.
// Starting fuel that can't have been burned yet is still in its own tanks, however large they are.
fn Space.for_grade(self, demand: Demand, day: Int, bought: Int) -> Int {
  room = @grades[demand.grade]
  unburned = max(demand.aboard(day, 0) - room.starting_elsewhere, 0)
  aboard = max(demand.aboard(day, bought) - room.elsewhere, 0)
  max(@to_hold(aboard), room.starting[unburned])
}
