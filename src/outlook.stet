// The least that the rest of a voyage can cost for one grade, given the tons bought so far.
//
// It's a lower bound, since it supposes that fuel of one grade can be mixed and pumped between
// tanks at no cost. But it pays every fee, waits for tests, only puts a delivery into whole tanks
// that take it, and leaves starting fuel where it is.
import ./curve { Curve, cheaper }
import ./demand { Demand }
import ./problem { Problem }
import ./voyage { Offer, Tank, Tons, Voyage }

// `curves[i]` is for when `offers[i..]` are still to come. The last is for when none are.
pub type Outlook { offers: List<Size>, curves: List<Curve> }

// `cents[i]` is the least still to pay, if `first + i` tons have been bought.
type Costs { first: Int, cents: List<Int?> }

pub fn Outlook.new(problem: Problem, grade: Size) -> Outlook {
  offers = problem.useful_offers.filter(offer => problem.voyage.offers[offer].grade == grade)
  var costs = Costs { first: problem.demands[grade].total(), cents: [0] }
  var curves: List<Curve> = [Curve.through(costs.first, costs.cents)]
  if not offers.is_empty() {
    space = Space(problem.voyage, grade)
    for offer in reverse offers {
      costs = costs_before(problem, space, offer, costs)
      curves.push(Curve.through(costs.first, costs.cents))
    }
  }

  curves.reverse()
  Outlook { offers, curves }
}

pub fn Outlook.from(self, next_offer: Size) -> read Curve {
  @curves[@offers.partition_point(offer => offer < next_offer)]
}

// A total that a purchase could bring the ship to. `cents` is the cost from there on, plus the
// price of that whole total, so that targets compare in the same way from any starting point.
type Target { tons: Int, cents: Int }

fn costs_before(problem: Problem, space: Space, number: Size, after: Costs) -> Costs {
  offer = problem.voyage.offers[number]
  demand = problem.demands[offer.grade]
  price = offer.price.units
  others = space_for_other_grades(problem, space, offer)
  first = demand.needed_before(problem.horizon(offer.grade, number))
  last =
    min(demand.total(), space.total() + space.elsewhere[offer.grade] - demand.aboard(offer.day, 0))
  var cents: List<Int?> = List.filled(max(last - first + 1, 0), none)

  // Each target is cheaper than all that are nearer, and the nearest is last.
  var targets = List<Target>()
  for bought in reverse first..=last {
    var least = after.cents.get(bought - after.first) else none
    if least is some(rest) {
      target = Target { tons: bought, cents: rest + bought * price }
      while targets.last() is some(farther) and farther.cents >= target.cents { _ = targets.pop() }
      targets.push(target)
    }

    in_use = space.to_hold(space.for_grade(demand, offer.day, bought) + others)
    most = bought + space.total() - in_use
    if targets.get(targets.partition_point(target => target.tons > most)) is some(target) {
      least = cheaper(least, offer.fee.units + target.cents - bought * price)
    }

    cents[bought - first] = least
  }

  Costs { first, cents }
}

// The ship has to leave port with enough of each other grade to last until more can be used.
fn space_for_other_grades(problem: Problem, space: Space, offer: Offer) -> Int {
  next_offer = problem.voyage.offers.partition_point(each => each.day <= offer.day)
  problem.demands.sum(demand => {
    if demand.grade == offer.grade { return 0 }
    needed = demand.needed_before(problem.horizon(demand.grade, next_offer))
    space.for_grade(demand, offer.day, needed)
  })
}

// The tanks that take one grade. `least[tons]` is the least total size of any of them that can hold
// that much. For each grade, `starting[grade][tons]` is how much of them it takes up, at least, if
// that much of its starting fuel is left, and `elsewhere` is the most that the other tanks can
// hold.
type Space { least: List<Int>, starting: List<List<Int>>, elsewhere: List<Int> }

fn Space.new(voyage: Voyage, taken: Size) -> Space {
  starting = List.filled_by(voyage.grades.size, grade => {
    least_sizes(
      voyage.tanks.filter(tank => tank.starting_fuel()?.grade == grade),
      taken,
      tank => tank.tons,
    )
  })

  others = voyage.tanks.filter(tank => not tank.takes(taken))
  elsewhere =
    List.filled_by(voyage.grades.size, grade => others.sum(tank => most_held(tank, grade)))
  least = least_sizes(voyage.tanks.filter(tank => tank.takes(taken)), taken, tank => tank.capacity)
  Space { least, starting, elsewhere }
}

fn most_held(tank: Tank, grade: Size) -> Tons {
  if tank.takes(grade) { return tank.capacity }
  if tank.fuel?.grade == grade { tank.tons } else { 0 }
}

// For each number of tons, the least total size of any of these tanks that hold that much. Only
// those that take the grade `taken` count toward the size.
fn least_sizes(tanks: [Tank], taken: Size, holds: fn(Tank) -> Tons) -> List<Int> {
  total = tanks.sum(tank => holds(tank))
  var least = List.filled(total + 1, tanks.sum(tank => tank.capacity))
  least[0] = 0
  for tank in tanks {
    held = holds(tank)
    size = if tank.takes(taken) { tank.capacity } else { 0 }
    for tons in reverse 1..=total {
      least[tons] = min(least[tons], size + least[max(tons - held, 0)])
    }
  }

  least
}

fn Space.total(self) -> Int { @least.size - 1 }

// More than these tanks can hold takes up all of them.
fn Space.to_hold(self, tons: Int) -> Int { @least[min(tons, @total())] }

// The least that a grade takes up at the start of a day, if `bought` tons have been bought.
// Starting fuel that can't have been burned yet is still in its own tanks, however large they are.
fn Space.for_grade(self, demand: Demand, day: Int, bought: Int) -> Int {
  unburned = max(demand.aboard(day, 0), 0)
  here = max(demand.aboard(day, bought) - @elsewhere[demand.grade], 0)
  max(@to_hold(here), @starting[demand.grade][unburned])
}
