// The plain way to sail: fill every empty tank at every port, from the offer with the quickest
// test, and burn in the usual order. It takes no search, so it gives a long voyage a plan to start
// from, where the searches may find none of their own.
import ./layout { Layout }
import ./pricing { shares_of_safe }
import ./problem { Problem, Solution }
import ./stocks { burn_day, starting_stocks }
import ./voyage { Tank, Voyage }

// The owner relies on the plain way for up to 100 ports, so that many are priced at any effort.
const deliveries_always_priced = 100

// Pricing takes a few steps for the cube of a layout's lots, and annealing does it again on each
// turn. This allows for some 400 lots at the default effort.
const work_per_cubed_lot = 16

// The plain way's tanks and offers, with the cheapest quantities, so it costs no more than filling
// them to the brim. It has no cleanings, since each tank is kept for a grade that needs none.
// Returns none if it isn't safe, or if `work` is too little to price it.
pub fn plain_solution(problem: Problem, work: Int) -> Solution? {
  layout = try plain_layout(problem)
  if not is_worth_pricing(problem, layout, work) { return none }
  Solution { layout, cents: shares_of_safe(problem, layout).sum(share => share.cents()) }
}

fn is_worth_pricing(problem: Problem, layout: Layout, work: Int) -> Bool {
  deliveries = problem.useful_offers.count(offer => layout.uses(offer))
  if deliveries <= deliveries_always_priced { return true }
  cubed_lots = problem.demands.sum(demand => layout.lots(problem.voyage, demand.grade).size.pow(3))
  cubed_lots <= work / work_per_cubed_lot
}

// Returns none if the plain way misses the reserve.
pub fn plain_layout(problem: Problem) -> Layout? {
  voyage = problem.voyage
  kept_for = voyage.tanks.map(tank => grade_for(problem, tank))
  grades = Set.of(kept_for.filter_map(grade => grade))
  var layout = Layout(voyage), stocks = starting_stocks(voyage)
  for day, needs in voyage.sea_days() {
    for grade in grades {
      empty = stocks.filter(stock => stock.tons == 0 and kept_for[stock.tank] == grade)
      room = empty.sum(stock => voyage.tanks[stock.tank].capacity)
      offer = quickest_offer(voyage, day, grade, room) else continue
      for stock in empty {
        stocks[stock.tank].tons = voyage.tanks[stock.tank].capacity
        stocks[stock.tank].fuel = voyage.offers[offer].fuel()

        // Any other offer would get no tons, and annealing would never take its tanks back.
        if problem.useful_offers.has(offer) { layout.set(offer, stock.tank, true) }
      }
    }

    usable = stocks.sum(stock => if stock.is_usable(day, needs.grade) { stock.tons } else { 0 })
    if usable < needs.tons + needs.reserve { return none }
    _ = burn_day(edit stocks, day, needs)
  }

  layout
}

// Each tank is kept for one grade that has to be bought, and that it takes with no cleaning. That's
// the one that it starts with, or else the one that's needed most.
fn grade_for(problem: Problem, tank: Tank) -> Size? {
  held = tank.fuel?.grade
  fitting = problem.demands.filter(
    each => each.total() > 0
      and tank.takes(each.grade)
      and tank.cleaning_for(each.grade, held) is none
  )
  fitting.max_by(each => (held == each.grade, each.total()))?.grade
}

// Of two that are as quick, it's the one that costs less for these tons.
fn quickest_offer(voyage: Voyage, day: Int, grade: Size, tons: Int) -> Size? {
  first = voyage.offers.partition_point(offer => offer.day < day)
  end = voyage.offers.partition_point(offer => offer.day <= day)
  at = try voyage.offers[first..end].find_min_by(
    offer => (offer.grade != grade, offer.test_days, offer.price.units * tons + offer.fee.units)
  )
  if voyage.offers[first + at].grade == grade { first + at } else { none }
}
