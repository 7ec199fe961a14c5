// A voyage, with the tables that the searches consult many times.
import ./demand { Demand }
import ./layout { Layout }
import ./voyage { Voyage }

// `demands` has an item for each grade. `useful_offers` are the offers that are worth considering.
pub type Problem {
  pub readonly voyage: Voyage,
  pub readonly demands: List<Demand>,
  pub readonly useful_offers: List<Size>,
}

// A layout that keeps every rule, and what its fuel, fees and cleanings cost.
pub data Solution { layout: Layout, cents: Int }

// A tie goes to the solution that was found first.
pub fn is_cheaper(cents: Int, best: read Solution?) -> Bool {
  if best is some(known) { cents < known.cents } else { true }
}

pub fn keep_if_cheaper(edit best: Solution?, layout: Layout, cents: Int) {
  if is_cheaper(cents, best) { best = Solution { layout, cents } }
}

pub fn Problem.new(voyage: Voyage) -> Problem {
  demands = List.filled_by(voyage.grades.size, grade => Demand(voyage, grade))
  var useful_offers = List<Size>()
  for number, offer in voyage.offers {
    demand = demands[offer.grade]
    if demand.needed_before(offer.fuel().tested_on) < demand.total() { useful_offers.push(number) }
  }

  Problem { voyage, demands, useful_offers }
}

// The first day on which fuel of this grade could be burned, if it came from `first_offer` or
// later.
pub fn Problem.horizon(self, grade: Size, first_offer: Size) -> Int {
  var day = @demands[grade].last_day()
  for offer in @voyage.offers[first_offer..] {
    if offer.day >= day { break }
    if offer.grade == grade { day = min(day, offer.fuel().tested_on) }
  }

  day
}
