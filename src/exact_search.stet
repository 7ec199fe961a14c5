// Branch and bound over every layout. It decides the offers in order: first whether to buy, and
// then which of the tanks that take it to set aside. It can be paused, and once it has finished,
// nothing cheaper exists.
import ./cleaning_bound { CleaningBound, Dirty }
import ./layout { Layout, Lot }
import ./problem { Problem, Solution, is_cheaper }
import ./quantities { buy }
import ./voyage { Tank, Voyage }

// The offers before `offer` are decided. If `tank` isn't none, `offer` will be bought, and the
// tanks before that one are decided. For each grade, `fees_and_cleanings` has the cents that are
// already due for those, and `floors` has the least that the grade can cost in all.
type Branch {
  layout: Layout,
  offer: Size,
  tank: Size?,
  fees_and_cleanings: List<Int>,
  floors: List<Int>,
}

// `branches` are those still to be explored, with the next one last.
pub type ExactSearch { bound: CleaningBound, branches: List<Branch>, work: Int = 0 }

pub fn ExactSearch.new(problem: Problem) -> ExactSearch {
  grade_count = problem.demands.size
  var root = Branch {
    layout: Layout(problem.voyage),
    offer: 0,
    tank: none,
    fees_and_cleanings: List.filled(grade_count, 0),
    floors: List.filled(grade_count, 0),
  }

  var search = ExactSearch { bound: CleaningBound(problem), branches: [] }
  for grade in 0..grade_count {
    root = search.repriced(problem, root, grade) else return search
  }

  search.branches.push(root)
  search
}

pub fn ExactSearch.is_finished(self) -> Bool { @branches.is_empty() }

// The least that any plan can cost, in cents, given the best that has been found.
pub fn ExactSearch.floor(self, best: Solution) -> Int {
  claim result <= best.cents and every branch in @branches { result <= branch.floors.sum() }
  claim result == best.cents or any branch in @branches { result == branch.floors.sum() }

  var floor = best.cents
  for branch in @branches { floor = min(floor, branch.floor()) }
  floor
}

// Explores until it has finished, or has done `more_work`. It replaces `best` with anything
// cheaper.
pub fn ExactSearch.run(edit self, problem: Problem, edit best: Solution?, more_work: Int) {
  @work = 0
  while @work < more_work {
    branch = @branches.pop() else return
    if not is_cheaper(branch.floor(), best) { continue }
    if branch.offer == problem.voyage.offers.size {
      best = Solution { layout: branch.layout, cents: branch.floor() }
      continue
    }

    var choices = if branch.tank is some(tank) {
      [@with_tank(problem, branch, tank), @without_tank(problem, branch, tank)]
    } else {
      [@with_offer(problem, branch), @without_offer(problem, branch)]
    }

    // The last one pushed is explored first. That should be the one with the lower floor, since
    // finding a cheap plan early rules out more branches. On a tie, it's the one that does without.
    if (choices[0]?.floor() else 0) < (choices[1]?.floor() else 0) { choices.reverse() }
    for choice in choices {
      if choice is some(next) { @branches.push(next) }
    }
  }
}

fn Branch.floor(self) -> Int { @floors.sum() }

// The last offer that the tank is set aside for, of those that are decided.
fn Branch.last_offer(self, tank: Size) -> Size? { @layout.offer_before(@offer, tank) }

fn ExactSearch.with_offer(edit self, problem: Problem, branch: Branch) -> Branch? {
  if not problem.useful_offers.has(branch.offer) { return none }
  offer = problem.voyage.offers[branch.offer]
  var next = Branch { ..branch, tank: try next_tank(problem.voyage, branch, 0) }
  next.fees_and_cleanings[offer.grade] += offer.fee.units
  @repriced(problem, next, offer.grade)
}

fn ExactSearch.without_offer(edit self, problem: Problem, branch: Branch) -> Branch? {
  grade = problem.voyage.offers[branch.offer].grade
  @repriced(problem, Branch { ..branch, offer: branch.offer + 1 }, grade)
}

fn ExactSearch.with_tank(edit self, problem: Problem, branch: Branch, tank: Size) -> Branch? {
  if branch.layout.is_too_soon(problem.voyage, branch.offer, tank)
      or has_declined_twin(problem.voyage, branch, tank)
      or would_waste_lot(problem, branch, tank) {
    return none
  }

  var next = after_tank(problem.voyage, branch, tank)
  next.layout.set(branch.offer, tank, true)
  if branch.layout.cleaning_for(problem.voyage, branch.offer, tank) is some(cleaning) {
    bought = problem.voyage.offers[branch.offer].grade
    next.fees_and_cleanings[bought] += cleaning.cost.units
    next = try @repriced(problem, next, bought)
  }

  // The offer was priced as if it had this tank, so only the fuel that has to make way is affected.
  grade = grade_in(problem.voyage, branch, tank) else return next
  @repriced(problem, next, grade)
}

fn ExactSearch.without_tank(edit self, problem: Problem, branch: Branch, tank: Size) -> Branch? {
  // A tank that has never held fuel loses nothing by being set aside, unless it may need cleaning.
  is_unused = grade_in(problem.voyage, branch, tank) is none
  if is_unused and not problem.voyage.tanks[tank].has_cleanings() { return none }
  next = after_tank(problem.voyage, branch, tank)
  if next.tank is none and not next.layout.uses(branch.offer) { return none }
  @repriced(problem, next, problem.voyage.offers[branch.offer].grade)
}

fn after_tank(voyage: Voyage, branch: Branch, tank: Size) -> Branch {
  if next_tank(voyage, branch, tank + 1) is some(next) { return Branch { ..branch, tank: next } }
  Branch { ..branch, offer: branch.offer + 1, tank: none }
}

// The first tank, from `first` on, that takes the offer's grade.
fn next_tank(voyage: Voyage, branch: Branch, first: Size) -> Size? {
  grade = voyage.offers[branch.offer].grade
  first + try voyage.tanks[first..].find_where(tank => tank.takes(grade))
}

fn grade_in(voyage: Voyage, branch: Branch, tank: Size) -> Size? {
  offer = branch.last_offer(tank) else return voyage.tanks[tank].starting_fuel()?.grade
  voyage.offers[offer].grade
}

// Tanks of the same size, grades and contents are interchangeable, so they're only tried in order.
fn has_declined_twin(voyage: Voyage, branch: Branch, tank: Size) -> Bool {
  this = voyage.tanks[tank]
  last_offer = branch.last_offer(tank)
  for earlier, other in voyage.tanks[..tank] {
    if other.capacity != this.capacity
        or other.intakes != this.intakes
        or branch.layout.has(branch.offer, earlier)
        or branch.last_offer(earlier) != last_offer {
      continue
    }

    if last_offer is not none or start_alike(other, this) { return true }
  }

  false
}

// What an empty tank last held only matters to a cleaning.
fn start_alike(a: Tank, b: Tank) -> Bool {
  a.tons == b.tons
    and a.starting_fuel() == b.starting_fuel()
    and (a.fuel?.grade == b.fuel?.grade or not a.has_cleanings())
}

// If nothing can have been burned from the tank's last lot, another branch is as good without that
// lot. The first purchase that the tank takes is an exception, since it's given every unused tank
// that's never cleaned.
fn would_waste_lot(problem: Problem, branch: Branch, tank: Size) -> Bool {
  last_offer = branch.last_offer(tank) else return false
  if not problem.voyage.tanks[tank].has_cleanings()
      and branch.layout.first_offer_for(problem.voyage, tank) == last_offer {
    return false
  }

  fuel = problem.voyage.offers[last_offer].fuel()
  demand = problem.demands[fuel.grade]
  needed_on = branch.layout.needed_on(problem.voyage, branch.offer, tank)
  demand.burned_before(needed_on) <= demand.burned_before(fuel.tested_on)
}

// The tanks whose next fill of this grade needs a cleaning that hasn't been paid for. It leaves out
// those that an offer of the grade may yet be given, since that's priced as if it had them.
fn dirty_tanks(voyage: Voyage, branch: Branch, grade: Size) -> List<Dirty> {
  var dirty = List<Dirty>()
  for tank, details in voyage.tanks {
    if not details.has_cleanings() { continue }
    if branch.tank is some(next) and tank >= next and voyage.offers[branch.offer].grade == grade {
      continue
    }

    last_grade = branch.layout.grade_before(voyage, voyage.offers.size, tank)
    if details.cleaning_for(grade, last_grade) is some(cleaning) {
      dirty.push(Dirty { tank, cents: cleaning.cost.units })
    }
  }

  dirty
}

// Updates one grade's floor, or returns none if no layout in the branch can keep its reserve.
fn ExactSearch.repriced(edit self, problem: Problem, take branch: Branch, grade: Size) -> Branch? {
  var lots = branch.layout.lots(problem.voyage, grade), next_offer = branch.offer
  if branch.tank is some(tank) {
    next_offer += 1
    offer = problem.voyage.offers[branch.offer]
    if offer.grade == grade {
      // The offer may yet get all of the undecided tanks that take it.
      tons =
        problem.voyage.tanks[tank..].sum(each => if each.takes(grade) { each.capacity } else { 0 })
      lots.push(Lot {
        offer: branch.offer,
        tons,
        tested_on: offer.fuel().tested_on,
        empty_by: none,
      })

      lots.sort_by(lot => lot.tested_on)
    }
  }

  @work += branch.layout.size()
  demand = problem.demands[grade]
  var quantities = try buy(problem.voyage, demand, lots, problem.horizon(grade, next_offer))
  so_far = quantities.buy_more(demand.total())
  @work += quantities.work()
  if quantities.shortfall > 0 { return none }
  dirty = dirty_tanks(problem.voyage, branch, grade)
  rest = try @bound.least(problem, grade, next_offer, so_far, dirty)
  branch.floors[grade] = max(branch.floors[grade], branch.fees_and_cleanings[grade] + rest)
  branch
}
