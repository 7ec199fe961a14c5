// Explains a voyage that has no safe plan, by finding the leg where it goes wrong.
import ./exact_search { ExactSearch }
import ./plain_way { plain_layout }
import ./problem { Problem, Solution }
import ./voyage { Offer, Voyage }

pub type Cause =
  | too_late(tons_short: Int)  // The fuel aboard runs short before any delivery can be tested.
  | no_room                    // The ship can reach this leg, but needs more empty tanks for it.
  | unsettled(from_leg: Size)  // The trouble may start on any leg from this one on.

// No plan gets to the end of `leg`, which starts on `day`.
pub data Obstacle { leg: Size, day: Int, cause: Cause }

// The voyage has to be one with no plan, and `suspects` has the voyage of each of its groups that
// may have none. This finds the first leg that can't be finished, or a later one if `work` isn't
// enough to settle it.
pub fn find_obstacle(voyage: Voyage, suspects: [Voyage], work: Int) -> Obstacle {
  var high = voyage.legs.size - 1, reached = high
  for suspect in suspects {
    var low = 0, sailed = 0
    while low < high {
      middle = (low + high) / 2
      finding = look_for_plan(Problem(as_far_as(suspect, middle)), work / 8)
      if finding is :no_plan { high = middle } else { low = middle + 1 }
      if finding is :plan { sailed = middle + 1 }
    }

    reached = min(reached, sailed)
  }

  problem = Problem(as_far_as(voyage, high))
  grade = voyage.legs[high].grade
  tons_short = problem.demands[grade].needed_before(problem.horizon(grade, 0))
  cause: Cause = if tons_short > 0 {
    :too_late(tons_short)
  } else if reached == high {
    :no_room
  } else {
    :unsettled(reached)
  }

  Obstacle { leg: high, day: voyage.legs[..high].sum(leg => leg.days), cause }
}

// Makes all fuel and cleaning free too, so that a search ends at the first plan that it finds.
fn as_far_as(voyage: Voyage, last_leg: Size) -> Voyage {
  offers = voyage.offers.map(offer => Offer { ..offer, price: 0, fee: 0 })
  var tanks = voyage.tanks
  for edit tank in tanks {
    for edit intake in tank.intakes {
      if edit intake.cleaning is some(cleaning) { cleaning.cost = 0 }
    }
  }

  Voyage { ..voyage, tanks, offers, legs: voyage.legs[..last_leg + 1] }
}

type Finding = plan | no_plan | unknown

fn look_for_plan(problem: Problem, work: Int) -> Finding {
  if plain_layout(problem) is not none { return :plan }
  var search = ExactSearch(problem), best: Solution? = none
  search.run(problem, edit best, work)
  if best is not none { :plan } else if search.is_finished() { :no_plan } else { :unknown }
}
