// Explains a voyage that has no safe plan, by finding the leg where it goes wrong.
import ./exact_search { ExactSearch }
import ./plain_way { plain_layout }
import ./problem { Problem, Solution }
import ./voyage { Offer, Voyage }

pub type Cause =
  | too_late(tons_short: Int)  // The fuel aboard runs short before any delivery can be tested.
  | no_room                    // The ship can reach this leg, but needs more empty tanks for it.
  | unsettled(from_leg: Size)  // The trouble may start on any leg from this one on.

// No plan gets to the end of `leg`, which starts on `day`.
pub data Obstacle { leg: Size, day: Int, cause: Cause }

// What's known of the first leg that can't be finished: it's from `earliest` to `latest`.
type Trouble { earliest: Size, latest: Size }

// The work is divided among this many searches. Eight halvings find one leg among 256, so on a
// voyage of up to that many, a suspect's searches take no more than the whole effort again.
const searches_per_suspect = 8

// The voyage has to be one with no plan, and `suspects` has the voyage of each of its groups that
// may have none. This finds the first leg that can't be finished, or a later one if `work` isn't
// enough to settle it.
pub fn find_obstacle(voyage: Voyage, suspects: [Voyage], work: Int) -> Obstacle {
  last_leg = voyage.legs.size - 1
  var trouble = Trouble { earliest: last_leg, latest: last_leg }
  for suspect in suspects {
    own = trouble_by(suspect, trouble.latest, work / searches_per_suspect)
    trouble = Trouble { earliest: min(trouble.earliest, own.earliest), latest: own.latest }
  }

  leg = trouble.latest
  Obstacle { leg, day: voyage.legs[..leg].sum(each => each.days), cause: cause_of(voyage, trouble) }
}

// The ship is known not to finish the leg `latest`. This finds how much sooner one group stops it,
// by halving. A search that runs out of work shows nothing, so it goes on among the later legs.
fn trouble_by(suspect: Voyage, latest: Size, work_per_search: Int) -> Trouble {
  var trouble = Trouble { earliest: 0, latest }, first_to_try = 0
  while first_to_try < trouble.latest {
    leg = (first_to_try + trouble.latest) / 2
    match look_for_plan(Problem(as_far_as(suspect, leg)), work_per_search) {
      :no_plan => trouble.latest = leg
      :plan => {
        trouble.earliest = leg + 1
        first_to_try = leg + 1
      }
      :unknown => first_to_try = leg + 1
    }
  }

  trouble
}

// Why no plan finishes the leg `trouble.latest`.
fn cause_of(voyage: Voyage, trouble: Trouble) -> Cause {
  problem = Problem(as_far_as(voyage, trouble.latest))
  grade = voyage.legs[trouble.latest].grade
  tons_short = problem.demands[grade].needed_before(problem.horizon(grade, 0))
  if tons_short > 0 { return :too_late(tons_short) }
  if trouble.earliest == trouble.latest { :no_room } else { :unsettled(trouble.earliest) }
}

// Makes all fuel and cleaning free too, so that a search ends at the first plan that it finds.
fn as_far_as(voyage: Voyage, last_leg: Size) -> Voyage {
  offers = voyage.offers.map(offer => Offer { ..offer, price: 0, fee: 0 })
  var tanks = voyage.tanks
  for edit tank in tanks {
    for edit intake in tank.intakes {
      if edit intake.cleaning is some(cleaning) { cleaning.cost = 0 }
    }
  }

  Voyage { ..voyage, tanks, offers, legs: voyage.legs[..last_leg + 1] }
}

type Finding = plan | no_plan | unknown

fn look_for_plan(problem: Problem, work: Int) -> Finding {
  if plain_layout(problem) is not none { return :plan }
  var search = ExactSearch(problem), best: Solution? = none
  search.run(problem, edit best, work)
  if best is not none { :plan } else if search.is_finished() { :no_plan } else { :unknown }
}
