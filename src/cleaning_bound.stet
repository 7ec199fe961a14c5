// Raises an outlook's lower bound, by counting the grade's next cleaning.
//
// An outlook supposes that tanks are cleaned for nothing. But either at least one more cleaning is
// paid for, or the tanks that need one stay closed to the grade.
import ./curve { Curve, cheaper }
import ./outlook { Outlook }
import ./problem { Problem }

// About a quarter of a second. A long voyage could spend all of its effort on making outlooks, so
// past this it does without new ones, which only makes its floors lower.
const work_for_closed_tanks = 50_000_000

// A tank that can't be given the grade without a cleaning, which costs `cents`.
pub data Dirty { tank: Size, cents: Int }

// `open` has an outlook for each grade, with no tank closed. The others are made when they're first
// needed, and kept by their grade and their closed tanks.
pub type CleaningBound {
  open: List<Outlook>,
  with_closed: Map<(Size, List<Size>), Outlook> = Map(),
  work_left: Int = work_for_closed_tanks,
}

pub fn CleaningBound.new(problem: Problem) -> CleaningBound {
  CleaningBound { open: List.filled_by(problem.demands.size, grade => Outlook(problem, grade, [])) }
}

// The least that `so_far` and the rest can add up to, or none if the reserve can't be kept.
pub fn CleaningBound.least(
  edit self,
  problem: Problem,
  grade: Size,
  next_offer: Size,
  so_far: Curve,
  dirty: [Dirty],
) -> Int? {
  if_free = try so_far.least_sum(@open[grade].from(next_offer))
  cheapest = dirty.min_by(each => each.cents)?.cents else return if_free
  if cheapest == 0 { return if_free }
  key = (grade, dirty.map(each => each.tank))
  if not @with_closed.has(key) {
    if @work_left < @open[grade].work { return if_free }
    @work_left -= @open[grade].work
    @with_closed[key] = Outlook(problem, grade, key.1)
  }

  cheaper(so_far.least_sum(@with_closed[key].from(next_offer)), if_free + cheapest)
}
