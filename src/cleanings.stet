// The cleanings that a plan needs, and what they cost.
import ./logbook { Logbook }
import ./plan { cleaning_cents, cleaning_due, order_for }
import ./voyage { Money, Price }

// A tank is cleaned from the start of the day `from`, and filled with `grade` on the day `ready`.
pub data Job { from: Int, ready: Size, tank: Size, grade: Size, cost: Price }

// Whether the plan needs this cleaning, with these days, this grade and this cost.
spec fn is_due(logbook: Logbook, job: Job) -> Bool {
  cleaning = cleaning_due(logbook.voyage, logbook.plan, job.tank, job.ready) else return false
  fill = order_for(logbook.plan, job.tank, job.ready).fill else return false
  job.from == job.ready - cleaning.days
    and job.cost == cleaning.cost
    and logbook.voyage.offers.get(fill.offer)?.grade == job.grade
}

spec fn times_listed(jobs: [Job], tank: Int, day: Int) -> Int {
  jobs.count(job => job.tank == tank and job.ready == day)
}

spec fn times_due(logbook: Logbook, tank: Int, day: Int) -> Int {
  if cleaning_due(logbook.voyage, logbook.plan, tank, day) is none { 0 } else { 1 }
}

// What's due for cleaning in the first `days` days, worked out from the plan and not from the list.
pub spec fn cents_for_cleaning(logbook: Logbook, days: Int) -> Int {
  range_list(0, days).sum(day => cents_on(logbook, day, logbook.voyage.tanks.size))
}

spec fn cents_on(logbook: Logbook, day: Int, tanks: Int) -> Int {
  range_list(0, tanks).sum(tank => cleaning_cents(logbook.voyage, logbook.plan, tank, day))
}

// They're in order of their first days, and then of the tanks.
pub fn cleanings(logbook: Logbook) -> List<Job> {
  // Nothing is listed that the plan doesn't need.
  claim every job in result { is_due(logbook, job) }

  // Each fill that needs a cleaning has just one.
  claim every day in 0..logbook.sea_days.size {
    every tank in 0..logbook.voyage.tanks.size {
      times_listed(result, tank, day) == times_due(logbook, tank, day)
    }
  }

  claim result.sum(job => job.cost.units) == cents_for_cleaning(logbook, logbook.sea_days.size)

  var jobs = List<Job>()
  for day in 0..logbook.sea_days.size {
    invariant every job in jobs { job.ready < day and is_due(logbook, job) }
    invariant every past in 0..day {
      every tank in 0..logbook.voyage.tanks.size {
        times_listed(jobs, tank, past) == times_due(logbook, tank, past)
      }
    }

    invariant jobs.sum(job => job.cost.units) == cents_for_cleaning(logbook, day)

    jobs.append(ready_on(logbook, day))
  }

  jobs.sorted_by(job => (job.from, job.tank))
}

fn ready_on(logbook: Logbook, day: Size) -> List<Job> {
  require day < logbook.sea_days.size
  claim every job in result { job.ready == day and is_due(logbook, job) }
  claim every tank in 0..logbook.voyage.tanks.size {
    times_listed(result, tank, day) == times_due(logbook, tank, day)
  }

  claim result.sum(job => job.cost.units) == cents_on(logbook, day, logbook.voyage.tanks.size)

  var jobs = List<Job>()
  for tank, order in logbook.plan.days[day] {
    invariant every job in jobs {
      job.tank < tank and job.ready == day and is_due(logbook, job)
    }

    invariant every done in 0..tank {
      times_listed(jobs, done, day) == times_due(logbook, done, day)
    }

    invariant jobs.sum(job => job.cost.units) == cents_on(logbook, day, tank)

    fill = order.fill else continue
    cleaning = logbook.cleaning(tank, day) else continue
    grade = logbook.voyage.offers[fill.offer].grade
    jobs.push(Job { from: day - cleaning.days, ready: day, tank, grade, cost: cleaning.cost })
  }

  jobs
}

pub fn cleaning_cost(logbook: Logbook) -> Money {
  claim result.units == cents_for_cleaning(logbook, logbook.sea_days.size)

  cleanings(logbook).sum(job => Money(job.cost))
}
