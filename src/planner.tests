import random
import ./bill { total_cost }
import ./cleanings { cleanings }
import ./helpers { plenty }
import ./linear_model
import ./model { least_cents }
import ./obstacle { Obstacle }
import ./plain_model { plain_cost }
import ./samples {
  Kind, medium_voyage, one_grade_voyage, separate_voyage, small_voyage, small_voyage_with_cleanings,
  steady_lines, varied_voyage, voyage_of,
}

fn expect_least_cost(voyage: Voyage, least: Int?) {
  if least is some(cents) {
    planned = plan_voyage(voyage, plenty)
    expect total_cost(planned.logbook).units == cents and planned.floor.units == cents
  } else {
    expect plan_voyage(voyage, plenty) fails :impossible(_)
  }
}

test "the bill is the model's least cost" (seed: u64) {
  voyage = small_voyage(seed)
  expect_least_cost(voyage, least_cents(voyage))
}

// The seeds are fixed, since the linear model is very slow on about one such voyage in a thousand.
test "in real tons and cents, the bill is the linear model's least cost" {
  set_time_limit(120s)
  var planned = 0
  for seed in 600..1200 {
    voyage = varied_voyage(u64(seed), 3 + seed % 3)
    least = linear_model.least_cents(voyage)
    expect_least_cost(voyage, least)
    planned += Int(least is not none)
  }

  expect 300 <= planned <= 480  // Many have a plan, and many don't.
}

test "with cleanings too, the bill is the linear model's least cost" {
  set_time_limit(120s)
  var planned = 0, cleaned = 0
  for seed in 600..1200 {
    voyage = Kind.cleaned.varied_voyage(seed)
    least = linear_model.least_cents(voyage)
    expect_least_cost(voyage, least)
    if least is none { continue }
    planned += 1
    cleaned += Int(cleanings(plan_voyage(voyage, plenty).logbook).size > 0)
  }

  expect 200 <= planned <= 480 and 50 <= cleaned <= planned - 50
}

test "with six ports that each sell both grades, the bill is the linear model's least cost" {
  set_time_limit(120s)
  voyage = medium_voyage(u64(each(0..6)))
  expect_least_cost(voyage, linear_model.least_cents(voyage))
}

test "a search that's cut short never says more than it knows" (seed: u64, work: u16) {
  voyage = each(small_voyage(seed), small_voyage_with_cleanings(seed))
  least = least_cents(voyage)
  planned = plan_voyage(voyage, work) catch e {
    expect e is :gave_up or least is none
    return
  }

  expect least is some(cents) and planned.floor.units <= cents <= total_cost(planned.logbook).units
}

// The other tanks hold 3,194 t, and the last leg needs 3,434 t.
test "a tank of MGO that's never burned is soon seen to leave no room for a long leg" {
  var lines = """
    reserve 150 t; tank 1P 842 t holds 631 t VLSFO; tank 1S 842 t holds 300 t MGO
    tank 2 561 t holds 420 t VLSFO; tank 3 776 t; tank 4 555 t; tank 5 460 t
    """
  for call in 0..11 {
    lines += ";port P{call}; sells VLSFO at {500 + call} fee 3000 test 2 days"
    lines += ";leg 6 days burns 300 t VLSFO"
  }

  lines += ";port Last; sells VLSFO at 540 fee 3000 test 2 days"
  lines += ";leg 25 days burns 3284 t VLSFO; port End"
  expect plan_voyage(voyage_of(lines), 20_000_000) fails :impossible(Obstacle {
    leg: 11,
    day: 66,
    cause: :no_room,
  })
}

// Some tanks start with G, and too little is burned to empty any. The last leg burns all the F that
// the other tanks hold, and `more`. Fuel is free, so the search ends at its first plan.
fn voyage_with_tanks_in_use(seed: u64, more: Int) -> Voyage {
  var rng = random.new(seed), lines = "reserve 0 t", room = 0, aboard = 0
  for tank in 0..rng.between(1, 3) {
    lines += ";tank G{tank} {rng.between(400, 900)} t holds {rng.between(100, 400)} t G"
  }

  for tank in 0..rng.between(3, 7) {
    size = rng.between(200, 900)
    held = rng.below(2) * 40
    lines += ";tank F{tank} {size} t holds {held} t F"
    room += size
    aboard += held
  }

  // This leg empties the tanks of F, so each of the short legs can be bought for.
  lines += ";port First; leg 1 day burns {aboard} t F"
  for call in 0..rng.between(6, 20) {
    lines += ";port P{call}; sells F at 0 fee 0 test 0 days; sells G at 0 fee 0 test 1 day"
    lines += ";leg 5 days burns {rng.between(50, 500)} t F; leg 1 day burns {rng.below(5)} t G"
  }

  lines += ";port Last; sells F at 0 fee 0 test 0 days"
  voyage_of("{lines}; leg 25 days burns {room + more} t F; port End")
}

test "tanks that starting fuel still takes up are soon counted out, to the ton" (seed: u64) {
  expect plan_voyage(voyage_with_tanks_in_use(seed, 1), 2_000_000) fails :impossible(_)
  expect plan_voyage(voyage_with_tanks_in_use(seed, 0), plenty) succeeds
}

test "a long voyage of one grade with room to spare gets a plan at the default effort" {
  set_time_limit(120s)
  (tanks, ports, tons) = each((12, 60, 1500), (8, 100, 1000), (24, 100, 4000))
  planned = plan_voyage(voyage_of(steady_lines(tanks, ports, tons)), plenty)
  if ports == 60 { expect total_cost(planned.logbook) <= 50_500_500 }
}

test "a leg that lacks room is named for certain, after a long and easy voyage" {
  lines = steady_lines(24, 100, 4000)
    + ";sells F at 500 fee 0 test 0 days; leg 30 days burns 12000 t F; port Beyond"
  expect plan_voyage(voyage_of(lines), 100_000_000) fails :impossible(Obstacle {
    leg: 100,
    day: 700,
    cause: :no_room,
  })
}

test "the model of the plain way gets the owner's figure" {
  expect plain_cost(voyage_of(steady_lines(12, 60, 1500))) == Money(50_500_500)
}

// With no effort, the searches can't make up for a fault. With more, they only keep a cheaper plan.
test "wherever the plain way is safe, there's a plan that's no dearer" {
  set_time_limit(120s)
  var safe = 0
  for seed in 0..100 {
    voyage = one_grade_voyage(u64(seed))
    plain = plain_cost(voyage) else continue
    expect total_cost(plan_voyage(voyage, 0).logbook) <= plain
    safe += 1
  }

  expect 30 <= safe <= 90
}

test "two grades in tight tanks of their own get the cheapest plan at the default effort" {
  set_time_limit(120s)
  lines = """
    reserve 100 t
    tank F1 700 t holds 700 t F; takes F
    tank F2 500 t holds 500 t F; takes F
    tank G1 150 t holds 150 t G; takes G
    tank G2 350 t holds 350 t G; takes G
    tank G3 350 t holds 0 t G; takes G
    port A; leg 10 days burns 600 t F
    port B; sells F at 661 fee 5000 test 5 days; sells G at 812 fee 1000 test 2 days
    leg 8 days burns 480 t F
    port C; sells F at 647 fee 3500 test 5 days; leg 3 days burns 180 t F
    port D; sells F at 548 fee 2500 test 2 days; leg 7 days burns 420 t F
    port E; sells F at 546 fee 3000 test 3 days; sells G at 799 fee 5500 test 5 days
    sells G at 800 fee 1000 test 4 days; leg 8 days burns 480 t F
    leg 1 days burns 60 t G reserve 30 t
    port F; sells F at 641 fee 1000 test 2 days; sells G at 793 fee 4500 test 2 days
    sells G at 798 fee 2000 test 3 days; leg 12 days burns 720 t F
    leg 3 days burns 180 t G reserve 30 t
    port G; sells F at 624 fee 4500 test 3 days; sells G at 766 fee 2500 test 2 days
    sells G at 772 fee 5000 test 2 days; leg 4 days burns 240 t F
    leg 1 days burns 60 t G reserve 30 t
    port H; sells F at 580 fee 1500 test 4 days; sells F at 583 fee 2000 test 3 days
    sells G at 858 fee 3000 test 3 days; sells G at 858 fee 1000 test 3 days
    leg 5 days burns 300 t F
    port I; sells F at 596 fee 4500 test 2 days; leg 10 days burns 600 t F
    port J; sells F at 644 fee 5000 test 4 days; sells F at 646 fee 2500 test 4 days
    leg 5 days burns 300 t F
    port K; sells F at 668 fee 4500 test 5 days; leg 9 days burns 540 t F
    leg 3 days burns 180 t G reserve 30 t
    port L; sells F at 532 fee 5500 test 2 days; leg 10 days burns 600 t F
    port M; sells F at 534 fee 3500 test 4 days; leg 8 days burns 480 t F
    port N; sells F at 591 fee 1000 test 3 days; leg 3 days burns 180 t G reserve 30 t
    port O; sells G at 767 fee 1500 test 3 days; sells G at 768 fee 4500 test 5 days
    leg 9 days burns 540 t F
    port P
    """
  expect_least_cost(voyage_of(lines), 3_323_560_00)
}

type Answer = least(Int) | refused(Obstacle)

// Returns none unless the search is sure of the least cost, or of the first leg that fails.
fn settled(voyage: Voyage, work: Int) -> Answer? {
  planned = plan_voyage(voyage, work) catch failure {
    :impossible(obstacle) = failure else return none
    return if obstacle.cause is :unsettled(_) { none } else { :refused(obstacle) }
  }

  if planned.possible_saving() == 0 { :least(planned.floor.units) } else { none }
}

// The efforts are a hundredth of one second's and of the default.
test "grades in their own tanks are settled together, if each is alone with a fifth of the effort" {
  set_time_limit(120s)
  grade_count = each(2, 3, 6)
  var planned = 0, refused = 0
  for seed in 0..60 {
    alone = List
      .filled_by(grade_count, grade => separate_voyage(u64(seed), grade_count, grade))
      .filter_map(voyage => settled(voyage, plenty / 500))
    if alone.size < grade_count { continue }
    first_refusal = alone
      .filter_map(answer => if answer is :refused(obstacle) { obstacle } else { none })
      .min_by(obstacle => obstacle.leg)
    together = settled(separate_voyage(u64(seed), grade_count), plenty / 100)
    if first_refusal is some(obstacle) {
      expect together == Answer.refused(obstacle)
      refused += 1
    } else {
      cents = alone.sum(answer => if answer is :least(cents) { cents } else { 0 })
      expect together == Answer.least(cents)
      planned += 1
    }
  }

  expect planned >= 5 and refused >= 5
}
