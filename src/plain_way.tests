import ./bill { total_cost }
import ./helpers { plenty }
import ./logbook { sail }
import ./samples { Kind, steady_lines, voyage_of }
import ./schedule { plan_for }

test "with several grades and cleanings too, what the plain way finds is safe and priced right" {
  kind = each(Kind.all)
  var found = 0
  for seed in 0..1500 {
    voyage = kind.varied_voyage(seed)
    solution = plain_solution(Problem(voyage), plenty) else continue
    expect total_cost(sail(voyage, plan_for(voyage, solution.layout))).units == solution.cents
    found += 1
  }

  expect found >= 200
}

test "a tank that starts with diesel is kept for diesel" {
  lines = steady_lines(12, 60, 1500)
    .replace(";tank T1 ", ";tank D1 90 t holds 90 t G; tank D2 90 t holds 90 t G; tank T1 ")
    .replace(";leg", ";sells G at 800 fee 0 test 0 days; leg 1 day burns 30 t G reserve 30 t; leg")
  expect plain_solution(Problem(voyage_of(lines)), plenty) is not none
}

test "past 100 ports, it's only priced if that fits the effort" {
  (ports, work, is_priced) =
    each((100, 0, true), (110, 0, false), (110, plenty, true), (500, plenty, false))
  problem = Problem(voyage_of(steady_lines(12, ports, 1500)))
  expect plain_layout(problem) is not none
  expect (plain_solution(problem, work) is not none) == is_priced
}
