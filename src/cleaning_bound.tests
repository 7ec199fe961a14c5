import ./curve { Piece }
import ./samples { voyage_of }

// Without tank B, 4 t have to be bought at Y, for 32 more.
fn least_with_cleaning_at(cents: Int, work_left: Int = work_for_closed_tanks) -> Int? {
  problem = Problem(voyage_of("""
    reserve 0 t; tank A 6 t; tank B 6 t
    port X; sells F at 1 fee 0 test 0 days; leg 1 day burns 6 t F
    port Y; sells F at 9 fee 0 test 0 days; leg 1 day burns 4 t F
    port Z
    """))
  var bound = CleaningBound { ..CleaningBound(problem), work_left }
  nothing_bought = Curve { pieces: [Piece { from: 0, to: 0, cents: 0, slope: 0 }] }
  bound.least(problem, 0, 0, nothing_bought, [Dirty { tank: 1, cents }])
}

test "the floor pays for a cleaning, or does without its tank, whichever is cheaper" {
  expect least_with_cleaning_at(0) == 10_00
  expect least_with_cleaning_at(31_99) == 41_99
  expect least_with_cleaning_at(32_01) == 42_00
}

test "with no work left for it, the floor takes cleanings to be free" {
  expect least_with_cleaning_at(31_99, work_left: 0) == 10_00
}
