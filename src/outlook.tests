import ./curve { Piece }
import ./model { least_cents }
import ./samples { small_voyage, small_voyage_with_cleanings, voyage_of }

fn floor_of(voyage: Voyage) -> Int? {
  nothing_bought = Curve { pieces: [Piece { from: 0, to: 0, cents: 0, slope: 0 }] }
  var floor = 0
  for grade in 0..voyage.grades.size {
    floor += try nothing_bought.least_sum(Outlook(Problem(voyage), grade, []).from(0))
  }

  floor
}

test "the outlook is never above the least cost" (seed: u64) {
  voyage = each(small_voyage(seed), small_voyage_with_cleanings(seed))
  if least_cents(voyage) is some(cents) {
    expect floor_of(voyage) is some(floor) and floor <= cents
  }
}

test "the outlook pays the fees, and knows that a part-full tank can't be topped up" {
  voyage = voyage_of("""
    reserve 0 t; tank A 10 t holds 7 t F; tank B 6 t
    port X; sells F at 1 fee 20 test 0 days; leg 1 day burns 8 t F
    port Y; sells F at 9 fee 30 test 0 days; leg 1 day burns 8 t F
    port Z
    """)
  expect floor_of(voyage) == (20 + 6 * 1 + 30 + 3 * 9) * 100
}

test "the outlook only has room in the tanks that take the grade" {
  voyage = voyage_of("""
    reserve 0 t; tank A 10 t holds 3 t F; takes G; tank B 6 t; takes F
    port X; sells F at 1 fee 20 test 0 days; leg 1 day burns 8 t F
    port Y; sells F at 9 fee 30 test 0 days; leg 1 day burns 1 t F
    port Z; sells F at 9 fee 30 test 0 days; leg 1 day burns 4 t F
    port End
    """)
  expect floor_of(voyage) == (20 + 6 * 1 + 30 + 4 * 9) * 100
}
