import ./samples { layout_of, voyage_of }

// Returns the tons from each offer, and the shortfall.
fn tons_for(lines: Str, cells: [(Size, Size)]) -> (List<Int>, Int)? {
  voyage = voyage_of(lines)
  demand = Demand(voyage, 0)
  lots = layout_of(voyage, cells).lots(voyage, 0)
  quantities = try buy(voyage, demand, lots, demand.last_day())
  var tons = List.filled(voyage.offers.size, 0)
  for supply in quantities.supplies() { tons[supply.offer] = supply.tons }
  (tons, quantities.shortfall)
}

const dear_then_cheap = """
  reserve 10 t; tank A 100 t holds 30 t F; tank B 100 t
  port X; sells F at 9 fee 0 test 1 day; leg 5 days burns 50 t F
  port Y; sells F at 1 fee 0 test 2 days; leg 5 days burns 50 t F
  port Z
  """

test "dear fuel only has to last until the cheap fuel is tested" {
  expect tons_for(dear_then_cheap, [(0, 1), (1, 0)]) == ([50, 30], 0)
}

test "a layout that can't keep the reserve has a shortfall" {
  expect tons_for(dear_then_cheap, []) == ([0, 0], 80)
  expect tons_for(dear_then_cheap, [(1, 0)]) == ([0, 80], 50)
}

test "a tank that still has its starting fuel can't be set aside" {
  expect tons_for(dear_then_cheap, [(0, 0)]) is none
}

test "a tank that's needed again takes only what can be burned by then" {
  lines = """
    reserve 0 t; tank A 100 t
    port X; sells F at 1 fee 0 test 0 days; leg 1 day burns 30 t F
    port Y; sells F at 9 fee 0 test 0 days; leg 1 day burns 90 t F
    port Z
    """
  expect tons_for(lines, [(0, 0), (1, 0)]) == ([30, 90], 0)
}
