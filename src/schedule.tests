import ./logbook { sail }
import ./samples { layout_of, voyage_of }
import ./voyage { Tons }

// The tons in each tank, at the start of each day and at the end.
fn levels(lines: Str, cells: [(Size, Size)]) -> List<List<Tons>> {
  voyage = voyage_of(lines)
  logbook = sail(voyage, plan_for(voyage, layout_of(voyage, cells)))
  logbook.mornings.map(tanks => tanks.map(tank => tank.tons))
}

test "newer fuel is burned first when its tank is needed sooner" {
  lines = """
    reserve 0 t; tank A 30 t holds 30 t F; tank B 10 t
    port X; sells F at 1 fee 0 test 1 day; leg 2 days burns 20 t F
    port Y; sells F at 2 fee 0 test 0 days; leg 1 day burns 30 t F
    port Z
    """
  expect levels(lines, [(0, 1), (1, 1)]) == [[30, 0], [20, 10], [20, 0], [0, 0]]
}

test "a delivery takes no more tanks than it needs" {
  lines = """
    reserve 5 t; tank A 10 t; tank B 30 t; tank C 10 t
    port X; sells F at 1 fee 0 test 0 days; leg 1 day burns 20 t F
    port Y
    """
  expect levels(lines, [(0, 0), (0, 1), (0, 2)]) == [[0, 0, 0], [0, 5, 0]]
}

test "the engine stays on one tank until it's dry" {
  lines = """
    reserve 0 t; tank A 9 t holds 6 t F; tank B 9 t holds 6 t F
    port X; leg 2 days burns 8 t F; port Y
    """
  expect levels(lines, []) == [[6, 6], [2, 6], [0, 4]]
}

test "the fuel that was tested first is burned first, even from the fuller tank" {
  lines = """
    reserve 0 t; tank A 9 t holds 3 t F test 1 day; tank B 9 t holds 9 t F
    port X; leg 2 days burns 4 t F; port Y
    """
  expect levels(lines, []) == [[3, 9], [3, 7], [3, 5]]
}

test "of two tanks with the same test, the one with less in it is burned first" {
  lines = """
    reserve 0 t; tank A 9 t holds 6 t F; tank B 9 t holds 5 t F
    port X; leg 1 day burns 2 t F; port Y
    """
  expect levels(lines, []) == [[6, 5], [6, 3]]
}

test "a tank that's cleaned for a later delivery is burned before one that's filled sooner" {
  lines = """
    reserve 0 t; tank A 5 t holds 5 t F
    tank B 9 t holds 9 t F; takes G after cleaning 3 days cost 1
    port X; leg 1 day burns 9 t F; leg 2 days burns 5 t F
    port Y; sells F at 1 fee 0 test 0 days; leg 1 day burns 5 t F
    port Z; sells G at 1 fee 0 test 0 days; leg 1 day burns 9 t G
    port End
    """
  expect levels(lines, [(0, 0), (1, 1)])[1] == [5, 0]
}

test "a delivery that fits in a tank that needs no cleaning goes there" {
  lines = """
    reserve 1 t; tank A 30 t; takes F after cleaning 0 days cost 0; tank B 10 t
    port X; sells F at 1 fee 0 test 0 days; leg 1 day burns 5 t F
    port Y
    """
  expect levels(lines, [(0, 0), (0, 1)]) == [[0, 0], [0, 1]]
}
