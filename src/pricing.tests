import ./samples { layout_of, voyage_of }

// X sells F for 2 a ton, into two lots if both tanks get it and only one is needed again at Y.
fn share_for(cells: [(Size, Size)], known: read Share? = none) -> Share {
  voyage = voyage_of("""
    reserve 0 t; tank A 5 t; tank B 5 t; takes F after cleaning 0 days cost 300
    port X; sells F at 2 fee 40 test 0 days; leg 1 day burns 8 t F
    port Y; sells F at 9 fee 50 test 0 days; leg 1 day burns 2 t F
    port Z
    """)
  share_of(voyage, Demand(voyage, 0), layout_of(voyage, cells), known)
    else panic("the tanks start empty")
}

test "a share has the fuel, one fee for each offer that supplies any, and the cleanings" {
  share = share_for([(0, 0), (0, 1), (1, 0)])
  expect share.supplies == [Supply { offer: 0, tons: 10 }]
  expect share.cents() == (10 * 2 + 40 + 300) * 100 and share.shortfall == 0
}

test "a known share is only used again for the same lots, and then takes no work" {
  known = share_for([(0, 0)])
  expect share_for([(0, 0), (0, 1)], known) == share_for([(0, 0), (0, 1)])
  expect share_for([(0, 1)], known) == Share { ..share_for([(0, 1)]), work: 0 }
}
