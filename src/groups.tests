import ./model { least_cents }
import ./samples { small_voyage, small_voyage_with_cleanings, voyage_of }

// The grades and then the tanks of each group.
fn names_in_groups(tanks: Str) -> List<Text> {
  voyage = voyage_of("{tanks}; port X; leg 1 day burns 0 t F reserve 0 t; port Y")
  groups_of(voyage).map(
    group => (
      group.voyage.grades.map(each => each.name) + group.voyage.tanks.map(each => each.name)
    ).join(" ")
  )
}

test names_in_groups {
  "tank 1 5 t; takes F; tank 2 5 t; takes G; tank 3 5 t; takes F" => ["F 1 3", "G 2"]
  "tank 1 5 t; takes F; tank 2 5 t; takes G; tank 3 5 t" => ["F G 1 2 3"]
  "tank 1 5 t; takes F; tank 2 5 t holds 1 t F; takes G" => ["F G 1 2"]
  "tank 1 5 t; takes F; tank 2 5 t holds 0 t F; takes G" => ["F 1", "G 2"]
  "tank 1 5 t; takes G"                                  => ["G 1", "F"]
  "tank 1 5 t; takes F; takes G; tank 2 5 t; takes H; takes I; tank 3 5 t; takes I; takes G" => ["F G H I 1 2 3"]
}

test "a voyage that can't be split is its own group" (seed: u64) {
  voyage = small_voyage(seed)
  expect groups_of(voyage).map(group => group.voyage) == [voyage]
}

test "the groups' least costs add up to the voyage's, and it has a plan just if they all do" {
  set_time_limit(120s)
  var split = 0
  for seed in 0..6000 {
    voyage = small_voyage_with_cleanings(u64(seed))
    groups = groups_of(voyage)
    if groups.size == 1 { continue }
    costs = groups.filter_map(group => least_cents(group.voyage))
    expect least_cents(voyage) == if costs.size == groups.size { costs.sum() } else { none }
    split += 1
  }

  expect split >= 50
}
