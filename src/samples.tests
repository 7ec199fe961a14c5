// Voyages for the tests.
import random
import ./layout { Layout }
import ./voyage { Cleaning, Fuel, Intake, Money, Voyage }
import ./voyage_file

// Reads a voyage whose lines are separated by semicolons or line breaks.
pub fn voyage_of(lines: Str) -> Voyage {
  voyage_file.parse(lines.replace(";", "\n")) catch e { panic("a bad sample: {e.message}") }
}

// Makes a layout from pairs of an offer and a tank.
pub fn layout_of(voyage: Voyage, cells: [(Size, Size)]) -> Layout {
  var layout = Layout(voyage)
  for (offer, tank) in cells { layout.set(offer, tank, true) }
  layout
}

// A voyage that's small enough for the model. Many are tight, and about half have no plan.
pub fn small_voyage(seed: u64) -> Voyage {
  var rng = random.new(seed), text = "reserve {rng.below(2)} t"
  grade_count = rng.between(1, 2)
  for tank in 0..rng.between(grade_count, 4) {
    size = rng.between(2, 5)
    held = if tank == 0 or rng.chance(0.4) { rng.between(1, size) } else { 0 }
    text += ";tank T{tank} {size} t holds {held} t G{tank % grade_count}"
    if rng.chance(0.15) { text += " test {rng.between(1, 3)} days" }
  }

  for call in 0..rng.between(2, 5) {
    text += ";port P{call}"
    for _ in 0..rng.between(1, 3) {
      text += ";sells G{rng.below(grade_count)} at {rng.below(10)} fee {rng.below(3) * rng.below(5)}"
      text += " test {rng.below(2) * rng.below(5)} days"
    }

    for _ in 0..if rng.chance(0.2) { 2 } else { 1 } {
      text += ";leg {rng.between(1, 3)} days burns {rng.below(5)} t G{rng.below(grade_count)}"
      if rng.chance(0.15) { text += " reserve {rng.below(4)} t" }
    }
  }

  voyage_of(text + ";port End")
}

// A voyage in real tons, with pairs of like tanks. The exact search can still finish it.
pub fn medium_voyage(seed: u64) -> Voyage {
  var rng = random.new(seed), text = "reserve 60 t"
  sizes = [rng.between(300, 500), rng.between(200, 400)]
  text += ";tank 1P {sizes[0]} t holds 300 t F; tank 1S {sizes[0]} t holds 300 t F"
  text += ";tank 2P {sizes[1]} t; tank 2S {sizes[1]} t; tank 3 150 t holds 90 t G"
  for call in 0..6 {
    text += ";port P{call}"
    for grade in ["F", "G"] {
      text += ";sells {grade} at {rng.between(500, 700)} fee {rng.below(5000)}"
      text += " test {rng.below(5)} days"
    }

    days = rng.between(3, 10)
    text += ";leg {days} days burns {days * rng.between(40, 70)} t F"
    if rng.chance(0.4) { text += ";leg 2 days burns {rng.between(40, 120)} t G" }
  }

  voyage_of(text + ";port End")
}

// A voyage for the linear model, with up to 7 tanks of a few tons or of thousands, up to three
// grades, and prices in cents. A port may sell nothing, or one grade several times.
pub fn varied_voyage(seed: u64, port_count: Int) -> Voyage {
  var rng = random.new(seed)
  tankful = [6, 300, 900, 9_000][rng.below(4)]
  grade_count = rng.between(1, 3)
  var text = "reserve {rng.below(tankful / 4 + 1)} t", size = tankful
  for tank in 0..rng.between(grade_count + 2, grade_count + 4) {
    if rng.chance(0.6) { size = rng.between(tankful / 3, tankful) }  // Or it's like the last one.
    held = if tank < grade_count or rng.chance(0.3) { rng.between(size / 2, size) } else { 0 }
    text += ";tank T{tank} {size} t holds {held} t G{tank % grade_count}"
    if tank >= grade_count and rng.chance(0.5) { text += " test {rng.between(1, 12)} days" }
  }

  // Narrow ranges make near ties, where a cent decides.
  price_range = [3, 30_000][rng.below(2)]
  fee_range = [1, 100, 10_000 * tankful][rng.below(3)]
  for call in 0..port_count {
    text += ";port P{call}"
    for _ in 0..if rng.chance(0.15) { 0 } else { rng.between(1, grade_count + 1) } {
      price = Money.units(50_000 + rng.below(price_range))
      text += ";sells G{rng.below(grade_count)} at {price} fee {Money.units(rng.below(fee_range))}"
      text += " test {rng.below(5)} days"
    }

    for _ in 0..if rng.chance(0.3) { 2 } else { 1 } {
      tons = rng.below(if call == 0 { tankful / 2 } else { tankful })
      text += ";leg {rng.between(2, 9)} days burns {tons} t G{rng.below(grade_count)}"
      if rng.chance(0.15) { text += " reserve {rng.below(tankful / 2)} t" }
    }
  }

  voyage_of(text + ";port End")
}

// One grade, like tanks of which half start full, and like legs. It ends with the port End.
pub fn steady_lines(tank_count: Int, port_count: Int, tons: Int) -> Text {
  var text = "reserve 200 t"
  for tank in 1..=tank_count {
    text += ";tank T{tank} 500 t holds {if tank > tank_count / 2 { 0 } else { 500 }} t F"
  }

  for call in 1..=port_count {
    text += ";port P{call}; sells F at {500 + call * 37 % 100} fee 3000 test 3 days"
    text += ";leg 7 days burns {tons} t F"
  }

  text + ";port End"
}

// A voyage of one grade and up to 100 ports. Tests often tie, and a port may sell nothing.
pub fn one_grade_voyage(seed: u64) -> Voyage {
  var rng = random.new(seed), text = "reserve {rng.below(200)} t", room = 0
  for tank in 0..rng.between(3, 24) {
    size = [500, rng.between(100, 900)][rng.below(2)]
    held = if tank < 2 or rng.chance(0.5) { rng.between(size / 2, size) } else { 0 }
    text += ";tank T{tank} {size} t holds {held} t F test {if tank < 2 { 0 } else { rng.below(3) }} days"
    room += size
  }

  most = room * rng.between(20, 45) / 100
  for call in 0..[rng.between(1, 100), 100][rng.below(2)] {
    text += ";port P{call}"
    for _ in 0..if rng.chance(0.05) { 0 } else { rng.between(1, 3) } {
      text += ";sells F at {rng.between(500, 520)} fee {rng.below(20_000)} test {rng.below(4)} days"
    }

    for _ in 0..if rng.chance(0.1) { 2 } else { 1 } {
      text += ";leg {rng.between(4, 9)} days burns {rng.between(most / 2, most)} t F"
    }
  }

  voyage_of(text + ";port End; sells F at 0 fee 0 test 0 days")
}

// A voyage on which each tank takes one of `grade_count` grades, and starts with no other. If
// `only` names a grade, the others' tanks and offers are left out, and their legs burn nothing.
pub fn separate_voyage(seed: u64, grade_count: Int, only: Int? = none) -> Voyage {
  var rng = random.new(seed), text = "reserve 0 t"
  for tank in 0..3 * grade_count {
    grade = tank % grade_count
    size = rng.between(300, 700)
    held = if tank < 2 * grade_count { size } else { 0 }
    if (only else grade) == grade {
      text += ";tank T{tank} {size} t holds {held} t G{grade}; takes G{grade}"
    }
  }

  for call in 0..rng.between(8, 14) {
    text += ";port P{call}"
    for grade in 0..grade_count {
      for _ in 0..if rng.chance(0.2) { 0 } else { rng.between(1, 2) } {
        terms = "at {rng.between(500, 700)} fee {rng.below(5000)} test {rng.below(4)} days"
        if (only else grade) == grade { text += ";sells G{grade} {terms}" }
      }
    }

    for grade in 0..grade_count {
      text += ";leg {rng.between(3, 8)} days burns "
      tons = rng.between(100, 650)
      text += if only is some(kept) and kept != grade {
        "0 t G{kept}"
      } else {
        "{tons} t G{grade} reserve 50 t"
      }
    }
  }

  voyage_of(text + ";port End")
}

// The same voyage, with most tanks limited to some of its grades.
pub fn with_takes(take voyage: Voyage, seed: u64) -> Voyage {
  var rng = random.new(~seed), intakes = List<Intake>()
  for edit tank in voyage.tanks {
    if rng.chance(0.7) {  // Or it's like the last one.
      intakes.clear()
      for grade in 0..voyage.grades.size {
        if rng.chance(0.7) { intakes.push(Intake { grade }) }
      }
    }

    tank.intakes = intakes
  }

  voyage
}

// The voyage that `with_takes` gives, with many cleanings, which cost up to twice `cents`. An empty
// tank may have last held any grade, or none.
fn with_cleanings(voyage: Voyage, seed: u64, cents: Int) -> Voyage {
  var rng = random.new(seed ^ 1), limited = with_takes(voyage, seed)
  var cleanings: List<Cleaning?> = List.filled(voyage.grades.size, none)
  for edit tank in limited.tanks {
    for edit intake in tank.intakes {
      if rng.chance(0.6) {  // Or it's like the last tank's.
        cleaning = Cleaning { days: rng.below(4), cost: Money.units(rng.below(3) * cents) }
        cleanings[intake.grade] = if rng.chance(0.8) { cleaning } else { none }
      }

      intake.cleaning = cleanings[intake.grade]
    }

    if tank.tons == 0 {
      last = Fuel { grade: rng.below(voyage.grades.size), tested_on: 0 }
      tank.fuel = if rng.chance(0.5) { last } else { none }
    }
  }

  limited
}

// A small voyage's tons cost up to 9.00 each, and its fees up to 8.00. So a cleaning of 3.00 or
// 6.00 is sometimes worth its cost, and sometimes isn't.
pub fn small_voyage_with_cleanings(seed: u64) -> Voyage {
  with_cleanings(small_voyage(seed), seed, cents: 3_00)
}

pub type Kind = no_takes | cleaned

// A varied voyage of 3 to 5 ports. Its cleanings cost from a few cents to about a tankful.
pub fn Kind.varied_voyage(self, seed: Size) -> Voyage {
  voyage = varied_voyage(u64(seed), 3 + seed % 3)
  cents = [1, 1_000, 20_000][seed / 3 % 3] * voyage.tanks[0].capacity
  match self {
    :no_takes => voyage
    :cleaned => with_cleanings(voyage, u64(seed), cents)
  }
}
