// Splits a voyage into groups of grades that share no tank. What's bought for one group can't help
// or hinder another, so each can be searched by itself.
import ./layout { Layout }
import ./lists { positions }
import ./voyage { Fuel, Intake, Leg, Offer, Tank, Voyage }

// `voyage` has just the group's grades, tanks and offers, and the other grades' legs burn nothing.
// `tanks` and `offers` are their positions in the whole voyage.
pub type Group { pub readonly voyage: Voyage, tanks: List<Size>, offers: List<Size> }

pub fn groups_of(voyage: Voyage) -> List<Group> {
  // Each grade's group is known by one of its grades.
  var leaders = List.filled_by(voyage.grades.size, grade => Size(grade))
  for tank in voyage.tanks {
    joined =
      positions(voyage.grades, (grade, _) => may_hold(tank, grade)).map(grade => leaders[grade])
    for edit leader in leaders {
      if joined.has(leader) { leader = joined[0] }
    }
  }

  positions(leaders, (grade, leader) => leader == grade)
    .map(leader => Group(voyage, positions(leaders, (_, each) => each == leader)))
}

// Starting fuel counts even if the tank doesn't take it, since it has to be burned to make way.
fn may_hold(tank: Tank, grade: Size) -> Bool {
  tank.takes(grade) or tank.starting_fuel()?.grade == grade
}

fn Group.new(whole: Voyage, grades: [Size]) -> Group {
  tanks = positions(whole.tanks, (_, tank) => grades.any(grade => may_hold(tank, grade)))
  offers = positions(whole.offers, (_, offer) => grades.has(offer.grade))
  voyage = Voyage {
    grades: grades.map(grade => whole.grades[grade]),
    tanks: tanks.map(tank => tank_within(grades, whole.tanks[tank])),
    ports: whole.ports,
    offers: offers.map(offer => Offer {
      ..whole.offers[offer],
      grade: within(grades, whole.offers[offer].grade),
    }),
    legs: whole.legs.map(leg => leg_within(grades, leg)),
  }

  Group { voyage, tanks, offers }
}

fn within(grades: [Size], grade: Size) -> Size {
  grades.find(grade) else panic("the grade is one of the group's")
}

// An empty tank that last held another group's grade needs the same cleanings as if it named none.
fn tank_within(grades: [Size], tank: Tank) -> Tank {
  fuel: Fuel? = if tank.fuel is some(held) and grades.find(held.grade) is some(grade) {
    Fuel { ..held, grade }
  } else {
    none
  }

  intakes = tank.intakes.map(intake => Intake { ..intake, grade: within(grades, intake.grade) })
  Tank { ..tank, fuel, intakes }
}

fn leg_within(grades: [Size], leg: Leg) -> Leg {
  grade = grades.find(leg.grade) else return Leg { days: leg.days, grade: 0, tons: 0, reserve: 0 }
  Leg { ..leg, grade }
}

// Copies the group's own layout into that of the whole voyage.
pub fn Group.add_to(self, edit whole: Layout, own: Layout) {
  for own_offer, offer in @offers {
    for own_tank, tank in @tanks { whole.set(offer, tank, own.has(own_offer, own_tank)) }
  }
}
