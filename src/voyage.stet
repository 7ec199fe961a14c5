// What the engineer supplies: the ship's tanks, the route, and what each port sells. Grades, tanks,
// ports and offers are referred to by their positions in the Voyage's lists.

// These limits are far beyond any ship. They keep the cost of every voyage within an Int.
pub const max_tons = 100_000
pub const max_days = 3_650
pub const max_price = 100_000_000

pub type Tons = Int where 0 <= it <= max_tons
pub type Days = Int where 0 <= it <= max_days
pub type Money = Decimal(2)
pub type Price = Money where 0 <= it <= max_price

// The spelling and the line of the grade's first mention in the file.
pub data Grade { name: Text, line: Int }

// The fuel of one delivery. It may be burned from the start of the day `tested_on`.
pub data Fuel { grade: Size, tested_on: Int }

// It takes the `days` days just before a delivery, and the tank is empty throughout.
pub data Cleaning { days: Days, cost: Price }

// A grade that a tank may be filled with, and the cleaning that it needs after any other.
pub data Intake { grade: Size, cleaning: Cleaning? = none }

// `tons` and `fuel` are what the tank holds when the voyage starts. An empty tank may still name
// the last fuel that it held. With no `intakes`, it takes any grade.
pub data Tank {
  name: Text,
  capacity: Tons,
  tons: Tons = 0,
  fuel: Fuel? = none,
  intakes: List<Intake> = [],
} where tons <= capacity, tons == 0 or fuel is not none

// The ship calls at the start of `day`. The voyage starts on day 0.
pub data Port { name: Text, day: Days }

// A grade that's for sale at the port where the ship calls on `day`. The price is for one ton.
pub data Offer { day: Days, grade: Size, price: Price, fee: Price, test_days: Days }

pub data Leg { days: Days, grade: Size, tons: Tons, reserve: Tons } where days >= 1

// What one day of a leg burns, and the reserve that has to be left.
pub data SeaDay { grade: Size, tons: Tons, reserve: Tons }

// The grades are in the order that the file first names them. The ports, offers and legs are in the
// order that the ship meets them.
pub data Voyage {
  grades: List<Grade>,
  tanks: List<Tank>,
  ports: List<Port>,
  offers: List<Offer>,
  legs: List<Leg>,
}

// The ship calls only between legs, fuel is sold only at a call, and both are listed in order.
pub spec fn Voyage.is_in_order(self) -> Bool {
  every port in @ports {
    any done in 0..=@legs.size { port.day == @legs[..done].sum(leg => leg.days) }
  }
    and every offer in @offers {
      any port in @ports { port.day == offer.day }
    }
    and every at in 1..@ports.size { @ports[at - 1].day < @ports[at].day }
    and every at in 1..@offers.size { @offers[at - 1].day <= @offers[at].day }
}

pub fn Tank.starting_fuel(self) -> Fuel? {
  if @tons > 0 { @fuel } else { none }
}

pub fn Tank.takes(self, grade: Size) -> Bool {
  @intakes.is_empty() or @intakes.any(intake => intake.grade == grade)
}

// The cleaning that a fill of `grade` needs, given the last grade that the tank held.
pub fn Tank.cleaning_for(self, grade: Size, last_grade: Size?) -> Cleaning? {
  if last_grade == grade { return none }
  (try @intakes.first_where(intake => intake.grade == grade)).cleaning
}

// The day when the tank has to be empty for a delivery, given the last grade that it held.
pub fn Tank.needed_on(self, offer: Offer, last_grade: Size?) -> Int {
  offer.day - (@cleaning_for(offer.grade, last_grade)?.days else 0)
}

pub fn Tank.has_cleanings(self) -> Bool { @intakes.any(intake => intake.cleaning is not none) }

// Whether the file has any `takes` line.
pub fn Voyage.limits_grades(self) -> Bool { @tanks.any(tank => not tank.intakes.is_empty()) }

pub fn Offer.fuel(self) -> Fuel { Fuel { grade: @grade, tested_on: @day + @test_days } }

// The port that the ship is heading for on a day at sea.
pub fn Voyage.next_port(self, day: Int) -> read Port {
  @ports.first_where(port => port.day > day) else panic("a voyage ends in port")
}

// Rounds up, so that the reserve also holds for a ship that burns fractions of a ton.
fn Leg.burned_after(self, days: Days) -> Int { (@tons * days).ceil_div(@days) }

// Spreads the leg's consumption evenly over its days, in whole tons.
pub fn Leg.sea_days(self) -> List<SeaDay> {
  claim result.size == @days and result.sum(day => day.tons) == @tons
  claim every day in result { day.grade == @grade and day.reserve == @reserve }

  // The running total is never behind a ship that burns at a steady rate, nor a whole ton ahead.
  claim every elapsed in 0..=@days {
    0 <= result[..elapsed].sum(day => day.tons) * @days - @tons * elapsed < @days
  }

  // So no two days differ by more than a ton.
  claim every day in result { @tons / @days <= day.tons <= @tons / @days + 1 }

  var days = List<SeaDay>()
  for day in 0..@days {
    invariant days.size == day
    invariant days.sum(each => each.tons) == @burned_after(day)

    tons = @burned_after(day + 1) - @burned_after(day)
    days.push(SeaDay { grade: @grade, tons, reserve: @reserve })
  }

  days
}

// Whether the days from `first_day` on burn all of this leg, in its grade and with its reserve.
pub spec fn is_leg_at(days: [SeaDay], first_day: Int, leg: Leg) -> Bool {
  0 <= first_day <= days.size - leg.days
    and days[first_day..first_day + leg.days].sum(day => day.tons) == leg.tons
    and every day in first_day..first_day + leg.days {
      days[day].grade == leg.grade and days[day].reserve == leg.reserve
    }
}

// Whether each leg's days come right after those of the legs before it.
pub spec fn follows_legs(days: [SeaDay], legs: [Leg]) -> Bool {
  every number, leg in legs { is_leg_at(days, legs[..number].sum(each => each.days), leg) }
}

pub fn Voyage.sea_days(self) -> List<SeaDay> {
  claim result == @legs.flat_map(leg => leg.sea_days())
  claim result.size == @legs.sum(leg => leg.days)
  claim result.sum(day => day.tons) == @legs.sum(leg => leg.tons)
  claim follows_legs(result, @legs)

  var days = List<SeaDay>()
  for number, leg in @legs {
    invariant days.size == @legs[..number].sum(each => each.days)
    invariant follows_legs(days, @legs[..number])

    days.append(leg.sea_days())
  }

  days
}

test "a leg's tons are spread evenly, with the odd ones early" {
  leg = Leg { days: 4, grade: 0, tons: 10, reserve: 0 }
  expect leg.sea_days().map(day => day.tons) == [3, 2, 3, 2]
}
