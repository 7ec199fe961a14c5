// What a voyage asks of one grade, as running totals.
import ./voyage { Voyage }

// Both lists have an item for each day, and one for the end of the voyage.
pub type Demand { pub readonly grade: Size, start: Int, burned: List<Int>, needed: List<Int> }

pub fn Demand.new(voyage: Voyage, grade: Size) -> Demand {
  var burned: List<Int> = [0], needed: List<Int> = [0]
  for day, needs in voyage.sea_days() {
    if needs.grade == grade {
      burned.push(burned[day] + needs.tons)
      missing = burned[day + 1] + needs.reserve - tested_aboard(voyage, grade, day)
      needed.push(max(needed[day], missing))
    } else {
      burned.push(burned[day])
      needed.push(needed[day])
    }
  }

  start = voyage.tanks.sum(tank => if tank.fuel?.grade == grade { tank.tons } else { 0 })
  Demand { grade, start, burned, needed }
}

// The tons of starting fuel whose test is back by this day, whether or not they've been burned.
fn tested_aboard(voyage: Voyage, grade: Size, day: Int) -> Int {
  voyage.tanks.sum(
    tank => if tank.fuel is some(fuel) and fuel.grade == grade and fuel.tested_on <= day {
      tank.tons
    } else {
      0
    }
  )
}

pub fn Demand.last_day(self) -> Int { @burned.size - 1 }

// The day may be past the end of the voyage, since a test can come back after it.
pub fn Demand.burned_before(self, day: Int) -> Int { @burned[min(day, @last_day())] }

// The tons that have to be bought, and tested before this day, to keep the reserve until then.
pub fn Demand.needed_before(self, day: Int) -> Int { @needed[min(day, @last_day())] }

// The tons that have to be bought for the whole voyage.
pub fn Demand.total(self) -> Int { @needed[@last_day()] }

// The tons aboard at the start of a day, tested or not, if `bought` tons have been bought.
pub fn Demand.aboard(self, day: Int, bought: Int) -> Int { @start + bought - @burned_before(day) }
