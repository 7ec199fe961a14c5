// A layout says which tanks are set aside for which offers, but not how much goes into them. A tank
// has to be empty by the time that it's set aside, even if it then gets nothing.
import ./voyage { Days, Voyage }

pub type Layout { tank_count: Size, cells: List<Bool> }

// Room for one delivery, in tanks that are all needed again on the same day, or never. For starting
// fuel, `offer` is none and `tons` is what's aboard.
pub data Lot { offer: Size?, tons: Int, tested_on: Int, empty_by: Days? }

// The layout that buys nothing.
pub fn Layout.new(voyage: Voyage) -> Layout {
  tank_count = voyage.tanks.size
  Layout { tank_count, cells: List.filled(voyage.offers.size * tank_count, false) }
}

pub fn Layout.has(self, offer: Size, tank: Size) -> Bool { @cells[offer * @tank_count + tank] }

pub fn Layout.set(edit self, offer: Size, tank: Size, is_set_aside: Bool) {
  @cells[offer * @tank_count + tank] = is_set_aside
}

// Each cell is an offer and a tank.
pub fn Layout.swap(edit self, a: (Size, Size), b: (Size, Size)) {
  @cells.swap(a.0 * @tank_count + a.1, b.0 * @tank_count + b.1)
}

pub fn Layout.size(self) -> Size { @cells.size }

pub fn Layout.uses(self, offer: Size) -> Bool {
  @cells[offer * @tank_count..(offer + 1) * @tank_count].has(true)
}

// The first offer that's bought, of any grade that this tank takes.
pub fn Layout.first_offer_for(self, voyage: Voyage, tank: Size) -> Size? {
  for number, offer in voyage.offers {
    if @uses(number) and voyage.tanks[tank].takes(offer.grade) { return number }
  }

  none
}

// Stops setting tanks aside for grades that they don't take.
pub fn Layout.drop_untaken(edit self, voyage: Voyage) {
  for tank, details in voyage.tanks {
    if details.intakes.is_empty() { continue }
    for number, offer in voyage.offers {
      if @has(number, tank) and not details.takes(offer.grade) { @set(number, tank, false) }
    }
  }
}

pub fn Layout.last_offer(self, tank: Size) -> Size? {
  for offer in reverse 0..@cells.size / @tank_count {
    if @has(offer, tank) { return offer }
  }

  none
}

// The lots of one grade, in the order of their tests.
pub fn Layout.lots(self, voyage: Voyage, grade: Size) -> List<Lot> {
  var lots = List<Lot>(), next_fill: List<Days?> = List.filled(@tank_count, none)
  for number in reverse 0..voyage.offers.size {
    offer = voyage.offers[number]
    first_lot = lots.size
    for tank in 0..@tank_count {
      if not @has(number, tank) { continue }
      empty_by = replace(edit next_fill[tank], offer.day)
      if offer.grade != grade { continue }
      tons = voyage.tanks[tank].capacity
      if lots[first_lot..].find_where(lot => lot.empty_by == empty_by) is some(at) {
        lots[first_lot + at].tons += tons
      } else {
        lots.push(Lot { offer: number, tons, tested_on: offer.fuel().tested_on, empty_by })
      }
    }
  }

  for number, tank in voyage.tanks {
    if tank.starting_fuel() is some(fuel) and fuel.grade == grade {
      lots.push(Lot {
        offer: none,
        tons: tank.tons,
        tested_on: fuel.tested_on,
        empty_by: next_fill[number],
      })
    }
  }

  lots.reverse()
  lots.sort_by(lot => lot.tested_on)
  lots
}
