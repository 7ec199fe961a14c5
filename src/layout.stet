// A layout says which tanks are set aside for which offers, but not how much goes into them. A tank
// has to be empty by the time that it's set aside, and cleaned if the grade calls for it, even if
// it then gets nothing. Leaving out such a fill never makes a cleaning earlier or the bill higher.
import ./voyage { Cleaning, Voyage }

pub type Layout { tank_count: Size, cells: List<Bool> }

// Room for one delivery, in tanks that are all needed again on the same day, or never. For starting
// fuel, `offer` is none and `tons` is what's aboard.
pub data Lot { offer: Size?, tons: Int, tested_on: Int, empty_by: Int? }

// The layout that buys nothing.
pub fn Layout.new(voyage: Voyage) -> Layout {
  tank_count = voyage.tanks.size
  Layout { tank_count, cells: List.filled(voyage.offers.size * tank_count, false) }
}

pub fn Layout.has(self, offer: Size, tank: Size) -> Bool { @cells[offer * @tank_count + tank] }

pub fn Layout.set(edit self, offer: Size, tank: Size, is_set_aside: Bool) {
  @cells[offer * @tank_count + tank] = is_set_aside
}

// Each cell is an offer and a tank.
pub fn Layout.swap(edit self, a: (Size, Size), b: (Size, Size)) {
  @cells.swap(a.0 * @tank_count + a.1, b.0 * @tank_count + b.1)
}

pub fn Layout.size(self) -> Size { @cells.size }

pub fn Layout.uses(self, offer: Size) -> Bool {
  @cells[offer * @tank_count..(offer + 1) * @tank_count].has(true)
}

// The first offer that's bought, of any grade that this tank takes.
pub fn Layout.first_offer_for(self, voyage: Voyage, tank: Size) -> Size? {
  for number, offer in voyage.offers {
    if @uses(number) and voyage.tanks[tank].takes(offer.grade) { return number }
  }

  none
}

// The last offer before this one that the tank is set aside for.
pub fn Layout.offer_before(self, offer: Size, tank: Size) -> Size? {
  for earlier in reverse 0..offer {
    if @has(earlier, tank) { return earlier }
  }

  none
}

// The cleaning that a tank needs, if it's set aside for this offer.
pub fn Layout.cleaning_for(self, voyage: Voyage, offer: Size, tank: Size) -> Cleaning? {
  voyage.tanks[tank].cleaning_for(voyage.offers[offer].grade, @grade_before(voyage, offer, tank))
}

// The grade that the tank is last set aside for before this offer, or else that it first held.
pub fn Layout.grade_before(self, voyage: Voyage, offer: Size, tank: Size) -> Size? {
  earlier = @offer_before(offer, tank) else return voyage.tanks[tank].fuel?.grade
  voyage.offers[earlier].grade
}

// The day when a tank has to be empty, if it's set aside for this offer.
pub fn Layout.needed_on(self, voyage: Voyage, offer: Size, tank: Size) -> Int {
  voyage.tanks[tank].needed_on(voyage.offers[offer], @grade_before(voyage, offer, tank))
}

// Whether that day comes before the voyage starts, or before the tank's previous delivery.
pub fn Layout.is_too_soon(self, voyage: Voyage, offer: Size, tank: Size) -> Bool {
  free_from = @offer_before(offer, tank).map(earlier => voyage.offers[earlier].day) else 0
  @needed_on(voyage, offer, tank) < free_from
}

// Stops setting tanks aside for grades that they don't take, or can't be cleaned for in time.
pub fn Layout.drop_unfit(edit self, voyage: Voyage) {
  for tank, details in voyage.tanks {
    if details.intakes.is_empty() { continue }
    for number, offer in voyage.offers {
      if @has(number, tank)
          and (not details.takes(offer.grade) or @is_too_soon(voyage, number, tank)) {
        @set(number, tank, false)
      }
    }
  }
}

// What the cleanings for one grade cost.
pub fn Layout.cleaning_cents(self, voyage: Voyage, grade: Size) -> Int {
  var cents = 0
  for tank, details in voyage.tanks {
    if details.cleaning_for(grade, none) is none { continue }
    for number, offer in voyage.offers {
      if offer.grade == grade and @has(number, tank) {
        cents += @cleaning_for(voyage, number, tank)?.cost.units else 0
      }
    }
  }

  cents
}

// The lots of one grade, in the order of their tests. No tank may be set aside too soon.
pub fn Layout.lots(self, voyage: Voyage, grade: Size) -> List<Lot> {
  var lots = List<Lot>(), next_offer: List<Size?> = List.filled(@tank_count, none)
  for number in reverse 0..voyage.offers.size {
    offer = voyage.offers[number]
    first_lot = lots.size
    for tank in 0..@tank_count {
      if not @has(number, tank) { continue }
      next = replace(edit next_offer[tank], number)
      if offer.grade != grade { continue }
      empty_by = next.map(later => voyage.tanks[tank].needed_on(voyage.offers[later], grade))
      tons = voyage.tanks[tank].capacity
      if lots[first_lot..].find_where(lot => lot.empty_by == empty_by) is some(at) {
        lots[first_lot + at].tons += tons
      } else {
        lots.push(Lot { offer: number, tons, tested_on: offer.fuel().tested_on, empty_by })
      }
    }
  }

  for number, tank in voyage.tanks {
    if tank.starting_fuel() is some(fuel) and fuel.grade == grade {
      lots.push(Lot {
        offer: none,
        tons: tank.tons,
        tested_on: fuel.tested_on,
        empty_by: next_offer[number].map(later => tank.needed_on(voyage.offers[later], grade)),
      })
    }
  }

  lots.reverse()
  lots.sort_by(lot => lot.tested_on)
  lots
}
