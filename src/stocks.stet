// The fuel in each tank as a voyage goes on, and how a day burns it. The logbook checks the result,
// so it keeps its own account of the tanks.
import ./voyage { Fuel, SeaDay, Tons, Voyage }

// A day after every voyage, for a tank that's never needed again.
pub const no_deadline = Int.max_value()

// The fuel in a tank, and the day when that tank is next cleaned or filled.
pub data Stock { tank: Size, tons: Tons, fuel: Fuel?, empty_by: Int = no_deadline }

// The usual order, in which the least goes first. Burning the tank that's needed soonest empties
// every tank in time, if any order does. After that the older fuel goes first, and then the tank
// with the fewest tons, so that the engine stays on one until it's dry. The first in the file wins
// any tie that's left.
pub fn Stock.turn(self) -> (Int, Int, Int, Int) {
  (@empty_by, @fuel?.tested_on else 0, @tons, @tank)
}

pub fn Stock.is_usable(self, day: Int, grade: Size) -> Bool {
  @fuel is some(fuel) and fuel.grade == grade and fuel.tested_on <= day
}

// Each tank as the voyage starts, with no deadline.
pub fn starting_stocks(voyage: Voyage) -> List<Stock> {
  var stocks = List<Stock>()
  for number, tank in voyage.tanks {
    stocks.push(Stock { tank: number, tons: tank.tons, fuel: tank.fuel })
  }

  stocks
}

pub data Burn { tank: Size, tons: Tons }

// Takes a day's tons from the usable tanks, in the usual order, and returns what each one gave.
pub fn burn_day(edit stocks: [Stock], day: Int, needs: SeaDay) -> List<Burn> {
  var in_turn = stocks.filter(stock => stock.tons > 0 and stock.is_usable(day, needs.grade))
  in_turn.sort_by(stock => stock.turn())
  var burns = List<Burn>(), left = needs.tons
  for stock in in_turn {
    if left == 0 { break }
    tons = min(left, stock.tons)
    stocks[stock.tank].tons -= tons
    left -= tons
    burns.push(Burn { tank: stock.tank, tons })
  }

  burns
}
