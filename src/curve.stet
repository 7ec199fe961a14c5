// A cost for each number of tons, kept as straight pieces. It has gaps where there's no such cost.

// Covers `from..=to`. It costs `cents` at `from`, and `slope` more for each further ton.
pub data Piece { from: Int, to: Int, cents: Int, slope: Int }

// The pieces are in order, and overlap at most at their ends.
pub data Curve { pieces: List<Piece> }

fn Piece.at(self, tons: Int) -> Int { @cents + (tons - @from) * @slope }

// `costs[i]` is the cost of `first + i` tons.
pub fn Curve.through(first: Int, costs: [Int?]) -> Curve {
  var pieces = List<Piece>()
  for offset, cost in costs {
    cents = cost else continue
    tons = first + offset
    if edit pieces.last() is some(last) and last.to == tons - 1 {
      if last.from == last.to { last.slope = cents - last.cents }
      if last.at(tons) == cents {
        last.to = tons
        continue
      }
    }

    pieces.push(Piece { from: tons, to: tons, cents, slope: 0 })
  }

  Curve { pieces }
}

// The least that the two curves add up to, or none if they share no number of tons.
pub fn Curve.least_sum(self, other: Curve) -> Int? {
  var least: Int? = none
  for piece in @pieces {
    first = other.pieces.partition_point(each => each.to < piece.from)
    for overlapping in other.pieces[first..] {
      if overlapping.from > piece.to { break }
      is_rising = piece.slope + overlapping.slope >= 0
      tons = if is_rising {
        max(piece.from, overlapping.from)
      } else {
        min(piece.to, overlapping.to)
      }

      least = cheaper(least, piece.at(tons) + overlapping.at(tons))
    }
  }

  least
}

pub fn cheaper(cost: Int?, other: Int) -> Int { min(cost else other, other) }

test "the least sum is the least over every ton" (a: List<u8?>, b: List<u8?>, offset: u8) {
  // Few different costs make long pieces.
  left: List<Int?> = a.map(cost => cost.map(each => Int(each) % 4))
  right: List<Int?> = b.map(cost => cost.map(each => Int(each) % 4))
  shift = Int(offset) % 3
  var sums = List<Int>()
  for at, cost in right {
    if cost is some(x) and left.get(at + shift) is some(some(y)) { sums.push(x + y) }
  }

  expect Curve.through(0, left).least_sum(Curve.through(shift, right)) == sums.min()
}
