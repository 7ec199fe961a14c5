// Linear programming in exact arithmetic, by the dual simplex method, for the linear model.
import ./helpers { positions }

pub type Bound = at_most | exactly | at_least

// Says what the variables at these positions add up to.
pub data Rule { variables: List<Size>, bound: Bound, total: Int }

// An equation, which says that the sum of each factor times its variable is `total`.
type Row { factors: List<Int>, total: Int }

// Every variable is at least 0, and those that are `pinned` are 0. Each rule adds a variable for
// its slack. `rows[i]` gives the value of the variable `basis[i]`, and the last row gives minus the
// cost. All the rows are multiplied by `scale`, which keeps them whole.
pub type Tableau { rows: List<Row>, basis: List<Size>, pinned: List<Bool>, scale: Int = 1 }

// No price may be negative.
pub fn Tableau.new(prices: [Int], rules: [Rule]) -> Tableau {
  width = prices.size + rules.size
  var tableau = Tableau { rows: [], basis: [], pinned: List.filled(width, false) }
  for number, rule in rules {
    slack = prices.size + number
    sign = if rule.bound == :at_least { -1 } else { 1 }
    var factors = List.filled(width, 0)
    for variable in rule.variables { factors[variable] = sign }
    factors[slack] = 1
    tableau.rows.push(Row { factors, total: sign * rule.total })
    tableau.basis.push(slack)
    tableau.pinned[slack] = rule.bound == :exactly
  }

  tableau.rows.push(Row { factors: List.filled_by(width, at => prices.get(at) else 0), total: 0 })
  tableau
}

pub fn Tableau.pin(edit self, variable: Size) { @pinned[variable] = true }

// Returns the least cost, rounded up, or none if the rules can't be kept for less than `limit`.
pub fn Tableau.solve(edit self, limit: Int) -> Int? {
  loop {
    cost = (-@rows[@basis.size].total).ceil_div(@scale)
    if cost >= limit { return none }  // A pivot never lowers the cost.
    row = @broken_row() else return cost
    if @rows[row].total < 0 { @rows[row].negate() }
    @pivot(row, try @entering_variable(row))
  }
}

// The variables that are above 0, once it's solved.
pub fn Tableau.in_use(self) -> List<Size> {
  positions(@basis, (row, _) => @rows[row].total > 0).map(row => @basis[row])
}

// Taking the lowest variable, here and below, is Bland's rule. It keeps the method from cycling.
fn Tableau.broken_row(self) -> Size? {
  positions(
    @basis,
    (row, variable) => @rows[row].total < 0 or (@rows[row].total > 0 and @pinned[variable]),
  ).min_by(row => @basis[row])
}

// The variable that makes up the row's total most cheaply.
fn Tableau.entering_variable(self, row: Size) -> Size? {
  factors = @rows[row].factors
  prices = @rows[@basis.size].factors
  var best: Size? = none
  for variable, factor in factors {
    if factor <= 0 or @pinned[variable] { continue }
    if best is some(other) and prices[other] * factor <= prices[variable] * factors[other] {
      continue
    }

    best = variable
  }

  best
}

// The divisions are exact (Bareiss).
fn Tableau.pivot(edit self, at: Size, variable: Size) {
  source = copy @rows[at]
  scale = source.factors[variable]
  for number in 0..@rows.size {
    edit row = @rows[number]
    times = row.factors[variable]
    if number == at or (times == 0 and scale == @scale) { continue }
    for column, factor in source.factors {
      row.factors[column] = (row.factors[column] * scale - factor * times) / @scale
    }

    row.total = (row.total * scale - source.total * times) / @scale
  }

  @basis[at] = variable
  @scale = scale
}

fn Row.negate(edit self) {
  for edit factor in @factors { factor = -factor }
  @total = -@total
}

test "the cheapest mix may be in fractions, and pinning a variable can rule out every mix" {
  pairs: List<List<Size>> = [[0, 1], [1, 2], [0, 2]]
  var tableau =
    Tableau([10, 10, 11], pairs.map(variables => Rule { variables, bound: :at_least, total: 1 }))
  expect tableau.solve(99) == 16  // Half of each costs 15.5.
  tableau.pin(0)
  expect tableau.solve(99) == 21
  tableau.pin(1)
  expect tableau.solve(99) is none
}
