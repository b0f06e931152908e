// Finds the values, each 0 or more, that meet some linear equations with the least squared error.
//
// This is Lawson and Hanson's method. It frees one unknown at a time from 0, solves for the free
// ones, and pins any that would go negative back at 0. The equations are only ever rotated, which
// changes no sum of squares. The normal equations would be shorter, but they lose half the digits,
// and then can't tell close relatives apart.

// The terms should add up to the target, once each factor is multiplied by its unknown's value.
pub data Equation { terms: List<Term>, target: F64 }
pub data Term { unknown: Size, factor: F64 }

// An equation with a factor for every unknown.
data Row { factors: List<F64>, target: F64 }

// An error in the targets changes the unknown's value by at most `sensitivity` times as much.
data Free { unknown: Size, sensitivity: F64 }

pub type Solver {
  // The best value of each unknown. One that would be only rounding error is exactly 0.
  pub readonly values: List<F64>,
  is_excluded: List<Bool>,
  // These make a triangle: the factor of free[n] is 0 in every row after rows[n].
  free: List<Free>,
  rows: List<Row>,
  // The Euclidean lengths of each unknown's factors, and of the targets.
  lengths: List<F64>,
  target_length: F64,
  // How far rounding may have moved the factors or the targets, as a fraction of their length.
  rounding: F64,
}

// Squares mustn't overflow or vanish, so the greatest target, and each unknown's greatest factor,
// should be about 1.
pub fn Solver.new(equations: [Equation], unknowns: Size) -> Solver {
  rows = condensed(equations, unknowns)
  var solver = Solver {
    values: List.filled(unknowns, 0.0),
    is_excluded: List.filled(unknowns, false),
    free: [],
    lengths: List.filled_by(unknowns, at => rows.sum(row => square(row.factors[at])).sqrt()),
    target_length: length_of_targets(rows),
    rounding: 8.0 * F64.epsilon() * F64(equations.size + unknowns).sqrt(),
    rows,
  }

  solver.solve()
  solver
}

// Keeps an unknown at 0 from now on, and finds the best values of all the others.
pub fn Solver.exclude(edit self, unknown: Size) {
  @is_excluded[unknown] = true
  @pin(unknown)
  @solve()
}

fn square(number: F64) -> F64 { number * number }

fn length_of_targets(rows: [Row]) -> F64 { rows.sum(row => square(row.target)).sqrt() }

// Rotates any number of equations into at most one row for each unknown, and a last one that holds
// the error that no values can remove.
fn condensed(equations: [Equation], unknowns: Size) -> List<Row> {
  var leading = List<Row?>.filled(unknowns, none), unmet = 0.0

  // The shortest go first, since they cost little until longer ones have filled the rows in.
  for equation in equations.sorted_by(equation => equation.terms.size) {
    var row = Row { factors: List.filled(unknowns, 0.0), target: equation.target }
    for term in equation.terms { row.factors[term.unknown] += term.factor }
    unmet += square(absorb(edit leading, row))
  }

  leading.push(Row { factors: List.filled(unknowns, 0.0), target: unmet.sqrt() })
  leading.filter_map(row => row)
}

// Rotates a row into the others, and returns what's left of its target. The first factor that isn't
// 0 in leading[n] is that of unknown n.
fn absorb(edit leading: [Row?], take row: Row) -> F64 {
  for unknown in 0..leading.size {
    if row.factors[unknown] == 0.0 { continue }
    if edit leading[unknown] is some(upper) {
      rotate(edit upper, edit row, unknown)
    } else {
      leading[unknown] = row
      return 0.0
    }
  }

  row.target
}

// A Givens rotation, which makes an unknown's factor 0 in the lower row.
fn rotate(edit upper: Row, edit lower: Row, unknown: Size) {
  require upper.factors.size == lower.factors.size

  if lower.factors[unknown] == 0.0 { return }
  (cosine, sine) = direction(upper.factors[unknown], lower.factors[unknown])
  for at in 0..upper.factors.size {
    (a, b) = (upper.factors[at], lower.factors[at])
    upper.factors[at] = cosine * a + sine * b
    lower.factors[at] = cosine * b - sine * a
  }

  (a, b) = (upper.target, lower.target)
  upper.target = cosine * a + sine * b
  lower.target = cosine * b - sine * a
  lower.factors[unknown] = 0.0
}

// Scales a vector to a length of 1. Any other length would change the weight of the rotated rows.
fn direction(x: F64, y: F64) -> (F64, F64) {
  length = x.hypot(y)
  if length >= F64.smallest_normal() { return (x / length, y / length) }

  // That length has lost digits, so the vector is magnified first. A power of two rounds nothing.
  (large_x, large_y) = (x / F64.smallest_normal(), y / F64.smallest_normal())
  large_length = large_x.hypot(large_y)
  (large_x / large_length, large_y / large_length)
}

fn Solver.solve(edit self) {
  @descend()

  // Later unknowns can take over an earlier one's work, and leave it only rounding error. So each
  // that's doubtful is pinned, once, and comes back only if it's needed.
  var doubted = Set<Size>()
  while @doubtful().first_where(unknown => not doubted.has(unknown)) is some(unknown) {
    doubted.add(unknown)
    @pin(unknown)
    @descend()
  }
}

// Frees unknowns until no other would lower the error.
fn Solver.descend(edit self) {
  @settle()

  // Each step lowers the error, so only rounding can bring a set of free unknowns back.
  var seen = Set<List<Size>>()
  while seen.add(@free.map(free => free.unknown).sorted()) {
    unknown = @most_helpful() else return
    @set_free(unknown)
    @settle()
  }
}

// The pinned unknown that lowers the error fastest, of those that do so by more than rounding
// could.
fn Solver.most_helpful(self) -> Size? {
  // The free unknowns meet the triangle's rows exactly, so all the error is in the rest.
  rest = @rows[@free.size..]
  var slopes = List.filled(@values.size, 0.0), squares = List.filled(@values.size, 0.0)
  for row in rest {
    for at, factor in row.factors {
      slopes[at] += factor * row.target
      squares[at] += factor * factor
    }
  }

  error = length_of_targets(rest)
  var best: Size? = none, to_beat = 0.0
  for at, slope in slopes {
    noise = @rounding * (squares[at].sqrt() * @target_length + @lengths[at] * error)
    if not @is_excluded[at] and slope > noise and slope / @lengths[at] > to_beat {
      best = at

      // The margin gives a tie to the first, however the targets were rounded.
      to_beat = slope / @lengths[at] * (1.0 + 1e-9)
    }
  }

  best
}

// The free unknowns that `most_helpful` might turn down if they were pinned. Such an unknown's
// factors below the triangle would have a length of 1 / sensitivity, or more.
fn Solver.doubtful(self) -> List<Size> {
  error = length_of_targets(@rows[@free.size..])
  @free.filter_map(free => {
    Free { unknown, sensitivity } = free
    noise = @rounding * sensitivity * (@target_length + sensitivity * @lengths[unknown] * error)
    if @values[unknown] <= noise { some(unknown) } else { none }
  })
}

// Moves the free unknowns to their best values, and pins each that reaches 0 on the way.
fn Solver.settle(edit self) {
  loop {
    ideal = @solve_triangle(@rows[..@free.size].map(row => row.target))
    var step = 1.0, blocked: Size? = none
    for at, free in @free {
      value = @values[free.unknown]
      if ideal[at] < 0.0 and value / (value - ideal[at]) <= step {
        step = value / (value - ideal[at])
        blocked = free.unknown
      }
    }

    // Rounding can take a value just past 0.
    for at, free in @free {
      @values[free.unknown] = max((1.0 - step) * @values[free.unknown] + step * ideal[at], 0.0)
    }

    @pin(blocked else return)
  }
}

// Returns the free unknowns' values, in their order, that give the triangle's rows these targets.
fn Solver.solve_triangle(self, targets: [F64]) -> List<F64> {
  var values = List.filled(@free.size, 0.0)
  for at in reverse 0..@free.size {
    factors = @rows[at].factors
    var left = targets[at]
    for later in at + 1..@free.size { left -= factors[@free[later].unknown] * values[later] }
    values[at] = left / factors[@free[at].unknown]
  }

  values
}

fn Solver.set_free(edit self, unknown: Size) {
  last = @free.size
  for at in reverse last + 1..@rows.size { rotate(edit @rows[at - 1], edit @rows[at], unknown) }
  @free.push(Free { unknown, sensitivity: 0.0 })

  // A sensitivity is the length of a row of the triangle's inverse, which has gained this column.
  // Pinning only shortens those rows.
  column = @solve_triangle(List.filled(last, 0.0) + [1.0])
  for at, response in column {
    @free[at].sensitivity = @free[at].sensitivity.hypot(response)
  }
}

fn Solver.pin(edit self, unknown: Size) {
  place = @free.find_where(free => free.unknown == unknown) else return
  @values[unknown] = 0.0
  @free.remove(place)
  for at in place..@free.size {
    rotate(edit @rows[at], edit @rows[at + 1], @free[at].unknown)
  }
}
