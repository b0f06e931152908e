import random { Rng }
import ./generators { partly_vanishing }

// Each column has one unknown's factors.
fn solver_for(columns: [List<F64>], targets: [F64]) -> Solver {
  equations = List.filled_by(targets.size, at => Equation {
    terms: List.filled_by(columns.size, unknown => Term { unknown, factor: columns[unknown][at] }),
    target: targets[at],
  })

  Solver.new(equations, columns.size)
}

fn Solver.rounded(self) -> List<F64> { @values.map(value => value.round_to(12)) }

test "the values have the least squared error, and don't go below 0" {
  expect solver_for([[1.0, 1.0, 0.0], [0.0, 1.0, 1.0]], [5.0, 4.0, 2.0]).rounded() == [4.0, 1.0]
  expect solver_for([[1.0, 0.0], [1.0, 1.0]], [1.0, 3.0]).rounded() == [0.0, 2.0]
}

test "an unknown at 0 takes over from one that's excluded" {
  var solver = solver_for([[1.0, 0.0], [1.0, 1.0]], [1.0, 3.0])
  solver.exclude(1)
  expect solver.rounded() == [1.0, 0.0]
}

fn combined(columns: [List<F64>], values: [F64]) -> List<F64> {
  var totals = List.filled(columns[0].size, 0.0)
  for unknown, column in columns {
    for at, factor in column { totals[at] += factor * values[unknown] }
  }

  totals
}

// The columns differ from a common one by up to about 10^-closeness. Small whole numbers make them
// tie and depend on each other.
fn relatives(edit rng: Rng, count: Count, size: Count, closeness: Closeness) -> List<List<F64>> {
  common = List.filled_by(size, _ => if closeness == 0 { 0.0 } else { rng.float() })
  List.filled_by(count, _ => {
    spread = F64.from_decimal(1, -rng.below(closeness + 1))
    common.map(factor => factor + spread * F64(rng.below(3)))
  })
}

type Count = Int where 1 <= it <= 12
type Closeness = Int where 0 <= it <= 16

test "no value can be improved, as unknowns are excluded one by one" (
  seed: u32,
  count: Count,
  size: Count,
  closeness: Closeness,
) {
  var rng = random.new(seed)
  columns = relatives(edit rng, count, size, closeness)
  expect_best_values(columns, List.filled_by(size, _ => F64(rng.below(4))))
}

test "no value can be improved, however small some factors and targets are" (
  seed: u32,
  count: Count,
  size: Count,
) {
  var rng = random.new(seed)
  columns = List.filled_by(count, _ => partly_vanishing(edit rng, size))
  expect_best_values(columns, partly_vanishing(edit rng, size))
}

// The error is convex, so it's least just where no change to one value lowers it.
fn expect_best_values(columns: [List<F64>], targets: [F64]) {
  (count, size) = (columns.size, targets.size)
  var solver = solver_for(columns, targets)
  for excluded in 0..count {
    expect solver.values[..excluded].all(value => value == 0.0)
    totals = combined(columns, solver.values)
    for unknown in excluded..count {
      slope = List.filled_by(size, at => columns[unknown][at] * (targets[at] - totals[at])).sum()
      value = solver.values[unknown]
      expect value >= 0.0 and slope <= 1e-12 and (value == 0.0 or slope >= -1e-12)
    }

    solver.exclude(excluded)
  }
}

test "equations that can be met exactly are, however alike their unknowns" (
  seed: u32,
  count: Count,
  size: Count,
  closeness: Closeness,
) {
  var rng = random.new(seed)
  columns = relatives(edit rng, count, size, closeness)
  targets = combined(columns, List.filled_by(count, _ => F64(rng.below(2)) * rng.float()))
  for at, total in combined(columns, solver_for(columns, targets).values) {
    expect total.is_near(targets[at], 1e-13 * targets.sum())
  }
}

// The last column is nearly the sum of the others, so it's freed first, and then isn't needed.
test "a value that's only rounding error is exactly 0, with or without an error left" (seed: u32) {
  var rng = random.new(seed)
  (a, b) = (1.0 + rng.float(), 1.0 + rng.float())
  for extra in [0.3, 1e-3, 1e-6] {
    columns: List<List<F64>> = [
      [1.0, 1.0, 0.0, 0.0, 0.0],
      [0.0, 0.0, 1.0, 1.0, 0.0],
      [1.0, 1.0, 1.0, 1.0, extra],
    ]
    for error in [0.0, 0.5] {
      values = solver_for(columns, [a + error, a - error, b, b, 0.0]).values
      expect values[0].is_near(a, 1e-14) and values[1].is_near(b, 1e-14) and values[2] == 0.0
    }
  }
}
