// Why no pairing beats the one that `best_pairing` returns. The full table of the usual dynamic
// program bounds every pairing, and each row that the code keeps is as good as that table's.

part of pairing

spec data Grid { query: PeakList, entry: PeakList, tolerance: Distance, shift: Distance }

spec fn Grid.gain(self, i: Int, j: Int) -> Int {
  claim 0 <= result <= worth(@query, @entry, i, j)

  if not (0 <= i < @query.peaks.size and 0 <= j < @entry.peaks.size) { return 0 }
  if @allows(Pair { query: i, entry: j }) { worth(@query, @entry, i, j) } else { 0 }
}

spec fn Grid.allows(self, pair: Pair) -> Bool {
  is_within_tolerance(pair, @query, @entry, @tolerance, @shift)
}

// The greatest agreement between the query's first i peaks and the entry's first j.
spec fn Grid.optimum(self, i: Int, j: Int) -> Int {
  decreases max(i, 0) + max(j, 0)
  claim result >= 0

  if i <= 0 or j <= 0 { return 0 }
  paired = @optimum(i - 1, j - 1) + @gain(i - 1, j - 1)
  max(paired, max(@optimum(i - 1, j), @optimum(i, j - 1)))
}

proof fn optimum_is_unbeaten(grid: Grid) {
  spec most = grid.optimum(grid.query.peaks.size, grid.entry.peaks.size)

  claim is_unbeaten(most, grid.query, grid.entry, grid.tolerance, grid.shift)

  prove every rival: List<Pair> {
    if are_in_order(rival) and rival.all(pair => grid.allows(pair)) {
      agreement_of(rival, grid.query, grid.entry) <= most
    }
  } by {
    optimum_bounds(grid, rival, grid.query.peaks.size, grid.entry.peaks.size)
  }
}

proof fn optimum_bounds(grid: Grid, pairs: [Pair], i: Int, j: Int) {
  require are_in_order(pairs)
  require every pair in pairs { grid.allows(pair) and pair.query < i and pair.entry < j }
  decreases max(i, 0) + max(j, 0)
  claim agreement_of(pairs, grid.query, grid.entry) <= grid.optimum(i, j)

  if pairs.last() is some(last) {
    if last.query < i - 1 {
      optimum_bounds(grid, pairs, i - 1, j)
    } else if last.entry < j - 1 {
      optimum_bounds(grid, pairs, i, j - 1)
    } else {
      optimum_bounds(grid, pairs[..pairs.size - 1], i - 1, j - 1)
    }
  }
}

// A row's last chain stands for all those beyond it.
spec fn cell(row: [Chain], n: Int) -> Int { row.get(min(n, row.size - 1))?.agreement else 0 }

// The row is as good as the full table's, for the query's first i peaks.
spec fn Grid.is_met(self, row: [Chain], i: Int) -> Bool {
  every n in 0..=@entry.peaks.size { @optimum(i, n) <= cell(row, n) }
}

spec fn rises_until(row: [Chain], end: Int) -> Bool {
  every n in 1..min(end, row.size) { row[n - 1].agreement <= row[n].agreement }
}

spec fn improves_on(row: [Chain], above: [Chain]) -> Bool {
  row.size >= above.size and every n in 0..row.size { cell(above, n) <= row[n].agreement }
}

// The row is as good as pairing the query's peak i with any of the entry's in this range.
spec fn Grid.has_tried(self, row: [Chain], above: [Chain], i: Int, start: Int, end: Int) -> Bool {
  0 <= start and end < row.size and every j in start..end {
    cell(above, j) + worth(@query, @entry, i, j) <= row[j + 1].agreement
  }
}

// The row follows from the one above, where the query's peak i has partners only in this range.
spec fn Grid.is_next_row(self, above: [Chain], row: [Chain], i: Int, start: Int, end: Int) -> Bool {
  i >= 0
    and above.size > 0
    and improves_on(row, above)
    and rises_until(row, row.size)
    and @has_tried(row, above, i, start, end)
    and every j in 0..@entry.peaks.size { start <= j < end or @gain(i, j) == 0 }
}

// By induction along the row: a cell is as good as the one before it, the one above it, and its
// pair.
proof fn row_is_met(grid: Grid, above: [Chain], row: [Chain], i: Int, start: Int, end: Int) {
  require grid.is_met(above, i), grid.is_next_row(above, row, i, start, end)
  claim grid.is_met(row, i + 1)
}
