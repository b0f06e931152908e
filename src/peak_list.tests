test "peaks are put in order of position, and then of strength" {
  list = PeakList.of([(5.0, 2.0), (-1.0, 0.0), (5.0, 1.0)])
  expect list.peaks.map(peak => (peak.position, peak.strength))
    == [(-1.0, 0.0), (5.0, 1.0), (5.0, 2.0)]
}

test "a bad number is refused, by its index in the caller's list" {
  bad = each(F64.nan(), F64.infinity(), -F64.infinity())
  expect PeakList.of([(9.0, 1.0), (bad, 1.0)]) fails :position(1)
  expect PeakList.of([(9.0, 1.0), (1.0, bad)]) fails :strength(1)
  expect PeakList.of([(9.0, -1e-300), (1.0, 1.0)]) fails :strength(0)
}

expect "{BadPeak.position(2)}" == "the peak at index 2 needs a finite position"

test "weights don't depend on the unit of strength, even at the ends of a float's range" {
  unit = each(1.0, 0.1, 4e307, 1e-300, 5e-324)
  expect PeakList.of([(1.0, 3.0 * unit), (2.0, 4.0 * unit)]).weights == [644_245_094, 858_993_459]
}

test "only a peak of no strength has no weight" {
  expect PeakList.of([(1.0, 1e300), (2.0, 1e-300), (3.0, 0.0)]).weights == [unit_length, 1, 0]
  expect PeakList.of([(1.0, 0.0)]).weights == [0]
  expect PeakList.of([]).weights.is_empty()
}

test "any peaks are either refused or all kept, in order" (peaks: List<Peak>) {
  list = PeakList.new(peaks) catch _ { return }
  expect list.peaks.size == peaks.size and peaks.all(peak => list.peaks.has(peak))
  for i in 1..peaks.size { expect list.peaks[i - 1].position <= list.peaks[i].position }
}
