// Helpers for tests that spell out their peaks, and the answers that they expect.
import ./comparison { Matching }
import ./component { Component, Thresholds }
import ./library { Fit, Library }
import ./peak_list { Peak, PeakList }

// Each peak is (position, strength).
pub type Peaks = List<(F64, F64)>

// The signatures of a pump's faults.
pub const unbalance: Peaks = [(25.0, 1.0)]
pub const misalignment: Peaks = [(25.0, 0.6), (50.0, 1.0), (75.0, 0.4)]
pub const bearing: Peaks = [(89.6, 1.0), (179.2, 0.7), (268.8, 0.4)]

pub fn library_of(entries: [Peaks]) -> Library {
  var library = Library.new()
  for index, entry in entries { library.add(label_of(index), PeakList.of(entry)) }
  library
}

// A, B, C and so on, and numbers once the letters run out.
pub fn label_of(index: Size) -> Text {
  "ABCDEFGHIJKLMNOPQRSTUVWXYZ".slice(index, index + 1) else "{index}"
}

// With a tolerance of 0.2, and no shift.
pub fn fit_of(
  entries: [Peaks],
  query: [(F64, F64)],
  thresholds: Thresholds = Thresholds {},
) -> Fit {
  library_of(entries).fit(PeakList.of(query), Matching.new(:absolute(0.2)), thresholds)
}

// Each component's index and amount. The amount is exact, unless `places` rounds it.
pub fn amounts(components: [Component], places: Int? = none) -> List<(Size, F64)> {
  components.map(found => {
    (found.index, if places is some(count) { found.amount.round_to(count) } else { found.amount })
  })
}

// These give numbers to four places, with amounts and strengths in this unit.
pub fn summary(fit: Fit, unit: F64 = 1.0) -> Text {
  parts = fit.components.map(found => "{(found.amount / unit).round_to(4)} x {found.label}")
  (over, under) = (in_units(fit.unexplained, unit), in_units(fit.missing, unit))
  "{parts.join(" + ")}; unexplained {over}; missing {under}; misfit {fit.misfit.round_to(4)}"
}

pub fn in_units(peaks: [Peak], unit: F64) -> List<(F64, F64)> {
  peaks.map(peak => (peak.position.round_to(4), (peak.strength / unit).round_to(4)))
}

pub fn shares(fit: Fit) -> List<F64> { fit.components.map(found => found.share.round_to(4)) }
pub fn scores(fit: Fit) -> List<F64> { fit.components.map(found => found.score.round_to(4)) }
pub fn labels(fit: Fit) -> Text { fit.components.map(found => found.label).join("") }
