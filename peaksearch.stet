// Searches libraries of peak lists, such as vibration signatures and optical spectra.

pub module

import ./src/comparison
import ./src/component
import ./src/distance
import ./src/library
import ./src/pairing
import ./src/peak_list

// A position and a strength, in any units.
pub type Peak = peak_list.Peak

// A query or a library's entry, made by `PeakList.new` or `PeakList.of`.
pub type PeakList = peak_list.PeakList
pub type BadPeak = peak_list.BadPeak

// `:absolute(0.5)` is in the positions' own units, and `:relative(0.01)` is 1% of a position.
pub type Distance = distance.Distance

// The rules for pairing peaks, made by `Matching.new`.
pub type Matching = comparison.Matching
pub type BadMatching = comparison.BadMatching

// Labeled peak lists. `search` ranks them against a query, and `explain` and `fit` find a mixture
// of them.
pub type Library = library.Library
pub type Entry = library.Entry
pub type Hit = library.Hit

// What `Library.explain` and `Library.fit` both take, find and fail with.
pub type Thresholds = component.Thresholds
pub type Component = component.Component
pub type CantExplain = component.CantExplain

// What each of them returns.
pub type Mixture = library.Mixture
pub type Fit = library.Fit

// What `compare` found.
pub type Comparison = comparison.Comparison
pub type Pair = pairing.Pair

// Pairs the peaks of two lists in order, for the greatest agreement, and scores that from 0 to 1.
pub fn compare(query: PeakList, entry: PeakList, matching: Matching) -> Comparison {
  // This passes on everything that's proved of the real function.
  claim identical(result, comparison.compare(query, entry, matching))

  comparison.compare(query, entry, matching)
}
