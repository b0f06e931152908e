// Searches libraries of peak lists, such as vibration signatures and optical spectra.

pub module

import ./src/peak_list

// A position and a strength, in any units.
pub type Peak = peak_list.Peak

// A query or a library's entry, made by `PeakList.new` or `PeakList.of`.
pub type PeakList = peak_list.PeakList
pub type BadPeak = peak_list.BadPeak
