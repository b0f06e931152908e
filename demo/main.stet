// Diagnoses a pump from its vibration. The library has faults' signatures at the pump's rated
// speed, as (hertz, strength). Today the pump runs about 2% fast, and has more than one fault.
import peaksearch { Library, Matching, PeakList }

fn known_faults() -> Library {
  var faults = Library.new()
  faults.add("misalignment", PeakList.of([(25.0, 0.6), (50.0, 1.0), (75.0, 0.4)]))
  faults.add("looseness", PeakList.of([(12.5, 0.7), (25.0, 1.0), (37.5, 0.6), (50.0, 0.5)]))
  faults.add("worn bearing", PeakList.of([(89.6, 1.0), (179.2, 0.7), (268.8, 0.4)]))
  faults.add("chipped gear", PeakList.of([(550.0, 0.5), (575.0, 1.0), (600.0, 0.5)]))
  faults
}

fn percent(fraction: F64) -> Text { "{(fraction * 100.0).to_fixed(1)}%" }

fn main() {
  faults = known_faults()
  measured = PeakList.of([
    (25.52, 2.4),
    (50.97, 4.0),
    (76.55, 1.6),
    (91.4, 1.5),
    (120.0, 0.5),
    (182.7, 1.05),
    (274.3, 0.55),
  ])

  // Each peak may be off by 0.3%, once a signature has been stretched by up to 5%.
  matching = Matching.new(:relative(0.003), max_shift: :relative(0.05))

  Console.print("Best matches")
  for hit in faults.search(measured, matching, top: 3) {
    Console.print(
      "  {hit.label}: score {hit.score.to_fixed(2)}, shift {percent(hit.shift.value())}"
    )
  }

  mixture = faults.explain(measured, matching)
  Console.print("As a mixture")
  for found in mixture.components {
    Console.print(
      "  {found.amount.to_fixed(2)} x {found.label}, {percent(found.share)} of the total"
    )
  }

  for peak in mixture.unexplained {
    Console.print("  unexplained: {peak.strength.to_fixed(2)} at {peak.position} Hz")
  }
}
