// Uses the package at full size, on noisy measurements whose sources are known, and prints how long
// each call took. It panics if a source isn't found.
import peaksearch { Distance, Library, Matching, Peak, PeakList, Thresholds, compare }
import random { Rng }

const library_size = 10_000
const peaks_per_entry = 40
const tolerance: Distance = :absolute(0.2)

// Each entry's index, and its amount.
const recipe = [(17, 5.0), (4321, 2.0), (9999, 1.0)]

// As in a real spectrum, most peaks are weak.
fn random_list(edit rng: Rng, size: Size, range: F64) -> PeakList {
  PeakList.of(List.filled_by(size, _ => (rng.float() * range, rng.normal().exp())))
}

// Positions wobble by up to 0.1, strengths by about 5%, and one peak in ten is missed.
fn measure(edit rng: Rng, source: PeakList, amount: F64, offset: F64) -> List<Peak> {
  var peaks = List<Peak>()
  for peak in source.peaks {
    if rng.chance(0.1) { continue }
    position = peak.position + offset + (rng.float() - 0.5) * 0.2
    peaks.push(Peak { position, strength: peak.strength * amount * (rng.normal() * 0.05).exp() })
  }

  peaks
}

fn timed<T: Owned, E>(name: Str, work: fn() -> T fails E) -> T fails E {
  start = Clock.monotonic()
  answer = work()
  Console.print("{name}: {(Clock.monotonic() - start).ms()} ms")
  answer
}

fn check_mixture(edit rng: Rng, library: Library, offset: F64, max_shift: F64) {
  query = PeakList.new(recipe.flat_map(((index, amount)) => {
    measure(edit rng, library.entries[index].list, amount, offset)
  }))

  matching = Matching.new(tolerance, :absolute(max_shift))
  hits = timed("search, shift up to {max_shift}", () => library.search(query, matching))
  if hits[0].index != recipe[0].0 { panic("the top hit is {hits[0].label}") }

  mixture = timed("explain, shift up to {max_shift}", () => library.explain(query, matching))
  found = mixture.components.map(component => (component.index, component.amount))
  is_right = found.size == recipe.size and recipe.all(((index, amount)) => {
    found.any(part => part.0 == index and part.1.is_near(amount, amount * 0.05))
  })

  if not is_right { panic("the components are {found}") }

  // No entry has a peak near this one, which is ten times the strongest.
  strongest = query.peaks.max_by(peak => peak.strength) else panic("the query has no peaks")
  hum = Peak { position: -100.0, strength: strongest.strength * 10.0 }
  noisy = PeakList.new(query.peaks + [hum])
  with_hum =
    timed("explain with hum, shift up to {max_shift}", () => library.explain(noisy, matching))
  still_found = with_hum.components.map(component => (component.index, component.amount))
  if still_found != found { panic("with hum, the components are {still_found}") }
}

fn check_long_list(edit rng: Rng, size: Size, max_shift: F64) {
  entry = random_list(edit rng, size, F64(size) * 25.0)
  peaks = measure(edit rng, entry, 1.0, 3.0)
  query = PeakList.new(peaks)
  matching = Matching.new(tolerance, :absolute(max_shift))
  found =
    timed("compare {size} peaks, shift up to {max_shift}", () => compare(query, entry, matching))

  // Pairs can't cross, so one may be lost wherever wobble has swapped two neighbors.
  var swaps = 0
  for at in 1..peaks.size { swaps += Int(peaks[at].position < peaks[at - 1].position) }
  if found.pairs.size < peaks.size - swaps { panic("only {found.pairs.size} peaks paired") }

  // The tolerance is 0.1 wider than the wobble, so any shift that near the true one may score best.
  if not found.shift.value().is_near(3.0, 0.1) { panic("the shift is {found.shift}") }
  aligned = PeakList.of(entry.peaks.map(peak => (peak.position + 3.0, peak.strength)))
  if found.score < compare(query, aligned, Matching.new(tolerance)).score {
    panic("the true shift scores better")
  }
}

const relatives = 200

// The library's first entries are replaced by relatives, whose peaks come from one pool of places.
// The query is an exact mixture of every second one, or of them all, which makes each a candidate.
fn check_fit(edit rng: Rng, others: Library, pool: Size, stride: Size) {
  amounts = List.filled_by(relatives, at => if at % stride == 0 { 1.0 + rng.float() } else { 0.0 })
  var library = Library.new(), places = List.filled_by(pool, place => place)
  var totals = List.filled(pool, 0.0)
  for amount in amounts {
    rng.shuffle(edit places)
    peaks = places[..peaks_per_entry].map(place => (place, rng.normal().exp()))
    for (place, strength) in peaks { totals[place] += amount * strength }
    library.add("relative", PeakList.of(peaks.map(peak => (F64(peak.0) * 10.0, peak.1))))
  }

  for entry in others.entries[relatives..] { library.add(entry.label, entry.list) }
  query = PeakList.of(List.filled_by(pool, place => (F64(place) * 10.0 + 3.0, totals[place])))
  matching = Matching.new(tolerance, :absolute(5.0))
  name = "fit {relatives} candidates over {pool} places"
  fit = timed(name, () => library.fit(query, matching, Thresholds { min_share: 0.0 }))
  is_right = fit.components.size == relatives / stride
    and fit.components.all(found => found.amount.is_near(amounts[found.index], 1e-12))
  if not is_right {
    panic("the amounts are {fit.components.map(found => found.amount)}")
  }

  if not (fit.unexplained + fit.missing).is_empty() { panic("the misfit is {fit.misfit}") }

  again = timed("{name}, given the shift", () => {
    library.fit(query, matching, Thresholds { min_share: 0.0 }, fit.shift)
  })

  if again != fit { panic("giving the reported shift changed the fit") }

  few = Thresholds { min_share: 0.0, max_components: 3 }
  kept = timed("{name}, keeping 3", () => library.fit(query, matching, few)).components
  if kept.size != 3 { panic("{kept.size} components were kept") }
}

fn main() {
  var rng = random.new(1), library = Library.new()
  for index in 0..library_size {
    library.add("entry {index}", random_list(edit rng, peaks_per_entry, 1000.0))
  }

  check_mixture(edit rng, library, offset: 0.0, max_shift: 0.0)
  check_mixture(edit rng, library, offset: 3.0, max_shift: 5.0)
  check_long_list(edit rng, 1000, max_shift: 25_000.0)
  check_long_list(edit rng, 10_000, max_shift: 5.0)
  check_fit(edit rng, library, pool: 300, stride: 2)
  check_fit(edit rng, library, pool: 4000, stride: 1)
}
