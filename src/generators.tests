// Generated inputs for the tests: lists, libraries, mixtures, tolerances and thresholds.
import random { Rng }
import ./component { Thresholds }
import ./distance { Distance }
import ./library { Library }
import ./peak_list { PeakList }
import ./samples { Peaks, library_of }

// With so few values, peaks often crowd, coincide and tie.
pub type Place = Int where -4 <= it <= 12
pub type Height = Int where 0 <= it <= 5
pub type Sketch = List<(Place, Height)> where it.size <= 6
pub type Steps = Int where 0 <= it <= 12
pub data Width { is_relative: Bool, steps: Steps }

pub fn drawn(sketch: [(Place, Height)], scale: F64 = 1.0) -> PeakList {
  PeakList.of(peaks_of(sketch, scale))
}

pub fn drawn_library(sketches: [Sketch]) -> Library {
  library_of(sketches.map(sketch => peaks_of(sketch)))
}

fn peaks_of(sketch: [(Place, Height)], scale: F64 = 1.0) -> Peaks {
  sketch.map(((place, height)) => (F64(place), F64(height) * scale))
}

pub fn Width.distance(self) -> Distance {
  if @is_relative { :relative(F64(@steps) / 8.0) } else { :absolute(F64(@steps) / 2.0) }
}

pub fn Width.shift_limit(self) -> Distance {
  if @is_relative { :relative(F64(@steps) / 16.0) } else { :absolute(F64(@steps) / 2.0) }
}

// The steps that positions are measured in. Sums of these round, underflow or overflow.
pub table Resolution | step: F64 {
  whole              | 1.0
  tenths             | 0.1
  thousandths        | 0.001
  tiniest            | 5e-324
  tiny               | 1e-200
  huge               | 1e150
  largest            | 8e306
}

pub fn Resolution.position(self, edit rng: Rng) -> F64 { F64(rng.below(41) - 20) * @step }

pub fn Resolution.distance(self, is_relative: Bool, steps: Int) -> Distance {
  if is_relative { :relative(F64(steps) / 20.0) } else { :absolute(F64(steps) * @step) }
}

// A factor for strengths, from anywhere in a float's range.
pub type Exponent = Int where -300 <= it <= 300
pub data Scale { digits: u16, exponent: Exponent }

pub fn Scale.factor(self) -> F64 { F64.from_decimal(Int(@digits) + 1, @exponent) }

// Park and Miller's generator of numbers from 0 to 1, which is easy to repeat in any language.
pub data Draws { state: Int }

pub fn Draws.next(edit self) -> F64 {
  @state = 48_271 * @state % 2_147_483_647
  F64(@state) / 2_147_483_647.0
}

// Peaks at any positions from `low` to `high`.
pub fn random_list(
  edit rng: Rng,
  size: Size,
  low: F64,
  high: F64,
  strength: fn(edit Rng) -> F64,
) -> PeakList {
  PeakList.of(List.filled_by(size, _ => (low + rng.float() * (high - low), strength(edit rng))))
}

pub data Blend { library: Library, query: PeakList }

const places = 12

// Six entries that share places, and a query that adds up some of them and a stray peak.
pub fn blend(seed: u32, strength: fn(edit Rng) -> F64) -> Blend {
  var rng = random.new(seed), library = Library.new(), totals = List.filled(places, 0.0)
  for index in 0..6 {
    amount = if rng.chance(0.6) { strength(edit rng) } else { 0.0 }
    var peaks = List<(F64, F64)>()
    for place in 0..places {
      if not rng.chance(0.25) { continue }
      own = strength(edit rng)
      peaks.push((F64(place), own))
      if rng.chance(0.9) { totals[place] += amount * own }
    }

    library.add("entry {index}", PeakList.of(peaks))
  }

  stray = rng.below(places)
  totals[stray] += strength(edit rng)
  Blend {
    library,
    query: PeakList.of(List.filled_by(places, place => (F64(place), totals[place]))),
  }
}

pub fn uniform_strength(edit rng: Rng) -> F64 { rng.float() }

// As in a real spectrum, most are weak.
pub fn measured_strength(edit rng: Rng) -> F64 { rng.normal().exp() }

pub fn whole_strength(edit rng: Rng) -> F64 { F64(1 + rng.below(5)) }

// A small whole number, which may be made up to 10^15 times fainter, or be off by as little.
pub fn delicate_strength(edit rng: Rng) -> F64 {
  faintness = if rng.chance(0.3) { small_fraction(edit rng) } else { 1.0 }
  offset = if rng.chance(0.3) { small_fraction(edit rng) } else { 0.0 }
  F64(1 + rng.below(3)) * (1.0 + offset) * faintness
}

// About half are near 1, and at least one is. The rest are of any size down to the smallest float,
// and many are near that.
pub fn partly_vanishing(edit rng: Rng, size: Size) -> List<F64> {
  var numbers = List.filled_by(size, _ => {
    halvings = match rng.below(4) {
      0 => rng.below(1075)
      1 => 1074 - rng.below(30)
      else => 0
    }

    (1.0 + rng.float()).ldexp(-halvings)
  })

  numbers[rng.below(size)] = 1.0
  numbers
}

fn small_fraction(edit rng: Rng) -> F64 { F64(10.0).pow(-15.0 * rng.float()) }

pub const anything = Thresholds { min_score: 0.0, min_coverage: 0.0, min_share: 0.0 }

// Low minimums are likelier, since three high ones leave nothing to find.
pub fn drawn_thresholds(seed: u32) -> Thresholds {
  var rng = random.new(seed)
  minimums = [0.0, 0.0, 0.01, 0.05, 0.1, 0.2, 0.25, 0.5, 0.6, 0.8, 1.0]
  Thresholds {
    min_score: minimums[rng.below(minimums.size)],
    min_coverage: minimums[rng.below(minimums.size)],
    min_share: minimums[rng.below(minimums.size)],
    max_components: if rng.chance(0.2) { Size(rng.below(4)) } else { none },
  }
}
