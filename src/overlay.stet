// Lays several entries over a query at once, and finds the amounts that predict it best.
//
// Layers that are linked by shared peaks form a group, which is solved by itself, in units of its
// own strongest peak. So no square overflows, and no peak outside a group affects its amounts.

import graph { UnionFind }
import ./distance { Distance }
import ./floats { unbounded_ratio }
import ./layer { Layer }
import ./least_squares { Equation, Solver, Term }
import ./peak_list { Peak, PeakList, greatest_strength }
import ./subtraction { is_over_cutoffs }

// Where a strength is predicted: at a peak of the query, or where layers have unpaired peaks.
data Site { position: F64, measured: F64, parts: List<Part> = [] }

// A layer's peak, and its height.
data Part { layer: Size, height: F64 }

// Where a layer's amount is solved for, and the strength of its strongest peak.
data Member { group: Size, unknown: Size, strongest: F64 }
type Group { unit: F64, solver: Solver }

pub type Overlay {
  // The query's peaks come first, in their order.
  sites: List<Site>,
  // One for each layer.
  members: List<Member>,
  groups: List<Group>,
  // Of the query's peaks.
  strongest: F64,
}

pub fn Overlay.new(query: PeakList, layers: [Layer], shift: Distance) -> Overlay {
  require layers.all(layer => not layer.pairs.is_empty())

  sites = sites_of(query, layers, shift)
  (members, group_sizes) = grouped(layers, sites)
  var group_sites = List.filled(group_sizes.size, List<Site>())
  for site in sites {
    if site.parts.first() is some(part) { group_sites[members[part.layer].group].push(site) }
  }

  groups = List.filled_by(group_sizes.size, at => solved(group_sites[at], members, group_sizes[at]))
  Overlay { sites, members, groups, strongest: greatest_strength(query.peaks) }
}

fn sites_of(query: PeakList, layers: [Layer], shift: Distance) -> List<Site> {
  var sites = query.peaks.map(peak => Site { position: peak.position, measured: peak.strength })
  var unpaired = Map<u64, Site>()
  for index, layer in layers {
    for point in layer.points(shift) {
      part = Part { layer: index, height: point.height }
      match point.place {
        :paired(partner) => sites[partner].parts.push(part)
        :unpaired(position) =>
          unpaired.get_or_insert(position.bits(), Site { position, measured: 0.0 }).parts.push(part)
      }
    }
  }

  sites + unpaired.values()
}

// Returns each layer's place in its group, and the number of layers in each group.
fn grouped(layers: [Layer], sites: [Site]) -> (List<Member>, List<Size>) {
  var links = UnionFind.new()
  for site in sites {
    for part in site.parts { _ = links.union(site.parts[0].layer, part.layer) }
  }

  var members = List<Member>(), sizes = List<Size>(), by_root = Map<Size, Size>()
  for index, layer in layers {
    group = by_root.get_or_insert(links.find(index), sizes.size)
    sizes.grow_to(group + 1, 0)
    members.push(Member { group, unknown: sizes[group], strongest: greatest_strength(layer.peaks) })
    sizes[group] += 1
  }

  (members, sizes)
}

fn solved(sites: [Site], members: [Member], unknowns: Size) -> Group {
  unit = sites.map(site => site.measured).max() else panic("a group has no pairs")
  equations = sites.map(site => Equation {
    terms: site.parts.map(part => Term {
      unknown: members[part.layer].unknown,
      factor: part.height,
    }),
    target: site.measured / unit,
  })

  Group { unit, solver: Solver.new(equations, unknowns) }
}

// Takes a layer out for good, and refits the others.
pub fn Overlay.drop_layer(edit self, layer: Size) {
  member = @members[layer]
  @groups[member.group].solver.exclude(member.unknown)
}

// Whether a layer's amount is above 0, even if no float holds it.
pub fn Overlay.is_present(self, layer: Size) -> Bool { @level(layer) > 0.0 }

// At the ends of a float's range, it may be 0 or infinite.
pub fn Overlay.amount(self, layer: Size) -> F64 {
  member = @members[layer]
  (exponent, mantissa) = unbounded_ratio(@groups[member.group].unit, member.strongest)
  (@level(layer) * mantissa).ldexp(exponent)
}

// What a layer predicts for its strongest peak, in its group's unit.
fn Overlay.level(self, layer: Size) -> F64 {
  member = @members[layer]
  @groups[member.group].solver.values[member.unknown]
}

// In the site's unit.
fn Overlay.predicted(self, site: Site) -> F64 {
  site.parts.sum(part => @level(part.layer) * part.height)
}

fn Overlay.unit(self, site: Site) -> F64 {
  part = site.parts.first() else return @strongest
  @groups[@members[part.layer].group].unit
}

// How much more is predicted than was measured, in the site's unit.
fn Overlay.excess(self, site: Site) -> F64 { @predicted(site) - site.measured / @unit(site) }

// The fraction of the query's total strength that each layer explains.
pub fn Overlay.shares(self) -> List<F64> {
  total = @sites.sum(site => site.measured / @strongest)
  var explained = List.filled(@members.size, 0.0)
  for site in @sites {
    if site.measured == 0.0 { continue }
    predicted = @predicted(site)
    if predicted == 0.0 { continue }
    met = min(predicted * (@unit(site) / @strongest), site.measured / @strongest)
    for part in site.parts {
      explained[part.layer] += met * (@level(part.layer) * part.height / predicted)
    }
  }

  with_ties_equal(explained.map(strength => strength / total))
}

// Shares that differ by less than this fraction tie. Otherwise rounding would break most ties.
const tie_margin = 1e-11

fn with_ties_equal(take shares: List<F64>) -> List<F64> {
  var least_tied = 0.0
  for layer in List.filled_by(shares.size, layer => layer).sorted_by(layer => shares[layer]) {
    if shares[layer] > least_tied * (1.0 + tie_margin) { least_tied = shares[layer] }
    shares[layer] = least_tied
  }

  shares
}

// Where more is predicted than was measured, with the difference, in order of position.
pub fn Overlay.missing(self) -> List<Peak> {
  var peaks = List<Peak>()
  for site in @sites {
    strength = @excess(site) * @unit(site)
    is_rounding = site.measured > 0.0 and not is_over_cutoffs(strength, site.measured, @strongest)
    if strength > 0.0 and not is_rounding { peaks.push(Peak { position: site.position, strength }) }
  }

  peaks.sort_by(peak => peak.position)
  peaks
}

// The Euclidean length of the differences, as a fraction of the query's.
pub fn Overlay.misfit(self) -> F64 {
  if @strongest == 0.0 { return 0.0 }
  error = @sites.sum(site => (@excess(site) * (@unit(site) / @strongest)).powi(2))

  // This is rounded as the error is, so that the two are equal if nothing is predicted.
  whole = @sites.sum(site => (site.measured / @unit(site) * (@unit(site) / @strongest)).powi(2))

  // Amounts of 0 would give 1, so only rounding can take the quotient over that.
  min((error / whole).sqrt(), 1.0)
}
