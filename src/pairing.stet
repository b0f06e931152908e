// Pairs the peaks of two lists in order, for the greatest agreement.
//
// This is the usual dynamic program for aligning two sequences, but it keeps one row and visits
// only the cells that are within tolerance. So its time is about linear in the number of peaks.

part proofs/optimum

import ./distance { Distance, Sweep, is_length, reach, sweep }
import ./peak_list { PeakList }
import ./rules { agreement_of, are_in_order, has_strength, is_unbeaten, is_within_tolerance, worth }

// Indexes into the `peaks` of a query and of an entry.
pub data Pair { query: Size, entry: Size }

// The agreement is the sum, over the pairs, of the product of their two weights. The shift is what
// moves the entry's peaks to within tolerance of their partners.
pub data Pairing { pairs: List<Pair>, agreement: Int, shift: Distance }

// A chain is a pairing that's being built. Chains share their earlier pairs, so each is a linked
// list, from its last pair back, in one list of links. For the proofs, a link also has all the
// pairs of the chain that ends with it.
data Link { pair: Pair, previous: Size?, chain: ProofOnly<List<Pair>> }
data Chain { agreement: Int = 0, total_gap: F64 = 0.0, last_link: Size? = none }

// Of the pairings that agree best, returns one whose pairs are closest in total. With `up_to`, two
// peaks may pair if their tolerance is reached anywhere between the two shifts.
pub fn best_pairing(
  query: PeakList,
  entry: PeakList,
  tolerance: Distance,
  shift: Distance,
  up_to: Distance? = none,
) -> Pairing {
  proved require is_length(tolerance)
  spec grid = Grid { query, entry, tolerance, shift }
  spec is_exact = up_to is none and keeps_order(shift)

  claim are_in_order(result.pairs) and identical(result.shift, shift)
  claim every pair in result.pairs { has_strength(pair, query, entry) }
  claim result.agreement == agreement_of(result.pairs, query, entry)
  claim if up_to is none {
    every pair in result.pairs { is_within_tolerance(pair, query, entry, tolerance, shift) }
  }

  claim if is_exact {
    is_unbeaten(result.agreement, query, entry, tolerance, shift)
  }

  sweeps = entry.peaks.map(peak => sweep(shift, up_to else shift, peak.position))
  prove if is_exact { are_ascending(sweeps) }

  // best[n] is the best chain between the query's peaks so far and the entry's first n. The list
  // stops at the last peak that any has reached, since the chains beyond would all be the same.
  var best = List<Chain>()
  best.reserve(entry.peaks.size + 1)
  best.push(Chain {})
  var links = List<Link>(), window = Window { start: 0, end: 0 }
  for i, peak in query.peaks {
    invariant 0 < best.size <= entry.peaks.size + 1 and are_linked_in_order(links)
    invariant rises_until(best, best.size)
    invariant if is_exact { grid.is_met(best, i) }
    invariant every link in links { has_strength(link.pair, query, entry) }
    invariant every chain in best { chain.adds_up(links, query, entry) }
    invariant every n in 0..best.size { ends_before(links, best[n].last_link, i, n) }
    invariant if up_to is none {
      every link in links {
        is_within_tolerance(link.pair, query, entry, tolerance, shift)
      }
    }

    spec above = best
    if query.weights[i] == 0 {
      prove if is_exact { grid.is_met(best, i + 1) } by { row_is_met(grid, above, best, i, 0, 0) }
      continue
    }

    width = reach(tolerance, peak.position)
    window = find_partners(peak.position, sweeps, width, near: window.start)
    prove if is_exact {
      every j in 0..entry.peaks.size { window.start <= j < window.end or grid.gain(i, j) == 0 }
    }

    if window.start == window.end {
      prove if is_exact { grid.is_met(best, i + 1) } by { row_is_met(grid, above, best, i, 0, 0) }
      continue
    }

    best.grow_to(window.end + 1, best[best.size - 1])

    // Going backward, each chain that's extended is still one without this query peak.
    for j in reverse window.start..window.end {
      invariant best.size > window.end and are_linked_in_order(links)
      invariant improves_on(best, above)
      invariant grid.has_tried(best, above, i, j, window.end)
      invariant rises_until(best, window.start + 1)
      invariant every link in links { has_strength(link.pair, query, entry) }
      invariant every chain in best { chain.adds_up(links, query, entry) }
      invariant every n in 0..best.size {
        ends_before(links, best[n].last_link, if n <= j { i } else { i + 1 }, n)
      }

      invariant if up_to is none {
        every link in links {
          is_within_tolerance(link.pair, query, entry, tolerance, shift)
        }
      }

      if entry.weights[j] == 0 { continue }
      longer = Chain {
        agreement: best[j].agreement + query.weights[i] * entry.weights[j],
        total_gap: best[j].total_gap + (peak.position - sweeps[j].low).abs(),
        last_link: links.size,
      }

      if longer.beats(best[j + 1]) {
        (pair, previous) = (Pair { query: i, entry: j }, best[j].last_link)
        links.push(Link { pair, previous, chain: proof_only(pairs_to(links, previous) + [pair]) })
        best[j + 1] = longer
      }
    }

    for n in window.start + 1..best.size {
      invariant every chain in best { chain.adds_up(links, query, entry) }
      invariant improves_on(best, above)
      invariant grid.has_tried(best, above, i, window.start, window.end)
      invariant rises_until(best, n)
      invariant every k in 0..best.size { ends_before(links, best[k].last_link, i + 1, k) }

      if best[n - 1].beats(best[n]) { best[n] = best[n - 1] }
    }

    prove if is_exact { grid.is_met(best, i + 1) } by {
      row_is_met(grid, above, best, i, window.start, window.end)
    }
  }

  chain = best[best.size - 1]
  proof optimum_is_unbeaten(grid)
  Pairing { pairs: chain.pairs(links), agreement: chain.agreement, shift }
}

fn Chain.beats(self, other: Chain) -> Bool {
  @agreement > other.agreement or (@agreement == other.agreement and @total_gap < other.total_gap)
}

fn Chain.pairs(self, links: [Link]) -> List<Pair> {
  proved require are_linked_in_order(links)
  claim are_in_order(result) and result == pairs_to(links, @last_link)
  claim every pair in result {
    any link in links { link.pair == pair }
  }

  var pairs = List<Pair>(), next = @last_link
  while next is some(index) {
    invariant every pair in pairs { ends_before(links, next, pair.query, pair.entry) }
    invariant pairs_to(links, next) + pairs.reversed() == pairs_to(links, @last_link)

    pairs.push(links[index].pair)
    next = links[index].previous
  }

  pairs.reverse()
  pairs
}

// Whether a chain uses only this many of the query's first peaks, and of the entry's.
spec fn ends_before(links: [Link], last: Size?, query: Int, entry: Int) -> Bool {
  index = last else return true
  index < links.size and links[index].pair.query < query and links[index].pair.entry < entry
}

spec fn are_linked_in_order(links: [Link]) -> Bool {
  every link in links {
    ends_before(links, link.previous, link.pair.query, link.pair.entry)
      and link.chain == pairs_to(links, link.previous) + [link.pair]
  }
}

spec fn pairs_to(links: [Link], last: Size?) -> [Pair] {
  index = last else return []
  link = links.get(index) else return []
  link.chain
}

spec fn Chain.adds_up(self, links: [Link], query: PeakList, entry: PeakList) -> Bool {
  @agreement == agreement_of(pairs_to(links, @last_link), query, entry)
}

spec fn keeps_order(shift: Distance) -> Bool {
  if shift is :relative(fraction) { fraction.abs() < 1.0 } else { shift.value().is_finite() }
}

spec fn are_ascending(sweeps: [Sweep]) -> Bool {
  every later in 0..sweeps.size {
    every earlier in 0..=later {
      sweeps[earlier].low <= sweeps[later].low and sweeps[earlier].high <= sweeps[later].high
    }
  }
}

// A run of an entry's peaks.
internal data Window { start: Size, end: Size }

// Finds the peaks that come within a width of a query's position, by walking from a nearby index.
internal fn find_partners(position: F64, others: [Sweep], width: F64, near: Size) -> Window {
  claim result.start <= result.end
  claim every at in result.start..result.end {
    at < others.size and others[at].comes_within(width, position)
  }

  claim if position.is_finite() and width >= 0.0 and are_ascending(others) {
    every at, other in others {
      if other.comes_within(width, position) { result.start <= at < result.end }
    }
  }

  var start = near
  while start > 0 and position - others[start - 1].high <= width { start -= 1 }
  while start < others.size and position - others[start].high > width { start += 1 }
  var end = start
  while end < others.size and others[end].comes_within(width, position) { end += 1 }
  Window { start, end }
}
