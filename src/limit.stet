// The sampling limit: at every depth, a core's cuts may take at most half of its cross section.
// These functions only compute. The cuts that they're given are one core's, in any order.
import sql { Row }
import ./measures { Depth, Fraction, Interval }

pub data Cut is Row { researcher_id: Int, interval: Interval, fraction: Fraction }

// ## What the claims mean
// Amounts are in a Fraction's units, of which the whole cross section has 10,000.

pub spec fn has_depth(interval: Interval, depth: Int) -> Bool {
  interval.top_mm <= depth < interval.bottom_mm
}

spec fn share_a_depth(a: Interval, b: Interval) -> Bool {
  any depth: Int { has_depth(a, depth) and has_depth(b, depth) }
}

spec fn taken(cuts: [Cut], depth: Int) -> Int {
  cuts.sum(cut => if has_depth(cut.interval, depth) { cut.fraction.units } else { 0 })
}

pub spec fn archived(cuts: [Cut], depth: Int) -> Int { 10_000 - taken(cuts, depth) }

pub spec fn names(stretches: [Interval], depth: Int) -> Bool {
  any stretch in stretches { has_depth(stretch, depth) }
}

// They're in order of depth, and no two touch, so each is as long as it can be.
pub spec fn are_apart(stretches: [Interval]) -> Bool {
  every i in 1..stretches.size { stretches[i - 1].bottom_mm < stretches[i].top_mm }
}

spec fn leaves_half(cuts: [Cut], wanted: Cut) -> Bool {
  every depth: Int {
    if has_depth(wanted.interval, depth) { archived(cuts, depth) - wanted.fraction.units >= 5_000 }
  }
}

// The cuts that have true at the same place in `marks`.
spec fn marked(cuts: [Cut], marks: [Bool]) -> [Cut] {
  if cuts.is_empty() or marks.is_empty() { return [] }
  earlier = marked(cuts[..cuts.size - 1], marks[..marks.size - 1])
  if marks[marks.size - 1] { earlier + [cuts[cuts.size - 1]] } else { earlier }
}

// ## The rules

const half = 5_000

// Returns the stretches where making all of the cuts `wanted` too would take more than half.
pub fn over_limit(cuts: [Cut], wanted: [Cut]) -> List<Interval> {
  claim every depth: Int {
    names(result, depth) == (taken(cuts + wanted, depth) > 5_000)
  }

  claim are_apart(result)

  // If nothing is named, what stays in the archive is at least as much as has left it.
  claim if result.is_empty() {
    every depth: Int {
      archived(cuts + wanted, depth) >= taken(cuts + wanted, depth)
    }
  }

  var all = copy cuts
  all.extend(wanted)
  stretches_taking(sorted_edges(all), half + 1)
}

// Takes the cuts `wanted` in order, and says of each whether it leaves half archived beside `cuts`
// and the earlier ones that do.
pub fn which_fit(cuts: [Cut], wanted: [Cut]) -> List<Bool> {
  claim result.size == wanted.size
  claim every i in 0..wanted.size {
    result[i] == leaves_half(cuts + marked(wanted[..i], result[..i]), wanted[i])
  }

  // Those that fit can all be made together, so over_limit has nothing to name for them.
  claim every depth: Int {
    if taken(cuts, depth) <= 5_000 { taken(cuts + marked(wanted, result), depth) <= 5_000 }
  }

  // The edges are kept in order, since sorting them again for each cut would take too long.
  var edges = sorted_edges(cuts), fits = List<Bool>()
  for done, cut in wanted {
    // The edges are those of `cuts`, and of the cuts that have fitted so far.
    invariant fits.size == done
    invariant every depth: Int {
      level(edges, depth) == taken(cuts + marked(wanted[..done], fits), depth)
    }

    invariant every i in 0..done {
      fits[i] == leaves_half(cuts + marked(wanted[..i], fits[..i]), wanted[i])
    }

    invariant every depth: Int {
      if taken(cuts, depth) <= 5_000 { level(edges, depth) <= 5_000 }
    }

    does_fit = has_room(edges, cut)
    if does_fit {
      insert_edge(edit edges, Edge { depth: cut.interval.top_mm, change: cut.fraction.units })
      insert_edge(edit edges, Edge { depth: cut.interval.bottom_mm, change: -cut.fraction.units })
    }

    fits.push(does_fit)
  }

  fits
}

// Returns the stretches where half is taken.
pub fn at_limit(cuts: [Cut]) -> List<Interval> {
  claim every depth: Int { names(result, depth) == (taken(cuts, depth) >= 5_000) }
  claim are_apart(result)

  stretches_taking(sorted_edges(cuts), half)
}

// Returns the researchers who have material from some depth of `stretch`.
pub fn holders(cuts: [Cut], stretch: Interval) -> Set<Int> {
  claim every id: Int {
    result.has(id) == any cut in cuts {
      cut.researcher_id == id and share_a_depth(cut.interval, stretch)
    }
  }

  var ids = Set<Int>()
  for cut in cuts {
    if overlap(cut.interval, stretch) { ids.add(cut.researcher_id) }
  }

  ids
}

fn overlap(a: Interval, b: Interval) -> Bool {
  claim result == share_a_depth(a, b)

  // If they share any depth, they share the deeper of their tops.
  spec top = max(a.top_mm, b.top_mm)
  prove if a.top_mm < b.bottom_mm and b.top_mm < a.bottom_mm {
    has_depth(a, top) and has_depth(b, top)
  }

  a.top_mm < b.bottom_mm and b.top_mm < a.bottom_mm
}

// ## Pages

pub data Page { stretches: List<Interval>, next: Depth? }

// Returns the first `size` of the stretches that end below `after`. One that lies across `after` is
// given whole, since it may have grown since the page before.
pub fn page(stretches: [Interval], after: Depth, size: Int) -> Page {
  require size > 0
  proved require are_apart(stretches)

  // No depth is skipped between `after` and the next page.
  claim every depth: Int {
    if depth >= after and (result.next is none or result.next is some(next) and depth < next) {
      names(result.stretches, depth) == names(stretches, depth)
    }
  }

  claim every shown in result.stretches { stretches.has(shown) and shown.bottom_mm > after }
  claim are_apart(result.stretches) and result.stretches.size <= size

  // There's only a next page if this one is full, and more is left. It begins where this one ends.
  claim if result.next is some(next) {
    result.stretches.size == size
      and next == result.stretches[size - 1].bottom_mm
      and any stretch in stretches { stretch.top_mm > next }
  }

  remaining = stretches.filter(stretch => stretch.bottom_mm > after)
  if remaining.size <= size { return Page { stretches: remaining, next: none } }
  Page { stretches: remaining[..size], next: remaining[size - 1].bottom_mm }
}

// ## The sweep
// The amount taken only changes at a cut's top or bottom, so it's enough to go down those in order.

type Change = Int where -half <= it <= half
data Edge { depth: Depth, change: Change }

spec fn level(edges: [Edge], depth: Int) -> Int {
  edges.sum(edge => if edge.depth <= depth { edge.change } else { 0 })
}

fn sorted_edges(cuts: [Cut]) -> List<Edge> {
  claim every depth: Int { level(result, depth) == taken(cuts, depth) }
  claim result.sum(edge => edge.change) == 0
  claim result.sorted((a, b) => a.depth < b.depth)

  var edges = List<Edge>()
  for cut in cuts {
    edges.push(Edge { depth: cut.interval.top_mm, change: cut.fraction.units })
    edges.push(Edge { depth: cut.interval.bottom_mm, change: -cut.fraction.units })
  }

  edges.sort_by_int(edge => edge.depth)
  edges
}

fn insert_edge(edit edges: List<Edge>, new: Edge) {
  proved require edges.sorted((a, b) => a.depth < b.depth)
  claim edges.sorted((a, b) => a.depth < b.depth)
  claim edges.sum(edge => edge.change) == (old edges).sum(edge => edge.change) + new.change
  claim every depth: Int {
    level(edges, depth) == level(old edges, depth) + if new.depth <= depth { new.change } else { 0 }
  }

  edges.insert(edges.partition_point(edge => edge.depth <= new.depth), new)
}

fn has_room(edges: [Edge], cut: Cut) -> Bool {
  proved require edges.sorted((a, b) => a.depth < b.depth) and edges.sum(edge => edge.change) == 0
  claim result == every depth: Int {
    if has_depth(cut.interval, depth) { level(edges, depth) + cut.fraction.units <= 5_000 }
  }

  crowded = stretches_taking(edges, half - cut.fraction.units + 1)
  not crowded.any(stretch => overlap(stretch, cut.interval))
}

// Returns the stretches where the cuts with these edges take `least` or more between them.
fn stretches_taking(edges: [Edge], least: Int) -> List<Interval> {
  require least > 0
  proved require edges.sorted((a, b) => a.depth < b.depth) and edges.sum(edge => edge.change) == 0
  claim every depth: Int { names(result, depth) == (level(edges, depth) >= least) }
  claim are_apart(result)

  var stretches = List<Interval>(), reached: Depth = 0, total = 0
  for done, edge in edges {
    // `total` is what's taken from `reached` down to this edge, and every depth above is settled.
    invariant reached == if done == 0 { 0 } else { edges[done - 1].depth }

    // That's the sum of the changes so far.
    invariant total == edges[..done].sum(each => each.change)
    invariant every depth: Int {
      names(stretches, depth) == (depth < reached and level(edges, depth) >= least)
    }

    // No edge lies between the last one and this, so the level is the same all the way down.
    prove every depth in reached..edge.depth { level(edges, depth) == total } by {
      level_between(edges, done, depth)
    }

    if reached < edge.depth and total >= least {
      add_below(edit stretches, Interval { top_mm: reached, bottom_mm: edge.depth })
    }

    reached = edge.depth
    total += edge.change
  }

  // Nothing is taken below the last edge.
  prove every depth: Int {
    if depth >= reached { level(edges, depth) == 0 }
  }

  stretches
}

// Between two edges, the level is the sum of the changes above.
proof fn level_between(edges: [Edge], above: Int, depth: Int) {
  require 0 <= above <= edges.size
  require every i in 0..edges.size { (edges[i].depth <= depth) == (i < above) }
  claim level(edges, depth) == edges[..above].sum(edge => edge.change)

  if edges.size > 0 {
    level_between(edges[..edges.size - 1], min(above, edges.size - 1), depth)
  }
}

// Adds `next` at the end, joining it to the last stretch if they touch.
fn add_below(edit stretches: List<Interval>, next: Interval) {
  proved require are_apart(stretches)
    and every stretch in stretches { stretch.bottom_mm <= next.top_mm }
  claim are_apart(stretches) and every stretch in stretches { stretch.bottom_mm <= next.bottom_mm }
  claim every depth: Int {
    names(stretches, depth) == (names(old stretches, depth) or has_depth(next, depth))
  }

  if edit stretches.last() is some(last) and last.bottom_mm == next.top_mm {
    last.bottom_mm = next.bottom_mm
  } else {
    stretches.push(next)
  }
}
