// The check that every stone has to pass. Cutting uses floats, so it only proposes facets. This
// decides on them in whole numbers, and is proved never to pass a gap, an overlap or a loose edge.
import ./grid { Edge, Point, sides }
import ./meeting { never_meets_itself, winds_at_most_once }
import ./triangles { is_clockwise_triangle, triangulate }
import ./winding { pair_up, seams, sides_of, triangle_winds_forward, winding, windings_add_up }

// Every point is either inside the outline and in exactly one facet, or outside it and in none.
pub spec fn covers_exactly(facets: [List<Point>], outline: [Point]) -> Bool {
  every point: Point { is_covered_exactly(facets, outline, point) }
}

spec fn is_covered_exactly(facets: [List<Point>], outline: [Point], point: Point) -> Bool {
  covering = facets.count(facet => winding(facet, point) != 0)
  covering <= 1 and covering == winding(outline, point)
}

// Each side of a facet that isn't a side of the outline belongs to exactly two facets.
pub spec fn shares_inner_edges(facets: [List<Point>], outline: [Point]) -> Bool {
  every edge in facets.flat_map(facet => sides_of(facet)) {
    has_side(outline, edge) or facets.count(facet => has_side(facet, edge)) == 2
  }
}

spec fn has_side(polygon: [Point], edge: Edge) -> Bool {
  sides_of(polygon).has(edge) or sides_of(polygon).has(edge.reversed())
}

pub fn is_tiling(facets: [List<Point>], outline: [Point]) -> Bool {
  proved require outline.size >= 3 and never_meets_itself(outline)
  claim if result { covers_exactly(facets, outline) }
  claim if result { shares_inner_edges(facets, outline) }

  if not fit_together(facets, outline) { return false }
  for facet in facets {
    if not is_solid(facet) or retraces(facet) { return false }
  }

  prove every point: Point { is_covered_exactly(facets, outline, point) } by {
    covers_point(facets, outline, point)
  }

  prove every edge in facets.flat_map(facet => sides_of(facet)) {
    has_side(outline, edge) or facets.count(facet => has_side(facet, edge)) == 2
  } by {
    shares_edge(facets, outline, edge)
  }

  true
}

// Whether each seam is run along just once in each direction.
fn fit_together(pieces: [List<Point>], whole: [Point]) -> Bool {
  claim if result {
    pair_up(seams(pieces, whole)) and never_repeats(seams(pieces, whole))
  }

  edges = pieces.flat_map(piece => sides(piece)) + sides(whole).map(side => side.reversed())
  prove identical(edges, seams(pieces, whole))
  forward = edges.sorted()
  forward == edges.map(edge => edge.reversed()).sorted() and are_distinct(edges)
}

spec fn never_repeats(edges: [Edge]) -> Bool {
  every edge: Edge { edges.count_of(edge) <= 1 }
}

fn are_distinct(edges: [Edge]) -> Bool {
  claim if result { never_repeats(edges) }

  var seen = Set<Edge>()
  for i, edge in edges {
    invariant every other: Edge { edges[..i].count_of(other) == Int(seen.has(other)) }

    if seen.has(edge) { return false }
    seen.add(edge)
  }

  true
}

spec fn winds_forward(polygon: [Point]) -> Bool {
  every point: Point { winding(polygon, point) >= 0 }
}

// Whether a facet is made of clockwise triangles, so that no part of it is inside out.
fn is_solid(facet: [Point]) -> Bool {
  claim if result { winds_forward(facet) }

  parts = triangulate(facet)
  if parts.is_empty() or not parts.all(part => is_clockwise_triangle(part)) { return false }
  if not fit_together(parts, facet) { return false }

  prove every point: Point { winding(facet, point) >= 0 } by {
    windings_add_up(parts, facet, point)
    prove every part in parts { winding(part, point) >= 0 } by {
      triangle_winds_forward(part, point)
    }
  }

  true
}

spec fn never_retraces(polygon: [Point]) -> Bool {
  every side in sides_of(polygon) { not sides_of(polygon).has(side.reversed()) }
}

// Whether a facet lies on both sides of one of its own edges.
fn retraces(facet: [Point]) -> Bool {
  claim result or never_retraces(facet)

  edges = sides(facet)
  edges.any(side => edges.has(side.reversed()))
}

proof fn covers_point(facets: [List<Point>], outline: [Point], point: Point) {
  require pair_up(seams(facets, outline)), every facet in facets { winding(facet, point) >= 0 }
  require outline.size >= 3, never_meets_itself(outline)
  claim is_covered_exactly(facets, outline, point)

  winds_at_most_once(outline, point)
  windings_add_up(facets, outline, point)
}

proof fn shares_edge(facets: [List<Point>], outline: [Point], edge: Edge) {
  require pair_up(seams(facets, outline)), never_repeats(seams(facets, outline))
  require every facet in facets { never_retraces(facet) }
  require facets.flat_map(facet => sides_of(facet)).has(edge)
  claim has_side(outline, edge) or facets.count(facet => has_side(facet, edge)) == 2

  edges = seams(facets, outline)
  permutation_count_of(edges, edges.map(each => each.reversed()), edge)
  reversing_swaps_counts(edges, edge)
  reversing_swaps_counts(sides_of(outline), edge)
  reversing_swaps_counts(sides_of(outline), edge.reversed())
  prove edges.count_of(edge) <= 1 and edges.count_of(edge.reversed()) <= 1
  counts_owners(facets, edge)
}

proof fn reversing_swaps_counts(edges: [Edge], edge: Edge) {
  claim edges.map(each => each.reversed()).count_of(edge) == edges.count_of(edge.reversed())

  if edges.size > 0 { reversing_swaps_counts(edges[..edges.size - 1], edge) }
}

proof fn counts_owners(facets: [List<Point>], edge: Edge) {
  spec edges = facets.flat_map(facet => sides_of(facet))

  require edges.count_of(edge) <= 1, edges.count_of(edge.reversed()) <= 1
  require every facet in facets { never_retraces(facet) }

  claim facets.count(facet => has_side(facet, edge))
    == edges.count_of(edge) + edges.count_of(edge.reversed())

  if facets.size > 0 { counts_owners(facets[..facets.size - 1], edge) }
}
