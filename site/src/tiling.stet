// The check that every stone has to pass. Cutting uses floats, so it only proposes facets. This
// decides on them in whole numbers, and is proved never to pass a gap, an overlap or a loose edge.
import ./grid { Edge, Point, Rings, sides }
import ./meeting { never_meets_itself, winds_at_most_once }
import ./outline { Outline }
import ./triangles { is_clockwise_triangle, triangulate }
import ./winding {
  pair_up, seams, sides_of, sides_of_all, triangle_winds_forward, winding, winding_of_all,
  windings_add_up,
}

// Every point is either inside the rim and in exactly one facet or hole, or outside it and in none.
pub spec fn covers_exactly(facets: [Rings], outline: Outline) -> Bool {
  every point: Point { is_covered_exactly(facets, outline, point) }
}

spec fn is_covered_exactly(facets: [Rings], outline: Outline, point: Point) -> Bool {
  covering = facets.count(facet => winding_of_all(facet, point) != 0)
    + outline.holes.count(hole => winding(hole, point) != 0)
  covering <= 1 and covering == winding(outline.corners, point)
}

// Each side of a facet that isn't a side of the rim or of a hole belongs to exactly two facets.
pub spec fn shares_inner_edges(facets: [Rings], outline: Outline) -> Bool {
  every edge in facets.flat_map(facet => sides_of_all(facet)) { is_shared(facets, outline, edge) }
}

spec fn is_shared(facets: [Rings], outline: Outline, edge: Edge) -> Bool {
  has_side([outline.corners], edge)
    or has_side(outline.holes, edge)
    or facets.count(facet => has_side(facet, edge)) == 2
}

spec fn has_side(rings: [List<Point>], edge: Edge) -> Bool {
  sides_of_all(rings).has(edge) or sides_of_all(rings).has(edge.reversed())
}

pub fn is_tiling(facets: [Rings], outline: Outline) -> Bool {
  claim if result { covers_exactly(facets, outline) }
  claim if result { shares_inner_edges(facets, outline) }

  // The holes are pieces too, which fill what the facets leave.
  if not fit_together(facets.flat_map(facet => facet) + outline.holes, [outline.corners]) {
    return false
  }

  for facet in facets {
    if not is_solid(facet) or retraces(facet) { return false }
  }

  for hole in outline.holes {
    if not is_solid([hole]) { return false }
  }

  prove every point: Point { is_covered_exactly(facets, outline, point) } by {
    covers_point(facets, outline, point)
  }

  prove every edge in facets.flat_map(facet => sides_of_all(facet)) {
    is_shared(facets, outline, edge)
  } by {
    shares_edge(facets, outline, edge)
  }

  true
}

// Whether each seam is run along just once in each direction.
fn fit_together(pieces: [List<Point>], whole: [List<Point>]) -> Bool {
  claim if result {
    pair_up(seams(pieces, whole)) and never_repeats(seams(pieces, whole))
  }

  edges = pieces.flat_map(piece => sides(piece))
    + whole.flat_map(ring => sides(ring)).map(side => side.reversed())
  prove identical(edges, seams(pieces, whole))
  forward = edges.sorted()
  forward == edges.map(edge => edge.reversed()).sorted() and are_distinct(edges)
}

spec fn never_repeats(edges: [Edge]) -> Bool {
  every edge: Edge { edges.count_of(edge) <= 1 }
}

fn are_distinct(edges: [Edge]) -> Bool {
  claim if result { never_repeats(edges) }

  var seen = Set<Edge>()
  for i, edge in edges {
    invariant every other: Edge { edges[..i].count_of(other) == Int(seen.has(other)) }

    if seen.has(edge) { return false }
    seen.add(edge)
  }

  true
}

spec fn winds_forward(shape: [List<Point>]) -> Bool {
  every point: Point { winding_of_all(shape, point) >= 0 }
}

// Whether a shape is made of clockwise triangles, so that no part of it is inside out.
fn is_solid(shape: Rings) -> Bool {
  claim if result { winds_forward(shape) }

  parts = triangulate(shape)
  if parts.is_empty() or not parts.all(part => is_clockwise_triangle(part)) { return false }
  if not fit_together(parts, shape) { return false }

  prove every point: Point { winding_of_all(shape, point) >= 0 } by {
    windings_add_up(parts, shape, point)
    prove every part in parts { winding(part, point) >= 0 } by {
      triangle_winds_forward(part, point)
    }
  }

  true
}

spec fn never_retraces(facet: Rings) -> Bool {
  every side in sides_of_all(facet) { not sides_of_all(facet).has(side.reversed()) }
}

// Whether a facet lies on both sides of one of its own edges.
fn retraces(facet: Rings) -> Bool {
  claim result or never_retraces(facet)

  edges = facet.flat_map(ring => sides(ring))
  edges.any(side => edges.has(side.reversed()))
}

spec fn pieces_of(facets: [Rings], outline: Outline) -> List<List<Point>> {
  facets.flat_map(facet => facet) + outline.holes
}

proof fn covers_point(facets: [Rings], outline: Outline, point: Point) {
  require pair_up(seams(pieces_of(facets, outline), [outline.corners]))
  require every facet in facets { winding_of_all(facet, point) >= 0 }
  require every hole in outline.holes { winding(hole, point) >= 0 }
  claim is_covered_exactly(facets, outline, point)

  winds_at_most_once(outline.corners, point)
  windings_add_up(pieces_of(facets, outline), [outline.corners], point)
  windings_by_facet(facets, point)
  counts_ones(facets.map(facet => winding_of_all(facet, point)))
  counts_ones(outline.holes.map(hole => winding(hole, point)))
}

proof fn windings_by_facet(facets: [Rings], point: Point) {
  claim winding_of_all(facets.flat_map(facet => facet), point)
    == facets.sum(facet => winding_of_all(facet, point))

  if facets.size > 0 { windings_by_facet(facets[..facets.size - 1], point) }
}

proof fn counts_ones(windings: [Int]) {
  require every each in windings { each >= 0 }
  claim windings.sum() >= 0
  claim if windings.sum() <= 1 { windings.count(each => each != 0) == windings.sum() }

  if windings.size > 0 { counts_ones(windings[..windings.size - 1]) }
}

proof fn shares_edge(facets: [Rings], outline: Outline, edge: Edge) {
  spec edges = seams(pieces_of(facets, outline), [outline.corners])

  require pair_up(edges), never_repeats(edges)
  require every facet in facets { never_retraces(facet) }
  require facets.flat_map(facet => sides_of_all(facet)).has(edge)

  claim is_shared(facets, outline, edge)

  permutation_count_of(edges, edges.map(each => each.reversed()), edge)
  reversing_swaps_counts(edges, edge)
  reversing_swaps_counts(sides_of_all([outline.corners]), edge)
  reversing_swaps_counts(sides_of_all([outline.corners]), edge.reversed())
  prove edges.count_of(edge) <= 1 and edges.count_of(edge.reversed()) <= 1
  sides_by_facet(facets)
  counts_owners(facets, edge)
}

proof fn sides_by_facet(facets: [Rings]) {
  claim identical(
    sides_of_all(facets.flat_map(facet => facet)),
    facets.flat_map(facet => sides_of_all(facet)),
  )

  if facets.size > 0 { sides_by_facet(facets[..facets.size - 1]) }
}

proof fn reversing_swaps_counts(edges: [Edge], edge: Edge) {
  claim edges.map(each => each.reversed()).count_of(edge) == edges.count_of(edge.reversed())

  if edges.size > 0 { reversing_swaps_counts(edges[..edges.size - 1], edge) }
}

proof fn counts_owners(facets: [Rings], edge: Edge) {
  spec edges = facets.flat_map(facet => sides_of_all(facet))

  require edges.count_of(edge) <= 1, edges.count_of(edge.reversed()) <= 1
  require every facet in facets { never_retraces(facet) }

  claim facets.count(facet => has_side(facet, edge))
    == edges.count_of(edge) + edges.count_of(edge.reversed())

  if facets.size > 0 { counts_owners(facets[..facets.size - 1], edge) }
}
