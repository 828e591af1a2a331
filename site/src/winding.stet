// What it means for a polygon to cover a point, and the lemmas about that. None of this is built.
import ./grid { Edge, Point, turn }

pub spec fn sides_of(polygon: [Point]) -> List<Edge> {
  List.filled_by(polygon.size, i => Edge { from: polygon[i], to: polygon[(i + 1) % polygon.size] })
}

// How an edge crosses the ray that goes right from a point: 1 on its way down, and -1 on its way
// up.
pub spec fn crossing(edge: Edge, point: Point) -> Int {
  crossing_by_heights(edge.from.y - point.y, edge.to.y - point.y, turn(edge.from, edge.to, point))
}

pub spec fn crossing_by_heights(from: Int, to: Int, area: Int) -> Int {
  if from <= 0 < to and area > 0 { return 1 }
  if to <= 0 < from and area < 0 { return -1 }
  0
}

// How many times a polygon winds clockwise round a point. For a simple polygon that's 1 inside and
// 0 outside. A point on an edge counts as lying just to the right of it, or else just below.
pub spec fn winding(polygon: [Point], point: Point) -> Int {
  sides_of(polygon).sum(side => crossing(side, point))
}

// The same for a shape with holes, whose rings round those take their windings away.
pub spec fn winding_of_all(rings: [List<Point>], point: Point) -> Int {
  rings.sum(ring => winding(ring, point))
}

pub spec fn sides_of_all(rings: [List<Point>]) -> List<Edge> {
  rings.flat_map(ring => sides_of(ring))
}

// The sides of all the pieces, and those of the space round the whole, which run the other way.
pub spec fn seams(pieces: [List<Point>], whole: [List<Point>]) -> List<Edge> {
  sides_of_all(pieces) + sides_of_all(whole).map(side => side.reversed())
}

pub spec fn pair_up(edges: [Edge]) -> Bool {
  is_permutation(edges, edges.map(edge => edge.reversed()))
}

// Where the seams pair up, their crossings cancel, and the pieces' windings add up to the whole's.
pub proof fn windings_add_up(pieces: [List<Point>], whole: [List<Point>], point: Point) {
  require pair_up(seams(pieces, whole))
  claim winding_of_all(pieces, point) == winding_of_all(whole, point)

  // Reversing every seam both keeps the sum of the crossings and negates it, so that sum is zero.
  edges = seams(pieces, whole)
  permutation_sum(edges, edges.map(edge => edge.reversed()), edge => crossing(edge, point))
  reversing_negates(edges, point)
  crossings_by_piece(pieces, point)
  crossings_by_piece(whole, point)
}

proof fn reversing_negates(edges: [Edge], point: Point) {
  claim edges.map(edge => edge.reversed()).sum(edge => crossing(edge, point))
    == -edges.sum(edge => crossing(edge, point))

  if edges.size > 0 { reversing_negates(edges[..edges.size - 1], point) }
}

proof fn crossings_by_piece(pieces: [List<Point>], point: Point) {
  claim sides_of_all(pieces).sum(edge => crossing(edge, point)) == winding_of_all(pieces, point)

  if pieces.size > 0 { crossings_by_piece(pieces[..pieces.size - 1], point) }
}

// A clockwise triangle never winds backward round a point.
pub proof fn triangle_winds_forward(triangle: [Point], point: Point) {
  require triangle.size == 3 and turn(triangle[0], triangle[1], triangle[2]) > 0
  claim winding(triangle, point) >= 0

  (a, b, c) = (triangle[0], triangle[1], triangle[2])
  prove identical(sides_of(triangle), [
    Edge { from: a, to: b },
    Edge { from: b, to: c },
    Edge { from: c, to: a },
  ])

  // The point's three areas add up to the triangle's, and the corners balance on it by those
  // weights.
  prove turn(a, b, point) + turn(b, c, point) + turn(c, a, point) == turn(a, b, c)
  prove turn(a, b, point) * (c.y - point.y)
      + turn(b, c, point) * (a.y - point.y)
      + turn(c, a, point) * (b.y - point.y)
    == 0
  balance(
    turn(a, b, point),
    turn(b, c, point),
    turn(c, a, point),
    a.y - point.y,
    b.y - point.y,
    c.y - point.y,
  )
}

proof fn balance(ab: Int, bc: Int, ca: Int, a: Int, b: Int, c: Int) {
  require ab + bc + ca > 0 and ab * c + bc * a + ca * b == 0
  claim crossing_by_heights(a, b, ab)
      + crossing_by_heights(b, c, bc)
      + crossing_by_heights(c, a, ca)
    >= 0
}
