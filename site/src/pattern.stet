// Divides bands into the facets of a style of cut.
import ./grid { Edge, Point, Rings, is_simple, places, sides }
import ./plane { arc, center }
import ./ridges { Band }

pub table Style | title: Str {
  brilliant     | "Brilliant"
  step          | "Step"
  scissor       | "Scissor"
}

// An edge that's shorter than this, in units, isn't halved.
const shortest_halved = 6.0

// The facets of each band, in the bands' order.
pub fn divide(bands: [Band], style: Style) -> List<List<Rings>> {
  match style {
    :brilliant => brilliant(bands)
    :step => bands.map(band => whole(band))
    :scissor => bands.map(band => scissor(band))
  }
}

fn whole(band: Band) -> List<Rings> { [band.rings()] }

// Triangles that meet in the middle of the band, if all of it can be seen from there.
fn scissor(band: Band) -> List<Rings> {
  if band.wall is none or band.corners.size == 3 { return whole(band) }
  hub = Point.near(center(places(band.corners)))
  fan: List<List<Point>> = sides(band.corners).map(side => [side.from, side.to, hub])
  if fan.all(triangle => is_simple(triangle)) {
    fan.map(triangle => [triangle])
  } else {
    whole(band)
  }
}

// The edges of every other ring are halved, and triangles point at each middle from both sides.
// That leaves a kite along each ridge, as on a round brilliant.
fn brilliant(bands: [Band]) -> List<List<Rings>> {
  middles = ring_middles(bands)
  bands.map(band => {
    rings = band.rings().map(ring => with_middles(ring, middles))
    if band.wall is none { return [rings] }

    var facets = rings
    for side in sides(band.corners) {
      tip = middles.get(side) else continue
      for corner in corners_across(band, tip) { cut_along(edit facets, tip, corner) }
    }

    facets.map(facet => [facet])
  })
}

fn with_middles(ring: [Point], middles: Map<Edge, Point>) -> List<Point> {
  var corners = List<Point>()
  for side in sides(ring) {
    corners.push(side.from)
    if middles.get(side) is some(middle) { corners.push(middle) }
  }

  corners
}

// The middle of each edge that's halved, under both of that edge's directions.
fn ring_middles(bands: [Band]) -> Map<Edge, Point> {
  var middles = Map<Edge, Point>()
  for band in bands {
    if band.tier % 2 == 0 { continue }
    edges = band.rings().flat_map(ring => sides(ring))
    for edge in edges[..if band.wall is none { edges.size } else { 1 }] {
      (from, to) = (edge.from.place(), edge.to.place())
      if (to - from).length() < shortest_halved { continue }
      middle = Point.near(from.mix(to, 0.5))
      middles[edge] = middle
      middles[edge.reversed()] = middle
    }
  }

  middles
}

// The corners of a band that are as far across it from a tip as they can be.
fn corners_across(band: Band, tip: Point) -> List<Point> {
  wall = band.wall else return []
  reaches =
    band.corners.map(corner => (corner, (corner.place() - tip.place()).dot(wall.inward()).abs()))
  (_, farthest) = reaches.max_by(((_, reach)) => reach) else return []
  reaches.filter(((_, reach)) => reach > farthest * 0.999).map(((corner, _)) => corner)
}

// Splits the facet that has both corners, unless the line between them would leave it.
fn cut_along(edit facets: List<List<Point>>, from: Point, to: Point) {
  i = facets.find_where(facet => facet.has(from) and facet.has(to)) else return
  (some(first), some(last)) = (facets[i].find(from), facets[i].find(to)) else return
  (near, far) = (arc(facets[i], first, last), arc(facets[i], last, first))
  if is_simple(near) and is_simple(far) {
    facets[i] = near
    facets.push(far)
  }
}
