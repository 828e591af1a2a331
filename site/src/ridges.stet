// The record of a cut. As the edges move inward their corners leave ridges, and the ridges enclose
// bands. A band is the ground that one edge swept during one tier, or else a flat top.
import ./grid { Edge, Point, Rings, Vector }
import ./plane { distance_to_segment }

// Ridges that end within this many units of each other end at the same point.
const weld_distance = 0.002

// The line of one of the outline's edges. `along` is one unit long.
pub data Wall { start: Vector, along: Vector }

pub fn Wall.between(start: Vector, end: Vector) -> Wall {
  Wall { start, along: (end - start).normalize_or_zero() }
}

pub fn Wall.inward(self) -> Vector { @along.perpendicular() }

// How far the wall has to move to reach a place.
pub fn Wall.depth_of(self, place: Vector) -> F64 { (place - @start).dot(@inward()) }

// A top has no wall. Any other band's first side is the one that its edge set out from, unless that
// had no length. Only a top can have `inner_rings`, which run counterclockwise round its holes.
pub data Band { corners: List<Point>, inner_rings: List<List<Point>>, wall: Wall?, tier: Int }

pub fn Band.rings(self) -> Rings { [@corners] + @inner_rings }

// Rounding has led the cut astray.
pub data Misstep {}

type Draft { sides: List<Edge> = [], inner_rings: List<List<Edge>> = [], wall: Wall?, tier: Int }

pub type Ridges { ends: List<Point>, drafts: List<Draft> }

pub fn Ridges.new() -> Ridges { Ridges { ends: [], drafts: [] } }

// The point that stands for a place, which is the same for every ridge that ends there.
pub fn Ridges.weld(edit self, place: Vector) -> Point {
  for end in @ends {
    if (end.place() - place).length_squared() < weld_distance * weld_distance { return end }
  }

  @ends.push(Point.near(place))
  Point.near(place)
}

// Returns the new band's number.
pub fn Ridges.begin_band(edit self, sides: [Edge], wall: Wall?, tier: Int) -> Int {
  band = @drafts.size
  @drafts.push(Draft { wall, tier })
  for side in sides { @add_side(band, side) }
  band
}

pub fn Ridges.add_side(edit self, band: Int, side: Edge) { add_to(edit @drafts[band].sides, side) }

pub fn Ridges.add_inner_ring(edit self, band: Int, sides: [Edge]) {
  var ring = List<Edge>()
  for side in sides { add_to(edit ring, side) }
  @drafts[band].inner_rings.push(ring)
}

// Welding can shrink a side to a point, or press two sides together. Those enclose nothing.
fn add_to(edit sides: List<Edge>, side: Edge) {
  if sides.find(side.reversed()) is some(opposite) {
    _ = sides.remove(opposite)
  } else if side.from != side.to {
    sides.push(side)
  }
}

// Where one ridge runs back along part of another, the band between them has a spike with no
// width. Breaking each side wherever a ridge ends on it lets the two cancel out.
pub fn Ridges.trim_spikes(edit self) {
  for edit draft in @drafts {
    draft.sides = broken_at(@ends, draft.sides)
    for edit ring in draft.inner_rings { ring = broken_at(@ends, ring) }
  }
}

fn broken_at(ends: [Point], sides: [Edge]) -> List<Edge> {
  var pieces = List<Edge>()
  for side in sides {
    (from, to) = (side.from.place(), side.to.place())
    stops = ends.filter(end => distance_to_segment(end.place(), from, to) < weld_distance)
    var here = side.from
    for stop in stops.sorted_by(stop => (stop.place() - from).dot(to - from)) + [side.to] {
      add_to(edit pieces, Edge { from: here, to: stop })
      here = stop
    }
  }

  pieces
}

pub fn Ridges.bands(self) -> List<Band> {
  @drafts.filter(draft => not draft.sides.is_empty()).map(draft => Band {
    corners: join(draft.sides),
    inner_rings: draft.inner_rings.map(ring => join(ring)),
    wall: draft.wall,
    tier: draft.tier,
  })
}

// Puts sides end to end, to make one polygon.
fn join(sides: [Edge]) -> List<Point> {
  var rest: List<Edge> = sides
  var corners = List<Point>()
  var here = sides.first()?.from else fail Misstep {}
  while not rest.is_empty() {
    corners.push(here)
    next = rest.find_where(side => side.from == here) else fail Misstep {}
    here = rest.remove(next).to
  }

  corners
}
