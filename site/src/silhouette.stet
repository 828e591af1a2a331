// Finds the outside of a closed line that may cross itself. A star that's drawn in one stroke comes
// out as a star, a figure of eight gets a waist, and a stray curl is dropped.
import random
import vectors { vec2 }
import ./cells { Cells }
import ./corners { find_corners }
import ./grid { Point, Vector, double_area }
import ./plane { item_at }
import ./untangle { Untangled, graze, untangle }

// A point is nudged by up to this many units. Any more could carry one side of a very sharp point
// across the other.
const hair = 0.0002

// Its ring runs clockwise.
pub fn silhouette(line: [Vector], taps: [Point] = []) -> Untangled {
  if line.size < 3 { return Untangled {} }
  deliberate = taps + find_corners(line).map(i => Point.near(line[i]))
  var found = untangle(walk_outside(line).map(place => Point.near(place)), taps, deliberate)
  if double_area(found.ring) < 0 { found.ring.reverse() }
  found
}

// One straight piece of a closed line.
data Segment { start: Vector, span: Vector }

// A place on a closed line, `share` of the way along one of its segments.
data Spot { segment: Int, share: F64 }

// Goes clockwise from the leftmost point, and turns outward at every crossing.
fn walk_outside(line: [Vector]) -> List<Vector> {
  nudged = nudge(line)
  var cells = Cells(), start = 0
  for i, segment in nudged {
    cells.add(i, segment.start, segment.start + segment.span)
    if segment.start.x < nudged[start].start.x { start = i }
  }

  var is_forward = item_at(nudged, start - 1).span.cross(nudged[start].span) > 0.0
  var spot = leaving(start, is_forward, line.size)
  var walk: List<Vector> = [line[start]]

  // No walk is this long, unless rounding has hidden a crossing and sent it round in circles.
  for _ in 0..8 * line.size {
    if next_crossing(nudged, cells, spot, is_forward) is some(onto) {
      turns_inward = nudged[spot.segment].span.cross(nudged[onto.segment].span) > 0.0
      is_forward = is_forward != turns_inward
      crossing = nudged[onto.segment].start + nudged[onto.segment].span * onto.share
      walk.push(unnudged(crossing, line, [spot.segment, onto.segment]))
      spot = onto
    } else {
      reached = (spot.segment + Int(is_forward)) % line.size
      if reached == start { break }
      spot = leaving(reached, is_forward, line.size)
      walk.push(line[reached])
    }
  }

  walk
}

// A mouse often passes through the same pixel twice. Moving each point by a hair turns every such
// touch into a clean crossing or a miss.
fn nudge(line: [Vector]) -> List<Segment> {
  var rng = random.new(1)
  moved = line.map(place => place + vec2(rng.float(), rng.float()) * hair)
  List.filled_by(moved.size, i => Segment {
    start: moved[i],
    span: item_at(moved, i + 1) - moved[i],
  })
}

// A crossing that grazes an end of one of its segments is really at that end.
fn unnudged(crossing: Vector, line: [Vector], segments: [Int]) -> Vector {
  for segment in segments {
    for end in [line[segment], line[(segment + 1) % line.size]] {
      if (end - crossing).length() < graze { return end }
    }
  }

  crossing
}

fn leaving(point: Int, is_forward: Bool, size: Int) -> Spot {
  if is_forward {
    Spot { segment: point, share: 0.0 }
  } else {
    Spot { segment: (point - 1).floor_mod(size), share: 1.0 }
  }
}

// The nearest crossing ahead on a spot's own segment, as a spot on the segment that crosses it.
fn next_crossing(line: [Segment], cells: Cells, from: Spot, is_forward: Bool) -> Spot? {
  own = line[from.segment]
  var nearest: Spot? = none
  var least_gap = F64.infinity()
  cells.visit_near(own.start, own.start + own.span, hair, other => {
    share = own.crossing_share(line[other])
    gap = if is_forward { share - from.share } else { from.share - share }
    if not (0.0 <= share <= 1.0 and 0.0 < gap < least_gap) { return }
    other_share = line[other].crossing_share(own)
    is_apart = 2 <= (other - from.segment).floor_mod(line.size) < line.size - 1
    if is_apart and 0.0 <= other_share <= 1.0 {
      nearest = Spot { segment: other, share: other_share }
      least_gap = gap
    }
  })

  nearest
}

// How far along a segment it meets the line of another.
fn Segment.crossing_share(self, other: Segment) -> F64 {
  (other.start - @start).cross(other.span) / @span.cross(other.span)
}
