// Finds the outside of a closed line that may cross itself. A star that's drawn in one stroke comes
// out as a star, a figure of eight gets a waist, and a stray curl is dropped.
import random
import vectors { vec2 }
import ./grid { Point, Vector, double_area, find_clash }
import ./plane { arc, area }

// A loop is a slip of the hand if its area is less than this share of the rest.
const stray_share = 0.04

// Where two loops meet at a point, the line is cut back this many units to open a waist.
const waist_reach = 22.0

// A clockwise ring that never meets itself. It has under three points if the line holds no area.
pub fn silhouette(line: [Vector]) -> List<Point> {
  if line.size < 3 { return [] }
  ring = without_kinks(open_waists(walk_outside(line)).map(place => Point.near(place)))
  if double_area(ring) < 0 { ring.reversed() } else { ring }
}

// A place on a closed line, `share` of the way along one of its segments.
data Spot { segment: Int, share: F64 }

// Goes clockwise from the leftmost point, and turns outward at every crossing.
fn walk_outside(line: [Vector]) -> List<Vector> {
  shaken = shake(line)
  var start = 0
  for i, place in shaken {
    if place.x < shaken[start].x { start = i }
  }

  var is_forward = span(shaken, start - 1).cross(span(shaken, start)) > 0.0
  var spot = leaving(start, is_forward, line.size)
  var walk: List<Vector> = [line[start]]

  // No walk is this long, unless rounding has hidden a crossing and sent it round in circles.
  for _ in 0..8 * line.size {
    if next_crossing(shaken, spot, is_forward) is some(onto) {
      turns_inward = span(shaken, spot.segment).cross(span(shaken, onto.segment)) > 0.0
      is_forward = is_forward != turns_inward
      spot = onto
      walk.push(shaken[onto.segment] + span(shaken, onto.segment) * onto.share)
    } else {
      reached = (spot.segment + Int(is_forward)) % line.size
      if reached == start { break }
      spot = leaving(reached, is_forward, line.size)
      walk.push(line[reached])
    }
  }

  walk
}

// A mouse often passes through the same pixel twice. Moving each point by a hair turns every such
// touch into a clean crossing or a miss.
fn shake(line: [Vector]) -> List<Vector> {
  var rng = random.new(1)
  line.map(place => place + vec2(rng.float(), rng.float()) * 0.01)
}

fn span(line: [Vector], segment: Int) -> Vector {
  line[(segment + 1) % line.size] - line[segment.floor_mod(line.size)]
}

fn leaving(point: Int, is_forward: Bool, size: Int) -> Spot {
  if is_forward {
    Spot { segment: point, share: 0.0 }
  } else {
    Spot { segment: (point - 1).floor_mod(size), share: 1.0 }
  }
}

// The nearest crossing ahead on a spot's own segment, as a spot on the segment that crosses it.
fn next_crossing(line: [Vector], from: Spot, is_forward: Bool) -> Spot? {
  var nearest: Spot? = none
  var least_gap = F64.infinity()
  for skip in 2..line.size - 1 {
    other = (from.segment + skip) % line.size
    share = crossing_share(line, from.segment, other)
    gap = if is_forward { share - from.share } else { from.share - share }
    if not (0.0 <= share <= 1.0 and 0.0 < gap < least_gap) { continue }
    other_share = crossing_share(line, other, from.segment)
    if 0.0 <= other_share <= 1.0 {
      nearest = Spot { segment: other, share: other_share }
      least_gap = gap
    }
  }

  nearest
}

// How far along a segment it meets the line of another.
fn crossing_share(line: [Vector], segment: Int, other: Int) -> F64 {
  (line[other] - line[segment]).cross(span(line, other))
    / span(line, segment).cross(span(line, other))
}

// The walk passes twice through a point where two loops meet.
fn open_waists(walk: [Vector]) -> List<Vector> {
  var pinches = List<Vector>()
  for later, place in walk {
    earlier =
      walk[..later].find_where(other => (other - place).length_squared() < 1e-12) else continue
    (one, other) = (area(arc(walk, earlier, later)), area(arc(walk, later, earlier)))
    if min(one, other) > max(one, other) * stray_share { pinches.push(place) }
  }

  walk.filter(place => pinches.all(pinch => (place - pinch).length() > waist_reach))
}

// Wherever a ring still meets itself, this cuts off the smaller loop.
fn without_kinks(take ring: List<Point>) -> List<Point> {
  while find_clash(ring) is some((earlier, later)) {
    (one, other) = (arc(ring, earlier + 1, later), arc(ring, later + 1, earlier))
    ring = if double_area(one).abs() > double_area(other).abs() { one } else { other }
  }

  ring
}
