// Finds the seam, where a drawn line's end is joined to its beginning. The page marks that
// beginning with the ring. A line that has run past it loses its overshoot, and a line that has
// stopped short loses nothing.
import ./grid { Edge, Point, Vector }
import ./plane { degrees_between, subdivide }

// These are in units. Points are added to a line until none is farther than the first from the
// next.
const point_spacing = 5.0
const closing_reach = 70.0
const retracing_reach = 30.0

// However long a line is, its ends are joined within this many points of each, and a second lap is
// told from this many samples.
const most_trimmed = 1500
const lap_samples = 500

// When the two ends are joined, trimming a point off costs as much as this many units of gap.
const trim_cost = 0.5

// Joining them within this many units of a corner costs more, by each unit of the line's detour.
const detour_reach = 70.0
const detour_cost = 0.5

// The way that a line is heading is measured over this many points, which evens out a shake.
const heading_points = 8
const same_way_degrees = 45.0

// Whether a place is near enough to an end of a line to be joined to it.
pub fn is_in_reach(place: Vector, end: Vector) -> Bool { (place - end).length() <= closing_reach }

// Whether a line has come back to its beginning. The gap has to be small for the line's size too,
// or else any short dash would count.
pub fn closes_by_itself(drawn: [Vector]) -> Bool {
  line = subdivide(drawn, point_spacing)
  (first, last) = find_seam(line)
  gap = (line[last] - line[first]).length()
  gap <= closing_reach and line.any(place => (place - line[first]).length() > 2.0 * gap)
}

// Joins the ends of a line, however far apart they are, and leaves out any overshoot.
pub fn close_line(drawn: [Vector], taps: [Point]) -> List<Vector> {
  // Joining the ends never loses a tap.
  claim every place in drawn {
    if taps.has(Point.near(place)) { passes_through(result, Point.near(place)) }
  }

  line = subdivide(drawn, point_spacing)
  if line.is_empty() { return [] }
  (first, last) = seam_sparing_taps(line, taps)
  kept = line[first..=last]
  way_back = subdivide([line[last], line[first]], point_spacing)
  if kept.size > 1 and Point.near(line[last]) == Point.near(line[first]) {
    return kept[..kept.size - 1]
  }

  kept + way_back[1..way_back.size - 1]
}

spec fn passes_through(line: [Vector], point: Point) -> Bool {
  any place in line { Point.near(place) == point }
}

// If the usual seam would trim a tap, the beginning stays, and the line ends where it passed that.
// A way back from any further on could cut across a notch.
fn seam_sparing_taps(line: [Vector], taps: [Point]) -> (Int, Int) {
  claim every i, place in line {
    if taps.has(Point.near(place)) { result.0 <= i <= result.1 }
  }

  seam = find_seam(line)
  if not trims_a_tap(line, seam, taps) { return seam }

  if find_passing(line) is some(passing) and not trims_a_tap(line, (0, passing), taps) {
    (0, passing)
  } else {
    (0, line.size - 1)
  }
}

fn trims_a_tap(line: [Vector], seam: (Int, Int), taps: [Point]) -> Bool {
  (line[..seam.0] + line[seam.1 + 1..]).any(place => taps.has(Point.near(place)))
}

// The positions at which to join a line's two ends, leaving out any overshoot. A line that stops
// short has none, so it's joined at its very ends.
fn find_seam(line: [Vector]) -> (Int, Int) {
  (first, last) = seam_near_ends(line)
  if (line[last] - line[first]).length() <= closing_reach { return (first, last) }

  // Most of a second lap is too much to trim that way, so it's cut short first.
  passing = find_passing(line) else return (first, last)
  if not goes_round_again(line, passing) { return (first, last) }
  seam_near_ends(line[..min(passing + passing / 4, line.size)])
}

// Where the second half of a line comes nearest to its beginning, if it comes back at all.
fn find_passing(line: [Vector]) -> Int? {
  passing = line.size / 2 + nearest_to(line[0], line[line.size / 2..])
  if (line[passing] - line[0]).length() <= closing_reach { passing } else { none }
}

// Whether all of a line after some position goes over what came before, and the same way.
fn goes_round_again(line: [Vector], from: Int) -> Bool {
  var agreement = 0.0
  for again in from..line.size by 1 + (line.size - from) / lap_samples {
    nearest = nearest_to(line[again], line[..from])
    if (line[nearest] - line[again]).length() > retracing_reach { return false }
    agreement += arriving(line, nearest).dot(arriving(line, again))
  }

  agreement > 0.0
}

// The position of a line's nearest point to a place, which is the last if that's as near as any.
fn nearest_to(place: Vector, line: [Vector]) -> Int {
  var nearest = line.size - 1
  var least = (line[nearest] - place).length()
  for i, point in line {
    distance = (point - place).length()
    if distance < least { (nearest, least) = (i, distance) }
  }

  nearest
}

// The best seam within a fifth of the line from each end.
fn seam_near_ends(line: [Vector]) -> (Int, Int) {
  came_back = find_passing(line) is not none
  is_beyond = doubles_back(line)
  detours = List.filled_by(line.size, i => detour(line, i))
  var seam = (0, line.size - 1)
  var least_cost = F64.infinity()
  most = min(line.size / 5, most_trimmed)
  for first in 0..=most {
    for from_end in 0..=most {
      last = line.size - 1 - from_end
      gap = (line[last] - line[first]).length()
      var cost = gap + F64(first + from_end) * trim_cost
      if gap > closing_reach or cost >= least_cost { continue }

      // Nearness alone is no reason to trim, since the two sides of any sharp point are near.
      is_alongside = came_back and runs_the_same_way(line, first, last)
      ends_meet = first + from_end == 0 and gap == 0.0
      is_seamless = ends_meet or (is_alongside and gap < point_spacing / 2.0)
      if not is_seamless { cost += max(detours[first], detours[last]) * detour_cost }
      retraces = is_alongside and gap <= retracing_reach
      passes = is_beyond and (first == 0 or is_alongside or crosses(line, first, last))
      if cost < least_cost and (first + from_end == 0 or retraces or passes) {
        seam = (first, last)
        least_cost = cost
      }
    }
  }

  seam
}

// How much longer a line is than a straight one, round about a position. Two passes round a sharp
// point often come nearest just below its tip, and a seam there would snap that off.
fn detour(line: [Vector], at: Int) -> F64 {
  (start, length_before) = follow(line, at, -1)
  (end, length_after) = follow(line, at, 1)
  length_before + length_after - (end - start).length()
}

// Where a line has got to after `detour_reach`, or else where it stops, and how far along that is.
fn follow(line: [Vector], from: Int, direction: Int) -> (Vector, F64) {
  var here = from, length = 0.0
  while length < detour_reach and 0 <= here + direction < line.size {
    length += (line[here + direction] - line[here]).length()
    here += direction
  }

  (line[here], length)
}

// Whether it takes more than a U-turn to go straight from a line's end to its beginning, and on.
fn doubles_back(line: [Vector]) -> Bool {
  way_back = line[0] - line[line.size - 1]
  turn_at_end = degrees_between(arriving(line, line.size - 1), way_back)
  turn_at_beginning = degrees_between(way_back, leaving(line, 0))
  turn_at_end.abs() + turn_at_beginning.abs() > 180.0
}

fn runs_the_same_way(line: [Vector], first: Int, last: Int) -> Bool {
  degrees_between(arriving(line, last), leaving(line, first)).abs() < same_way_degrees
}

fn arriving(line: [Vector], at: Int) -> Vector { line[at] - line[max(at - heading_points, 0)] }

fn leaving(line: [Vector], at: Int) -> Vector {
  line[min(at + heading_points, line.size - 1)] - line[at]
}

// Whether a line meets itself beside these two positions.
fn crosses(line: [Vector], first: Int, last: Int) -> Bool {
  if (line[last] - line[first]).length() > 2.5 * point_spacing { return false }
  edges_beside(line, first).any(edge => edges_beside(line, last).any(other => other.touches(edge)))
}

fn edges_beside(line: [Vector], at: Int) -> List<Edge> {
  points = line[max(at - 1, 0)..min(at + 2, line.size)].map(Point.near)
  List.filled_by(points.size - 1, i => Edge { from: points[i], to: points[i + 1] })
}
