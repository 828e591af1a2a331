// Finds the seam, where a drawn line's end is joined to its beginning. The page marks that
// beginning with the ring. A line that has run past it loses its overshoot, and a line that has
// stopped short loses nothing.
import ./grid { Edge, Point, Vector }
import ./plane { degrees_between, subdivide }

// These are in units. Points are added to a line until none is farther than the first from the
// next.
const point_spacing = 5.0
const closing_reach = 70.0
const retracing_reach = 30.0

// However long a line is, its ends are joined within this many points of each, and a second lap is
// told from this many samples.
const most_trimmed = 1500
const lap_samples = 500

// When the two ends are joined, trimming a point off costs as much as this many units of gap.
const trim_cost = 0.5

// Joining them within this many units of a corner costs more, by each unit of the line's detour.
const detour_reach = 70.0
const detour_cost = 0.5

// The way that a line is heading is measured over this many points, which evens out a shake.
const heading_points = 8
const same_way_degrees = 45.0

// Two positions in a line. It's kept from `first` to `last`, and those two are joined.
data Seam { first: Int, last: Int }

// The seam that trims nothing.
fn Seam.at_ends(line: [Vector]) -> Seam { Seam { first: 0, last: line.size - 1 } }

fn Seam.gap(self, line: [Vector]) -> F64 { (line[@last] - line[@first]).length() }

// Whether a place is near enough to an end of a line to be joined to it.
pub fn is_in_reach(place: Vector, end: Vector) -> Bool { (place - end).length() <= closing_reach }

// Whether a line has come back to its beginning. The gap has to be small for the line's size too,
// or else any short dash would count.
pub fn closes_by_itself(drawn: [Vector]) -> Bool {
  line = subdivide(drawn, point_spacing)
  seam = find_seam(line)
  gap = seam.gap(line)
  gap <= closing_reach and line.any(place => (place - line[seam.first]).length() > 2.0 * gap)
}

// Joins the ends of a line, however far apart they are, and leaves out any overshoot.
pub fn close_line(drawn: [Vector], taps: [Point]) -> List<Vector> {
  // Joining the ends never loses a tap.
  claim every place in drawn {
    if taps.has(Point.near(place)) { passes_through(result, Point.near(place)) }
  }

  line = subdivide(drawn, point_spacing)
  if line.is_empty() { return [] }
  Seam { first, last } = seam_sparing_taps(line, taps)
  kept = line[first..=last]
  way_back = subdivide([line[last], line[first]], point_spacing)
  if kept.size > 1 and Point.near(line[last]) == Point.near(line[first]) {
    return kept[..kept.size - 1]
  }

  kept + way_back[1..way_back.size - 1]
}

spec fn passes_through(line: [Vector], point: Point) -> Bool {
  any place in line { Point.near(place) == point }
}

// If the usual seam would trim a tap, the beginning stays, and the line ends where it passed that.
// A way back from any further on could cut across a notch.
fn seam_sparing_taps(line: [Vector], taps: [Point]) -> Seam {
  claim every i, place in line {
    if taps.has(Point.near(place)) { result.first <= i <= result.last }
  }

  usual = find_seam(line)
  if not trims_a_tap(line, usual, taps) { return usual }

  shorter = Seam { first: 0, last: find_passing(line) else return Seam.at_ends(line) }
  if trims_a_tap(line, shorter, taps) { Seam.at_ends(line) } else { shorter }
}

fn trims_a_tap(line: [Vector], seam: Seam, taps: [Point]) -> Bool {
  (line[..seam.first] + line[seam.last + 1..]).any(place => taps.has(Point.near(place)))
}

// A line that stops short has no overshoot, so it's joined at its very ends.
fn find_seam(line: [Vector]) -> Seam {
  seam = seam_near_ends(line)
  if seam.gap(line) <= closing_reach { return seam }

  // Most of a second lap is too much to trim that way, so it's cut short first.
  passing = find_passing(line) else return seam
  if not goes_round_again(line, passing) { return seam }
  seam_near_ends(line[..min(passing + passing / 4, line.size)])
}

// Where the second half of a line comes nearest to its beginning, if it comes back at all.
fn find_passing(line: [Vector]) -> Int? {
  passing = line.size / 2 + nearest_to(line[0], line[line.size / 2..])
  if is_in_reach(line[passing], line[0]) { passing } else { none }
}

// Whether all of a line after some position goes over what came before, and the same way.
fn goes_round_again(line: [Vector], from: Int) -> Bool {
  var agreement = 0.0
  for again in from..line.size by 1 + (line.size - from) / lap_samples {
    nearest = nearest_to(line[again], line[..from])
    if (line[nearest] - line[again]).length() > retracing_reach { return false }
    agreement += arriving(line, nearest).dot(arriving(line, again))
  }

  agreement > 0.0
}

// The position of a line's nearest point to a place, which is the last if that's as near as any.
fn nearest_to(place: Vector, line: [Vector]) -> Int {
  var nearest = line.size - 1
  var least = (line[nearest] - place).length()
  for i, point in line {
    distance = (point - place).length()
    if distance < least { (nearest, least) = (i, distance) }
  }

  nearest
}

// What's worked out once about a line, before its seams are compared. It `comes_back` if its second
// half gets within reach of its beginning.
data Course { line: [Vector], comes_back: Bool, doubles_back: Bool, detours: List<F64> }

fn Course.of(line: [Vector]) -> Course {
  Course {
    line,
    comes_back: find_passing(line) is not none,
    doubles_back: doubles_back(line),
    detours: List.filled_by(line.size, i => detour(line, i)),
  }
}

// The cheapest seam within a fifth of the line from each end. It only trims a line that has run
// past its beginning there.
fn seam_near_ends(line: [Vector]) -> Seam {
  course = Course.of(line)
  var best = Seam.at_ends(line), least_cost = F64.infinity()
  most = min(line.size / 5, most_trimmed)
  for first in 0..=most {
    for from_end in 0..=most {
      // This runs millions of times on a long line, so a Seam is only made for a pair that may win.
      last = line.size - 1 - from_end
      gap = (line[last] - line[first]).length()
      trimmed = first + from_end
      var cost = gap + F64(trimmed) * trim_cost
      if gap > closing_reach or cost >= least_cost { continue }

      seam = Seam { first, last }
      cost += course.corner_cost(seam, gap)
      if cost < least_cost and (trimmed == 0 or course.has_run_past(seam, gap)) {
        best = seam
        least_cost = cost
      }
    }
  }

  best
}

// Whether a line has run past its beginning, at a seam that's within reach. Nearness alone doesn't
// show that, since the two sides of any sharp point are near.
fn Course.has_run_past(self, seam: Seam, gap: F64) -> Bool {
  // It has if it goes over its beginning again, the same way and within 30 units.
  is_alongside = @runs_alongside(seam)
  if is_alongside and gap <= retracing_reach { return true }

  // Where it only goes by the ring, or crosses itself, the way back to the ring decides.
  goes_by_ring = seam.first == 0 or is_alongside
  @doubles_back and (goes_by_ring or crosses(@line, seam))
}

// Whether the line has come back, and is heading the same way at both sides of a seam.
fn Course.runs_alongside(self, seam: Seam) -> Bool {
  if not @comes_back { return false }
  degrees_between(arriving(@line, seam.last), leaving(@line, seam.first)).abs() < same_way_degrees
}

// Whether it takes more than a U-turn to go straight from a line's end to its beginning, and on.
fn doubles_back(line: [Vector]) -> Bool {
  way_back = line[0] - line[line.size - 1]
  turn_at_end = degrees_between(arriving(line, line.size - 1), way_back)
  turn_at_beginning = degrees_between(way_back, leaving(line, 0))
  turn_at_end.abs() + turn_at_beginning.abs() > 180.0
}

fn arriving(line: [Vector], at: Int) -> Vector { line[at] - line[max(at - heading_points, 0)] }

fn leaving(line: [Vector], at: Int) -> Vector {
  line[min(at + heading_points, line.size - 1)] - line[at]
}

// Whether a line meets itself beside the two sides of a seam.
fn crosses(line: [Vector], seam: Seam) -> Bool {
  // An edge reaches at most one spacing from its point, so those of two points that are over two
  // spacings apart can't meet, and needn't be tried. The extra half is to spare for rounding.
  if seam.gap(line) > 2.5 * point_spacing { return false }
  edges_beside(line, seam.first)
    .any(edge => edges_beside(line, seam.last).any(other => other.touches(edge)))
}

fn edges_beside(line: [Vector], at: Int) -> List<Edge> {
  points = line[max(at - 1, 0)..min(at + 2, line.size)].map(Point.near)
  List.filled_by(points.size - 1, i => Edge { from: points[i], to: points[i + 1] })
}

// What a seam costs for being near a corner. That's nothing if it leaves no step in the line, as
// where the ends meet exactly, or one pass lies right on the other.
fn Course.corner_cost(self, seam: Seam, gap: F64) -> F64 {
  ends_meet = gap == 0.0 and seam == Seam.at_ends(@line)
  if ends_meet or (gap < point_spacing / 2.0 and @runs_alongside(seam)) { return 0.0 }
  max(@detours[seam.first], @detours[seam.last]) * detour_cost
}

// How much longer a line is than a straight one, round about a position. Two passes round a sharp
// point often come nearest just below its tip, and a seam there would snap that off.
fn detour(line: [Vector], at: Int) -> F64 {
  (start, length_before) = follow(line, at, -1)
  (end, length_after) = follow(line, at, 1)
  length_before + length_after - (end - start).length()
}

// Where a line has got to after `detour_reach`, or else where it stops, and how far along that is.
fn follow(line: [Vector], from: Int, direction: Int) -> (Vector, F64) {
  var here = from, length = 0.0
  while length < detour_reach and 0 <= here + direction < line.size {
    length += (line[here + direction] - line[here]).length()
    here += direction
  }

  (line[here], length)
}
