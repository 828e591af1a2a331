// What someone has drawn so far, and the outline that it becomes.
import ./corners { find_drawn_corners }
import ./grid { Edge, Point, Vector, places }
import ./outline { Outline, max_corners }
import ./plane { area, degrees_between, subdivide }
import ./refusal { Refusal }
import ./silhouette { Silhouette, is_too_small, silhouette }
import ./simplify { simplify }

// These are all in units.
const point_spacing = 5.0
const closing_tap_reach = 30.0
const closing_line_reach = 70.0
const retracing_reach = 30.0

// A line that's longer than this many units is too tangled to cut in good time.
const longest_line = 400_000.0

// However long a line is, its ends are joined within this many points of each, and a second lap is
// told from this many samples.
const most_trimmed = 1500
const lap_samples = 500

// When the two ends are joined, trimming a point off costs as much as this many units of gap.
const trim_cost = 0.5

// Joining them within this many units of a corner costs more, by each unit of the line's detour.
const detour_reach = 70.0
const detour_cost = 0.5

// The way that a line is heading is measured over this many points, which evens out a shake.
const heading_points = 8
const same_way_degrees = 45.0

// An edge may stray by this share of the side of a square with the shape's area. The larger shares
// are for a shape that would otherwise have too many corners.
const tolerance_shares = [0.013, 0.02, 0.035]

// `line` runs from the ring to the loose end. `taps` are those of its points that were placed one
// at a time. Each is a deliberate corner.
pub data Sketch { line: List<Vector> = [], taps: List<Point> = [] }

pub fn Sketch.draw_to(edit self, place: Vector) {
  if @line.last() is some(last) and (place - last).length() < point_spacing / 2.0 { return }
  @line.push(place)
}

// A line only grows at its loose end, so it or the stroke may have to be turned round first.
pub fn Sketch.with_stroke(self, take stroke: List<Vector>) -> Sketch {
  // The line so far is kept whole, one way round or the other, and so are its taps.
  spec kept = result.line[..@line.size]
  claim result.line.size >= @line.size and result.taps == @taps
  claim identical(kept, @line) or identical(kept, @line.reversed())

  // None of the stroke is left out, but for a place that's right beside another.
  claim every place in stroke { is_inked(result.line, place) }

  var joined = copy self
  match join_between(@line, stroke) {
    :from_ring => joined.line.reverse()
    :into_loose_end => stroke.reverse()
    :straight_on => {}
  }

  for i, place in stroke {
    invariant every earlier in stroke[..i] { is_inked(joined.line, earlier) }

    joined.draw_to(place)
  }

  joined
}

spec fn is_inked(line: [Vector], place: Vector) -> Bool {
  any point in line { identical(point, place) or (place - point).length() < 2.5 }
}

type Join = from_ring | into_loose_end | straight_on

fn join_between(line: [Vector], stroke: [Vector]) -> Join {
  if line.is_empty() or stroke.is_empty() { return :straight_on }
  (ring, loose_end) = (line[0], line[line.size - 1])
  (start, finish) = (stroke[0], stroke[stroke.size - 1])
  is_last_dash = stroke.all(place => is_in_reach(place, ring))
  if is_at(start, ring, loose_end) and not is_last_dash { return :from_ring }

  starts_afar = not is_in_reach(start, ring) and not is_in_reach(start, loose_end)
  if starts_afar and is_at(finish, loose_end, ring) { :into_loose_end } else { :straight_on }
}

// Whether a place is within reach of one end of the line, and nearer to that than to the other.
fn is_at(place: Vector, end: Vector, other_end: Vector) -> Bool {
  is_in_reach(place, end) and (place - end).length() < (place - other_end).length()
}

fn is_in_reach(place: Vector, end: Vector) -> Bool { (place - end).length() <= closing_line_reach }

// A tap beside the ring closes the shape.
pub fn Sketch.tap(edit self, place: Vector) {
  is_closing = @line.first() is some(first) and (place - first).length() <= closing_tap_reach
  corner = if is_closing { @line[0] } else { place }
  @draw_to(corner)
  @taps.push(Point.near(@line[@line.size - 1]))
}

// Whether the line has come back to where it began. If it ends in a tap, that has to be exact.
pub fn Sketch.is_closed(self) -> Bool {
  if @line.size < 3 { return false }
  end = @line[@line.size - 1]
  if @taps.has(Point.near(end)) { return end == @line[0] }
  if @is_too_tangled() { return is_in_reach(end, @line[0]) }

  line = subdivide(@line, point_spacing)
  (first, last) = find_seam(line)
  gap = (line[last] - line[first]).length()
  gap <= closing_line_reach and line.any(place => (place - line[first]).length() > 2.0 * gap)
}

fn Sketch.is_too_tangled(self) -> Bool {
  var length = 0.0
  for i in 1..@line.size { length += (@line[i] - @line[i - 1]).length() }
  length > longest_line
}

// The positions at which to join a line's two ends, leaving out any overshoot. A line that stops
// short has none, so it's joined at its very ends.
fn find_seam(line: [Vector]) -> (Int, Int) {
  (first, last) = seam_near_ends(line)
  if (line[last] - line[first]).length() <= closing_line_reach { return (first, last) }

  // Most of a second lap is too much to trim that way, so it's cut short first.
  passing = find_passing(line) else return (first, last)
  if not goes_round_again(line, passing) { return (first, last) }
  seam_near_ends(line[..min(passing + passing / 4, line.size)])
}

// Where the second half of a line comes nearest to its beginning, if it comes back at all.
fn find_passing(line: [Vector]) -> Int? {
  passing = line.size / 2 + nearest_to(line[0], line[line.size / 2..])
  if (line[passing] - line[0]).length() <= closing_line_reach { passing } else { none }
}

// Whether all of a line after some position goes over what came before, and the same way.
fn goes_round_again(line: [Vector], from: Int) -> Bool {
  var agreement = 0.0
  for again in from..line.size by 1 + (line.size - from) / lap_samples {
    nearest = nearest_to(line[again], line[..from])
    if (line[nearest] - line[again]).length() > retracing_reach { return false }
    agreement += arriving(line, nearest).dot(arriving(line, again))
  }

  agreement > 0.0
}

// The position of a line's nearest point to a place, which is the last if that's as near as any.
fn nearest_to(place: Vector, line: [Vector]) -> Int {
  var nearest = line.size - 1
  var least = (line[nearest] - place).length()
  for i, point in line {
    distance = (point - place).length()
    if distance < least { (nearest, least) = (i, distance) }
  }

  nearest
}

// The best seam within a fifth of the line from each end.
fn seam_near_ends(line: [Vector]) -> (Int, Int) {
  came_back = find_passing(line) is not none
  is_beyond = doubles_back(line)
  detours = List.filled_by(line.size, i => detour(line, i))
  var seam = (0, line.size - 1)
  var least_cost = F64.infinity()
  most = min(line.size / 5, most_trimmed)
  for first in 0..=most {
    for from_end in 0..=most {
      last = line.size - 1 - from_end
      gap = (line[last] - line[first]).length()
      var cost = gap + F64(first + from_end) * trim_cost
      if gap > closing_line_reach or cost >= least_cost { continue }

      // Nearness alone is no reason to trim, since the two sides of any sharp point are near.
      is_alongside = came_back and runs_the_same_way(line, first, last)
      ends_meet = first + from_end == 0 and gap == 0.0
      is_seamless = ends_meet or (is_alongside and gap < point_spacing / 2.0)
      if not is_seamless { cost += max(detours[first], detours[last]) * detour_cost }
      retraces = is_alongside and gap <= retracing_reach
      passes = is_beyond and (first == 0 or is_alongside or crosses(line, first, last))
      if cost < least_cost and (first + from_end == 0 or retraces or passes) {
        seam = (first, last)
        least_cost = cost
      }
    }
  }

  seam
}

// How much longer a line is than a straight one, round about a position. Two passes round a sharp
// point often come nearest just below its tip, and a seam there would snap that off.
fn detour(line: [Vector], at: Int) -> F64 {
  (start, length_before) = follow(line, at, -1)
  (end, length_after) = follow(line, at, 1)
  length_before + length_after - (end - start).length()
}

// Where a line has got to after `detour_reach`, or else where it stops, and how far along that is.
fn follow(line: [Vector], from: Int, direction: Int) -> (Vector, F64) {
  var here = from, length = 0.0
  while length < detour_reach and 0 <= here + direction < line.size {
    length += (line[here + direction] - line[here]).length()
    here += direction
  }

  (line[here], length)
}

// Whether it takes more than a U-turn to go straight from a line's end to its beginning, and on.
fn doubles_back(line: [Vector]) -> Bool {
  way_back = line[0] - line[line.size - 1]
  turn_at_end = degrees_between(arriving(line, line.size - 1), way_back)
  turn_at_beginning = degrees_between(way_back, leaving(line, 0))
  turn_at_end.abs() + turn_at_beginning.abs() > 180.0
}

fn runs_the_same_way(line: [Vector], first: Int, last: Int) -> Bool {
  degrees_between(arriving(line, last), leaving(line, first)).abs() < same_way_degrees
}

fn arriving(line: [Vector], at: Int) -> Vector { line[at] - line[max(at - heading_points, 0)] }

fn leaving(line: [Vector], at: Int) -> Vector {
  line[min(at + heading_points, line.size - 1)] - line[at]
}

// Whether a line meets itself beside these two positions.
fn crosses(line: [Vector], first: Int, last: Int) -> Bool {
  if (line[last] - line[first]).length() > 2.5 * point_spacing { return false }
  edges_beside(line, first).any(edge => edges_beside(line, last).any(other => other.touches(edge)))
}

fn edges_beside(line: [Vector], at: Int) -> List<Edge> {
  points = line[max(at - 1, 0)..min(at + 2, line.size)].map(Point.near)
  List.filled_by(points.size - 1, i => Edge { from: points[i], to: points[i + 1] })
}

// A stone with this shape cut out of it.
pub fn Sketch.hole_in(self, stone: Outline) -> Outline fails Refusal {
  // The hole is the shape's own outline, and nothing else moves.
  claim if succeeds {
    identical(result.corners, stone.corners)
      and @outline(room: max_corners - stone.corner_count()) returns shape
      and identical(result.holes, stone.holes + [shape.corners])
  }

  shape = @outline(room: max_corners - stone.corner_count()) catch reason {
    fail if reason is :too_intricate { Refusal.too_many_in_all } else { reason }
  }

  stone.with_hole(shape.corners) else fail Refusal.not_in_stone
}

// Joins the ends of the line, however far apart they are, and straightens it to at most `room`
// corners.
pub fn Sketch.outline(self, room: Int = max_corners) -> Outline fails Refusal {
  // The outline has each drawn corner that's found on the silhouette, and each tap that lies on it.
  claim if succeeds and @silhouette() returns found {
    every i, point in found.ring {
      if find_drawn_corners(found.ring, @taps).has(i)
          or @taps.has(point)
          or found.spared.has(point) {
        result.corners.has(point)
      }
    }
  }

  // It has no corner that's off the silhouette.
  claim if succeeds and @silhouette() returns found {
    every corner in result.corners { found.ring.has(corner) }
  }

  if @is_too_tangled() { fail Refusal.too_tangled }
  Silhouette { ring, spared } = @silhouette()
  if is_too_small(ring) { fail Refusal.too_small }
  corners = find_drawn_corners(ring, @taps)
  straighten(ring, corners, @taps + spared, room) else fail Refusal.too_intricate
}

fn Sketch.silhouette(self) -> Silhouette { silhouette(@closed_line(), taps: @taps) }

fn Sketch.closed_line(self) -> List<Vector> {
  // Joining the ends never loses a tap.
  claim every place in @line {
    if @taps.has(Point.near(place)) { passes_through(result, Point.near(place)) }
  }

  line = subdivide(@line, point_spacing)
  if line.is_empty() { return [] }
  (first, last) = seam_sparing_taps(line, @taps)
  kept = line[first..=last]
  way_back = subdivide([line[last], line[first]], point_spacing)
  if kept.size > 1 and Point.near(line[last]) == Point.near(line[first]) {
    return kept[..kept.size - 1]
  }

  kept + way_back[1..way_back.size - 1]
}

spec fn passes_through(line: [Vector], point: Point) -> Bool {
  any place in line { Point.near(place) == point }
}

// If the usual seam would trim a tap, the beginning stays, and the line ends where it passed that.
// A way back from any further on could cut across a notch.
fn seam_sparing_taps(line: [Vector], taps: [Point]) -> (Int, Int) {
  claim every i, place in line {
    if taps.has(Point.near(place)) { result.0 <= i <= result.1 }
  }

  seam = find_seam(line)
  if not trims_a_tap(line, seam, taps) { return seam }

  if find_passing(line) is some(passing) and not trims_a_tap(line, (0, passing), taps) {
    (0, passing)
  } else {
    (0, line.size - 1)
  }
}

fn trims_a_tap(line: [Vector], seam: (Int, Int), taps: [Point]) -> Bool {
  (line[..seam.0] + line[seam.1 + 1..]).any(place => taps.has(Point.near(place)))
}

fn straighten(ring: [Point], sharp_turns: [Int], taps: [Point], room: Int) -> Outline? {
  // Every sharp turn of the ring, and every tap that's on it, is a corner of the outline.
  claim if result is some(outline) {
    every i, point in ring {
      if sharp_turns.has(i) or taps.has(point) { outline.corners.has(point) }
    }
  }

  // The outline has no corner that isn't on the ring.
  claim if result is some(outline) {
    every corner in outline.corners { ring.has(corner) }
  }

  (turn_set, tap_set) = (Set.of(sharp_turns), Set.of(taps))
  var corners = List<Int>()
  for i, point in ring {
    invariant every j in 0..i {
      if sharp_turns.has(j) or taps.has(ring[j]) { corners.has(j) }
    }

    if turn_set.has(i) or tap_set.has(point) { corners.push(i) }
  }

  if corners.size > room { return none }
  size = area(places(ring)).sqrt()
  for share in tolerance_shares {
    outline = Outline.of(simplify(ring, corners, size * share, room) else continue) else continue
    if outline.corners.size <= room { return outline }
  }

  none
}
