// What someone has drawn so far, and the outline that it becomes.
import ./corners { find_drawn_corners }
import ./grid { Point, Vector, places }
import ./outline { Outline, max_corners }
import ./plane { area }
import ./refusal { Refusal }
import ./seam { close_line, closes_by_itself, is_in_reach }
import ./silhouette { Silhouette, is_too_small, silhouette }
import ./simplify { simplify }

// These are in units. The pen drops a place that's nearer than the first to the one before.
const least_step = 2.5
const closing_tap_reach = 30.0

// A line that's longer than this many units is too tangled to cut in good time.
const longest_line = 400_000.0

// An edge may stray by this share of the side of a square with the shape's area. The larger shares
// are for a shape that would otherwise have too many corners.
const tolerance_shares = [0.013, 0.02, 0.035]

// `line` runs from the ring to the loose end. `taps` are those of its points that were placed one
// at a time. Each is a deliberate corner.
pub data Sketch { line: List<Vector> = [], taps: List<Point> = [] }

pub fn Sketch.draw_to(edit self, place: Vector) {
  if @line.last() is some(last) and (place - last).length() < least_step { return }
  @line.push(place)
}

// A line only grows at its loose end, so it or the stroke may have to be turned round first.
pub fn Sketch.with_stroke(self, take stroke: List<Vector>) -> Sketch {
  // The line so far is kept whole, one way round or the other, and so are its taps.
  spec kept = result.line[..@line.size]
  claim result.line.size >= @line.size and result.taps == @taps
  claim identical(kept, @line) or identical(kept, @line.reversed())

  // None of the stroke is left out, but for a place that's right beside another.
  claim every place in stroke { is_inked(result.line, place) }

  var joined = copy self
  match join_between(@line, stroke) {
    :from_ring => joined.line.reverse()
    :into_loose_end => stroke.reverse()
    :straight_on => {}
  }

  for i, place in stroke {
    invariant every earlier in stroke[..i] { is_inked(joined.line, earlier) }

    joined.draw_to(place)
  }

  joined
}

spec fn is_inked(line: [Vector], place: Vector) -> Bool {
  any point in line { identical(point, place) or (place - point).length() < 2.5 }
}

type Join = from_ring | into_loose_end | straight_on

fn join_between(line: [Vector], stroke: [Vector]) -> Join {
  if line.is_empty() or stroke.is_empty() { return :straight_on }
  (ring, loose_end) = (line[0], line[line.size - 1])
  (start, finish) = (stroke[0], stroke[stroke.size - 1])
  is_last_dash = stroke.all(place => is_in_reach(place, ring))
  if is_at(start, ring, loose_end) and not is_last_dash { return :from_ring }

  starts_afar = not is_in_reach(start, ring) and not is_in_reach(start, loose_end)
  if starts_afar and is_at(finish, loose_end, ring) { :into_loose_end } else { :straight_on }
}

// Whether a place is within reach of one end of the line, and nearer to that than to the other.
fn is_at(place: Vector, end: Vector, other_end: Vector) -> Bool {
  is_in_reach(place, end) and (place - end).length() < (place - other_end).length()
}

// A tap beside the ring closes the shape.
pub fn Sketch.tap(edit self, place: Vector) {
  is_closing = @line.first() is some(first) and (place - first).length() <= closing_tap_reach
  corner = if is_closing { @line[0] } else { place }
  @draw_to(corner)
  @taps.push(Point.near(@line[@line.size - 1]))
}

// Whether the line has come back to where it began. If it ends in a tap, that has to be exact.
pub fn Sketch.is_closed(self) -> Bool {
  if @line.size < 3 { return false }
  end = @line[@line.size - 1]
  if @taps.has(Point.near(end)) { return end == @line[0] }
  if @is_too_tangled() { is_in_reach(end, @line[0]) } else { closes_by_itself(@line) }
}

fn Sketch.is_too_tangled(self) -> Bool {
  var length = 0.0
  for i in 1..@line.size { length += (@line[i] - @line[i - 1]).length() }
  length > longest_line
}

// A stone with this shape cut out of it.
pub fn Sketch.hole_in(self, stone: Outline) -> Outline fails Refusal {
  // The hole is the shape's own outline, and nothing else moves.
  claim if succeeds {
    identical(result.corners, stone.corners)
      and @outline(room: max_corners - stone.corner_count()) returns shape
      and identical(result.holes, stone.holes + [shape.corners])
  }

  shape = @outline(room: max_corners - stone.corner_count()) catch reason {
    fail if reason is :too_intricate { Refusal.too_many_in_all } else { reason }
  }

  stone.with_hole(shape.corners) else fail Refusal.not_in_stone
}

// Joins the ends of the line, however far apart they are, and straightens it to at most `room`
// corners.
pub fn Sketch.outline(self, room: Int = max_corners) -> Outline fails Refusal {
  // The outline has each drawn corner that's found on the silhouette, and each tap that lies on it.
  claim if succeeds and @silhouette() returns found {
    every i, point in found.ring {
      if find_drawn_corners(found.ring, @taps).has(i)
          or @taps.has(point)
          or found.spared.has(point) {
        result.corners.has(point)
      }
    }
  }

  // It has no corner that's off the silhouette.
  claim if succeeds and @silhouette() returns found {
    every corner in result.corners { found.ring.has(corner) }
  }

  if @is_too_tangled() { fail Refusal.too_tangled }
  Silhouette { ring, spared } = @silhouette()
  if is_too_small(ring) { fail Refusal.too_small }
  corners = find_drawn_corners(ring, @taps)
  straighten(ring, corners, @taps + spared, room) else fail Refusal.too_intricate
}

fn Sketch.silhouette(self) -> Silhouette { silhouette(close_line(@line, @taps), taps: @taps) }

fn straighten(ring: [Point], sharp_turns: [Int], taps: [Point], room: Int) -> Outline? {
  // Every sharp turn of the ring, and every tap that's on it, is a corner of the outline.
  claim if result is some(outline) {
    every i, point in ring {
      if sharp_turns.has(i) or taps.has(point) { outline.corners.has(point) }
    }
  }

  // The outline has no corner that isn't on the ring.
  claim if result is some(outline) {
    every corner in outline.corners { ring.has(corner) }
  }

  (turn_set, tap_set) = (Set.of(sharp_turns), Set.of(taps))
  var corners = List<Int>()
  for i, point in ring {
    invariant every j in 0..i {
      if sharp_turns.has(j) or taps.has(ring[j]) { corners.has(j) }
    }

    if turn_set.has(i) or tap_set.has(point) { corners.push(i) }
  }

  if corners.size > room { return none }
  size = area(places(ring)).sqrt()
  for share in tolerance_shares {
    outline = Outline.of(simplify(ring, corners, size * share, room) else continue) else continue
    if outline.corners.size <= room { return outline }
  }

  none
}
