// What someone has drawn so far: strokes and taps, joined into one line.
import ./grid { Point, Vector }
import ./seam { closes_by_itself, is_in_reach }

// These are in units. The pen drops a place that's nearer than the first to the one before.
const least_step = 2.5
const closing_tap_reach = 30.0

// A line that's longer than this many units is too tangled to cut in good time.
const longest_line = 400_000.0

// `line` runs from the ring to the loose end. `taps` are those of its points that were placed one
// at a time. Each is a deliberate corner.
pub data Sketch { line: List<Vector> = [], taps: List<Point> = [] }

pub fn Sketch.draw_to(edit self, place: Vector) {
  if @line.last() is some(last) and (place - last).length() < least_step { return }
  @line.push(place)
}

// A line only grows at its loose end, so it or the stroke may have to be turned round first.
pub fn Sketch.with_stroke(self, take stroke: List<Vector>) -> Sketch {
  // The line so far is kept whole, one way round or the other, and so are its taps.
  spec kept = result.line[..@line.size]
  claim result.line.size >= @line.size and result.taps == @taps
  claim identical(kept, @line) or identical(kept, @line.reversed())

  // None of the stroke is left out, but for a place that's right beside another.
  claim every place in stroke { is_inked(result.line, place) }

  var joined = copy self
  match join_between(@line, stroke) {
    :from_ring => joined.line.reverse()
    :into_loose_end => stroke.reverse()
    :straight_on => {}
  }

  for i, place in stroke {
    invariant every earlier in stroke[..i] { is_inked(joined.line, earlier) }

    joined.draw_to(place)
  }

  joined
}

spec fn is_inked(line: [Vector], place: Vector) -> Bool {
  any point in line { identical(point, place) or (place - point).length() < 2.5 }
}

type Join = from_ring | into_loose_end | straight_on

fn join_between(line: [Vector], stroke: [Vector]) -> Join {
  if line.is_empty() or stroke.is_empty() { return :straight_on }
  (ring, loose_end) = (line[0], line[line.size - 1])
  (start, finish) = (stroke[0], stroke[stroke.size - 1])
  is_last_dash = stroke.all(place => is_in_reach(place, ring))
  if is_at(start, ring, loose_end) and not is_last_dash { return :from_ring }

  starts_afar = not is_in_reach(start, ring) and not is_in_reach(start, loose_end)
  if starts_afar and is_at(finish, loose_end, ring) { :into_loose_end } else { :straight_on }
}

// Whether a place is within reach of one end of the line, and nearer to that than to the other.
fn is_at(place: Vector, end: Vector, other_end: Vector) -> Bool {
  is_in_reach(place, end) and (place - end).length() < (place - other_end).length()
}

// A tap beside the ring closes the shape.
pub fn Sketch.tap(edit self, place: Vector) {
  is_closing = @line.first() is some(first) and (place - first).length() <= closing_tap_reach
  corner = if is_closing { @line[0] } else { place }
  @draw_to(corner)
  @taps.push(Point.near(@line[@line.size - 1]))
}

// Whether the line has come back to where it began. If it ends in a tap, that has to be exact.
pub fn Sketch.is_closed(self) -> Bool {
  if @line.size < 3 { return false }
  end = @line[@line.size - 1]
  if @taps.has(Point.near(end)) { return end == @line[0] }
  if @is_too_tangled() { is_in_reach(end, @line[0]) } else { closes_by_itself(@line) }
}

pub fn Sketch.is_too_tangled(self) -> Bool {
  var length = 0.0
  for i in 1..@line.size { length += (@line[i] - @line[i - 1]).length() }
  length > longest_line
}
