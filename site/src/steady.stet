// Takes the shake of a hand out of a small shape. Its edges follow the line closely so that its
// curves stay round, and a straight side would otherwise be broken into many. This is step 4 of the
// four in shake.stet.
import ./corners { is_sharp }
import ./grid { Vector }
import ./plane { arc, area, stray }
import ./shake { is_circle, strip_width, widest_shake }

// A corner may be found this many units from its tip, and that much of the next side comes with it.
// So an edge can stray from a straight side by more than the side shakes. This only picks the runs
// to try, which is why it's looser than `most_side_stray`, by which a short side is accepted.
const corner_slack = 5.0
const most_run_stray = 6.0

// For the same reason, a side may lie aslant of the way between its corners. Its strip is aimed at
// each step of half a unit to either side of the far corner, and this many come to 8 units.
const slant_step = 0.5
const most_slant_steps = 16

// A circle still looks round if its edges are this share of the side of a square with its area.
const round_edge_share = 0.28

// Two edges or more that may become one of this length. Its ends are positions in the ring.
data Run { first: Int, last: Int, length: F64 }

// `kept` are the positions, in order, at which the edges bend round a clockwise ring. This drops
// those that are in the middle of a straight run.
pub fn steady(ring: [Vector], corners: [Int], take kept: List<Int>) -> List<Int> {
  claim every corner in corners {
    if (old kept).has(corner) { result.has(corner) }
  }

  size = area(ring).sqrt()
  var runs = find_runs(ring, corners, kept)

  // A shake may have made a piece of a circle straight.
  if is_circle(ring) { runs.retain(run => run.length <= round_edge_share * size) }
  for run in runs.sorted_by(run => -run.length) {
    if kept.has(run.first) and kept.has(run.last) and run.is_one_edge(ring, corners, size) {
      kept.retain(position => corners.has(position) or not run.passes(position))
    }
  }

  kept
}

// Those that go round no corner, and never get far from the edge that would replace them.
fn find_runs(ring: [Vector], corners: [Int], kept: [Int]) -> List<Run> {
  var runs = List<Run>()
  for i, first in kept {
    for edges in 2..kept.size - 1 {
      if corners.has(kept[(i + edges - 1) % kept.size]) { break }
      last = kept[(i + edges) % kept.size]
      run_stray = stray(arc(ring, first, last))

      // A longer run may stray less, but not by half.
      if run_stray > 2.0 * most_run_stray { break }
      if run_stray <= most_run_stray {
        runs.push(Run { first, last, length: (ring[last] - ring[first]).length() })
      }
    }
  }

  runs
}

fn Run.passes(self, position: Int) -> Bool {
  if @first < @last { @first < position < @last } else { position > @first or position < @last }
}

// A short piece of a curve is nearly straight too, so that has to be ruled out. A small circle has
// corners all round it, but none of them is sharp.
fn Run.is_one_edge(self, ring: [Vector], corners: [Int], size: F64) -> Bool {
  line = arc(ring, @first, @last)
  is_side = corners.has(@first) and corners.has(@last)
  if is_side and (is_sharp(ring, @first) or is_sharp(ring, @last)) { return is_straight(line) }
  (is_side or not sags(line)) and not bulges_like_circle(line, size) and is_straight(line)
}

// Whether a line fits in a narrow strip, which may be aslant of the way between its ends.
fn is_straight(line: [Vector]) -> Bool {
  (start, end) = (line[0], line[line.size - 1])
  middle =
    line.filter(place => min((place - start).length(), (place - end).length()) > corner_slack)
  across = (end - start).normalize_or_zero().perpendicular()
  for steps in -most_slant_steps..=most_slant_steps {
    along = (end + across * (F64(steps) * slant_step) - start).normalize_or_zero()
    if fits_strip(middle, along) { return true }
  }

  false
}

fn fits_strip(line: [Vector], along: Vector) -> Bool {
  var low = F64.infinity(), high = -F64.infinity()
  for place in line {
    (low, high) = (min(low, along.cross(place)), max(high, along.cross(place)))
    if high - low > strip_width { return false }
  }

  true
}

// A shake goes both ways, and a curve keeps to one side of the way between its ends. It counts if
// it averages over a unit from there, and over a fortieth of that way's length.
fn sags(line: [Vector]) -> Bool {
  length = (line[line.size - 1] - line[0]).length()
  area(line) / length > max(1.0, length / 40.0)
}

// Whether one edge would leave a flat on a circle of the shape's size. That would bulge from it by
// about 0.22 times its length squared over the size, of which a shake may hide a third.
fn bulges_like_circle(line: [Vector], size: F64) -> Bool {
  span = line[line.size - 1] - line[0]
  least_bulge = max(widest_shake, 0.15 * span.length_squared() / size)
  span.length() > round_edge_share * size
    and line.any(place => (place - line[0]).cross(span) / span.length() > least_bulge)
}
