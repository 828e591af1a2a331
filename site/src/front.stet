// A front is a ring of edges that all move inward at one speed. An edge may shrink to nothing, or a
// corner may run into an edge across from it and split the ring in two. The paths of the corners
// are the outline's straight skeleton.
//
// A front moves to the next such meeting, and then mends whatever touches. So meetings that happen
// at the same moment, as they do in any symmetric shape, need no special handling.
import vectors { vec2 }
import ./grid { Edge, Point, Vector, sides }
import ./outline { Outline }
import ./plane { arc, degrees_between, distance_to_segment }
import ./ridges { Ridges, Wall }

// Things this close together, in units, have met.
const touching = 1e-6

// A corner that is this close to the line of an edge is on that line.
const rounding_error = 1e-10

const sharp_cleft_degrees = 70.0

// `wall` and `band` belong to the edge that leaves this corner.
type Corner { place: Vector, ridge_start: Point, wall: Wall, band: Int }

// `depth` is how far the edges have moved from the outline.
pub type Front { corners: List<Corner>, pub readonly depth: F64 }

// Each corner sets out `tremor` units from its true place, though its ridge still begins there.
pub fn Front.start(outline: Outline, edit ridges: Ridges, tremor: F64 = 0.0) -> Front {
  edges = sides(outline.corners)
  walls = edges.map(side => Wall.between(shaken(side.from, tremor), shaken(side.to, tremor)))
  var corners = List<Corner>()
  for i, side in edges {
    wall = walls[i]
    for cap in blunting(walls[(i - 1).floor_mod(walls.size)], wall) {
      cap_band = ridges.begin_band([], cap, 0)
      corners.push(Corner { place: wall.start, ridge_start: side.from, wall: cap, band: cap_band })
    }

    band = ridges.begin_band([side], wall, 0)
    corners.push(Corner { place: wall.start, ridge_start: side.from, wall, band })
  }

  Front { corners, depth: 0.0 }
}

// Each tremor goes its own way, as a sliver that one turns inside out would only grow with a
// larger.
fn shaken(point: Point, tremor: F64) -> Vector {
  angle = F64((point.x + 3 * point.y) % 359).to_radians() * tremor * 100.0
  point.place() + vec2(angle.cos(), angle.sin()) * tremor
}

// The tip of a sharp cleft would race across the stone and split it, even where it's wide. So two
// extra edges set out from that tip, with no length at first, and blunt it to a right angle.
fn blunting(arriving: Wall, leaving: Wall) -> List<Wall> {
  opening = 180.0 + degrees_between(arriving.along, leaving.along)
  if opening >= sharp_cleft_degrees { return [] }
  ahead = (arriving.along - leaving.along).normalize_or_zero()
  across = -ahead.perpendicular()
  [across + ahead, across - ahead].map(along => Wall {
    start: leaving.start,
    along: along.normalize_or_zero(),
  })
}

fn Front.before(self, i: Int) -> Int {
  if i == 0 { @corners.size - 1 } else { i - 1 }
}

fn Front.after(self, i: Int) -> Int {
  if i + 1 == @corners.size { 0 } else { i + 1 }
}

// How a corner has to move to stay on both of its edges.
fn Front.velocity(self, i: Int) -> Vector {
  (arriving, leaving) = (@corners[@before(i)].wall.along, @corners[i].wall.along)

  // The two formulas are equal, and each is accurate where the other divides by nearly zero.
  if arriving.dot(leaving) > 0.0 {
    (arriving + leaving).perpendicular() / (1.0 + arriving.dot(leaving))
  } else {
    (leaving - arriving) / arriving.cross(leaving)
  }
}

fn Front.is_notch(self, i: Int) -> Bool {
  @corners[@before(i)].wall.along.cross(@corners[i].wall.along) < 0.0
}

// The depth at which something next meets.
pub fn Front.next_meeting(self) -> F64 {
  velocities = List.filled_by(@corners.size, i => @velocity(i))
  var soonest = F64.infinity()
  for i in 0..@corners.size {
    if @time_to_vanish(i, velocities) is some(time) { soonest = min(soonest, time) }
    if not @is_notch(i) { continue }
    for edge in 0..@corners.size {
      if @time_to_strike(i, edge, velocities) is some(time) { soonest = min(soonest, time) }
    }
  }

  @depth + soonest
}

fn Front.time_to_vanish(self, edge: Int, velocities: [Vector]) -> F64? {
  along = @corners[edge].wall.along
  shrinking = (velocities[edge] - velocities[@after(edge)]).dot(along)
  if shrinking <= 0.0 { return none }
  (@corners[@after(edge)].place - @corners[edge].place).dot(along) / shrinking
}

fn Front.time_to_strike(self, notch: Int, edge: Int, velocities: [Vector]) -> F64? {
  if notch == edge or notch == @after(edge) { return none }
  wall = @corners[edge].wall
  gap = (@corners[notch].place - @corners[edge].place).dot(wall.inward())
  closing = 1.0 - velocities[notch].dot(wall.inward())
  if gap <= rounding_error or closing <= 0.0 { return none }

  time = gap / closing
  hit = @corners[notch].place + velocities[notch] * time
  start = @corners[edge].place + velocities[edge] * time
  end = @corners[@after(edge)].place + velocities[@after(edge)] * time
  if min((hit - start).dot(wall.along), (end - hit).dot(wall.along)) < -touching { return none }
  time
}

// Moves the edges to a depth, which mustn't be past the next meeting. Returns what's left of the
// front: none if it has closed up, and several if it has split.
pub fn Front.advance(take self, depth: F64, edit ridges: Ridges) -> List<Front> {
  for i in 0..@corners.size { @corners[i].place += @velocity(i) * (depth - @depth) }
  @depth = depth

  var unsettled: List<Front> = [self]
  var settled = List<Front>()
  while unsettled.pop() is some(next) {
    var front = next
    front.drop_vanished_edges(edit ridges)
    if front.corners.size < 3 {
      front.end_bands(edit ridges)  // Two edges that lie against each other make a level ridge.
    } else if front.find_contact() is some((corner, edge)) {
      unsettled.append(front.split(corner, edge, edit ridges))
    } else {
      settled.push(front)
    }
  }

  settled
}

fn Front.drop_vanished_edges(edit self, edit ridges: Ridges) {
  for i in reverse 0..@corners.size {
    if (@corners[@after(i)].place - @corners[i].place).length() > touching { continue }
    meeting = ridges.weld(@corners[i].place)
    @end_ridge(i, meeting, edit ridges)
    @end_ridge(@after(i), meeting, edit ridges)
    _ = @corners.remove(i)
  }
}

// A corner, and an edge that it touches but isn't an end of.
fn Front.find_contact(self) -> (Int, Int)? {
  for edge, start in @corners {
    end = @corners[@after(edge)]
    for i, corner in @corners {
      if i == edge or i == @after(edge) { continue }
      if distance_to_segment(corner.place, start.place, end.place) <= touching { return (i, edge) }
    }
  }

  none
}

fn Front.split(edit self, corner: Int, edge: Int, edit ridges: Ridges) -> List<Front> {
  @end_ridge(corner, ridges.weld(@corners[corner].place), edit ridges)
  twin = Corner { ..@corners[corner], wall: @corners[edge].wall, band: @corners[edge].band }
  var far_side = arc(@corners, @after(edge), @before(corner))
  far_side.push(twin)
  [
    Front { corners: arc(@corners, corner, edge), depth: @depth },
    Front { corners: far_side, depth: @depth },
  ]
}

// Gives the ridge behind a corner to the bands on both sides of it.
fn Front.end_ridge(edit self, i: Int, end: Point, edit ridges: Ridges) {
  ridge = Edge { from: @corners[i].ridge_start, to: end }
  ridges.add_side(@corners[@before(i)].band, ridge)
  ridges.add_side(@corners[i].band, ridge.reversed())
  @corners[i].ridge_start = end
}

// Closes each edge's band where the front stands, and returns the sides that did so.
fn Front.end_bands(edit self, edit ridges: Ridges) -> ignorable List<Edge> {
  for i in 0..@corners.size { @end_ridge(i, ridges.weld(@corners[i].place), edit ridges) }
  ring = sides(@corners.map(corner => corner.ridge_start))
  for i, side in ring { ridges.add_side(@corners[i].band, side.reversed()) }
  ring
}

pub fn Front.begin_tier(edit self, tier: Int, edit ridges: Ridges) {
  for i, side in @end_bands(edit ridges) {
    @corners[i].band = ridges.begin_band([side], @corners[i].wall, tier)
  }
}

pub fn Front.become_top(take self, tier: Int, edit ridges: Ridges) {
  ring = @end_bands(edit ridges)
  _ = ridges.begin_band(ring, none, tier)
}
