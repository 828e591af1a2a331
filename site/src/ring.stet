// One closed chain of a front's edges, with the stone that's still to be cut on its right.
import vectors { vec2 }
import ./grid { Edge, Point, Vector, sides }
import ./plane { arc, degrees_between, distance_to_segment }
import ./ridges { Ridges, Wall }

// Things this close together, in units, have met.
const touching = 1e-6

// A corner that is this close to the line of an edge is on that line.
const rounding_error = 1e-10

const sharp_cleft_degrees = 70.0

// `wall` and `band` belong to the edge that leaves this corner.
type Corner { place: Vector, ridge_start: Point, wall: Wall, band: Int }

pub type Ring { corners: List<Corner> }

// Each corner sets out `tremor` units from its true place, though its ridge still begins there.
pub fn Ring.start(polygon: [Point], edit ridges: Ridges, tremor: F64) -> Ring {
  edges = sides(polygon)
  walls = edges.map(side => Wall.between(shaken(side.from, tremor), shaken(side.to, tremor)))
  var corners = List<Corner>()
  for i, side in edges {
    wall = walls[i]
    for cap in blunting(walls[(i - 1).floor_mod(walls.size)], wall) {
      cap_band = ridges.begin_band([], cap, 0)
      corners.push(Corner { place: wall.start, ridge_start: side.from, wall: cap, band: cap_band })
    }

    band = ridges.begin_band([side], wall, 0)
    corners.push(Corner { place: wall.start, ridge_start: side.from, wall, band })
  }

  Ring { corners }
}

// Each tremor goes its own way, as a sliver that one turns inside out would only grow with a
// larger.
fn shaken(point: Point, tremor: F64) -> Vector {
  angle = F64((point.x + 3 * point.y) % 359).to_radians() * tremor * 100.0
  point.place() + vec2(angle.cos(), angle.sin()) * tremor
}

// The tip of a sharp cleft would race across the stone and split it, even where it's wide. So two
// extra edges set out from that tip, with no length at first, and blunt it to a right angle.
fn blunting(arriving: Wall, leaving: Wall) -> List<Wall> {
  opening = 180.0 + degrees_between(arriving.along, leaving.along)
  if opening >= sharp_cleft_degrees { return [] }
  ahead = (arriving.along - leaving.along).normalize_or_zero()
  across = -ahead.perpendicular()
  [across + ahead, across - ahead].map(along => Wall {
    start: leaving.start,
    along: along.normalize_or_zero(),
  })
}

fn Ring.before(self, i: Int) -> Int {
  if i == 0 { @corners.size - 1 } else { i - 1 }
}

fn Ring.after(self, i: Int) -> Int {
  if i + 1 == @corners.size { 0 } else { i + 1 }
}

// How a corner has to move to stay on both of its edges.
fn Ring.velocity(self, i: Int) -> Vector {
  (arriving, leaving) = (@corners[@before(i)].wall.along, @corners[i].wall.along)

  // The two formulas are equal, and each is accurate where the other divides by nearly zero.
  if arriving.dot(leaving) > 0.0 {
    (arriving + leaving).perpendicular() / (1.0 + arriving.dot(leaving))
  } else {
    (leaving - arriving) / arriving.cross(leaving)
  }
}

fn Ring.is_notch(self, i: Int) -> Bool {
  @corners[@before(i)].wall.along.cross(@corners[i].wall.along) < 0.0
}

// How far the edges can move before something meets.
pub fn Ring.time_to_meeting(self) -> F64 {
  velocities = List.filled_by(@corners.size, i => @velocity(i))
  var soonest = F64.infinity()
  for i in 0..@corners.size {
    if @time_to_vanish(i, velocities) is some(time) { soonest = min(soonest, time) }
    if not @is_notch(i) { continue }
    for edge in 0..@corners.size {
      if @time_to_strike(i, edge, velocities) is some(time) { soonest = min(soonest, time) }
    }
  }

  soonest
}

fn Ring.time_to_vanish(self, edge: Int, velocities: [Vector]) -> F64? {
  along = @corners[edge].wall.along
  shrinking = (velocities[edge] - velocities[@after(edge)]).dot(along)
  if shrinking <= 0.0 { return none }
  (@corners[@after(edge)].place - @corners[edge].place).dot(along) / shrinking
}

fn Ring.time_to_strike(self, notch: Int, edge: Int, velocities: [Vector]) -> F64? {
  if notch == edge or notch == @after(edge) { return none }
  wall = @corners[edge].wall
  gap = (@corners[notch].place - @corners[edge].place).dot(wall.inward())
  closing = 1.0 - velocities[notch].dot(wall.inward())
  if gap <= rounding_error or closing <= 0.0 { return none }

  time = gap / closing
  hit = @corners[notch].place + velocities[notch] * time
  start = @corners[edge].place + velocities[edge] * time
  end = @corners[@after(edge)].place + velocities[@after(edge)] * time
  if min((hit - start).dot(wall.along), (end - hit).dot(wall.along)) < -touching { return none }
  time
}

pub fn Ring.move_by(edit self, distance: F64) {
  for i in 0..@corners.size { @corners[i].place += @velocity(i) * distance }
}

// Two edges that lie against each other hold nothing, and make a level ridge.
pub fn Ring.has_closed_up(self) -> Bool { @corners.size < 3 }

pub fn Ring.drop_vanished_edges(edit self, edit ridges: Ridges) {
  for i in reverse 0..@corners.size {
    if (@corners[@after(i)].place - @corners[i].place).length() > touching { continue }
    meeting = ridges.weld(@corners[i].place)
    @end_ridge(i, meeting, edit ridges)
    @end_ridge(@after(i), meeting, edit ridges)
    _ = @corners.remove(i)
  }
}

// A corner, and an edge that it touches but isn't an end of.
pub fn Ring.find_contact(self) -> (Int, Int)? {
  for edge, start in @corners {
    end = @corners[@after(edge)]
    for i, corner in @corners {
      if i == edge or i == @after(edge) { continue }
      if distance_to_segment(corner.place, start.place, end.place) <= touching { return (i, edge) }
    }
  }

  none
}

pub fn Ring.split(take self, corner: Int, edge: Int, edit ridges: Ridges) -> List<Ring> {
  @end_ridge(corner, ridges.weld(@corners[corner].place), edit ridges)
  twin = Corner { ..@corners[corner], wall: @corners[edge].wall, band: @corners[edge].band }
  var far_side = arc(@corners, @after(edge), @before(corner))
  far_side.push(twin)
  [Ring { corners: arc(@corners, corner, edge) }, Ring { corners: far_side }]
}

// Gives the ridge behind a corner to the bands on both sides of it.
fn Ring.end_ridge(edit self, i: Int, end: Point, edit ridges: Ridges) {
  ridge = Edge { from: @corners[i].ridge_start, to: end }
  ridges.add_side(@corners[@before(i)].band, ridge)
  ridges.add_side(@corners[i].band, ridge.reversed())
  @corners[i].ridge_start = end
}

// Closes each edge's band where the front stands, and returns the sides that did so.
pub fn Ring.end_bands(edit self, edit ridges: Ridges) -> ignorable List<Edge> {
  for i in 0..@corners.size { @end_ridge(i, ridges.weld(@corners[i].place), edit ridges) }
  ring = sides(@corners.map(corner => corner.ridge_start))
  for i, side in ring { ridges.add_side(@corners[i].band, side.reversed()) }
  ring
}

pub fn Ring.begin_tier(edit self, tier: Int, edit ridges: Ridges) {
  for i, side in @end_bands(edit ridges) {
    @corners[i].band = ridges.begin_band([side], @corners[i].wall, tier)
  }
}
