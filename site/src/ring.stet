// One closed chain of a front's edges, with the stone that's still to be cut on its right.
import vectors { vec2 }
import ./grid { Edge, Point, Vector, sides }
import ./plane { arc, degrees_between, distance_to_segment, signed_area, winds_round }
import ./ridges { Ridges, Wall }

// Things this close together, in units, have met.
const touching = 1e-6

// A corner that is this close to the line of an edge is on that line.
const rounding_error = 1e-10

pub const sharp_cleft_degrees = 70.0

// `wall` and `band` belong to the edge that leaves this corner.
type Corner { place: Vector, ridge_start: Point, wall: Wall, band: Int }

pub type Ring { corners: List<Corner> }

// Each corner sets out `tremor` units from its true place, though its ridge still begins there.
// Any cleft that's sharper than `cleft_degrees` is blunted.
pub fn Ring.start(polygon: [Point], edit ridges: Ridges, tremor: F64, cleft_degrees: F64) -> Ring {
  edges = sides(polygon)
  walls = edges.map(side => Wall.between(shaken(side.from, tremor), shaken(side.to, tremor)))
  var corners = List<Corner>()
  for i, side in edges {
    wall = walls[i]
    for cap in blunting(walls[(i - 1).floor_mod(walls.size)], wall, cleft_degrees) {
      cap_band = ridges.begin_band([], cap, 0)
      corners.push(Corner { place: wall.start, ridge_start: side.from, wall: cap, band: cap_band })
    }

    band = ridges.begin_band([side], wall, 0)
    corners.push(Corner { place: wall.start, ridge_start: side.from, wall, band })
  }

  Ring { corners }
}

// Each tremor goes its own way, as a sliver that one turns inside out would only grow with a
// larger.
fn shaken(point: Point, tremor: F64) -> Vector {
  angle = F64((point.x + 3 * point.y) % 359).to_radians() * tremor * 100.0
  point.place() + vec2(angle.cos(), angle.sin()) * tremor
}

// The tip of a sharp cleft would race across the stone and split it, even where it's wide. So two
// extra edges set out from that tip, with no length at first, and blunt it to a right angle.
fn blunting(arriving: Wall, leaving: Wall, cleft_degrees: F64) -> List<Wall> {
  opening = 180.0 + degrees_between(arriving.along, leaving.along)
  if opening >= cleft_degrees { return [] }
  ahead = (arriving.along - leaving.along).normalize_or_zero()
  across = -ahead.perpendicular()
  [across + ahead, across - ahead].map(along => Wall {
    start: leaving.start,
    along: along.normalize_or_zero(),
  })
}

fn Ring.before(self, i: Int) -> Int {
  if i == 0 { @corners.size - 1 } else { i - 1 }
}

fn Ring.after(self, i: Int) -> Int {
  if i + 1 == @corners.size { 0 } else { i + 1 }
}

// How a corner has to move to stay on both of its edges.
fn Ring.velocity(self, i: Int) -> Vector {
  (arriving, leaving) = (@corners[@before(i)].wall.along, @corners[i].wall.along)

  // The two formulas are equal, and each is accurate where the other divides by nearly zero.
  if arriving.dot(leaving) > 0.0 {
    (arriving + leaving).perpendicular() / (1.0 + arriving.dot(leaving))
  } else {
    (leaving - arriving) / arriving.cross(leaving)
  }
}

fn Ring.is_notch(self, i: Int) -> Bool {
  @corners[@before(i)].wall.along.cross(@corners[i].wall.along) < 0.0
}

// How far the edges of some rings can move before something meets.
pub fn time_to_meeting(rings: [Ring]) -> F64 {
  velocities = rings.map(ring => List.filled_by(ring.corners.size, i => ring.velocity(i)))
  var soonest = F64.infinity()
  for own, ring in rings {
    for i, corner in ring.corners {
      if ring.time_to_vanish(i, velocities[own]) is some(time) { soonest = min(soonest, time) }
      if not ring.is_notch(i) { continue }
      heading = velocities[own][i]
      for other, target in rings {
        for edge, start in target.corners {
          time = time_to_line(corner.place, heading, start) else continue
          if time >= soonest or (other == own and ring.is_end_of(i, edge)) { continue }
          if target.will_span(edge, corner.place + heading * time, time, velocities[other]) {
            soonest = min(soonest, time)
          }
        }
      }
    }
  }

  soonest
}

fn Ring.is_end_of(self, corner: Int, edge: Int) -> Bool { corner == edge or corner == @after(edge) }

fn Ring.time_to_vanish(self, edge: Int, velocities: [Vector]) -> F64? {
  along = @corners[edge].wall.along
  shrinking = (velocities[edge] - velocities[@after(edge)]).dot(along)
  if shrinking <= 0.0 { return none }
  (@corners[@after(edge)].place - @corners[edge].place).dot(along) / shrinking
}

// How soon a notch runs into the line of the edge that leaves a corner.
fn time_to_line(notch: Vector, heading: Vector, start: Corner) -> F64? {
  gap = start.wall.along.cross(notch - start.place)
  closing = 1.0 - start.wall.along.cross(heading)
  if gap <= rounding_error or closing <= 0.0 { none } else { gap / closing }
}

// Whether a place on an edge's line will be between its ends, after some time.
fn Ring.will_span(self, edge: Int, place: Vector, time: F64, velocities: [Vector]) -> Bool {
  along = @corners[edge].wall.along
  start = @corners[edge].place + velocities[edge] * time
  end = @corners[@after(edge)].place + velocities[@after(edge)] * time
  not (min((place - start).dot(along), (end - place).dot(along)) < -touching)
}

pub fn Ring.move_by(edit self, distance: F64) {
  for i in 0..@corners.size { @corners[i].place += @velocity(i) * distance }
}

// Two edges that lie against each other hold nothing, and make a level ridge.
pub fn Ring.has_closed_up(self) -> Bool { @corners.size < 3 }

pub fn Ring.drop_vanished_edges(edit self, edit ridges: Ridges) {
  for i in reverse 0..@corners.size {
    if (@corners[@after(i)].place - @corners[i].place).length() > touching { continue }
    meeting = ridges.weld(@corners[i].place)
    @end_ridge(i, meeting, edit ridges)
    @end_ridge(@after(i), meeting, edit ridges)
    _ = @corners.remove(i)
  }
}

// A corner, and an edge of `target` that it has run into. `is_own` says that's this same ring.
// Rings that have been joined touch where they were, and `has_joins` says to pass over such places.
pub fn Ring.find_contact(self, target: Ring, is_own: Bool, has_joins: Bool) -> (Int, Int)? {
  for edge, start in target.corners {
    end = target.corners[target.after(edge)]
    (left, right) = (min(start.place.x, end.place.x) - 1.0, max(start.place.x, end.place.x) + 1.0)
    for i, corner in @corners {
      // The first test is only for speed.
      if not (left < corner.place.x < right) or (is_own and @is_end_of(i, edge)) { continue }
      if distance_to_segment(corner.place, start.place, end.place) <= touching
          and (not has_joins or collide(@bend_at(i), target.bend_on(edge, corner.place))) {
        return (i, edge)
      }
    }
  }

  none
}

// The ways in which a ring comes to a place and goes on from it.
data Bend { arriving: Vector, leaving: Vector }

fn Ring.bend_at(self, i: Int) -> Bend {
  Bend { arriving: @corners[@before(i)].wall.along, leaving: @corners[i].wall.along }
}

fn Ring.bend_on(self, edge: Int, place: Vector) -> Bend {
  for end in [edge, @after(edge)] {
    if (@corners[end].place - place).length() <= touching { return @bend_at(end) }
  }

  Bend { arriving: @corners[edge].wall.along, leaving: @corners[edge].wall.along }
}

// Two bends at one place have run into each other if the stone that each holds overlaps the
// other's. Swapping the edges that leave them then takes a whole turn from the sum of their angles.
fn collide(one: Bend, other: Bend) -> Bool {
  swapped = Bend { ..one, leaving: other.leaving }.degrees()
    + Bend { ..other, leaving: one.leaving }.degrees()
  swapped < one.degrees() + other.degrees() - 180.0
}

// The angle on the stone's side. Sharp clefts are blunted, so what seems to be nearly a whole turn
// is two edges that lie against each other.
fn Bend.degrees(self) -> F64 {
  inside = 180.0 - degrees_between(@arriving, @leaving)
  if inside > 360.0 - sharp_cleft_degrees / 2.0 { inside - 360.0 } else { inside }
}

pub fn Ring.split(take self, corner: Int, edge: Int, edit ridges: Ridges) -> (Ring, Ring) {
  twin = @strike(corner, @corners[edge], edit ridges)
  var far_side = arc(@corners, @after(edge), @before(corner))
  far_side.push(twin)
  (Ring { corners: arc(@corners, corner, edge) }, Ring { corners: far_side })
}

// Makes one ring of two, where a corner of this one has run into an edge of the other.
pub fn Ring.join(edit self, corner: Int, other: Ring, edge: Int, edit ridges: Ridges) {
  twin = @strike(corner, other.corners[edge], edit ridges)
  @corners =
    arc(@corners, corner, @before(corner)) + [twin] + arc(other.corners, other.after(edge), edge)
}

// Ends a corner's ridge on the edge that leaves `start`. Returns the corner's twin, from which the
// rest of that edge goes on.
fn Ring.strike(edit self, corner: Int, start: Corner, edit ridges: Ridges) -> Corner {
  @end_ridge(corner, ridges.weld(@corners[corner].place), edit ridges)
  Corner { ..@corners[corner], wall: start.wall, band: start.band }
}

// It's negative for a ring that goes round a hole.
pub fn Ring.signed_area(self) -> F64 { signed_area(@places()) }

// The other ring mustn't cross this one.
pub fn Ring.surrounds(self, other: Ring) -> Bool { winds_round(@places(), other.corners[0].place) }

pub fn Ring.places(self) -> List<Vector> { @corners.map(corner => corner.place) }

// Gives the ridge behind a corner to the bands on both sides of it.
fn Ring.end_ridge(edit self, i: Int, end: Point, edit ridges: Ridges) {
  ridge = Edge { from: @corners[i].ridge_start, to: end }
  ridges.add_side(@corners[@before(i)].band, ridge)
  ridges.add_side(@corners[i].band, ridge.reversed())
  @corners[i].ridge_start = end
}

// Closes each edge's band where the front stands, and returns the sides that did so.
pub fn Ring.end_bands(edit self, edit ridges: Ridges) -> ignorable List<Edge> {
  for i in 0..@corners.size { @end_ridge(i, ridges.weld(@corners[i].place), edit ridges) }
  ring = sides(@corners.map(corner => corner.ridge_start))
  for i, side in ring { ridges.add_side(@corners[i].band, side.reversed()) }
  ring
}

pub fn Ring.begin_tier(edit self, tier: Int, edit ridges: Ridges) {
  for i, side in @end_bands(edit ridges) {
    @corners[i].band = ridges.begin_band([side], @corners[i].wall, tier)
  }
}
