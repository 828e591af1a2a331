// A front is the edge of one piece of uncut stone: a ring of edges, and one more round each hole in
// it. They all move into the stone at one speed. An edge may shrink to nothing, or a corner may run
// into an edge across from it, which joins two rings or splits one. The paths of the corners are
// the outline's straight skeleton.
//
// A front moves to the next such meeting, and then mends whatever touches. So meetings that happen
// at the same moment, as they do in any symmetric shape, need no special handling.
import ./circles { Circle }
import ./outline { Outline }
import ./plane { Bounds, winds_round }
import ./ridges { Ridges }
import ./ring { Ring, sharp_cleft_degrees, time_to_meeting }

// `depth` is how far the edges have moved from the outline.
pub type Front { rings: List<Ring>, pub readonly depth: F64, has_joins: Bool = false }

pub fn Front.start(
  outline: Outline,
  edit ridges: Ridges,
  tremor: F64 = 0.0,
  cleft_degrees: F64 = sharp_cleft_degrees,
) -> Front {
  Front {
    rings: outline.rings().map(polygon => Ring.start(polygon, edit ridges, tremor, cleft_degrees)),
    depth: 0.0,
  }
}

// The first of some circles whose center is in the stone that's still to be cut.
pub fn Front.first_inside(self, circles: [Circle]) -> Circle? {
  rings = @rings.map(ring => ring.places())
  bounds = Bounds.of(rings.flat_map(ring => ring))
  copy circles.first_where(circle => {
    bounds.overlaps(Bounds { low: circle.center, high: circle.center })
      and rings.count(ring => winds_round(ring, circle.center)) % 2 == 1
  })
}

// The depth at which something next meets.
pub fn Front.next_meeting(self) -> F64 { @depth + time_to_meeting(@rings) }

// Moves the edges to a depth, which mustn't be past the next meeting. Returns what's left of the
// front: none if it has closed up, and several if it has split.
pub fn Front.advance(take self, depth: F64, edit ridges: Ridges) -> List<Front> {
  for edit ring in @rings { ring.move_by(depth - @depth) }
  @depth = depth

  var unsettled: List<Front> = [self]
  var settled = List<Front>()
  while unsettled.pop() is some(next) {
    var front = next
    for edit ring in front.rings { ring.drop_vanished_edges(edit ridges) }
    if front.rings.any(ring => ring.has_closed_up()) {
      for edit ring in front.rings { ring.end_bands(edit ridges) }
    } else if front.find_contact() is some(contact) {
      unsettled.append(front.mend(contact, edit ridges))
    } else {
      settled.push(front)
    }
  }

  settled
}

// A corner of one ring has run into an edge of the target, which may be the same ring.
data Contact { ring: Int, corner: Int, target: Int, edge: Int }

// Joins come first, so that by the time a ring splits, each other is clearly on one side of it.
fn Front.find_contact(self) -> Contact? {
  for is_own in [false, true] {
    for ring in 0..@rings.size {
      for target in 0..@rings.size {
        if (ring == target) != is_own { continue }
        (corner, edge) = @rings[ring].find_contact(@rings[target], is_own, @has_joins) else continue
        return Contact { ring, corner, target, edge }
      }
    }
  }

  none
}

fn Front.mend(take self, contact: Contact, edit ridges: Ridges) -> List<Front> {
  Contact { ring, corner, target, edge } = contact
  if ring != target {
    @rings[ring].join(corner, copy @rings[target], edge, edit ridges)
    _ = @rings.remove(target)
    @has_joins = true
    return [self]
  }

  // A hole's ring splits into a pocket of stone and a ring that still goes round the hole. So only
  // the half with the greater signed area is sure to have its stone inside it.
  (near, far) = @rings.remove(ring).split(corner, edge, edit ridges)
  is_near_greater = near.signed_area() > far.signed_area()
  var near_side: List<Ring> = [near], far_side: List<Ring> = [far]
  for other in @rings {
    is_near = if is_near_greater { near.surrounds(other) } else { not far.surrounds(other) }
    if is_near { near_side.push(other) } else { far_side.push(other) }
  }

  [near_side, far_side].map(rings => Front { rings, depth: @depth, has_joins: @has_joins })
}

pub fn Front.begin_tier(edit self, tier: Int, edit ridges: Ridges) {
  for edit ring in @rings { ring.begin_tier(tier, edit ridges) }
}

pub fn Front.become_top(take self, tier: Int, edit ridges: Ridges) {
  @rings.sort_by(ring => -ring.signed_area())
  outer = @rings[0].end_bands(edit ridges)
  top = ridges.begin_band(outer, none, tier)
  for edit ring in @rings[1..] {
    inner = ring.end_bands(edit ridges)
    ridges.add_inner_ring(top, inner)
  }
}
