// A front is a ring of edges that all move inward at one speed. An edge may shrink to nothing, or a
// corner may run into an edge across from it and split the ring in two. The paths of the corners
// are the outline's straight skeleton.
//
// A front moves to the next such meeting, and then mends whatever touches. So meetings that happen
// at the same moment, as they do in any symmetric shape, need no special handling.
import ./outline { Outline }
import ./ridges { Ridges }
import ./ring { Ring }

// `depth` is how far the edges have moved from the outline.
pub type Front { ring: Ring, pub readonly depth: F64 }

pub fn Front.start(outline: Outline, edit ridges: Ridges, tremor: F64 = 0.0) -> Front {
  Front { ring: Ring.start(outline.corners, edit ridges, tremor), depth: 0.0 }
}

// The depth at which something next meets.
pub fn Front.next_meeting(self) -> F64 { @depth + @ring.time_to_meeting() }

// Moves the edges to a depth, which mustn't be past the next meeting. Returns what's left of the
// front: none if it has closed up, and several if it has split.
pub fn Front.advance(take self, depth: F64, edit ridges: Ridges) -> List<Front> {
  @ring.move_by(depth - @depth)
  @depth = depth

  var unsettled: List<Front> = [self]
  var settled = List<Front>()
  while unsettled.pop() is some(next) {
    var front = next
    front.ring.drop_vanished_edges(edit ridges)
    if front.ring.has_closed_up() {
      front.ring.end_bands(edit ridges)
    } else if front.ring.find_contact() is some((corner, edge)) {
      halves = front.ring.split(corner, edge, edit ridges)
      unsettled.append(halves.map(half => Front { ring: half, depth }))
    } else {
      settled.push(front)
    }
  }

  settled
}

pub fn Front.begin_tier(edit self, tier: Int, edit ridges: Ridges) {
  @ring.begin_tier(tier, edit ridges)
}

pub fn Front.become_top(take self, tier: Int, edit ridges: Ridges) {
  edges = @ring.end_bands(edit ridges)
  _ = ridges.begin_band(edges, none, tier)
}
