// What it means for two edges to meet, and for a polygon to meet itself. None of this is built.
import ./grid { Edge, Point, turn }
import ./winding { crossing, crossing_by_heights, sides_of, winding }

part proofs/jordan
part proofs/meeting

// The fractions `one / whole` and `other / whole`, which can name places between the grid's points.
pub spec data Shares { one: Int, other: Int, whole: Int }

// `whole` times the number that's `part / whole` of the way from one number to another.
pub spec fn mix(from: Int, to: Int, part: Int, whole: Int) -> Int {
  (whole - part) * from + part * to
}

// The place that's so far along one edge is the place that's so far along the other.
pub spec fn meet_at(one: Edge, other: Edge, shares: Shares) -> Bool {
  shares.whole > 0
    and 0 <= shares.one <= shares.whole
    and 0 <= shares.other <= shares.whole
    and mix(one.from.x, one.to.x, shares.one, shares.whole)
      == mix(other.from.x, other.to.x, shares.other, shares.whole)
    and mix(one.from.y, one.to.y, shares.one, shares.whole)
      == mix(other.from.y, other.to.y, shares.other, shares.whole)
}

pub spec fn meet(one: Edge, other: Edge) -> Bool {
  any shares: Shares { meet_at(one, other, shares) }
}

// A side and the next have nothing in common but the end of the one and the start of the other.
pub spec fn meet_only_at_corner(side: Edge, next: Edge) -> Bool {
  every shares: Shares {
    if meet_at(side, next, shares) { shares.one == shares.whole and shares.other == 0 }
  }
}

pub spec fn sides_stay_apart(polygon: [Point], earlier: Int, later: Int) -> Bool {
  require 0 <= earlier < later < polygon.size

  (one, other) = (sides_of(polygon)[earlier], sides_of(polygon)[later])
  if earlier + 1 == later { return meet_only_at_corner(one, other) }
  if earlier == 0 and later == polygon.size - 1 { return meet_only_at_corner(other, one) }
  not meet(one, other)
}

pub spec fn never_meets_itself(polygon: [Point]) -> Bool {
  every later in 0..polygon.size {
    every earlier in 0..later { sides_stay_apart(polygon, earlier, later) }
  }
}
