// Shows that the quick tests in grid.stet find every meeting of two edges, and nothing else.
part of meeting

spec fn boxes_overlap(one: Edge, other: Edge) -> Bool {
  spans_overlap(one.from.x, one.to.x, other.from.x, other.to.x)
    and spans_overlap(one.from.y, one.to.y, other.from.y, other.to.y)
}

spec fn spans_overlap(a: Int, b: Int, c: Int, d: Int) -> Bool {
  max(a, b) >= min(c, d) and min(a, b) <= max(c, d)
}

// An edge isn't wholly to one side of the line through another.
spec fn straddles(edge: Edge, line: Edge) -> Bool {
  (from, to) = (turn(line.from, line.to, edge.from), turn(line.from, line.to, edge.to))
  min(from, to) <= 0 <= max(from, to)
}

// What `Edge.touches` looks for.
spec fn seem_to_meet(one: Edge, other: Edge) -> Bool {
  boxes_overlap(one, other) and straddles(one, other) and straddles(other, one)
}

pub proof fn seeming_is_meeting(one: Edge, other: Edge) {
  claim seem_to_meet(one, other) == meet(one, other)

  if seem_to_meet(one, other) { seen_meeting_is_real(one, other) }
  prove every shares: Shares {
    if meet_at(one, other, shares) { seem_to_meet(one, other) }
  } by {
    meeting_is_seen(one, other, shares)
  }
}

proof fn meeting_is_seen(one: Edge, other: Edge, shares: Shares) {
  require meet_at(one, other, shares)
  claim seem_to_meet(one, other)

  spans_share_a_mix(one.from.x, one.to.x, other.from.x, other.to.x, shares)
  spans_share_a_mix(one.from.y, one.to.y, other.from.y, other.to.y, shares)

  // Each straddles the other.
  straddles_what_it_meets(one, other, shares)
  straddles_what_it_meets(other, one, shares.swapped())
}

pub spec fn Shares.swapped(self) -> Shares { Shares { one: @other, other: @one, whole: @whole } }

proof fn mix_lies_between(from: Int, to: Int, part: Int, whole: Int) {
  require 0 <= part <= whole
  claim whole * min(from, to) <= mix(from, to, part, whole) <= whole * max(from, to)
}

proof fn spans_share_a_mix(a: Int, b: Int, c: Int, d: Int, shares: Shares) {
  require shares.whole > 0, 0 <= shares.one <= shares.whole, 0 <= shares.other <= shares.whole
  require mix(a, b, shares.one, shares.whole) == mix(c, d, shares.other, shares.whole)
  claim spans_overlap(a, b, c, d)
}

// The turn toward the meeting place is zero, and it's a mix of the turns toward the edge's ends.
proof fn straddles_what_it_meets(edge: Edge, line: Edge, shares: Shares) {
  require meet_at(edge, line, shares)
  claim straddles(edge, line)

  (from, to) = (turn(line.from, line.to, edge.from), turn(line.from, line.to, edge.to))
  x = mix(edge.from.x, edge.to.x, shares.one, shares.whole) - shares.whole * line.from.x
  y = mix(edge.from.y, edge.to.y, shares.one, shares.whole) - shares.whole * line.from.y
  (width, height) = (line.to.x - line.from.x, line.to.y - line.from.y)
  prove mix(from, to, shares.one, shares.whole) == width * y - height * x
  prove x == shares.other * width and y == shares.other * height
  mix_lies_between(from, to, shares.one, shares.whole)
}

// Edges that aren't parallel meet where their lines do. Otherwise one holds an end of the other.
proof fn seen_meeting_is_real(one: Edge, other: Edge) {
  require seem_to_meet(one, other)
  claim meet(one, other)

  (a, b) = (turn(other.from, other.to, one.from), turn(other.from, other.to, one.to))
  if a != b {
    crossing_edges_meet(one, other)
  } else if is_on(other.from, one) {
    meets_at_start(one, other)
  } else if is_on(other.to, one) {
    meets_at_end(one, other)
  } else {
    // Then the other holds the start of this one.
    lies_within(one, other)
    meets_at_start(other, one)
    prove meet_at(one, other, share_of(other, one.from).swapped())
  }
}

proof fn crossing_edges_meet(one: Edge, other: Edge) {
  spec (a, b) = (turn(other.from, other.to, one.from), turn(other.from, other.to, one.to))

  require straddles(one, other), straddles(other, one), a != b

  claim meet(one, other)

  (c, d) = (turn(one.from, one.to, other.from), turn(one.from, one.to, other.to))
  prove meet_at(one, other, Shares { one: a.abs(), other: c.abs(), whole: (a - b).abs() })
}

spec fn is_on(point: Point, edge: Edge) -> Bool {
  turn(edge.from, edge.to, point) == 0 and boxes_overlap(edge, Edge { from: point, to: point })
}

// How far along an edge one of its points is, as the place where another edge starts.
spec fn share_of(edge: Edge, point: Point) -> Shares {
  (width, height) = ((edge.to.x - edge.from.x).abs(), (edge.to.y - edge.from.y).abs())
  if width > 0 {
    return Shares { one: (point.x - edge.from.x).abs(), other: 0, whole: width }
  }

  Shares { one: (point.y - edge.from.y).abs(), other: 0, whole: max(height, 1) }
}

spec fn Shares.at_end(self) -> Shares { Shares { ..self, other: @whole } }

proof fn meets_at_start(one: Edge, other: Edge) {
  require is_on(other.from, one)
  claim meet_at(one, other, share_of(one, other.from))
}

proof fn meets_at_end(one: Edge, other: Edge) {
  require is_on(other.to, one)
  claim meet_at(one, other, share_of(one, other.to).at_end())

  meets_at_start(one, other.reversed())
}

proof fn lies_within(one: Edge, other: Edge) {
  require turn(other.from, other.to, one.from) == 0, turn(other.from, other.to, one.to) == 0
  require turn(one.from, one.to, other.from) == 0, turn(one.from, one.to, other.to) == 0
  require boxes_overlap(one, other), not is_on(other.from, one), not is_on(other.to, one)
  claim is_on(one.from, other)
}

// What `folds_back` looks for.
spec fn seem_to_fold(side: Edge, next: Edge) -> Bool {
  is_on(next.to, side) or is_on(side.from, next)
}

pub proof fn folding_is_meeting(side: Edge, next: Edge) {
  claim if side.to == next.from { seem_to_fold(side, next) != meet_only_at_corner(side, next) }

  if side.to != next.from { return }
  if is_on(next.to, side) {
    meets_at_end(side, next)
  } else if is_on(side.from, next) {
    meets_at_start(next, side)
    prove meet_at(side, next, share_of(next, side.from).swapped())
  } else {
    prove every shares: Shares {
      if meet_at(side, next, shares) { shares.one == shares.whole and shares.other == 0 }
    } by {
      if shares.one < shares.whole or shares.other > 0 { folding_is_seen(side, next, shares) }
    }
  }
}

// Two sides that meet away from their corner lie along each other, so the longer holds the shorter.
proof fn folding_is_seen(side: Edge, next: Edge, shares: Shares) {
  require side.to == next.from, meet_at(side, next, shares)
  require shares.one < shares.whole or shares.other > 0
  claim seem_to_fold(side, next)

  (back, on) = (shares.whole - shares.one, shares.other)
  if on <= back {
    start = Edge { from: side.from, to: side.from }
    meeting_is_seen(next, start, Shares { one: on, other: 0, whole: back })
  } else {
    end = Edge { from: next.to, to: next.to }
    meeting_is_seen(side, end, Shares { one: on - back, other: 0, whole: on })
  }
}
