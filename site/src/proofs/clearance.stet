// Shows that the test of four ends in clearance.stet is right about every place on two edges.
part of clearance

spec fn are_ends_clear(one: Edge, other: Edge) -> Bool {
  is_clear(one.from, other)
    and is_clear(one.to, other)
    and is_clear(other.from, one)
    and is_clear(other.to, one)
}

proof fn ends_decide(one: Edge, other: Edge) {
  claim stay_clear(one, other) == (not meet(one, other) and are_ends_clear(one, other))

  if meet(one, other) { return }
  if are_ends_clear(one, other) {
    prove every shares: Shares {
      if is_on_both(shares) { is_clear_at(one, other, shares) }
    } by {
      clear_everywhere(one, other, shares)
    }
  } else {
    near_end_is_near(one, other)
  }
}

// The square of `whole` times the distance to the place that's `part / whole` along an edge.
spec fn distance_at(point: Point, edge: Edge, part: Int, whole: Int) -> Int {
  x = mix(edge.from.x, edge.to.x, part, whole) - whole * point.x
  y = mix(edge.from.y, edge.to.y, part, whole) - whole * point.y
  x * x + y * y
}

spec fn is_clear_of_place(point: Point, edge: Edge, part: Int, whole: Int) -> Bool {
  distance_at(point, edge, part, whole) >= least_gap * least_gap * whole * whole
}

// Pythagoras's theorem: that distance is partly along the edge, and partly across it.
proof fn along_and_across(point: Point, edge: Edge, part: Int, whole: Int) {
  spec length = dot(edge.from, edge.to, edge.to)
  spec past = part * length - whole * dot(edge.from, edge.to, point)
  spec across = whole * turn(edge.from, edge.to, point)

  claim length * distance_at(point, edge, part, whole) == past * past + across * across

  x = mix(edge.from.x, edge.to.x, part, whole) - whole * point.x
  y = mix(edge.from.y, edge.to.y, part, whole) - whole * point.y
  squares_multiply(edge.to.x - edge.from.x, edge.to.y - edge.from.y, x, y, past, across)
}

proof fn squares_multiply(a: Int, b: Int, x: Int, y: Int, along: Int, across: Int) {
  require along == a * x + b * y, across == b * x - a * y
  claim (a * a + b * b) * (x * x + y * y) == along * along + across * across
}

// How far along an edge it comes nearest to a point, as a part and a whole.
spec fn foot_of(point: Point, edge: Edge) -> (Int, Int) {
  if dot(edge.from, edge.to, point) <= 0 { return (0, 1) }
  if dot(edge.to, edge.from, point) <= 0 { return (1, 1) }
  (dot(edge.from, edge.to, point), dot(edge.from, edge.to, edge.to))
}

proof fn foot_decides(point: Point, edge: Edge) {
  spec (part, whole) = (foot_of(point, edge).0, foot_of(point, edge).1)

  claim 0 <= part <= whole and whole > 0
  claim is_clear(point, edge) == is_clear_of_place(point, edge, part, whole)

  if dot(edge.from, edge.to, point) > 0 and dot(edge.to, edge.from, point) > 0 {
    along_and_across(point, edge, part, whole)
    (length, area) = (dot(edge.from, edge.to, edge.to), turn(edge.from, edge.to, point))
    past = part * length - whole * dot(edge.from, edge.to, point)
    is_all_across(distance_at(point, edge, part, whole), length, past, area, whole)
  }
}

proof fn is_all_across(distance: Int, length: Int, past: Int, area: Int, whole: Int) {
  spec least = least_gap * least_gap

  require length * distance == past * past + (whole * area) * (whole * area)
  require length > 0, past == 0, whole == length

  claim (area * area >= length * least) == (distance >= least * whole * whole)
}

proof fn near_end_is_near(one: Edge, other: Edge) {
  require not are_ends_clear(one, other)
  claim not stay_clear(one, other)

  if not is_clear(one.from, other) or not is_clear(one.to, other) {
    shares = near_shares(one, other)
    prove is_on_both(shares) and not is_clear_at(one, other, shares)
  } else {
    shares = near_shares(other, one)
    either_way_round(other, one, shares)
    prove is_on_both(shares.swapped()) and not is_clear_at(one, other, shares.swapped())
  }
}

// An end of one edge that's too near the other, and the place that it's nearest to.
spec fn near_shares(one: Edge, other: Edge) -> Shares {
  require not is_clear(one.from, other) or not is_clear(one.to, other)
  claim is_on_both(result) and not is_clear_at(one, other, result)

  is_start = not is_clear(one.from, other)
  end = if is_start { one.from } else { one.to }
  (part, whole) = foot_of(end, other)
  shares = Shares { one: if is_start { 0 } else { whole }, other: part, whole }
  proof foot_decides(end, other)
  proof end_is_a_point(one, other, shares, end)
  shares
}

proof fn either_way_round(one: Edge, other: Edge, shares: Shares) {
  claim is_clear_at(one, other, shares) == is_clear_at(other, one, shares.swapped())
}

proof fn end_is_a_point(one: Edge, other: Edge, shares: Shares, end: Point) {
  require (shares.one == 0 and end == one.from) or (shares.one == shares.whole and end == one.to)
  claim is_clear_at(one, other, shares) == is_clear_of_place(end, other, shares.other, shares.whole)

  prove mix(one.from.x, one.to.x, shares.one, shares.whole) == shares.whole * end.x
  prove mix(one.from.y, one.to.y, shares.one, shares.whole) == shares.whole * end.y
}

proof fn clear_of_each_place(point: Point, edge: Edge, part: Int, whole: Int) {
  require is_clear(point, edge), 0 <= part <= whole
  claim is_clear_of_place(point, edge, part, whole)

  distance = distance_at(point, edge, part, whole)
  (length, along) = (dot(edge.from, edge.to, edge.to), dot(edge.from, edge.to, point))
  back = dot(edge.to, edge.from, point)
  if along <= 0 {
    leads_away(distance, length, along, dot(edge.from, point, point), part, whole)
  } else if back <= 0 {
    leads_away(distance, length, back, dot(edge.to, point, point), whole - part, whole)
  } else {
    area = turn(edge.from, edge.to, point)
    along_and_across(point, edge, part, whole)
    goes_by(distance, length, part * length - whole * along, area, whole)
  }
}

// The law of cosines, where the edge leads away from the point. Distances here are squared.
proof fn leads_away(distance: Int, length: Int, along: Int, to_end: Int, part: Int, whole: Int) {
  require distance == part * part * length - 2 * part * whole * along + whole * whole * to_end
  require length >= 0, along <= 0, to_end >= least_gap * least_gap, 0 <= part <= whole
  claim distance >= least_gap * least_gap * whole * whole
}

proof fn goes_by(distance: Int, length: Int, past: Int, area: Int, whole: Int) {
  require length * distance == past * past + (whole * area) * (whole * area)
  require length > 0, area * area >= length * least_gap * least_gap
  claim distance >= least_gap * least_gap * whole * whole
}

spec fn is_at_an_end(shares: Shares) -> Bool {
  shares.one == 0 or shares.one == shares.whole or shares.other == 0 or shares.other == shares.whole
}

proof fn clear_at_an_end(one: Edge, other: Edge, shares: Shares) {
  require are_ends_clear(one, other), is_on_both(shares), is_at_an_end(shares)
  claim is_clear_at(one, other, shares)

  if shares.one == 0 or shares.one == shares.whole {
    end = if shares.one == 0 { one.from } else { one.to }
    clear_of_each_place(end, other, shares.other, shares.whole)
    end_is_a_point(one, other, shares, end)  // The same two steps serve for either edge.
  } else {
    end = if shares.other == 0 { other.from } else { other.to }
    clear_of_each_place(end, one, shares.one, shares.whole)
    end_is_a_point(other, one, shares.swapped(), end)
  }
}

// How fast two places slide along their edges, and how fast the way between them then shrinks.
spec data Slide { one: Int, other: Int, shrinking: Int }

spec fn shrinks(one: Edge, other: Edge, shares: Shares, slide: Slide) -> Bool {
  (x, y) = offset(one, other, shares)
  slide.shrinking >= 0
    and (slide.one != 0 or slide.other != 0)
    and slide.one * (one.to.x - one.from.x) - slide.other * (other.to.x - other.from.x)
      == -slide.shrinking * x
    and slide.one * (one.to.y - one.from.y) - slide.other * (other.to.y - other.from.y)
      == -slide.shrinking * y
}

// Both places slide toward where the edges' lines cross, or side by side if those are parallel.
proof fn clear_everywhere(one: Edge, other: Edge, shares: Shares) {
  require not meet(one, other), are_ends_clear(one, other), is_on_both(shares)
  claim is_clear_at(one, other, shares)

  (x, y) = offset(one, other, shares)
  (ax, ay) = (one.to.x - one.from.x, one.to.y - one.from.y)
  (bx, by) = (other.to.x - other.from.x, other.to.y - other.from.y)
  cross = ax * by - ay * bx
  if cross > 0 {
    clear_by_sliding(one, other, shares, Slide {
      one: y * bx - x * by,
      other: y * ax - x * ay,
      shrinking: cross,
    })
  } else if cross < 0 {
    clear_by_sliding(one, other, shares, Slide {
      one: x * by - y * bx,
      other: x * ay - y * ax,
      shrinking: -cross,
    })
  } else if ax != 0 or bx != 0 {
    clear_by_sliding(one, other, shares, Slide { one: bx, other: ax, shrinking: 0 })
  } else if ay != 0 or by != 0 {
    clear_by_sliding(one, other, shares, Slide { one: by, other: ay, shrinking: 0 })
  } else {
    clear_by_sliding(one, other, shares, Slide { one: 1, other: 0, shrinking: 0 })
  }
}

// Where two places are after sliding for a time of `part / whole`.
spec fn slid(shares: Shares, slide: Slide, part: Int, whole: Int) -> Shares {
  Shares {
    one: shares.one * whole + slide.one * part,
    other: shares.other * whole + slide.other * part,
    whole: shares.whole * whole,
  }
}

// The time at which a place first comes to an end of its edge, as a part and a whole.
spec fn time_to_end(shares: Shares, slide: Slide) -> (Int, Int) {
  one = if slide.one > 0 { shares.whole - shares.one } else { shares.one }
  other = if slide.other > 0 { shares.whole - shares.other } else { shares.other }
  if slide.other == 0 or (slide.one != 0 and one * slide.other.abs() <= other * slide.one.abs()) {
    return (one, slide.one.abs())
  }

  (other, slide.other.abs())
}

proof fn comes_to_an_end(shares: Shares, slide: Slide) {
  spec (part, whole) = (time_to_end(shares, slide).0, time_to_end(shares, slide).1)

  require is_on_both(shares), slide.one != 0 or slide.other != 0

  claim part >= 0 and whole > 0
  claim is_on_both(slid(shares, slide, part, whole))
    and is_at_an_end(slid(shares, slide, part, whole))
}

proof fn stays_on_until(at: Int, rate: Int, size: Int, part: Int, whole: Int, sooner: Int) {
  require 0 <= at <= size, 0 <= at * whole + rate * part <= size * whole
  require whole > 0, part >= 0, sooner > 0, whole < sooner * part
  claim 0 <= at * sooner + rate <= size * sooner
}

proof fn sliding_shrinks(
  one: Edge,
  other: Edge,
  shares: Shares,
  slide: Slide,
  part: Int,
  whole: Int,
) {
  spec (x, y) = (offset(one, other, shares).0, offset(one, other, shares).1)
  spec left = whole - slide.shrinking * part

  require shrinks(one, other, shares, slide)

  claim offset(one, other, slid(shares, slide, part, whole)) == (left * x, left * y)
}

// The places can't meet, so one comes to an end first, and they're then no farther apart.
proof fn clear_by_sliding(one: Edge, other: Edge, shares: Shares, slide: Slide) {
  require not meet(one, other), are_ends_clear(one, other), is_on_both(shares)
  require shrinks(one, other, shares, slide)
  claim is_clear_at(one, other, shares)

  (part, whole) = time_to_end(shares, slide)
  comes_to_an_end(shares, slide)
  left = whole - slide.shrinking * part
  if left < 0 {
    stays_on_until(shares.one, slide.one, shares.whole, part, whole, slide.shrinking)
    stays_on_until(shares.other, slide.other, shares.whole, part, whole, slide.shrinking)
    sliding_shrinks(one, other, shares, slide, 1, slide.shrinking)

    // The way between them would have shrunk to nothing, so this can't happen.
    prove meet_at(one, other, slid(shares, slide, 1, slide.shrinking))
  } else {
    (x, y) = offset(one, other, shares)
    sliding_shrinks(one, other, shares, slide, part, whole)
    clear_at_an_end(one, other, slid(shares, slide, part, whole))
    was_no_nearer(x * x + y * y, least_gap * least_gap * shares.whole * shares.whole, left, whole)
  }
}

proof fn was_no_nearer(distance: Int, least: Int, left: Int, whole: Int) {
  require distance >= 0,
    0 <= left <= whole,
    whole > 0,
    left * left * distance >= whole * whole * least
  claim distance >= least
}
