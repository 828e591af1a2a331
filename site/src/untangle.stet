// Wherever a ring meets itself it makes two loops. If both belong to the shape, a waist is opened
// between them. Otherwise the smaller is dropped, as it's a slip of the hand or a hole.
//
// A long ring can meet itself many thousands of times, so mending one place mustn't take a look at
// all the rest.
import ./cells { Cells }
import ./grid { Edge, Point, Vector, double_square_unit, find_clash, folds_back, turn }
import ./meeting { never_meets_itself }
import ./outline { least_double_area }
import ./plane { distance_to_segment }

// Edges that come within this many units count as meeting. Nudging and rounding can leave a gap
// that wide where a line touched itself, and no cut fits it.
pub const graze = 0.002

// A loop with less than a square unit is only a line that was retraced.
const sliver_double_area = double_square_unit

// A loop that's too small to cut is a slip if it has no tap, and less than this share of the area
// of the rest.
const stray_share = 0.04

// Where two loops meet at a point, the line is cut back this many units to open a waist.
const waist_reach = 22.0

// A retraced line may be all that closes off part of the shape, and that's lost if the line is
// peeled away first. So after each mend the search begins afresh, up to this many edges in all.
const most_rechecks = 200_000

// Areas are kept for runs of this many edges, so that a long loop's is quick to add up.
const run_length = 256

// `ring` never meets itself, and has under three points if it holds no area. `spared` are the
// corners and taps beside a waist, which opening it may have blunted.
pub data Untangled { ring: List<Point> = [], spared: List<Point> = [] }

// A point of the ring, and the edge that leaves it, which goes by the same number. `double_area` is
// that edge's part of the ring's. Like every area here, it's doubled and in the grid's steps.
type Link {
  point: Point,
  place: Vector,
  previous: Int,
  next: Int,
  is_deliberate: Bool,
  is_kept: Bool = true,
  is_checked: Bool = false,
  double_area: Int = 0,
}

// Links are only ever dropped, so those that are kept stay in order. No two edges that have been
// checked meet each other. The `unchecked` ones wait their turn, last first.
type Chain {
  links: List<Link>,
  first: Int = 0,
  size: Int,
  taps: List<Int>,
  double_area: Int = 0,
  run_double_areas: List<Int>,
  points: Cells,
  checked: Cells,
  unchecked: List<Int> = [],
  rechecks: Int = 0,
  spared: Set<Point> = Set(),
}

pub fn untangle(ring: [Point], taps: [Point], deliberate: [Point]) -> Untangled {
  claim never_meets_itself(result.ring)

  var chain = Chain(ring, Set.of(taps), Set.of(deliberate))
  while chain.size >= 3 and chain.unchecked.pop() is some(edge) { chain.check(edge) }
  if chain.size < 3 { return Untangled {} }

  untangled = chain.kept().map(i => chain.links[i].point)
  if find_clash(untangled) is not none { panic("the ring still meets itself") }
  Untangled { ring: untangled, spared: chain.spared.keys() }
}

fn Chain.new(ring: [Point], taps: Set<Point>, deliberate: Set<Point>) -> Chain {
  var chain = Chain {
    links: ring.map(point => Link {
      point,
      place: point.place(),
      previous: 0,
      next: 0,
      is_deliberate: deliberate.has(point),
    }),
    size: ring.size,
    taps: List.filled_by(ring.size, i => i).filter(i => taps.has(ring[i])),
    run_double_areas: List.filled(ring.size / run_length + 1, 0),
    points: Cells(),
    checked: Cells(),
  }

  for i, point in ring {
    chain.join(i, (i + 1) % ring.size)
    chain.points.add(i, point.place(), point.place())
  }

  chain.begin_search()
  chain
}

// The links that are kept, from the first.
fn Chain.kept(self) -> List<Int> {
  List.filled_by(@links.size, i => (@first + i) % @links.size).filter(i => @links[i].is_kept)
}

fn Chain.begin_search(edit self) {
  for edit link in @links { link.is_checked = false }
  @checked = Cells()
  @unchecked = @kept().reversed()
  @rechecks += @links.size
}

fn Chain.edge(self, from: Int) -> Edge {
  Edge { from: @links[from].point, to: @links[@links[from].next].point }
}

// If an edge meets one that's been checked, this mends that place, and leaves the edge to be
// checked again.
fn Chain.check(edit self, edge: Int) {
  if @links[edge].is_checked or not @links[edge].is_kept { return }
  if @nearest_touching(edge) is some(earlier) {
    @unchecked.push(edge)
    @mend(earlier, edge)
    if @rechecks + @links.size <= most_rechecks { @begin_search() }
  } else {
    @checked.add(edge, @links[edge].place, @links[@links[edge].next].place)
    @links[edge].is_checked = true
  }
}

// Of the checked edges that an edge meets, the first that's found by going back round the ring.
fn Chain.nearest_touching(self, edge: Int) -> Int? {
  var fewest_steps: Int? = none
  @checked.visit_near(@links[edge].place, @links[@links[edge].next].place, graze, other => {
    steps_back = (edge - other).floor_mod(@links.size)
    if steps_back == 0 or (fewest_steps is some(fewest) and steps_back >= fewest) { return }
    if @links[other].is_kept and @links[other].is_checked and @touch(other, edge) {
      fewest_steps = steps_back
    }
  })

  (edge - try fewest_steps).floor_mod(@links.size)
}

// Whether two edges meet or all but meet.
fn Chain.touch(self, earlier: Int, later: Int) -> Bool {
  (one, other) = (@edge(earlier), @edge(later))
  if @links[earlier].next == later {
    return folds_back(one, other) or @nearly_folds(earlier, later)
  }

  if @links[later].next == earlier {
    return folds_back(other, one) or @nearly_folds(later, earlier)
  }

  one.touches(other) or @grazes(earlier, later) or @grazes(later, earlier)
}

fn Chain.nearly_folds(self, edge: Int, next: Int) -> Bool {
  @grazes(edge, next) or @grazes(@links[next].next, edge)
}

fn Chain.grazes(self, corner: Int, edge: Int) -> Bool {
  Link { place, previous, next, .. } = @links[corner]

  // The straight sides of a needle come as near as this, and have to be left alone.
  distance_to_segment(place, @links[edge].place, @links[@links[edge].next].place) < graze
    and distance_to_segment(place, @links[previous].place, @links[next].place) >= graze
}

// The links from one round to another, closed by an edge back to the first.
data Loop { first: Int, last: Int, double_area: Int }

fn Chain.mend(edit self, earlier: Int, later: Int) {
  (after_earlier, after_later) = (@links[earlier].next, @links[later].next)

  // A point that the ring passes twice is a corner of both loops.
  is_shared = after_later != earlier and @links[earlier].point == @links[after_later].point
  one = @loop_of(after_earlier, if is_shared { after_later } else { later })
  other = @loop_of(after_later, earlier)
  (larger, smaller) = if one.double_area.abs() > other.double_area.abs() {
    (one, other)
  } else {
    (other, one)
  }

  pinch = pinch_between(@edge(earlier), @edge(later))
  has_tap = @taps.any(tap => {
    @links[tap].is_kept and @links[tap].point != pinch and smaller.has(tap)
  })

  if is_meant(smaller, larger, has_tap) { return @open_waist(pinch) }
  while @links[larger.last].next != larger.first { @drop(@links[larger.last].next) }
  @first = larger.first
}

fn Loop.has(self, link: Int) -> Bool {
  if @first <= @last { @first <= link <= @last } else { link >= @first or link <= @last }
}

fn Chain.loop_of(self, first: Int, last: Int) -> Loop {
  open = if first <= last {
    @double_area_between(first, last)
  } else {
    @double_area - @double_area_between(last, first)
  }

  closing = double_area_under(Edge { from: @links[last].point, to: @links[first].point })
  Loop { first, last, double_area: open + closing }
}

fn Chain.double_area_between(self, first: Int, end: Int) -> Int {
  var total = 0, here = first
  while here < end {
    is_whole_run = here % run_length == 0 and here + run_length <= end
    total += if is_whole_run {
      @run_double_areas[here / run_length]
    } else {
      @links[here].double_area
    }

    here += if is_whole_run { run_length } else { 1 }
  }

  total
}

fn double_area_under(edge: Edge) -> Int { turn(Point { x: 0, y: 0 }, edge.from, edge.to) }

// Whether a loop is part of the shape. One that runs the other way round from the rest is a hole.
fn is_meant(curl: Loop, rest: Loop, has_tap: Bool) -> Bool {
  share = F64(curl.double_area) / F64(rest.double_area)
  least = if has_tap { sliver_double_area } else { least_double_area }
  share > stray_share or (share > 0.0 and curl.double_area.abs() >= least)
}

// Of the ends of two edges that meet, the one that's nearest to the other edge.
fn pinch_between(one: Edge, other: Edge) -> Point {
  ends = [(one.from, other), (one.to, other), (other.from, one), (other.to, one)]
  ends.sorted_by(
    ((end, edge)) => distance_to_segment(end.place(), edge.from.place(), edge.to.place())
  )[0].0
}

fn Chain.open_waist(edit self, pinch: Point) {
  // The only corner or tap that can be lost is one at the very point where the loops meet.
  claim every i, link in old @links {
    if link.is_kept and link.is_deliberate and link.point != pinch { @links[i].is_kept }
  }

  middle = pinch.place()
  var nearby = List<Int>()
  @points.visit_near(middle, middle, 2.0 * waist_reach, i => if @links[i].is_kept {
    nearby.push(i)
  })

  for i in nearby {
    Link { point, place, is_deliberate, .. } = copy @links[i]
    distance = (place - middle).length()
    if is_deliberate and distance <= 2.0 * waist_reach { @spared.add(point) }
    if point == pinch or (distance <= waist_reach and not is_deliberate) { @drop(i) }
  }
}

fn Chain.drop(edit self, link: Int) {
  Link { previous, next, .. } = copy @links[link]
  @links[link].is_kept = false
  @size -= 1
  @set_double_area(link, 0)
  @join(previous, next)

  // The edge after the new one is as it was, but its first corner may no longer be straight.
  for changed in [next, previous] {
    @links[changed].is_checked = false
    @unchecked.push(changed)
  }
}

fn Chain.join(edit self, from: Int, to: Int) {
  @links[from].next = to
  @links[to].previous = from
  @set_double_area(from, double_area_under(@edge(from)))
}

fn Chain.set_double_area(edit self, link: Int, double_area: Int) {
  gain = double_area - @links[link].double_area
  @double_area += gain
  @run_double_areas[link / run_length] += gain
  @links[link].double_area = double_area
}
