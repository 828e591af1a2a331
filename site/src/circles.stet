// The circles that fit in a stone. One is rolled all the way round its edges, always as large as it
// can be. It's widest at a corner, or where it goes from pressing on one thing to another.
import ./grid { Edge, Point, Vector, places }
import ./outline { Outline }
import ./plane { distance_to_segment, item_at }

// These are in units. A circle is found to within the first, and is rolled to within the second of
// each corner.
const precision = 0.2
const corner_gap = 1e-5

// Whatever is this near to level with a circle's foot is what it stands on, and is no obstacle.
const level = 1e-9

// Halving a stretch this many times leaves nothing but rounding.
const most_halvings = 40

pub data Circle { center: Vector, radius: F64 }

// `along` is one unit long, and has the stone on its right.
data Side { start: Vector, along: Vector, length: F64 }

// A circle touches the edge of the stone at `foot`, and has its center `toward` that way.
data Stance { foot: Vector, toward: Vector }

// The largest circle that a stance allows, and the number of the side or corner that stops it.
data Roll { stance: Stance, circle: Circle, obstacle: Int }

// Every part of the stone has its largest circle among these. The largest come first.
pub fn widest_circles(outline: Outline) -> List<Circle> {
  rings = outline.rings().map(ring => sides_round(places(ring)))
  sides = rings.flat_map(ring => ring)
  var circles = List<Circle>()
  for ring in rings {
    for i, side in ring {
      for (from, to) in stretches(item_at(ring, i - 1), side) {
        (first, last) = (roll(sides, from), roll(sides, to))
        circles.extend([first.circle, last.circle])
        find_changes(sides, first, last, most_halvings, edit circles)
      }
    }
  }

  circles.sorted_by(circle => -circle.radius)
}

fn sides_round(corners: [Vector]) -> List<Side> {
  List.filled_by(corners.size, i => {
    span = item_at(corners, i + 1) - corners[i]
    Side { start: corners[i], along: span.normalize_or_zero(), length: span.length() }
  })
}

// The circle rolls along a side, and before that it swings round the side's start if that's a
// notch.
fn stretches(previous: Side, side: Side) -> List<(Stance, Stance)> {
  inward = side.along.perpendicular()
  var found: List<(Stance, Stance)> = [
    (
      Stance { foot: side.start + side.along * corner_gap, toward: inward },
      Stance { foot: side.start + side.along * (side.length - corner_gap), toward: inward },
    ),
  ]

  if previous.along.cross(side.along) < 0.0 {
    arriving = Stance { foot: side.start, toward: previous.along.perpendicular() }
    found.push((arriving, Stance { ..arriving, toward: inward }))
  }

  found
}

// While it presses on one thing, a circle may shrink and then grow, but never the other way round.
fn find_changes(sides: [Side], from: Roll, to: Roll, halvings: Int, edit circles: List<Circle>) {
  if from.obstacle == to.obstacle { return }
  if halvings == 0 or (from.circle.center - to.circle.center).length() <= precision {
    return circles.push(if from.circle.radius > to.circle.radius { from.circle } else { to.circle })
  }

  middle = roll(sides, Stance {
    foot: from.stance.foot.mix(to.stance.foot, 0.5),
    toward: (from.stance.toward + to.stance.toward).normalize_or_zero(),
  })

  find_changes(sides, from, middle, halvings - 1, edit circles)
  find_changes(sides, middle, to, halvings - 1, edit circles)
}

fn roll(sides: [Side], stance: Stance) -> Roll {
  var radius = F64.infinity(), obstacle = 0
  for i, side in sides {
    (to_corner, to_side) = (stance.room_to_corner(side.start), stance.room_to_side(side))
    if to_corner < radius { (radius, obstacle) = (to_corner, 2 * i) }
    if to_side < radius { (radius, obstacle) = (to_side, 2 * i + 1) }
  }

  Roll { stance, circle: Circle { center: stance.foot + stance.toward * radius, radius }, obstacle }
}

fn Stance.room_to_corner(self, corner: Vector) -> F64 {
  height = (corner - @foot).dot(@toward)
  if height > level { (corner - @foot).length_squared() / (2.0 * height) } else { F64.infinity() }
}

fn Stance.room_to_side(self, side: Side) -> F64 {
  gap = side.along.cross(@foot - side.start)
  if gap <= level { return F64.infinity() }
  radius = gap / (1.0 - side.along.cross(@toward))
  reach = (@foot + @toward * radius - side.start).dot(side.along)
  if radius > 0.0 and 0.0 <= reach <= side.length { radius } else { F64.infinity() }
}

// The radius of the largest circle that can slide straight from one place inside to another.
pub fn sliding_radius(outline: Outline, from: Vector, to: Vector) -> F64 {
  way = Edge { from: Point.near(from), to: Point.near(to) }
  rings = outline.rings()
  if rings.any(ring => grid.sides(ring).any(side => side.touches(way))) { return 0.0 }
  var least = min(distance_to_edge(outline, from), distance_to_edge(outline, to))
  for corner in rings.flat_map(ring => ring) {
    least = min(least, distance_to_segment(corner.place(), from, to))
  }

  least
}

fn distance_to_edge(outline: Outline, place: Vector) -> F64 {
  var least = distance_to_sides(place, outline.corners)
  for hole in outline.holes { least = min(least, distance_to_sides(place, hole)) }
  least
}

fn distance_to_sides(place: Vector, polygon: [Point]) -> F64 {
  var least = F64.infinity()
  for i, corner in polygon {
    next = polygon[(i + 1) % polygon.size]
    least = min(least, distance_to_segment(place, corner.place(), next.place()))
  }

  least
}
