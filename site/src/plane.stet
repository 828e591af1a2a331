// Geometry in floats, for the work that doesn't have to be exact.
import math
import vectors { vec2 }
import ./grid { Vector }

// A ring's item at a position that may be past either end.
pub fn item_at<T: Copy>(ring: [T], position: Int) -> T { ring[position.floor_mod(ring.size)] }

// The items of a ring from `first` round to `last`, with both of those.
pub fn arc<T: Copy>(ring: [T], first: Int, last: Int) -> List<T> {
  List.filled_by((last - first).floor_mod(ring.size) + 1, i => ring[(first + i) % ring.size])
}

// The first position that's at least `distance` along a ring, or else is the `stop`.
pub fn travel(ring: [Vector], from: Int, direction: Int, distance: F64, stop: Int? = none) -> Int {
  var here = from, covered = 0.0
  while covered < distance {
    next = (here + direction).floor_mod(ring.size)
    covered += (ring[next] - ring[here]).length()
    here = next
    if here == from or here == stop { break }
  }

  here
}

pub fn distance_to_segment(place: Vector, start: Vector, end: Vector) -> F64 {
  span = end - start
  if span.length_squared() == 0.0 { return (place - start).length() }
  share = ((place - start).dot(span) / span.length_squared()).clamp(0.0, 1.0)
  (place - start - span * share).length()
}

// How far a line gets from the way between its ends.
pub fn stray(line: [Vector]) -> F64 {
  line.map(place => distance_to_segment(place, line[0], line[line.size - 1])).max() else 0.0
}

// The sum of the squared distances of a line's points from the way between its ends.
pub fn misfit(line: [Vector]) -> F64 {
  math.sum_of(line, place => distance_to_segment(place, line[0], line[line.size - 1]).powi(2))
}

// The average of some places.
pub fn center(places: [Vector]) -> Vector {
  var total = vec2(0.0, 0.0)
  for place in places { total += place }
  total / F64(places.size)
}

// A polygon's area, whichever way it runs.
pub fn area(polygon: [Vector]) -> F64 { signed_area(polygon).abs() }

// It's positive if the polygon runs clockwise.
pub fn signed_area(polygon: [Vector]) -> F64 {
  var doubled = 0.0
  for i, place in polygon { doubled += place.cross(polygon[(i + 1) % polygon.size]) }
  doubled / 2.0
}

// Whether a place is inside a polygon that doesn't cross itself.
pub fn winds_round(polygon: [Vector], place: Vector) -> Bool {
  var degrees = 0.0
  for i, corner in polygon {
    degrees += degrees_between(corner - place, polygon[(i + 1) % polygon.size] - place)
  }

  degrees.abs() > 180.0
}

// The same open line, with points added so that none is more than `step` from the next.
pub fn subdivide(line: [Vector], step: F64) -> List<Vector> {
  claim every place in line {
    any kept in result { identical(kept, place) }
  }

  var points = List<Vector>()
  for i, place in line {
    if i > 0 {
      parts = ((place - line[i - 1]).length() / step).ceil().to_int_clamped()
      for part in 1..parts { points.push(line[i - 1].mix(place, F64(part) / F64(parts))) }
    }

    points.push(place)
  }

  points
}

// The part of a polygon where `height` isn't negative. That has to be a linear function.
pub fn clip(polygon: [Vector], height: fn(Vector) -> F64) -> List<Vector> {
  var kept = List<Vector>()
  for i, place in polygon {
    next = polygon[(i + 1) % polygon.size]
    (here, there) = (height(place), height(next))
    if here >= 0.0 { kept.push(place) }
    if (here >= 0.0) != (there >= 0.0) { kept.push(place.mix(next, here / (here - there))) }
  }

  kept
}

pub data Bounds { low: Vector, high: Vector }

pub fn Bounds.of(places: [Vector]) -> Bounds {
  var bounds = Bounds { low: places[0], high: places[0] }
  for place in places {
    bounds = Bounds { low: bounds.low.min(place), high: bounds.high.max(place) }
  }

  bounds
}

pub fn Bounds.overlaps(self, other: Bounds) -> Bool {
  @low.x < other.high.x
    and other.low.x < @high.x
    and @low.y < other.high.y
    and other.low.y < @high.y
}

// An open line, as SVG's `d` attribute has it.
pub fn line_path(line: [Vector]) -> Text {
  if line.is_empty() { return "" }
  "M" + line.map(place => "{place.x.round_to(1)} {place.y.round_to(1)}").join("L")
}

pub fn polygon_path(polygon: [Vector]) -> Text {
  if polygon.is_empty() { "" } else { line_path(polygon) + "Z" }
}

// One that's inside another and runs the other way is drawn as a hole in it.
pub fn polygons_path(polygons: [List<Vector>]) -> Text {
  polygons.map(polygon => polygon_path(polygon)).join("")
}

// How far one direction has to turn clockwise to become another, from -180 to 180.
pub fn degrees_between(from: Vector, to: Vector) -> F64 {
  from.cross(to).atan2(from.dot(to)).to_degrees()
}
