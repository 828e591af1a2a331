// Checks facets as they were drawn or saved, with nothing from the proved check.
import vectors { Vec3, vec2, vec3 }
import ./grid { Edge, Point, Vector, double_area, places, sides }
import ./helpers { is_in_shape, samples, turns_round }
import ./outline { Outline }
import ./picture { Frame, Mark }
import ./plane { distance_to_segment }
import ./read_png { Image }
import ./stone { Color }

pub fn polygon_in(path: Str) -> List<Point> {
  expect path.starts_with("M") and path.ends_with("Z")
  path[1..path.size - 1].split('L').list().map(pair => {
    [x, y] = pair.words().list().filter_map(word => word.to_float()) else panic("it isn't a corner")
    Point.near(vec2(x, y))
  })
}

// A shard may be in several pieces, and a top may have holes.
pub fn polygons_in(path: Str) -> List<List<Point>> {
  path.split('M').list()[1..].map(piece => polygon_in("M{piece}"))
}

// Whether a place is painted by a path that has these polygons.
pub fn fills(polygons: [List<Point>], place: Vector) -> Bool {
  polygons.sum(polygon => turns_round(place, places(polygon))) != 0
}

// The path of each shape in one layer of an SVG file.
pub fn paths_in(file: Str, layer: Str) -> List<Text> {
  group =
    (file.cut_text("<g id=\"{layer}\"").1 else panic("there's no such layer")).cut_text("</g>").0
  group.split_text("<path d=\"").list()[1..].map(rest => "{rest.cut('"').0}")
}

// Rounding can shrink a side to a point, or press two sides of one facet together.
fn visible_sides(facet: [List<Point>]) -> List<Edge> {
  edges = facet.flat_map(ring => sides(ring))
  edges.filter(side => not edges.has(side.reversed()))
}

fn as_drawn(polygon: [Point]) -> List<Point> {
  polygon.map(corner => Point.near(corner.place().map(n => n.round_to(1))))
}

pub fn expect_tiling(paths: [Text], outline: Outline) {
  facets = paths.map(path => polygons_in(path))
  (rim, holes) = (as_drawn(outline.corners), outline.holes.map(hole => as_drawn(hole)))
  expect facets.flat_map(facet => facet).sum(ring => double_area(ring))
    == double_area(rim) - holes.sum(hole => double_area(hole))

  // A side of the outline belongs to one facet, and any other to one on each side of it.
  var owners = Map<Edge, Int>()
  for side in facets.flat_map(facet => visible_sides(facet)) { owners.get_or_insert(side, 0) += 1 }
  for side in sides(rim) { owners.get_or_insert(side.reversed(), 0) += 1 }
  for side in holes.flat_map(hole => sides(hole)) { owners.get_or_insert(side, 0) += 1 }
  for side, count in owners { expect count == 1 and owners.get(side.reversed()) == 1 }

  for place in samples(25) {
    expect facets.count(facet => fills(facet, place)) == Int(is_in_shape(place, [rim] + holes))
  }
}

// A saved picture, and the part of the tray that it should show.
pub data Photo { image: Image, frame: Frame }

pub fn Photo.color_at(self, place: Vector) -> Color {
  pixel = (place - vec2(@frame.left, @frame.top)) * (F64(@image.width) / @frame.size)
  @image.color_at(pixel.x.floor().to_int_clamped(), pixel.y.floor().to_int_clamped())
}

// Wherever it's clear of their edges, the picture has the color that these shapes make together.
pub fn Photo.expect_fills(self, marks: [Mark]) {
  shapes = marks.map(mark => polygons_in(mark.path))
  edges = shapes.flat_map(shape => shape.flat_map(polygon => sides(polygon)))
  var compared = 0
  for place in samples(8) {
    var mixed = vec3(0.0, 0.0, 0.0), is_in_gem = false
    for i, mark in marks {
      if not fills(shapes[i], place) { continue }
      mixed = mixed.mix(channels(mark.color), mark.opacity)
      is_in_gem = true
    }

    if not is_in_gem or edges.any(edge => is_beside(place, edge)) { continue }
    expect (channels(@color_at(place)) - mixed).max_abs_component() <= 2.0
    compared += 1
  }

  expect compared > 500
}

// Each side of each facet has a white line along it, which lightens even the darkest channel.
pub fn Photo.expect_edges(self, facets: [Mark]) {
  for side in facets.flat_map(facet => sides(polygon_in(facet.path))) {
    Color { red, green, blue } = @color_at(side.from.place().mix(side.to.place(), 0.5))
    expect min(red, min(green, blue)) > 55
  }
}

fn channels(color: Color) -> Vec3<F64> { vec3(F64(color.red), F64(color.green), F64(color.blue)) }

fn is_beside(place: Vector, edge: Edge) -> Bool {
  distance_to_segment(place, edge.from.place(), edge.to.place()) < 2.5
}
