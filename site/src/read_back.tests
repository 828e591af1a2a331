// Checks facets as they were drawn or saved, with nothing from the proved check.
import vectors { vec2 }
import ./grid { Edge, Point, double_area, places, sides }
import ./helpers { is_inside, samples }
import ./outline { Outline }

pub fn polygon_in(path: Str) -> List<Point> {
  expect path.starts_with("M") and path.ends_with("Z")
  path[1..path.size - 1].split('L').list().map(pair => {
    [x, y] = pair.words().list().filter_map(word => word.to_float()) else panic("it isn't a corner")
    Point.near(vec2(x, y))
  })
}

// The path of each shape in one layer of an SVG file.
pub fn paths_in(file: Str, layer: Str) -> List<Text> {
  group =
    (file.cut_text("<g id=\"{layer}\"").1 else panic("there's no such layer")).cut_text("</g>").0
  group.split_text("<path d=\"").list()[1..].map(rest => "{rest.cut('"').0}")
}

// Rounding can shrink a side to a point, or press two sides of one facet together.
fn visible_sides(facet: [Point]) -> List<Edge> {
  sides(facet).filter(side => not sides(facet).has(side.reversed()))
}

pub fn expect_tiling(paths: [Text], outline: Outline) {
  facets = paths.map(path => polygon_in(path))
  rim = outline.corners.map(corner => Point.near(corner.place().map(n => n.round_to(1))))
  expect facets.sum(facet => double_area(facet)) == double_area(rim)

  // A side of the outline belongs to one facet, and any other to one on each side of it.
  var owners = Map<Edge, Int>()
  for side in facets.flat_map(facet => visible_sides(facet)) { owners.get_or_insert(side, 0) += 1 }
  for side in sides(rim) { owners.get_or_insert(side.reversed(), 0) += 1 }
  for side, count in owners { expect count == 1 and owners.get(side.reversed()) == 1 }

  shapes = facets.map(facet => places(facet))
  for place in samples(25) {
    expect shapes.count(shape => is_inside(place, shape)) == Int(is_inside(place, places(rim)))
  }
}
