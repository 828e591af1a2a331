import codec
import sha256
import vectors { vec2 }
import ./gem { Cut, Gem }
import ./helpers {
  box, frame, is_in_shape, outline_of, pierced, random_blocks, random_outline, samples,
  with_random_holes,
}
import ./optics { trace_faces }
import ./pattern { Style }
import ./read_back { expect_tiling, fills, paths_in, polygons_in }
import ./shapes { Shape }
import ./svg_file

// A layer of a plain square stone in the middle of the tray, with the lamp level with it.
fn marks_of(layer: Layer, lamp_x: F64) -> List<Mark> {
  outline = outline_of([(400, 400), (600, 400), (600, 600), (400, 600)])
  cut = Cut { style: :step, tiers: 1, top_percent: 50 }
  gem = Gem.cut(outline, cut) else panic("it wasn't cut")
  layer.marks(
    Design { outline, cut },
    trace_faces(gem, gem.underside(:step), 1.77),
    vec2(lamp_x, 500.0),
  )
}

fn first_x(mark: Mark) -> F64 {
  mark.path[1..].cut(' ').0.to_float() else panic("it isn't a path")
}

test "the facet that faces the lamp has the most shine" {
  // The facets run clockwise from the upper one.
  (lamp_x, facing) = each((1000.0, 1), (0.0, 3))
  shines = marks_of(:facets, lamp_x).map(mark => mark.opacity)
  expect shines.count(shine => shine >= shines[facing]) == 1
}

test "the glints cross the stone as the lamp does" {
  (from_left, from_right) = (marks_of(:glints, 330.0), marks_of(:glints, 670.0))
  expect not from_left.is_empty() and from_left.all(mark => first_x(mark) > 550.0)
  expect not from_right.is_empty() and from_right.all(mark => first_x(mark) < 550.0)
}

test "the glow falls away from the lamp" {
  expect marks_of(:glow, 0.0).map(mark => mark.path) == ["M435 400L635 400L635 600L435 600Z"]
}

fn file_of(design: Design) -> Text {
  gem = Gem.cut(design.outline, design.cut) else panic("it wasn't cut")
  faces = trace_faces(gem, gem.underside(design.cut.style), design.stone.refractive_index)
  svg_file.draw(design, faces, vec2(190.0, 130.0))
}

// Every shape and color in the SVG file of a gem, boiled down to a few digits.
fn fingerprint(design: Design) -> Text { codec.hex(sha256.sha256(file_of(design))[..4]) }

// The fingerprints are of the program's own files. They show any change to how these ten are cut or
// lit, but not that they're right, and they say nothing of any other gem.
test "ten gems with no holes keep every shape and color that was recorded for their SVG files" {
  outlines = Shape.all.map(shape => shape.outline())
    + [random_blocks(1), random_blocks(2), random_outline(3, 100, 60), random_outline(4, 1, 60)]
  prints = List.filled_by(outlines.size, i => {
    cut = Cut { style: Style.all[i % 3], tiers: 1 + i % 4, top_percent: 20 + 5 * i }
    fingerprint(Design { outline: outlines[i], cut })
  })

  expect prints.join(" ")
    == "1b11cf04 7e84cf6b 939c0d2f ec433dd7 6b74c97a aae91021 e3138540 5bfe6d66 ce8b8f78 7e6ad742"
}

test "a hole lets no light through to make a glow" {
  expect Layer.glow.marks(Design { outline: frame() }, [], vec2(0.0, 500.0)).map(mark => mark.path)
    == ["M235 200L835 200L835 800L235 800ZM435 600L635 600L635 400L435 400Z"]
}

test "the facets in a file go round its holes, and no shard is drawn in one" {
  seed = each(0..9)
  square = pierced(box(100, 100, 900, 900), [])
  outline = if seed < 3 { frame() } else { with_random_holes(square, 3 * seed, 50) }
  cut = Cut { style: Style.all[seed % 3], tiers: 1, top_percent: 80 }
  file = file_of(Design { outline, cut })
  expect not outline.holes.is_empty()
  expect_tiling(paths_in(file, "facets") + paths_in(file, "tops"), outline)

  shards = paths_in(file, "shards").map(path => polygons_in(path))
  for place in samples(25).filter(place => not is_in_shape(place, outline.rings())) {
    expect not shards.any(shard => fills(shard, place))
  }
}
