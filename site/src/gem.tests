import ./grid { double_area, is_simple }
import ./helpers { outline_of, random_blocks, random_outline }

fn gem_of(outline: Outline, cut: Cut) -> Gem { Gem.cut(outline, cut) else panic("it wasn't cut") }

test "each style divides a square's eight bands in its own way, and leaves the top whole" {
  square = outline_of([(0, 0), (200, 0), (200, 200), (0, 200)])
  expect gem_of(square, Cut { style: :step }).facets.size == 8 + 1
  expect gem_of(square, Cut { style: :brilliant }).facets.size == 8 * 3 + 1
  expect gem_of(square, Cut { style: :scissor }).facets.size == 8 * 4 + 1
}

// This shares nothing with the proved check, and asks for some things that it doesn't.
fn expect_well_cut(gem: Gem) {
  expect gem.top_count() >= 1
  expect gem.facets.sum(facet => double_area(facet.corners)) == double_area(gem.outline.corners)
  for facet in gem.facets {
    expect is_simple(facet.corners)
    wall = facet.wall else continue
    expect facet.corners.all(corner => wall.depth_of(corner.place()) > -0.01)
  }
}

type Lattice = blocks | coarse | medium | fine

fn outline_on(lattice: Lattice, seed: Int) -> Outline {
  match lattice {
    :blocks => random_blocks(seed)
    :coarse => random_outline(seed, 100, seed % 400)
    :medium => random_outline(seed, 20, seed % 400)
    :fine => random_outline(seed, 1, seed % 400)
  }
}

test "any outline can be given any cut" (lattice: Lattice, seed: u16, cut: Cut) {
  expect_well_cut(gem_of(outline_on(lattice, seed), cut))
}

test "the edges move together, so facets that meet agree on how far in they are" (
  lattice: Lattice,
  seed: u16,
) {
  var depths = Map<Point, F64>()
  for facet in gem_of(outline_on(lattice, seed), Cut {}).facets {
    wall = facet.wall else continue
    for corner in facet.corners {
      depth = wall.depth_of(corner.place())
      expect (depths.get_or_insert(corner, depth) - depth).abs() < 0.01
    }
  }
}
