import vectors { vec2 }
import ./gem { Gem }
import ./helpers {
  box, frame, outline_of, pierced, polygon, random_outline, regular, with_random_holes,
}
import ./optics { trace_faces }

const triangle = "AAAAAAAAAAAAD0JAAAAAAAAAAAAAHoSA"

test "a design reads back from its code" (seed: u16, stone: Stone, cut: Cut) {
  design = Design { outline: random_outline(seed, 1, 30), stone, cut }
  expect Design.from_code(design.code()) == design
}

test "a code that was written by the first version is still read" {
  expect Design.from_code("topaz.step.3.60.{triangle}") == Design {
    outline: outline_of([(0, 0), (100, 0), (0, 200)]),
    stone: :topaz,
    cut: Cut { style: :step, tiers: 3, top_percent: 60 },
  }
}

test "a damaged code is refused" {
  for start in ["", "glass.step.3.60", "topaz.rose.3.60", "topaz.step.9.60", "topaz.step.3.0"] {
    expect Design.from_code("{start}.{triangle}") is none
  }

  expect Design.from_code("topaz.step.3.60.{triangle[..28]}") is none
  expect Design.from_code("topaz.step.3.60.____{triangle[4..]}") is none
}

test "a link may hold an outline far smaller than anyone could draw" (seed: u16, cut: Cut) {
  (narrower, flatter) = (each(100, 1000, 10_000), each(100, 10_000))
  corners = random_outline(seed, 1, 40).corners
    .map(corner => Point { x: corner.x / narrower, y: corner.y / flatter })
  outline = Outline.of(corners) else panic("shrinking keeps it simple")
  gem = Gem.cut(outline, cut) else return
  expect trace_faces(gem, gem.underside(cut.style), 1.77).size == gem.facets.size
}

test "a design with holes reads back from its code" (seed: u16, stone: Stone, cut: Cut) {
  design = Design { outline: with_random_holes(frame(), seed, 1), stone, cut }
  expect Design.from_code(design.code()) == design
}

test "a code that was written by the first version with holes is still read" {
  (rim, hole) =
    ("AB6EgAAehIAAehIAAB6EgAB6EgAAehIAAB6EgAB6EgA", "AD0JAAA9CQAAW42AAD0JAABbjYAAW42AAD0JAABbjYA")
  expect Design.from_code("ruby.brilliant.2.45.{rim}.{hole}") == Design { outline: frame() }
}

fn with_linked_hole(outline: Outline, hole: [Point]) -> Design? {
  Design.from_code("{Design { outline }.code()}.{write_polygon(hole)}")
}

test "a code is refused if a hole isn't clear in the stone, or isn't a polygon" {
  for hole in [
    box(700, 300, 900, 400),
    box(850, 300, 950, 400),
    box(300, 300, 700, 700),
    box(450, 450, 550, 550),
    box(209, 300, 300, 400),
    polygon([(220, 220), (380, 220), (220, 300), (300, 300)]),
    polygon([(220, 220), (380, 220)]),
    [],
  ] {
    expect with_linked_hole(frame(), hole) is none
  }
}

test "a code is refused if its holes take it past 120 corners" {
  corners = each(116, 117)
  outline = pierced(regular(corners, vec2(500.0, 500.0), 400.0), [])
  expect (with_linked_hole(outline, box(400, 400, 600, 600)) is none) == (corners == 117)
}

test "a link may hold a hole far smaller than anyone could draw" (cut: Cut) {
  (x, y, size) = (3_000_000, 3_200_000, each(1, 30, 10_000))
  speck = [Point { x, y }, Point { x: x + size, y }, Point { x, y: y + size }]
  design = with_linked_hole(frame(), speck) else panic("it wasn't read")
  expect Gem.cut(design.outline, cut) is not none
}
