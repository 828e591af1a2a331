import ./gem { Gem }
import ./helpers { outline_of, random_outline }
import ./optics { trace_faces }

const triangle = "AAAAAAAAAAAAD0JAAAAAAAAAAAAAHoSA"

test "a design reads back from its code" (seed: u16, stone: Stone, cut: Cut) {
  design = Design { outline: random_outline(seed, 1, 30), stone, cut }
  expect Design.from_code(design.code()) == design
}

test "a code that was written by the first version is still read" {
  expect Design.from_code("topaz.step.3.60.{triangle}") == Design {
    outline: outline_of([(0, 0), (100, 0), (0, 200)]),
    stone: :topaz,
    cut: Cut { style: :step, tiers: 3, top_percent: 60 },
  }
}

test "a damaged code is refused" {
  for start in ["", "glass.step.3.60", "topaz.rose.3.60", "topaz.step.9.60", "topaz.step.3.0"] {
    expect Design.from_code("{start}.{triangle}") is none
  }

  expect Design.from_code("topaz.step.3.60.{triangle[..28]}") is none
  expect Design.from_code("topaz.step.3.60.____{triangle[4..]}") is none
}

test "a link may hold an outline far smaller than anyone could draw" (seed: u16, cut: Cut) {
  (narrower, flatter) = (each(100, 1000, 10_000), each(100, 10_000))
  corners = random_outline(seed, 1, 40).corners
    .map(corner => Point { x: corner.x / narrower, y: corner.y / flatter })
  outline = Outline.of(corners) else panic("shrinking keeps it simple")
  gem = Gem.cut(outline, cut) else return
  expect trace_faces(gem, gem.underside(cut.style), 1.77).size == gem.facets.size
}
