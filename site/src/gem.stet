// A cut stone, as it's seen from above.
import vectors { vec2 }
import ./grid { Point, Rings, Vector, places }
import ./outline { Outline }
import ./pattern { Style, divide }
import ./plane { center, clip }
import ./ridges { Band, Wall }
import ./tiers { Plan, cut_bands }
import ./tiling { covers_exactly, is_tiling, shares_inner_edges }

pub const min_tiers = 1
pub const max_tiers = 4
pub const min_top_percent = 20
pub const max_top_percent = 80

const rim_slope = 0.8
const lean_slope = 0.24

pub type Tiers = Int where min_tiers <= it <= max_tiers
pub type TopPercent = Int where min_top_percent <= it <= max_top_percent

pub data Cut { style: Style = :brilliant, tiers: Tiers = 2, top_percent: TopPercent = 45 }

// `wall` is the edge of the outline that a facet slopes down to. A top has none, and is the only
// facet that can have more than one ring. `tilt` points down the facet's slope, and is as long as
// that slope is steep.
pub data Facet { rings: Rings, wall: Wall?, tilt: Vector }

// Those of its outer ring.
pub fn Facet.corners(self) -> [Point] { @rings[0] }

pub type Gem { pub readonly outline: Outline, pub readonly facets: List<Facet> }
  claim covers_exactly(@facets.map(facet => facet.rings), @outline)
  claim shares_inner_edges(@facets.map(facet => facet.rings), @outline)
  claim @facets.any(facet => facet.wall is none)  // It has a flat top.

// Rounding can turn a sliver of a facet inside out. So a cut that's refused is tried again, with a
// nudge to the top's width, which moves every tier, and then with a tremor, which moves every
// ridge. Both are too slight to see.
const nudges_and_tremors = [
  (0.0, 0.0), (0.003, 0.0), (-0.003, 0.01), (0.005, -0.04), (-0.005, 0.1), (0.007, -0.2),
  (-0.007, 0.02), (0.001, -0.03), (-0.001, 0.05), (0.002, -0.07), (-0.002, 0.13), (0.004, -0.17),
]

// Among many holes there can be so many slivers that each tremor spoils some. So the last try has
// no tremor, and trims them away.
fn plans(tiers: Int, top_share: F64) -> List<Plan> {
  nudges_and_tremors.map(((nudge, tremor)) => Plan { tiers, top_share: top_share + nudge, tremor })
    + [Plan { tiers, top_share, trims_spikes: true }]
}

pub fn Gem.cut(outline: Outline, cut: Cut) -> Gem? {
  claim if result is some(gem) { identical(gem.outline, outline) }

  for plan in plans(cut.tiers, F64(cut.top_percent) / 100.0) {
    facets = propose(outline, plan, cut.style) catch _ { continue }
    has_top = facets.any(facet => facet.wall is none)
    if has_top and is_tiling(facets.map(facet => facet.rings), outline) {
      return Gem { outline, facets }
    }
  }

  none
}

fn propose(outline: Outline, plan: Plan, style: Style) -> List<Facet> {
  bands = cut_bands(outline, plan)
  var facets = List<Facet>()
  for i, pieces in divide(bands, style) {
    for rings in pieces {
      facets.push(Facet { rings, wall: bands[i].wall, tilt: tilt_of(rings[0], bands[i], plan) })
    }
  }

  facets
}

// Each tier is flatter than the one below it, and the facets of one band lean away from its middle,
// so that each catches the light at its own moment.
fn tilt_of(facet: [Point], band: Band, plan: Plan) -> Vector {
  wall = band.wall else return vec2(0.0, 0.0)
  slope = rim_slope * (1.0 - 0.75 * F64(band.tier) / F64(plan.tiers))
  lean = (center(places(facet)) - center(places(band.corners))).normalize_or_zero()
  lean * lean_slope - wall.inward() * slope
}

// The back of the stone, which is only ever seen through the front. It's cut in the same way,
// almost to a point. If every try goes astray there's none, and the stone looks flatter.
pub fn Gem.underside(self, style: Style) -> List<Facet> {
  for plan in plans(if style == :step { 5 } else { 2 }, 0.03) {
    return propose(@outline, plan, style) catch _ { continue }
  }

  []
}

pub fn Gem.top_count(self) -> Int { @facets.count(facet => facet.wall is none) }

// The farthest that any edge moved, in units.
pub fn Gem.depth(self) -> F64 {
  var deepest = 0.0
  for facet in @facets {
    wall = facet.wall else continue
    for corner in facet.corners() { deepest = max(deepest, wall.depth_of(corner.place())) }
  }

  deepest
}

// The part of each sloping facet that the edges have passed over, once they've moved this far.
pub fn Gem.swept(self, depth: F64) -> List<List<Vector>> {
  @facets.filter_map(facet => {
    wall = try facet.wall
    clip(places(facet.corners()), place => depth - wall.depth_of(place))
  })
}
