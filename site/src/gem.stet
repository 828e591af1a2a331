// A cut stone, as it's seen from above.
import ./grid { Point }
import ./outline { Outline }
import ./pattern { Style, divide }
import ./ridges { Wall }
import ./tiers { Plan, cut_bands }
import ./tiling { covers_exactly, is_tiling, shares_inner_edges }

pub const min_tiers = 1
pub const max_tiers = 4
pub const min_top_percent = 20
pub const max_top_percent = 80

pub type Tiers = Int where min_tiers <= it <= max_tiers
pub type TopPercent = Int where min_top_percent <= it <= max_top_percent

pub data Cut { style: Style = :brilliant, tiers: Tiers = 2, top_percent: TopPercent = 45 }

// `wall` is the edge of the outline that a facet slopes down to. A top has none.
pub data Facet { corners: List<Point>, wall: Wall? }

pub type Gem { pub readonly outline: Outline, pub readonly facets: List<Facet> }
  claim covers_exactly(@facets.map(facet => facet.corners), @outline.corners)
  claim shares_inner_edges(@facets.map(facet => facet.corners), @outline.corners)

// Rounding can turn a sliver of a facet inside out. A top of a slightly different width moves every
// tier, so a few of those are tried before giving up.
pub fn Gem.cut(outline: Outline, cut: Cut) -> Gem? {
  claim if result is some(gem) { identical(gem.outline, outline) }

  for nudge in [0.0, 0.003, -0.005, 0.011] {
    plan = Plan { tiers: cut.tiers, top_share: F64(cut.top_percent) / 100.0 + nudge }
    facets = propose(outline, plan, cut.style) catch _ { continue }
    if is_tiling(facets.map(facet => facet.corners), outline.corners) {
      return Gem { outline, facets }
    }
  }

  none
}

fn propose(outline: Outline, plan: Plan, style: Style) -> List<Facet> {
  bands = cut_bands(outline, plan)
  var facets = List<Facet>()
  for i, pieces in divide(bands, style) {
    for corners in pieces { facets.push(Facet { corners, wall: bands[i].wall }) }
  }

  facets
}

pub fn Gem.top_count(self) -> Int { @facets.count(facet => facet.wall is none) }
