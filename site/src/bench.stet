// The gem that's on the tray.
import extra/undo { History }
import ./design { Design }
import ./gem { Gem, Tiers, TopPercent }
import ./optics { Face, trace_faces }
import ./outline { Outline }
import ./pattern { Style }
import ./shapes { Shape }
import ./sharing
import ./stone { Stone }

pub var design = sharing.linked_design() else Design { outline: Shape.heart.outline() }

// The designs that were on the tray before, so that a new one never costs anyone their drawing.
var replaced = History<Design>.new(max_steps: 100)

pub live can_undo = @replaced.can_undo()
pub live outline = @design.outline
pub live gem = Gem.cut(@outline, @design.cut)

pub live faces: List<Face> = @gem.map(
  gem => trace_faces(gem, gem.underside(@design.cut.style), @design.stone.refractive_index)
) else []

pub fn set_outline(next: Outline) { open(Design { ..@design, outline: next }) }

pub fn open(next: Design) {
  if next != @design { @replaced.record(@design) }
  @design = next
}

pub fn go_back() { @replaced.undo(edit @design) }

pub fn set_stone(stone: Stone) { @design.stone = stone }
pub fn set_style(style: Style) { @design.cut.style = style }
pub fn set_tiers(tiers: Tiers) { @design.cut.tiers = tiers }
pub fn set_top_percent(percent: TopPercent) { @design.cut.top_percent = percent }
