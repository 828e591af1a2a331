// The gem that's on the tray, and the finished strokes of any sketch.
import browser
import router
import ./design { Design }
import ./gem { Cut, Gem, Tiers, TopPercent }
import ./optics { Face, trace_faces }
import ./outline { Outline }
import ./pattern { Style }
import ./refusal { Refusal }
import ./resize { Resizing }
import ./shapes { Shape }
import ./sharing
import ./sketch { Sketch }
import ./stone { Stone }
import ./tab_memory
import ./work { Journal, Work }

var journal = first_journal()

// A link comes first, and Undo brings back whatever this tab had on its tray before that.
fn first_journal() -> Journal {
  linked = sharing.linked_design().map(opened => Work { design: opened })
  heart = Work { design: Design { outline: Shape.heart.outline() } }
  var first = Journal(tab_memory.recall() else (linked else heart))
  if linked is some(work) { first.change(work) }
  first
}

// For a reload, and for Back and Forward.
task remember_the_tray {
  restart on @journal.work, router.url

  // A page that the browser has kept comes back with no change to hear of.
  window.on_pageshow(_ => tab_memory.remember(@journal.work))
  tab_memory.remember(@journal.work)
}

task leave_an_outdated_link {
  restart on @journal.work, router.url

  sharing.leave_link_unless_showing(@journal.work)
}

pub live can_undo = @journal.can_undo()
pub live can_redo = @journal.can_redo()
pub live design = @journal.work.design
pub live sketch = @journal.work.sketch
pub live is_cutting_hole = @journal.is_cutting_hole()
pub live outline = @design.outline
pub live gem = Gem.cut(@outline, @design.cut)

pub live faces: List<Face> = @gem.map(
  gem => trace_faces(gem, gem.underside(@design.cut.style), @design.stone.refractive_index)
) else []

pub fn undo() { @journal.undo() }
pub fn redo() { @journal.redo() }

pub fn begin_hole() { @journal.begin_hole() }
pub fn set_sketch(next: Sketch) { @journal.draw(next) }

// These three end any sketch, and turn off Cut a hole.
pub fn discard() { open(@design) }
pub fn set_outline(next: Outline) { open(Design { ..@design, outline: next }) }
pub fn open(next: Design) { @journal.open(next) }

pub fn resize(way: Resizing) fails Refusal { @journal.resize(way) }

pub fn set_stone(stone: Stone) { restyle(Design { ..@design, stone }) }

pub fn set_style(style: Style) {
  restyle(Design { ..@design, cut: Cut { ..@design.cut, style } })
}

fn restyle(next: Design) { @journal.change(Work { ..@journal.work, design: next }) }

pub fn set_tiers(tiers: Tiers) { @journal.slide_to(Cut { ..@design.cut, tiers }) }

pub fn set_top_percent(top_percent: TopPercent) {
  @journal.slide_to(Cut { ..@design.cut, top_percent })
}
