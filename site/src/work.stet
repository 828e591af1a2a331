// What's on the tray, and how it got there.
import extra/undo { History }
import ./design { Design }
import ./gem { Cut, Gem }
import ./refusal { Refusal }
import ./resize { Resizing, is_resized, resize }
import ./sketch { Sketch }

// A gem, and whatever has been sketched over it. `is_hole` says that the sketch is of a hole.
pub data Work { design: Design, sketch: Sketch = Sketch {}, is_hole: Bool = false }

// The work can only be changed by these methods, so there's no change that Undo can't take back.
// `awaits_hole` says what the next sketch will be of. It's no part of the work, so it makes no
// step.
pub type Journal {
  pub readonly work: Work,
  history: History<Work>,
  is_sliding: Bool = false,
  awaits_hole: Bool = false,
}

pub fn Journal.new(take work: Work) -> Journal { Journal { work, history: History<Work>.new() } }

pub fn Journal.change(edit self, take next: Work) {
  if next == @work { return }
  @history.record(replace(edit @work, next))
  @is_sliding = false
}

pub fn Journal.is_cutting_hole(self) -> Bool {
  if @work.sketch.line.is_empty() { @awaits_hole } else { @work.is_hole }
}

pub fn Journal.begin_hole(edit self) { @awaits_hole = true }

pub fn Journal.draw(edit self, take sketch: Sketch) {
  is_hole = @is_cutting_hole() and not sketch.line.is_empty()
  @change(Work { design: @work.design, sketch, is_hole })
}

// Ends any sketch, and any wait for a hole.
pub fn Journal.open(edit self, take design: Design) {
  @change(Work { design })
  @awaits_hole = false
}

pub fn Journal.resize(edit self, way: Resizing) fails Refusal {
  // A refused press changes nothing, not even what can be undone or redone.
  claim if fails { identical(self, old self) }

  // Only the outline changes, and it keeps its shape.
  claim if succeeds {
    is_resized(@work.design.outline, old @work.design.outline, way)
      and @work.design.stone == old @work.design.stone
      and @work.design.cut == old @work.design.cut
  }

  design = Design { ..@work.design, outline: resize(@work.design.outline, way) }

  // Otherwise a press could take the gem off the tray, and leave an outline that won't be cut.
  if Gem.cut(design.outline, design.cut) is none { fail Refusal.too_fine }
  @change(Work { ..@work, design })
}

// A slider reports each value that it passes, and all of those make one step.
pub fn Journal.slide_to(edit self, cut: Cut) {
  if cut == @work.design.cut { return }
  if not @is_sliding { @history.record(@work) }
  @work.design.cut = cut
  @is_sliding = true
}

pub fn Journal.can_undo(self) -> Bool { @history.can_undo() }
pub fn Journal.can_redo(self) -> Bool { @history.can_redo() }

// Someone who takes back a hole's first stroke still means to draw a hole, and not a new gem.
pub fn Journal.undo(edit self) {
  (was_cutting_hole, outline) = (@is_cutting_hole(), copy @work.design.outline)
  @history.undo(edit @work)
  @is_sliding = false
  @awaits_hole = was_cutting_hole and @work.design.outline == outline
}

pub fn Journal.redo(edit self) {
  before = copy @work
  was_waiting = @awaits_hole and before.sketch.line.is_empty()
  @history.redo(edit @work)
  @awaits_hole = was_waiting and @work.design.outline == before.design.outline
}
