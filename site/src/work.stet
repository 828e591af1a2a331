// What's on the tray, and how it got there.
import extra/undo { History }
import ./design { Design }
import ./gem { Cut }
import ./sketch { Sketch }

// A gem, and whatever has been sketched over it.
pub data Work { design: Design, sketch: Sketch = Sketch {} }

// The work can only be changed by these methods, so there's no change that Undo can't take back.
pub type Journal { pub readonly work: Work, history: History<Work>, is_sliding: Bool = false }

pub fn Journal.new(take work: Work) -> Journal { Journal { work, history: History<Work>.new() } }

pub fn Journal.change(edit self, take next: Work) {
  if next == @work { return }
  @history.record(replace(edit @work, next))
  @is_sliding = false
}

// A slider reports each value that it passes, and all of those make one step.
pub fn Journal.slide_to(edit self, cut: Cut) {
  if cut == @work.design.cut { return }
  if not @is_sliding { @history.record(@work) }
  @work.design.cut = cut
  @is_sliding = true
}

pub fn Journal.can_undo(self) -> Bool { @history.can_undo() }
pub fn Journal.can_redo(self) -> Bool { @history.can_redo() }

pub fn Journal.undo(edit self) {
  @history.undo(edit @work)
  @is_sliding = false
}

pub fn Journal.redo(edit self) { @history.redo(edit @work) }
