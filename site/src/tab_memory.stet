// What was on the tray, for this tab to find again after a reload, or after Back or Forward.
import browser
import json { Json }
import storage
import vectors { vec2 }
import ./design { Design }
import ./grid { Point, Vector, places }
import ./sketch { Sketch }
import ./work { Work }

// `entry` says which page of the tab's history had this on its tray.
data Memory {
  code: Text = "",
  line: List<(F64, F64)> = [],
  taps: List<(F64, F64)> = [],
  is_hole: Bool = false,
  entry: Text = "",
}

Memory is Json

// The tray that was last in view, and those of the other entries. Nobody asked for these to be
// saved, so nobody is told if they can't be.
live latest = storage.slot("tray", Memory {}, area: :tab, shows_notice: false)
live others = storage.slot("other-trays", Map<Text, Memory>(), area: :tab, shows_notice: false)

// This outlasts a reload, which a mark in `history.state` wouldn't, as the router writes over that.
// In a browser that doesn't name its entries, they all share one tray.
fn this_entry() -> Text {
  if not window.supports("navigation") { return "" }
  window.navigation.current_entry?.key else ""
}

pub fn remember(work: Work) {
  Sketch { line, taps } = work.sketch
  memory = Memory {
    code: work.design.code(),
    line: pairs(line),
    taps: pairs(places(taps)),
    is_hole: work.is_hole,
    entry: this_entry(),
  }

  set_aside_for(memory.entry)
  @latest.set(memory)

  // If there isn't room for both, the tray that's in view comes first.
  if @latest.has_failed {
    @others.set(Map())
    @latest.set(memory)
  }
}

// Puts the latest tray with the others, unless it's this entry's own.
fn set_aside_for(entry: Text) {
  @latest.read_again()
  left = @latest.found else return
  if left.entry == entry { return }
  @others.change(trays => {
    trays[left.entry] = copy left
    _ = trays.swap_remove(entry)
  })
}

// A new entry begins with the tray that was last in view.
pub fn recall() -> Work? {
  entry = this_entry()
  own = if @latest.value.entry == entry { none } else { @others.value.get(entry) }
  Memory { code, line, taps, is_hole, .. } = (own else @latest.value)
  sketch = Sketch { line: from_pairs(line), taps: from_pairs(taps).map(Point.near) }
  Work { design: try Design.from_code(code), sketch, is_hole }
}

fn pairs(line: [Vector]) -> List<(F64, F64)> { line.map(place => (place.x, place.y)) }

// Stored text can say anything, so each place is brought onto the tray.
fn from_pairs(line: [(F64, F64)]) -> List<Vector> {
  line.map(((x, y)) => Point.near(vec2(x, y)).place())
}
