// What was on the tray, for this tab to find again after a reload.
import json { Json }
import storage
import vectors { vec2 }
import ./design { Design }
import ./grid { Point, Vector, places }
import ./sketch { Sketch }
import ./work { Work }

data Memory {
  code: Text = "",
  line: List<(F64, F64)> = [],
  taps: List<(F64, F64)> = [],
  is_hole: Bool = false,
}

Memory is Json

// Nobody asked for this to be saved, so nobody is told if it can't be.
live memory = storage.slot("tray", Memory {}, area: :tab, shows_notice: false)

pub fn remember(work: Work) {
  Sketch { line, taps } = work.sketch
  @memory.set(Memory {
    code: work.design.code(),
    line: pairs(line),
    taps: pairs(places(taps)),
    is_hole: work.is_hole,
  })
}

pub fn recall() -> Work? {
  Memory { code, line, taps, is_hole } = @memory.value
  sketch = Sketch { line: from_pairs(line), taps: from_pairs(taps).map(Point.near) }
  Work { design: try Design.from_code(code), sketch, is_hole }
}

fn pairs(line: [Vector]) -> List<(F64, F64)> { line.map(place => (place.x, place.y)) }

// Stored text can say anything, so each place is brought onto the tray.
fn from_pairs(line: [(F64, F64)]) -> List<Vector> {
  line.map(((x, y)) => Point.near(vec2(x, y)).place())
}
