// Sorts things by where they are on the tray, so that those near a place can be found without
// looking at them all.
import ./grid { Vector, tray_size }
import ./plane { subdivide }

// In units. It's a little wider than a piece of a drawn line is long.
const cell_width = 6.0
const across = (tray_size / cell_width).to_int_clamped() + 1

pub type Cells { cells: Map<Int, List<Int>> }

pub fn Cells.new() -> Cells { Cells { cells: Map() } }

// Files a number under each cell that a straight line goes through.
pub fn Cells.add(edit self, number: Int, from: Vector, to: Vector) {
  for cell in cells_along(from, to, 0.0) { @cells.get_or_insert(cell, []).push(number) }
}

// Visits the number of everything that's within a margin of a straight line. It visits some others
// too, and may visit one more than once.
pub fn Cells.visit_near(self, from: Vector, to: Vector, margin: F64, visit: fn(Int)) {
  for cell in cells_along(from, to, margin) {
    for number in @cells.get(cell) else continue { visit(number) }
  }
}

fn cells_along(from: Vector, to: Vector, margin: F64) -> List<Int> {
  var cells = List<Int>()
  stops = subdivide([from, to], cell_width)
  for i in 1..stops.size {
    (low, high) = (stops[i - 1].min(stops[i]) - margin, stops[i - 1].max(stops[i]) + margin)
    for row in cell_of(low.y)..=cell_of(high.y) {
      for column in cell_of(low.x)..=cell_of(high.x) { cells.push(row * across + column) }
    }
  }

  cells
}

fn cell_of(units: F64) -> Int { (units / cell_width).to_int_clamped(0, across - 1) }
