// Reads back what the page shows, for the tests in this folder.
import test_tabs { BrowserTab, css }
import ../grid { Point }
import ../helpers { box, pierced }
import ../outline { Outline }
import ../read_back { expect_tiling, paths_in }
import ./examples { square_figures }

pub fn status(tab: BrowserTab) -> Text { tab.texts(css(".caption p")).join("") }

pub fn has_figures(tab: BrowserTab, edges: Str, ending: Str) -> Bool {
  status(tab).starts_with("{edges} · ") and status(tab).ends_with(" · {ending}")
}

pub fn is_cutting_hole(tab: BrowserTab) -> Bool {
  tab.attribute("Cut a hole", "aria-pressed") == "true"
}

pub fn lamp_place(tab: BrowserTab) -> Text? { tab.attribute(css(".lamp"), "transform") }

// The corners of a path that's drawn, in order from the left.
pub fn corners_of(tab: BrowserTab, selector: Str) -> List<Text> {
  path = tab.attribute(css(selector), "d") else panic("it has no path")
  path[1..path.size - 1].split('L').list().map(corner => "{corner}").sorted()
}

// The red, green and blue of a shape.
pub fn color_of(tab: BrowserTab, shape: Str) -> List<Int> {
  fill = tab.attribute(shape, "fill") else panic("it has no fill")
  fill[4..fill.size - 1].words().list().filter_map(word => word.to_int())
}

pub fn first_color(tab: BrowserTab) -> List<Int> { color_of(tab, css(".shards path:first-child")) }

// The path of every shape in a layer of the gem that's in some part of the page.
pub fn paths_on(tab: BrowserTab, part: Str, layer: Str) -> List<Text> {
  List.filled_by(tab.count(css("{part} .{layer} path")), i => {
    tab.attribute(css("{part} .{layer} path:nth-child({i + 1})"), "d") else panic("it has no path")
  })
}

pub fn facets_on(tab: BrowserTab, part: Str) -> List<Text> {
  paths_on(tab, part, "facets") + paths_on(tab, part, "tops")
}

// The gem's stone and facets, and the sketch over it.
pub fn work_on(tab: BrowserTab) -> List<Text> {
  sketch = if tab.count(css(".ink")) == 1 { tab.attribute(css(".ink .line"), "d") } else { none }
  facet = tab.attribute(css("#tray .facets path:first-child"), "d")
  tab.texts(css(".chosen")) + [facet else "", sketch else "", "{tab.count(css(".ink .tap"))}"]
}

// The gem on the tray has these corners, and no others.
pub fn expect_gem(tab: BrowserTab, corners: [(Int, Int)]) {
  expect status(tab).starts_with("{corners.size} edges")
  for (x, y) in corners { expect tab.count(css(".facets path[d*='{x} {y}']")) > 0 }
}

// The facets on the tray cover this outline exactly.
pub fn expect_outline(tab: BrowserTab, rim: [Point], holes: [List<Point>] = []) {
  expect_tiling(facets_on(tab, "#tray"), pierced(rim, holes))
}

pub fn expect_square(tab: BrowserTab, low: Int, high: Int) {
  expect_outline(tab, box(low, low, high, high))
  expect status(tab) == square_figures
}

// The ink goes through these places, the ring is at the first, and the dashes lead back to it.
pub fn expect_ink(tab: BrowserTab, line: [(Int, Int)]) {
  steps = line.map(((x, y)) => "{x} {y}")
  expect tab.attribute(css(".ink .line"), "d") == "M{steps.join("L")}"
  expect tab.count(css(".ink .start[cx='{line[0].0}'][cy='{line[0].1}']")) == 1
  expect tab.attribute(css(".ink .way-back"), "d") == "M{steps[steps.size - 1]}L{steps[0]}"
}

// The facets on the tray tile an outline. The SVG file has the same ones, each with color behind
// it.
pub fn expect_drawn_and_saved(tab: BrowserTab, outline: Outline) {
  facets = facets_on(tab, "#tray")
  expect_tiling(facets, outline)
  expect status(tab).contains(" {facets.size} facets")

  tab.click("SVG")
  file = tab.downloads()[0].text()
  expect paths_in(file, "facets") + paths_in(file, "tops") == facets
  shards = paths_in(file, "shards")
  expect facets.all(facet => shards.has(facet))
  expect tab.count(css("#tray .shards path")) == shards.size
}
