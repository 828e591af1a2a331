// Saving a gem as an SVG or a PNG.
import test_tabs { BrowserTab, becomes_true, css, open_tab }
import vectors { vec2 }
import ../grid { places }
import ../picture { Frame, Layer, Mark }
import ../plane { center }
import ../read_back { Photo, fills, paths_in, polygon_in, polygons_in }
import ../read_png { Image, read_png }
import ../stone { Color }
import ./examples { heart_figures, square }
import ./screen { color_of, first_color, paths_on, status }
import ./tabs { drag_along, frame_tab, still_tab, tap_at }

with test_tabs

fn saved_png(tab: BrowserTab) -> Image {
  tab.click("PNG")
  expect becomes_true(5s, () => tab.downloads().size == 1)
  read_png(tab.downloads()[0].body)
}

// The first and last places where a row of pixels changes sharply. The glow never does.
fn span_of(row: [Color]) -> (Int, Int) {
  var edges = List<Int>()
  for i in 1..row.size {
    if (row[i].green - row[i - 1].green).abs() > 10 { edges.push(i) }
  }

  (edges.first() else panic("the row is empty"), edges[edges.size - 1])
}

// Each shape in a layer of the gem that's on the tray.
fn marks_on(tab: BrowserTab, layer: Str) -> List<Mark> {
  var marks = List<Mark>()
  for i, path in paths_on(tab, "#tray", layer) {
    shape = css("#tray .{layer} path:nth-child({i + 1})")
    [red, green, blue] = color_of(tab, shape) else panic("it isn't a color")
    opacity = tab.attribute(shape, "fill-opacity")?.to_float() else panic("it has no opacity")
    marks.push(Mark { path, color: Color { red, green, blue }, opacity })
  }

  marks
}

test "the SVG file has the gem that's on the tray, in the same light" {
  tab = open_tab("/")
  drag_along(tab, square)
  tab.click("Emerald")
  drag_along(tab, [(190, 130), (800, 900)])
  tab.click("SVG")
  expect tab.downloads().map(file => file.name) == ["emerald.svg"]

  file = tab.downloads()[0].text()
  expect file.contains(`viewBox="190 190 620 620"`)
  expect file.split_text("<path").list().size - 1 == tab.count(css(".jewel path"))
  shape = tab.attribute(css(".shards path:first-child"), "d") else panic("it has no path")
  color = first_color(tab).map(part => part.hex(2)).join("")
  expect file.contains("d=\"{shape}\" fill=\"#{color}\"")
}

test "the PNG file is a picture 1600 pixels square" {
  tab = open_tab("/")
  tab.click("PNG")
  expect becomes_true(5s, () => tab.downloads().size == 1)
  file = tab.downloads()[0]
  expect file.name == "ruby.png" and file.body[1..4] == "PNG"
  expect file.body.be32(16) == 1600 and file.body.be32(20) == 1600
}

test "a square ruby is in the middle of its PNG, and glows on velvet" {
  set_time_limit(2m)
  tab = still_tab("/")
  tap_at(tab, square)
  image = saved_png(tab)
  across = List.filled_by(1600, x => image.color_at(x, 800))
  down = List.filled_by(1600, y => image.color_at(800, y))
  for row in [across, down] {
    // The white line round the rim sticks out by a pixel or two.
    (first, last) = span_of(row)
    expect 282 <= first <= 284 and 1316 <= last <= 1318

    // The glow falls down and to the right, away from the lamp, and fades out.
    expect row[1330].red > row[270].red + 20
    expect row[1330].red > row[1400].red > row[1470].red
  }

  Color { red, green, blue } = image.color_at(800, 800)
  expect red > 100 and red > 3 * max(green, blue)
  for (x, y) in [(0, 0), (1599, 0), (0, 1599), (1599, 1599)] {
    expect image.color_at(x, y).hex() == "#130d17"
  }
}

test "the PNG file has the facets that are on the tray, in the same stone and light" {
  set_time_limit(2m)
  tab = still_tab("/")
  tap_at(tab, [(520, 380), (900, 330), (840, 560), (700, 520), (560, 640), (520, 380)])
  tab.click("Emerald")
  tab.click("Step")
  drag_along(tab, [(190, 130), (760, 620)])

  // The gem is 380 units wide and 310 high, and has a margin of 110 round its longer side.
  photo = Photo { image: saved_png(tab), frame: Frame { left: 410.0, top: 185.0, size: 600.0 } }
  (facets, glints) = (marks_on(tab, "facets") + marks_on(tab, "tops"), marks_on(tab, "glints"))
  photo.expect_fills(marks_on(tab, "shards") + facets + glints)
  photo.expect_edges(facets)
  expect not glints.is_empty()
  for glint in glints {
    expect photo.color_at(center(places(polygon_in(glint.path)))).red > 240
  }
}

test "a hole shows velvet in the PNG, and nothing in the SVG" {
  set_time_limit(2m)
  tab = frame_tab()
  image = saved_png(tab)
  across = List.filled_by(1600, x => image.color_at(x, 800))
  down = List.filled_by(1600, y => image.color_at(800, y))
  for row in [across, down] {
    // The white line round the hole sticks into it by a pixel or two.
    expect 605 <= span_of(row[..800]).1 <= 607 and 993 <= 800 + span_of(row[800..]).0 <= 995
  }

  // The glow comes in from the side that's toward the lamp.
  expect image.color_at(840, 850).hex() == "#130d17"
  expect image.color_at(620, 800).red > image.color_at(980, 800).red + 20

  tab.click("SVG")
  file = tab.downloads()[1].text()
  paths = Layer.all.flat_map(layer => paths_in(file, layer.name))
  expect not file.contains("<rect") and file.split_text("<path").list().size - 1 == paths.size
  expect not paths.any(path => fills(polygons_in(path), vec2(500.0, 500.0)))
}

test "the old gem can't be saved by mistake for an unfinished sketch" {
  tab = open_tab("/")
  tap_at(tab, square[..3])
  expect tab.is_disabled("SVG") and tab.is_disabled("PNG")
  tab.click("Discard")
  expect tab.is_enabled("SVG") and status(tab) == heart_figures
}
