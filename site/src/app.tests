import test_tabs { BrowserTab, becomes_true, css, open_tab, wait }
import vectors { vec2 }
import ./design { Design }
import ./gem { Cut }
import ./grid { places }
import ./helpers { frame, outline_of, pierced, random_outline }
import ./pattern { Style }
import ./picture { Frame, Layer, Mark }
import ./plane { center }
import ./read_back { Photo, expect_tiling, fills, paths_in, polygon_in, polygons_in }
import ./read_png { Image, read_png }
import ./shapes { Shape }
import ./stone { Color }
import ./app_tests/examples { heart_figures, no_room, square, square_figures, star }
import ./app_tests/screen {
  color_of, corners_of, expect_drawn_and_saved, facets_on, first_color, paths_on, status,
}
import ./app_tests/tabs {
  copy_link, cut_box, drag_along, frame_tab, plain_box_tab, still_tab, tap_at, tap_box,
}

with test_tabs

test "the cut's controls recut the gem that was drawn" {
  tab = open_tab("/")
  drag_along(tab, square)
  tab.click("Step")
  tab.type("Tiers", "3")
  tab.type("Flat top", "70")
  expect status(tab) == "4 edges · 13 facets · 1 top"
  expect tab.texts(css(".chosen")) == ["Ruby", "3", "70%"]
  expect corners_of(tab, ".tops path") == ["360 360", "360 640", "640 360", "640 640"]
  expect corners_of(tab, ".facets path:first-child") == ["300 300", "320 320", "680 320", "700 300"]
}

test "a ruby is red and an emerald is green, whatever the outline" {
  tab = open_tab("/")
  expect first_color(tab).max() == first_color(tab)[0]
  tab.click("Emerald")
  tab.click("Cat")
  expect first_color(tab).max() == first_color(tab)[1]
  expect tab.attribute("Emerald", "aria-pressed") == "true"
}

test "borrowing an outline ends a sketch" {
  tab = open_tab("/")
  tap_at(tab, square[..2])
  tab.click("Butterfly")
  expect status(tab).starts_with("26 edges") and tab.count(css(".ink")) == 0
  expect tab.texts(css(".tile[aria-pressed=true]")) == ["Butterfly"]
}

test "a new outline's edges are seen to move inward, and can be watched again" {
  tab = open_tab("/")
  tab.set_frame_rate(4)
  drag_along(tab, square)
  first_band = ".replay path:first-child"
  expect becomes_true(
    2s,
    () => corners_of(tab, first_band) == ["300 300", "318.3 318.3", "681.7 318.3", "700 300"],
  )
  expect tab.count(css("#tray.cutting")) == 1
  wait(2s)
  tab.click("Topaz")
  expect tab.count(css("#tray.cutting")) == 0
  tab.click("Watch the cut")
  expect tab.count(css("#tray.cutting")) == 1
}

test "the SVG file has the gem that's on the tray, in the same light" {
  tab = open_tab("/")
  drag_along(tab, square)
  tab.click("Emerald")
  drag_along(tab, [(190, 130), (800, 900)])
  tab.click("SVG")
  expect tab.downloads().map(file => file.name) == ["emerald.svg"]

  file = tab.downloads()[0].text()
  expect file.contains(`viewBox="190 190 620 620"`)
  expect file.split_text("<path").list().size - 1 == tab.count(css(".jewel path"))
  shape = tab.attribute(css(".shards path:first-child"), "d") else panic("it has no path")
  color = first_color(tab).map(part => part.hex(2)).join("")
  expect file.contains("d=\"{shape}\" fill=\"#{color}\"")
}

test "the facets of a drawn star cover it and share their edges, on the tray and in its file" {
  set_time_limit(2m)
  tab = open_tab("/")
  tab.set_frame_rate(2)
  drag_along(tab, star + star[..1])
  expect_drawn_and_saved(tab, outline_of(star))
}

test "the facets of each borrowed outline cover it and share their edges" {
  set_time_limit(2m)
  shape = each(Shape.all)
  tab = open_tab("/")
  tab.set_frame_rate(2)
  tab.click(shape.title)
  tab.click(Style.all[Int(shape) % 3].title)
  expect_drawn_and_saved(tab, shape.outline())
}

test "the facets of a linked gem cover it and share their edges, and so do a kept one's" {
  set_time_limit(2m)
  (outline, cut) = each(
    (random_outline(1, 1, 25), Cut { style: :brilliant, tiers: 1, top_percent: 20 }),
    (random_outline(2, 20, 25), Cut { style: :step, tiers: 4, top_percent: 80 }),
    (random_outline(3, 100, 25), Cut { style: :scissor, tiers: 1, top_percent: 50 }),
  )

  tab = open_tab("/?gem={Design { outline, cut }.code()}")
  tab.set_frame_rate(2)
  expect_drawn_and_saved(tab, outline)
  linked = facets_on(tab, "#tray")
  tab.click("Keep this gem")
  tab.visit("/")
  expect facets_on(tab, ".box") == linked
}

test "the PNG file is a picture 1600 pixels square" {
  tab = open_tab("/")
  tab.click("PNG")
  expect becomes_true(5s, () => tab.downloads().size == 1)
  file = tab.downloads()[0]
  expect file.name == "ruby.png" and file.body[1..4] == "PNG"
  expect file.body.be32(16) == 1600 and file.body.be32(20) == 1600
}

fn saved_png(tab: BrowserTab) -> Image {
  tab.click("PNG")
  expect becomes_true(5s, () => tab.downloads().size == 1)
  read_png(tab.downloads()[0].body)
}

// The first and last places where a row of pixels changes sharply. The glow never does.
fn span_of(row: [Color]) -> (Int, Int) {
  var edges = List<Int>()
  for i in 1..row.size {
    if (row[i].green - row[i - 1].green).abs() > 10 { edges.push(i) }
  }

  (edges.first() else panic("the row is empty"), edges[edges.size - 1])
}

test "a square ruby is in the middle of its PNG, and glows on velvet" {
  set_time_limit(2m)
  tab = still_tab("/")
  tap_at(tab, square)
  image = saved_png(tab)
  across = List.filled_by(1600, x => image.color_at(x, 800))
  down = List.filled_by(1600, y => image.color_at(800, y))
  for row in [across, down] {
    // The white line round the rim sticks out by a pixel or two.
    (first, last) = span_of(row)
    expect 282 <= first <= 284 and 1316 <= last <= 1318

    // The glow falls down and to the right, away from the lamp, and fades out.
    expect row[1330].red > row[270].red + 20
    expect row[1330].red > row[1400].red > row[1470].red
  }

  Color { red, green, blue } = image.color_at(800, 800)
  expect red > 100 and red > 3 * max(green, blue)
  for (x, y) in [(0, 0), (1599, 0), (0, 1599), (1599, 1599)] {
    expect image.color_at(x, y).hex() == "#130d17"
  }
}

// Each shape in a layer of the gem that's on the tray.
fn marks_on(tab: BrowserTab, layer: Str) -> List<Mark> {
  var marks = List<Mark>()
  for i, path in paths_on(tab, "#tray", layer) {
    shape = css("#tray .{layer} path:nth-child({i + 1})")
    [red, green, blue] = color_of(tab, shape) else panic("it isn't a color")
    opacity = tab.attribute(shape, "fill-opacity")?.to_float() else panic("it has no opacity")
    marks.push(Mark { path, color: Color { red, green, blue }, opacity })
  }

  marks
}

test "the PNG file has the facets that are on the tray, in the same stone and light" {
  set_time_limit(2m)
  tab = still_tab("/")
  tap_at(tab, [(520, 380), (900, 330), (840, 560), (700, 520), (560, 640), (520, 380)])
  tab.click("Emerald")
  tab.click("Step")
  drag_along(tab, [(190, 130), (760, 620)])

  // The gem is 380 units wide and 310 high, and has a margin of 110 round its longer side.
  photo = Photo { image: saved_png(tab), frame: Frame { left: 410.0, top: 185.0, size: 600.0 } }
  (facets, glints) = (marks_on(tab, "facets") + marks_on(tab, "tops"), marks_on(tab, "glints"))
  photo.expect_fills(marks_on(tab, "shards") + facets + glints)
  photo.expect_edges(facets)
  expect not glints.is_empty()
  for glint in glints {
    expect photo.color_at(center(places(polygon_in(glint.path)))).red > 240
  }
}

test "the old gem can't be saved by mistake for an unfinished sketch" {
  tab = open_tab("/")
  tap_at(tab, square[..3])
  expect tab.is_disabled("SVG") and tab.is_disabled("PNG")
  tab.click("Discard")
  expect tab.is_enabled("SVG") and status(tab) == heart_figures
}

test "kept gems outlast a reload, newest first, and open as they were kept" {
  tab = open_tab("/")
  tab.set_frame_rate(4)
  drag_along(tab, square)
  tab.click("Keep this gem")
  expect tab.is_disabled("In the jewel box")
  wait(1s)
  tab.click("Topaz")
  tab.click("Step")
  tab.click("Keep this gem")
  tab.reload()
  expect tab.count(css(".box li")) == 2
  tab.click("Open gem 1, topaz")
  expect status(tab) == "4 edges · 9 facets · 1 top"
  tab.click("Open gem 2, ruby")
  expect status(tab) == square_figures
}

test "a gem that couldn't be stored isn't said to be kept, and can be tried again" {
  tab = open_tab("/")
  tab.set_storage_full(true)
  tab.click("Keep this gem")
  expect becomes_true(1s, () => tab.is_visible("Your changes couldn't be saved on this device."))
  tab.set_storage_full(false)
  tab.click("Keep this gem")
  expect becomes_true(1s, () => tab.is_visible("In the jewel box"))
  tab.reload()
  expect tab.count(css(".box li")) == 1
}

test "whichever saves fail, each gem that's said to be in the jewel box is there after a reload" {
  tab = open_tab("/")
  tab.set_frame_rate(1)
  stones = ["Topaz", "Emerald", "Diamond"]
  for stone in stones {
    tab.click(stone)
    tab.set_storage_full(each(false, true))
    tab.click("Keep this gem")
    wait(1s)
  }

  said_to_be_kept = stones.filter(stone => {
    tab.click(stone)
    tab.is_visible("In the jewel box")
  })

  tab.reload()
  for stone in said_to_be_kept {
    tab.click(stone)
    expect tab.is_visible("In the jewel box")
  }
}

test "a gem that's removed can be put back" {
  tab = open_tab("/")
  tab.click("Keep this gem")
  tab.click("Remove gem 1, ruby")
  expect tab.count(css(".box li")) == 0 and tab.is_enabled("Keep this gem")
  tab.click("Put it back")
  expect tab.is_visible("Open gem 1, ruby")
}

test "two tabs that each keep a gem both end up with both" {
  (one, other) = (open_tab("/"), open_tab("/"))
  other.click("Star")
  one.click("Keep this gem")
  other.click("Keep this gem")
  expect becomes_true(1s, () => one.count(css(".box li")) == 2 and other.count(css(".box li")) == 2)
}

test "the page fits a phone, a tablet and a laptop" {
  tab = open_tab("/")
  tab.click("Keep this gem")
  for width in [320, 390, 768, 1280] {
    tab.resize(width, 800)
    expect not tab.overflows_horizontally(css("html"))
  }
}

test "the page survives being used at random" {
  set_time_limit(2m)
  tab = open_tab("/")
  tab.set_frame_rate(2)
  tab.run_random_steps(40)
}

test "nothing hides or dims the gem while a hole is drawn, even if it was still being cut" {
  tab = open_tab("/")
  tab.set_frame_rate(2)
  expect tab.count(css("#tray.cutting")) == 1
  tab.click("Cut a hole")
  drag_along(tab, square[..2])
  expect tab.attribute(css("#tray"), "class") == "piercing"
}

test "a kept gem shows its hole, and opens with it after a reload, as its link does" {
  set_time_limit(2m)
  tab = plain_box_tab()
  tab.click("Keep this gem")
  wait(1s)
  cut_box(tab, 400, 400, 600, 600)
  facets = facets_on(tab, "#tray")
  tab.click("Keep this gem")
  tab.click("Star")
  tab.reload()
  expect tab.count(css(".box li")) == 2
  expect facets_on(tab, ".box li:first-child") == facets
  expect_tiling(facets_on(tab, ".box li:last-child"), pierced(frame().corners, []))

  tab.click("Open gem 1, ruby")
  expect_drawn_and_saved(tab, frame())
  expect facets_on(open_tab(copy_link(tab)), "#tray") == facets
}

test "a hole shows velvet in the PNG, and nothing in the SVG" {
  set_time_limit(2m)
  tab = frame_tab()
  image = saved_png(tab)
  across = List.filled_by(1600, x => image.color_at(x, 800))
  down = List.filled_by(1600, y => image.color_at(800, y))
  for row in [across, down] {
    // The white line round the hole sticks into it by a pixel or two.
    expect 605 <= span_of(row[..800]).1 <= 607 and 993 <= 800 + span_of(row[800..]).0 <= 995
  }

  // The glow comes in from the side that's toward the lamp.
  expect image.color_at(840, 850).hex() == "#130d17"
  expect image.color_at(620, 800).red > image.color_at(980, 800).red + 20

  tab.click("SVG")
  file = tab.downloads()[1].text()
  paths = Layer.all.flat_map(layer => paths_in(file, layer.name))
  expect not file.contains("<rect") and file.split_text("<path").list().size - 1 == paths.size
  expect not paths.any(path => fills(polygons_in(path), vec2(500.0, 500.0)))
}

test "a hole's edges are seen to move into the stone, as the rim's are" {
  set_time_limit(2m)
  tab = open_tab("/?gem={Design { outline: frame(), cut: Cut { tiers: 1 } }.code()}")
  tab.set_frame_rate(4)
  wait(2s)
  tab.click("Watch the cut")
  expect becomes_true(2s, () => {
    corners_of(tab, ".replay path:first-child")
      == ["200 200", "227.5 227.5", "772.5 227.5", "800 200"]
  })

  expect tab.count(css("#tray.cutting .replay path")) == 8
  expect corners_of(tab, ".replay path:nth-child(5)")
    == ["372.5 627.5", "400 600", "600 600", "627.5 627.5"]
}

test "Smaller and Larger are on the first screen of a phone or a laptop" {
  tab = still_tab("/")
  for (width, height) in [(360, 640), (390, 664), (1024, 700), (1280, 600), (1440, 800)] {
    tab.resize(width, height)
    for button in ["Smaller", "Larger"] {
      bounds = tab.bounding_box(button)
      expect bounds.y + bounds.height <= F64(height) and bounds.x + bounds.width <= F64(width)
    }
  }
}

fn is_in_view(tab: BrowserTab, target: Str, width: Int, height: Int) -> Bool {
  bounds = tab.bounding_box(target)
  0.0 <= bounds.x
    and 0.0 <= bounds.y
    and bounds.x + bounds.width <= F64(width)
    and bounds.y + bounds.height <= F64(height)
}

test "the tray, its caption and a refusal are in view on a small laptop, or a phone" {
  set_time_limit(2m)
  (width, height) = each((1024, 768), (1024, 700), (1100, 900), (667, 375), (844, 390), (390, 800))
  tab = still_tab("/")
  tab.resize(width, height)
  for target in [css("#tray"), css(".caption p"), "Undo", "Cut a hole"] {
    expect is_in_view(tab, target, width, height)
  }

  tap_box(tab, 50, 300, 950, 700)
  tab.click("Larger")
  expect status(tab) == no_room and is_in_view(tab, css(".caption .warning"), width, height)
}

// The sizes lie to either side of each change of layout.
test "from 740 by 600 up, the tray, the caption and its buttons are on the first screen" {
  set_time_limit(3m)
  tab = still_tab("/", has_touch_screen: each(false, true))
  tab.click("Cut a hole")

  // These leave the caption with its most buttons, and with its longest words.
  if each(false, true) { tap_at(tab, square[..2]) } else { tap_box(tab, 10, 300, 300, 600) }
  for width in [740, 800, 900, 1024, 1151, 1152, 1300, 1920] {
    for height in [600, 640, 700, 768, 900, 1200] {
      tab.resize(width, height)
      for target in ["#tray", ".caption p", ".caption .row", ".caption button:last-child"] {
        expect is_in_view(tab, css(target), width, height)
      }

      // The caption is under the tray, and not over it.
      tray = tab.bounding_box(css("#tray"))
      expect tray.width >= 400.0 and tab.bounding_box(css(".caption p")).y >= tray.y + tray.height
      expect not tab.overflows_horizontally(css(".caption .row"))
    }
  }
}

const small_windows: List<(Int, Int)> = [
  (640, 360), (667, 375), (739, 360), (932, 430), (1280, 599), (640, 599), (739, 599), (640, 600),
  (739, 600), (739, 1000), (540, 540), (320, 568), (360, 640), (430, 932),
]

test "in a smaller window the whole tray fits, with room for a finger to scroll by" {
  set_time_limit(2m)
  tab = still_tab("/", has_touch_screen: true)
  for (width, height) in small_windows {
    tab.resize(width, height)
    tray = tab.bounding_box(css("#tray"))
    (beside, below) = (F64(width) - tray.x - tray.width, F64(height) - tray.height)
    expect min(tray.x, min(beside, below)) >= 0.0 and max(beside, below) >= 88.0
    expect tray.width >= 280.0 and not tab.overflows_horizontally(css("html"))
  }
}

test "however far the page is scrolled to press Larger, its refusal is in view" {
  set_time_limit(3m)
  tab = still_tab("/")
  tab.click("Larger")
  for (width, height) in small_windows + [(740, 600), (1024, 768), (1440, 600)] {
    tab.resize(width, height)
    for top in [0.0, F64(height) - tab.bounding_box("Larger").height] {
      tab.scroll_by(css(".size"), 0.0, tab.bounding_box("Larger").y - top)
      tab.press_in("Larger", "enter")
      expect status(tab) == no_room and is_in_view(tab, css(".caption .warning"), width, height)
    }
  }
}
