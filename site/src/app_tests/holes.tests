// Cutting a hole and filling it in.
import test_tabs { BrowserTab, css }
import vectors { vec2 }
import ../design { Design }
import ../gem { Cut }
import ../helpers { at, box, pierced, polygon, regular }
import ../pattern { Style }
import ../read_back { expect_tiling, fills, polygons_in }
import ./examples { frame_figures, heart_figures, square, square_figures }
import ./screen {
  expect_gem, facets_on, has_figures, is_cutting_hole, lamp_place, paths_on, status, work_on,
}
import ./tabs {
  cut_box, drag_along, frame_tab, plain_box_tab, press_keys, still_tab, tap_at, tap_box,
}

with test_tabs

fn is_covered(tab: BrowserTab, x: Int, y: Int) -> Bool {
  facets_on(tab, "#tray").any(path => fills(polygons_in(path), at(x, y).place()))
}

test "a triangle that's drawn in an A is a hole with the button, and a new gem without" {
  set_time_limit(2m)
  letter: List<(Int, Int)> = [
    (430, 180), (570, 180), (820, 840), (660, 840), (610, 690), (390, 690), (340, 840), (180, 840),
  ]
  triangle: List<(Int, Int)> = [(500, 350), (570, 560), (430, 560)]
  tab = still_tab("/")
  drag_along(tab, letter + letter[..1])
  solid = status(tab)
  tab.click("Cut a hole")
  drag_along(tab, triangle + triangle[..1])
  expect_gem(tab, letter + triangle)
  expect has_figures(tab, "11 edges", "1 hole") and not is_cutting_hole(tab)
  expect not is_covered(tab, 500, 490)
  expect_tiling(facets_on(tab, "#tray"), pierced(polygon(letter), [polygon(triangle)]))

  tab.click("Undo")
  expect status(tab) == solid and solid.starts_with("8 edges") and is_covered(tab, 500, 490)
  tab.click("Redo")
  expect has_figures(tab, "11 edges", "1 hole")
  drag_along(tab, triangle + triangle[..1])
  expect_gem(tab, triangle)
  expect status(tab).ends_with("1 top")
}

test "a frame's top is one ring with no line across it, whichever way its hole is tapped" {
  set_time_limit(2m)
  hole: List<(Int, Int)> = [(400, 400), (600, 400), (600, 600), (400, 600), (400, 400)]
  tab = plain_box_tab()
  tab.click("Cut a hole")
  tap_at(tab, if each(false, true) { hole.reversed() } else { hole })
  tab.click("Step")
  tab.type("Tiers", "1")
  expect status(tab) == "8 edges · 9 facets · 1 top · 1 hole"
  expect paths_on(tab, "#tray", "tops").map(top => polygons_in(top).map(ring => ring.sorted()))
    == [[box(255, 255, 745, 745).sorted(), box(345, 345, 655, 655).sorted()]]

  tab.click("Emerald")
  for style in Style.all {
    tab.click(style.title)
    for tiers in 1..=4 {
      tab.type("Tiers", "{tiers}")
      expect has_figures(tab, "8 edges", "1 top · 1 hole")
    }
  }
}

test "a bar has a top on each side of a hole only if both ways past it are narrow" {
  (bottom, ending) = each((620, "2 tops · 1 hole"), (430, "1 top · 1 hole"))
  tab = still_tab("/")
  tap_box(tab, 100, 350, 900, 650)
  cut_box(tab, 400, 380, 600, bottom)
  expect has_figures(tab, "8 edges", ending)
  tops = paths_on(tab, "#tray", "tops").map(top => polygons_in(top))
  for x in [250, 750] {
    expect tops.count(top => fills(top, at(x, 500).place())) == 1
  }
}

test "a hole that's refused says why and leaves the gem, and Undo brings back its sketch" {
  set_time_limit(2m)
  (left, top, right, bottom, reason) = each(
    (300, 650, 340, 690, "too small"),
    (700, 300, 900, 400, "not clear in the stone"),
    (850, 300, 950, 400, "not clear in the stone"),
    (300, 300, 700, 700, "not clear in the stone"),
    (209, 300, 300, 400, "not clear in the stone"),
    (609, 400, 700, 600, "not clear in the stone"),
  )

  tab = frame_tab()
  before = work_on(tab)
  cut_box(tab, left, top, right, bottom)
  expect status(tab).contains(reason) and not is_cutting_hole(tab) and work_on(tab) == before
  tab.click("Undo")
  expect is_cutting_hole(tab) and tab.count(css(".ink .tap")) == 5
  tab.click("Discard")
  expect status(tab) == frame_figures
}

test "a tap fills the hole that it's in, and Undo brings that back" {
  set_time_limit(2m)
  tab = plain_box_tab()
  plain = (status(tab), facets_on(tab, "#tray"))
  cut_box(tab, 400, 400, 600, 600)
  cut_box(tab, 210, 300, 300, 400)
  expect has_figures(tab, "12 edges", "2 holes")

  tab.click("Cut a hole")
  expect status(tab) == "Draw a hole inside the gem, or tap one to fill it in."
  tap_at(tab, [(500, 500)])
  expect has_figures(tab, "8 edges", "1 hole") and not is_cutting_hole(tab)
  expect is_covered(tab, 500, 500) and not is_covered(tab, 250, 350)
  tab.click("Cut a hole")
  tap_at(tab, [(250, 350)])
  expect (status(tab), facets_on(tab, "#tray")) == plain and status(tab) == square_figures

  tab.click("Undo")
  tab.click("Undo")
  expect has_figures(tab, "12 edges", "2 holes")
}

test "a tap in a hole is only a corner if the button is off, or something is already drawn" {
  tab = frame_tab()
  tap_at(tab, [(500, 500)])
  expect tab.count(css(".ink .tap")) == 1 and tab.is_disabled("Cut a hole")
  tab.click("Discard")
  tab.click("Cut a hole")
  tap_at(tab, [(300, 300), (500, 500)])
  expect tab.count(css(".ink .tap")) == 2
  tab.click("Discard")
  expect status(tab) == frame_figures
}

test "the button is turned off by itself, Discard or Escape, with or without a sketch" {
  set_time_limit(2m)
  tab = still_tab("/")
  tab.click("Cut a hole")
  expect is_cutting_hole(tab) and status(tab) == "Draw a hole inside the gem."
  expect tab.is_disabled("Undo")
  if each(false, true) { tap_at(tab, square[..2]) }
  way = each("Cut a hole", "Discard", "escape")
  if way == "escape" { tab.press(way) } else { tab.click(way) }
  expect not is_cutting_hole(tab) and status(tab) == heart_figures
  drag_along(tab, square)
  expect status(tab) == square_figures
}

test "a borrowed outline replaces the gem, holes and all, even with the button on" {
  tab = frame_tab()
  tab.click("Cut a hole")
  tab.click("Heart")
  expect status(tab) == heart_figures and not is_cutting_hole(tab)
}

test "a hole can be begun under the lamp, and the stone changed along the way" {
  tab = plain_box_tab()
  drag_along(tab, [(190, 130), (400, 400)])
  tab.click("Cut a hole")
  tab.click("Topaz")
  drag_along(tab, [(400, 400), (600, 400), (600, 600)])
  tab.click("Emerald")
  drag_along(tab, [(400, 400), (400, 600), (600, 600)])
  expect status(tab) == frame_figures and lamp_place(tab) == "translate(400 400)"
}

test "a hole can be cut and filled with the keyboard alone" {
  set_time_limit(2m)
  tab = plain_box_tab()
  tab.press_in("Cut a hole", "enter")
  tab.focus(css(".nib"))
  tab.press("enter")
  for way in ["right", "down", "left", "up"] { press_keys(tab, [(way, 4), ("enter", 1)]) }
  outline = pierced(box(200, 200, 800, 800), [box(500, 500, 600, 600)])
  expect_tiling(facets_on(tab, "#tray"), outline)
  tab.press_in("Cut a hole", "enter")
  tab.focus(css(".nib"))
  press_keys(tab, [("right", 1), ("down", 1), ("enter", 1)])
  expect status(tab) == square_figures
}

test "a gem with 117 corners takes a triangle as a hole, and one with 118 doesn't" {
  set_time_limit(2m)
  corners = each(117, 118)
  outline = pierced(regular(corners, vec2(500.0, 500.0), 400.0), [])
  tab = still_tab("/?gem={Design { outline, cut: Cut { style: :step, tiers: 1 } }.code()}")
  tab.click("Cut a hole")
  tap_at(tab, [(500, 400), (600, 600), (400, 600), (500, 400)])
  if corners == 117 {
    expect has_figures(tab, "120 edges", "1 hole")
  } else {
    expect status(tab) == "That’s too many corners. A gem and its holes can have 120 in all."
  }
}
