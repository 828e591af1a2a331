// The stone, the cut and the borrowed outlines, the facets that are drawn, and Watch the cut.
import test_tabs { becomes_true, css, open_tab, wait }
import ../design { Design }
import ../gem { Cut }
import ../helpers { frame, outline_of, random_outline }
import ../pattern { Style }
import ../shapes { Shape }
import ./examples { square, star }
import ./screen { corners_of, expect_drawn_and_saved, facets_on, first_color, status }
import ./tabs { drag_along, tap_at }

with test_tabs

test "the cut's controls recut the gem that was drawn" {
  tab = open_tab("/")
  drag_along(tab, square)
  tab.click("Step")
  tab.type("Tiers", "3")
  tab.type("Flat top", "70")
  expect status(tab) == "4 edges · 13 facets · 1 top"
  expect tab.texts(css(".chosen")) == ["Ruby", "3", "70%"]
  expect corners_of(tab, ".tops path") == ["360 360", "360 640", "640 360", "640 640"]
  expect corners_of(tab, ".facets path:first-child") == ["300 300", "320 320", "680 320", "700 300"]
}

test "a ruby is red and an emerald is green, whatever the outline" {
  tab = open_tab("/")
  expect first_color(tab).max() == first_color(tab)[0]
  tab.click("Emerald")
  tab.click("Cat")
  expect first_color(tab).max() == first_color(tab)[1]
  expect tab.attribute("Emerald", "aria-pressed") == "true"
}

test "borrowing an outline ends a sketch" {
  tab = open_tab("/")
  tap_at(tab, square[..2])
  tab.click("Butterfly")
  expect status(tab).starts_with("26 edges") and tab.count(css(".ink")) == 0
  expect tab.texts(css(".tile[aria-pressed=true]")) == ["Butterfly"]
}

test "the facets of a drawn star cover it and share their edges, on the tray and in its file" {
  set_time_limit(2m)
  tab = open_tab("/")
  tab.set_frame_rate(2)
  drag_along(tab, star + star[..1])
  expect_drawn_and_saved(tab, outline_of(star))
}

test "the facets of each borrowed outline cover it and share their edges" {
  set_time_limit(2m)
  shape = each(Shape.all)
  tab = open_tab("/")
  tab.set_frame_rate(2)
  tab.click(shape.title)
  tab.click(Style.all[Int(shape) % 3].title)
  expect_drawn_and_saved(tab, shape.outline())
}

test "the facets of a linked gem cover it and share their edges, and so do a kept one's" {
  set_time_limit(2m)
  (outline, cut) = each(
    (random_outline(1, 1, 25), Cut { style: :brilliant, tiers: 1, top_percent: 20 }),
    (random_outline(2, 20, 25), Cut { style: :step, tiers: 4, top_percent: 80 }),
    (random_outline(3, 100, 25), Cut { style: :scissor, tiers: 1, top_percent: 50 }),
  )

  tab = open_tab("/?gem={Design { outline, cut }.code()}")
  tab.set_frame_rate(2)
  expect_drawn_and_saved(tab, outline)
  linked = facets_on(tab, "#tray")
  tab.click("Keep this gem")
  tab.visit("/")
  expect facets_on(tab, ".box") == linked
}

test "a new outline's edges are seen to move inward, and can be watched again" {
  tab = open_tab("/")
  tab.set_frame_rate(4)
  drag_along(tab, square)
  first_band = ".replay path:first-child"
  expect becomes_true(
    2s,
    () => corners_of(tab, first_band) == ["300 300", "318.3 318.3", "681.7 318.3", "700 300"],
  )
  expect tab.count(css("#tray.cutting")) == 1
  wait(2s)
  tab.click("Topaz")
  expect tab.count(css("#tray.cutting")) == 0
  tab.click("Watch the cut")
  expect tab.count(css("#tray.cutting")) == 1
}

test "a hole's edges are seen to move into the stone, as the rim's are" {
  set_time_limit(2m)
  tab = open_tab("/?gem={Design { outline: frame(), cut: Cut { tiers: 1 } }.code()}")
  tab.set_frame_rate(4)
  wait(2s)
  tab.click("Watch the cut")
  expect becomes_true(2s, () => {
    corners_of(tab, ".replay path:first-child")
      == ["200 200", "227.5 227.5", "772.5 227.5", "800 200"]
  })

  expect tab.count(css("#tray.cutting .replay path")) == 8
  expect corners_of(tab, ".replay path:nth-child(5)")
    == ["372.5 627.5", "400 600", "600 600", "627.5 627.5"]
}

test "nothing hides or dims the gem while a hole is drawn, even if it was still being cut" {
  tab = open_tab("/")
  tab.set_frame_rate(2)
  expect tab.count(css("#tray.cutting")) == 1
  tab.click("Cut a hole")
  drag_along(tab, square[..2])
  expect tab.attribute(css("#tray"), "class") == "piercing"
}
