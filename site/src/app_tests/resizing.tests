// Smaller and Larger.
import test_tabs { BrowserTab, css, wait }
import vectors { vec2 }
import ../design { Design }
import ../grid { Point }
import ../helpers { box, pierced, polygon, regular }
import ./examples { heart_figures, no_room, square_figures }
import ./screen { expect_outline, expect_square, facets_on, status }
import ./tabs { copy_link, cut_box, plain_box_tab, press_at, still_tab, tap_at, tap_box }

with test_tabs

fn square_of(width: F64) -> List<Point> {
  regular(4, vec2(500.0, 500.0), width / 2.0.sqrt(), degrees: 45)
}

fn expect_smaller_emerald(tab: BrowserTab) {
  expect_outline(tab, box(260, 260, 740, 740), holes: [box(380, 420, 540, 580)])
  expect status(tab) == "8 edges · 9 facets · 1 top · 1 hole"
  expect tab.texts(css(".chosen")) == ["Emerald", "1", "45%"]
  expect tab.attribute("Step", "aria-pressed") == "true"
}

test "each press of Larger or Smaller recuts the gem, and is one step for Undo and Redo" {
  set_time_limit(2m)
  tab = still_tab("/")
  tap_box(tab, 300, 300, 700, 700)
  for (button, low) in [("Larger", 250), ("Smaller", 300), ("Smaller", 340)] {
    tab.click(button)
    expect_square(tab, low, 1000 - low)
  }

  for (button, low) in [("Undo", 300), ("Undo", 250), ("Undo", 300), ("Redo", 250)] {
    tab.click(button)
    expect_square(tab, low, 1000 - low)
  }
}

test "a triangle is resized about the middle of its box" {
  tab = still_tab("/")
  tap_at(tab, [(400, 300), (800, 700), (400, 700), (400, 300)])
  tab.click("Smaller")
  expect_outline(tab, polygon([(440, 340), (760, 660), (440, 660)]))
  tab.click("Undo")
  tab.click("Larger")
  expect_outline(tab, polygon([(350, 250), (850, 750), (350, 750)]))
}

test "a resized gem keeps its stone and cut, through a reload, the jewel box and its link" {
  set_time_limit(2m)
  tab = plain_box_tab()
  cut_box(tab, 350, 400, 550, 600)
  tab.click("Emerald")
  tab.click("Step")
  tab.type("Tiers", "1")
  tab.click("Smaller")
  expect_smaller_emerald(tab)
  tab.reload()
  expect_smaller_emerald(tab)

  for button in ["Keep this gem", "Star", "Topaz", "Open gem 1, emerald"] { tab.click(button) }
  expect_smaller_emerald(tab)
  expect_smaller_emerald(still_tab(copy_link(tab)))
}

test "Larger is refused if there's no room on the tray, and that makes no step" {
  tab = still_tab("/")
  tap_box(tab, 120, 300, 880, 700)
  tab.click("Larger")
  expect_outline(tab, box(25, 250, 975, 750))
  tab.click("Larger")
  expect status(tab) == no_room
  expect_outline(tab, box(25, 250, 975, 750))
  tab.click("Undo")
  expect_outline(tab, box(120, 300, 880, 700))
  expect status(tab) == square_figures
}

test "Smaller is refused if it would leave the rim too small to cut" {
  tab = still_tab("/")
  tap_box(tab, 460, 460, 540, 540)
  for width in [64.0, 51.2] {
    tab.click("Smaller")
    expect_outline(tab, square_of(width))
    expect status(tab) == square_figures
  }

  tab.click("Smaller")
  expect status(tab) == "Any smaller would be too small to cut."
  expect_outline(tab, square_of(51.2))
  tab.click("Larger")
  expect status(tab) == square_figures
}

test "Smaller is refused if it would crowd a hole, and what could be redone still can" {
  set_time_limit(2m)
  tab = plain_box_tab()
  cut_box(tab, 212, 300, 300, 400)
  tab.click("Topaz")
  tab.click("Undo")
  before = facets_on(tab, "#tray")
  tab.click("Smaller")
  expect status(tab) == "A hole would be too near the rim or another hole."
  expect facets_on(tab, "#tray") == before and tab.is_enabled("Redo")
}

test "each refusal is shown for 8 seconds, even right after another" {
  tab = still_tab("/")
  tab.click("Larger")
  for _ in 0..2 {
    tab.click("Larger")
    wait(7s)
    expect status(tab) == no_room
  }

  wait(2s)
  expect status(tab) == heart_figures
}

test "a hole that's been made too small to draw opens from its link, and can be filled" {
  set_time_limit(2m)
  first = plain_box_tab()
  cut_box(first, 470, 470, 530, 530)
  first.click("Smaller")
  for tab in [first, still_tab(copy_link(first))] {
    expect_outline(tab, box(260, 260, 740, 740), holes: [box(476, 476, 524, 524)])
    tab.click("Cut a hole")
    tap_at(tab, [(500, 500)])
    expect_square(tab, 260, 740)
  }
}

test "a gem can't be resized under a sketch, or while Cut a hole is on" {
  tab = still_tab("/")
  match each("tap", "hold", "hole") {
    "tap" => tap_at(tab, [(500, 500)])
    "hold" => press_at(tab, 500, 500)
    else => tab.click("Cut a hole")
  }

  expect tab.is_disabled("Smaller") and tab.is_disabled("Larger")
  tab.press("escape")
  expect tab.is_enabled("Smaller") and tab.is_enabled("Larger")
}

test "an outline that won't take its cut can't be resized" {
  speck = box(0, 0, 3, 3).map(corner => Point { x: corner.x / 10, y: corner.y / 10 })
  tab = still_tab("/?gem={Design { outline: pierced(speck, []) }.code()}")
  expect status(tab) == "This outline won’t take that cut. Try another."
  expect tab.is_disabled("Smaller") and tab.is_disabled("Larger")
}
