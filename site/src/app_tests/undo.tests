// Undo and Redo.
import test_tabs { css, open_tab }
import ./examples { heart_figures, square, square_figures }
import ./moves { every_move, make }
import ./screen { status, work_on }
import ./tabs { drag_along, still_tab, tap_at, tap_box }

with test_tabs

test "Undo brings back the gem that a drawing replaced" {
  tab = open_tab("/")
  expect tab.is_disabled("Undo")
  drag_along(tab, square)
  tab.press("ctrl+z")
  expect status(tab) == heart_figures and tab.is_disabled("Undo")
}

test "Redo brings back a gem that was undone" {
  tab = open_tab("/")
  drag_along(tab, square)
  tab.press("ctrl+z")
  tab.press("ctrl+shift+z")
  expect status(tab) == square_figures
}

test "Undo brings back a sketch that was discarded, or that a borrowed outline ended" {
  tab = open_tab("/")
  tap_at(tab, square[..3])
  tab.click(each("Discard", "Cat"))
  tab.press("ctrl+z")
  expect tab.count(css(".ink .tap")) == 3
}

test "Undo brings back a drawing that was refused" {
  tab = open_tab("/")
  tap_at(tab, [(300, 300), (700, 300), (305, 305)])
  expect status(tab).starts_with("That’s too small")
  tab.press("ctrl+z")
  expect tab.count(css(".ink .line[d='M300 300L700 300L300 300']")) == 1
}

test "Undo takes back a tap that closed the shape too soon" {
  tab = open_tab("/")
  tap_at(tab, square[..3] + [(320, 320)])
  expect status(tab).starts_with("3 edges")
  tab.press("ctrl+z")
  tap_at(tab, square[3..])
  expect status(tab) == square_figures
}

test "a slider's whole journey is one step for Undo" {
  tab = open_tab("/")
  tab.click("Topaz")
  for percent in ["50", "55", "60"] { tab.type("Flat top", percent) }
  tab.click("Undo")
  expect tab.texts(css(".chosen")) == ["Topaz", "2", "45%"]
  tab.click("Redo")
  expect tab.texts(css(".chosen")) == ["Topaz", "2", "60%"] and tab.is_disabled("Redo")
}

test "moves of both sliders are one step for Undo, unless another change comes between them" {
  (has_change_between, chosen, figures) = each(
    (false, ("Ruby", "2"), square_figures),
    (true, ("Topaz", "4"), "4 edges · 49 facets · 1 top"),
  )

  tab = still_tab("/")
  tap_box(tab, 300, 300, 700, 700)
  tab.type("Tiers", "4")
  if has_change_between { tab.click("Topaz") }
  tab.type("Flat top", "80")
  tab.click("Undo")
  expect tab.texts(css(".chosen")) == [chosen.0, chosen.1, "45%"] and status(tab) == figures
}

test "whatever is done on the tray, Undo takes it back, and Redo does it again" {
  set_time_limit(3m)
  tab = still_tab("/")
  tab.click("Keep this gem")
  for turn, move in every_move(each(0..4)) {
    before = work_on(tab)
    make(tab, move, turn)
    after = work_on(tab)
    if after == before { continue }

    // A refusal takes two steps, so that the drawing comes back whole.
    steps = if move is :stone | :style { 1 } else { 1 + tab.count(css(".caption .warning")) }
    for _ in 0..steps { tab.press("ctrl+z") }
    expect work_on(tab) == before
    for _ in 0..steps { tab.press("ctrl+shift+z") }
    expect work_on(tab) == after
  }
}
