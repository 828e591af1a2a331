// What a tab keeps through a reload, Back and Forward.
import random
import test_tabs { css, open_tab }
import ../design { Design }
import ../helpers { box, frame, outline_of, pierced }
import ../read_back { expect_tiling }
import ./examples { frame_figures, heart_figures, square, square_figures, star }
import ./moves { Move, every_move, make }
import ./screen {
  expect_gem, expect_ink, expect_outline, expect_square, facets_on, status, work_on,
}
import ./tabs { drag_along, move_through, plain_box_tab, press_at, still_tab, tap_at, tap_box }

with test_tabs

const triangle_link = "/?gem=emerald.step.2.45.AExLQAAmJaAAehIAAHoSAAAehIAAehIA"
const triangle_figures = "3 edges · 7 facets · 1 top"

type Trip = link | home | back | forward

// The first of these goes back farther than Chromium keeps pages, so that some are loaded afresh.
fn trips_for(seed: Int) -> List<Trip> {
  if seed == 0 { return List.filled(8, Trip.link) + List.filled(8, Trip.back) }
  var rng = random.new(seed)
  var trips: List<Trip> = [:link, :home, :back, :back, :back, :forward, :forward]
  rng.shuffle(edit trips)
  [Trip.link, :home, :back] + trips
}

test "a drawn gem outlasts a reload, though it wasn't kept" {
  tab = open_tab("/")
  drag_along(tab, square)
  tab.reload()
  expect status(tab) == square_figures
}

test "whatever is on the tray outlasts a reload, even if it began as a link" {
  set_time_limit(3m)
  tab = still_tab(each("/", "/?gem={Design { outline: outline_of(star) }.code()}"))
  tab.click("Keep this gem")
  for turn, move in every_move(each(4, 5)) {
    make(tab, move, turn)
    before = work_on(tab)
    tab.reload()
    expect work_on(tab) == before
  }
}

test "a reload keeps a stroke that's still being drawn" {
  tab = still_tab("/")
  press_at(tab, 300, 300)
  move_through(tab, square[1..3])
  tab.reload()
  expect_ink(tab, square[..3])
}

test "an unfinished hole is still a hole after a reload, Undo and Redo" {
  set_time_limit(2m)
  tab = plain_box_tab()
  tab.click("Cut a hole")
  tap_at(tab, [(400, 400), (600, 400), (600, 600)])
  tab.reload()
  tap_at(tab, [(400, 600)])
  tab.click("Undo")
  tab.click("Redo")
  if each(false, true) {
    tap_at(tab, [(400, 400)])
    expect status(tab) == frame_figures
    tab.reload()
    expect_tiling(facets_on(tab, "#tray"), frame())
  } else {
    tab.press("escape")
    expect_gem(tab, [(200, 200), (800, 200), (800, 800), (200, 800)])
    drag_along(tab, square)
    expect_gem(tab, square[..4])
  }
}

test "a sketch that a tab kept before there were holes is still of a new gem" {
  tab = still_tab("/")
  code = Design { outline: outline_of(star) }.code()
  kept = "\{\"code\":\"{code}\",\"line\":[[300,300],[700,300],[700,700]],\"taps\":[]}"
  tab.store(:tab, "tray", kept, is_heard: false)
  tab.reload()
  tab.click("Close shape")
  expect_gem(tab, square[..3])
}

test "each tab has a tray of its own, which starts afresh if what it kept is damaged" {
  (one, other) = (open_tab("/"), open_tab("/"))
  one.click("Star")
  other.reload()
  expect status(other) == heart_figures
  one.store(:tab, "tray", `{"code":"ruby.step"}`, is_heard: false)
  one.reload()
  expect status(one) == heart_figures
}

test "the tray outlasts a reload, though the pages that were left have filled the tab's storage" {
  set_time_limit(2m)
  tab = still_tab("/")
  tab.store(
    :tab,
    "other-trays",
    "\{\"gone\":\{\"code\":\"{"A".repeat(5_242_300)}\"}}",
    is_heard: false,
  )
  tab.reload()
  tab.click("Cat")
  drag_along(tab, List.filled_by(40, i => (300 + 10 * i, 300 + 50 * (i % 2))))
  before = work_on(tab)
  tab.reload()
  expect work_on(tab) == before
}

test "Back from a link brings back the gem that was left, and a reload keeps it" {
  set_time_limit(2m)
  tab = still_tab("/")
  tap_box(tab, 300, 300, 700, 700)
  tab.visit(triangle_link)
  tab.back()
  expect status(tab) == square_figures
  tab.reload()
  expect status(tab) == square_figures and tab.texts(css(".chosen"))[0] == "Ruby"
  tab.forward()
  expect status(tab) == triangle_figures
  tab.reload()
  expect status(tab) == triangle_figures
}

test "a sketch can be finished after Back from a link, and a reload" {
  set_time_limit(2m)
  tab = still_tab("/")
  tap_at(tab, [(700, 700), (300, 700), (300, 300)])
  tab.visit(triangle_link)
  tab.back()
  tab.reload()
  tap_at(tab, [(700, 300), (700, 700)])
  expect_square(tab, 300, 700)
}

// `pages` are what was left on the tray of each page in the tab's history.
test "wherever a tab goes, each page has what was left on it, and a reload changes nothing" {
  set_time_limit(3m)
  seed = each(0..4)
  var rng = random.new(seed)
  tab = still_tab("/")
  var pages: List<List<Text>> = [work_on(tab)], here = 0
  for turn, trip in trips_for(seed) {
    if rng.below(3) > 0 {
      make(tab, [Move.corner, :shape, :borrow, :stone][rng.below(4)], turn)
    }

    pages[here] = work_on(tab)
    match trip {
      // A new page begins with the tray that the tab has just left, or else Undo brings that back.
      :link | :home => {
        pages = pages[..=here] + [pages[here]]
        here += 1
        design = Design { outline: pierced(box(100, 100, 200 + turn, 200), []) }
        tab.visit(if trip is :link { "/?gem={design.code()}" } else { "/?visit={turn}" })
        if trip is :link {
          expect_outline(tab, design.outline.corners)
          if turn % 2 == 0 { continue }
          tab.click("Undo")
        }
      }
      :back => if here > 0 {
        tab.back()
        here -= 1
      }
      :forward => if here + 1 < pages.size {
        tab.forward()
        here += 1
      }
    }

    expect work_on(tab) == pages[here]
    if seed > 0 and rng.below(3) > 0 { tab.reload() }
    expect work_on(tab) == pages[here]
  }
}
