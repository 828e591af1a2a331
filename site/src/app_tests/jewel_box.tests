// Keeping gems in the jewel box.
import test_tabs { becomes_true, css, open_tab, wait }
import ../helpers { frame, pierced }
import ../read_back { expect_tiling }
import ./examples { square, square_figures }
import ./screen { expect_drawn_and_saved, facets_on, status }
import ./tabs { copy_link, cut_box, drag_along, plain_box_tab, still_tab, tap_box }

with test_tabs

test "kept gems outlast a reload, newest first, and open as they were kept" {
  tab = open_tab("/")
  tab.set_frame_rate(4)
  drag_along(tab, square)
  tab.click("Keep this gem")
  expect tab.is_disabled("In the jewel box")
  wait(1s)
  tab.click("Topaz")
  tab.click("Step")
  tab.click("Keep this gem")
  tab.reload()
  expect tab.count(css(".box li")) == 2
  tab.click("Open gem 1, topaz")
  expect status(tab) == "4 edges · 9 facets · 1 top"
  tab.click("Open gem 2, ruby")
  expect status(tab) == square_figures
}

test "a kept gem shows its hole, and opens with it after a reload, as its link does" {
  set_time_limit(2m)
  tab = plain_box_tab()
  tab.click("Keep this gem")
  wait(1s)
  cut_box(tab, 400, 400, 600, 600)
  facets = facets_on(tab, "#tray")
  tab.click("Keep this gem")
  tab.click("Star")
  tab.reload()
  expect tab.count(css(".box li")) == 2
  expect facets_on(tab, ".box li:first-child") == facets
  expect_tiling(facets_on(tab, ".box li:last-child"), pierced(frame().corners, []))

  tab.click("Open gem 1, ruby")
  expect_drawn_and_saved(tab, frame())
  expect facets_on(open_tab(copy_link(tab)), "#tray") == facets
}

test "a gem that's drawn again just as it was kept is already in the jewel box" {
  tab = still_tab("/")
  tap_box(tab, 300, 300, 700, 700)
  tab.click("Keep this gem")
  tab.click("Star")
  expect tab.is_enabled("Keep this gem")
  tap_box(tab, 300, 300, 700, 700)
  expect tab.is_disabled("In the jewel box") and tab.count(css(".box li")) == 1
}

test "a gem that's removed can be put back" {
  tab = open_tab("/")
  tab.click("Keep this gem")
  tab.click("Remove gem 1, ruby")
  expect tab.count(css(".box li")) == 0 and tab.is_enabled("Keep this gem")
  tab.click("Put it back")
  expect tab.is_visible("Open gem 1, ruby")
}

test "two tabs that each keep a gem both end up with both" {
  (one, other) = (open_tab("/"), open_tab("/"))
  other.click("Star")
  one.click("Keep this gem")
  other.click("Keep this gem")
  expect becomes_true(1s, () => one.count(css(".box li")) == 2 and other.count(css(".box li")) == 2)
}

test "a gem that couldn't be stored isn't said to be kept, and can be tried again" {
  tab = open_tab("/")
  tab.set_storage_full(true)
  tab.click("Keep this gem")
  expect becomes_true(1s, () => tab.is_visible("Your changes couldn't be saved on this device."))
  tab.set_storage_full(false)
  tab.click("Keep this gem")
  expect becomes_true(1s, () => tab.is_visible("In the jewel box"))
  tab.reload()
  expect tab.count(css(".box li")) == 1
}

test "whichever saves fail, each gem that's said to be in the jewel box is there after a reload" {
  tab = open_tab("/")
  tab.set_frame_rate(1)
  stones = ["Topaz", "Emerald", "Diamond"]
  for stone in stones {
    tab.click(stone)
    tab.set_storage_full(each(false, true))
    tab.click("Keep this gem")
    wait(1s)
  }

  said_to_be_kept = stones.filter(stone => {
    tab.click(stone)
    tab.is_visible("In the jewel box")
  })

  tab.reload()
  for stone in said_to_be_kept {
    tab.click(stone)
    expect tab.is_visible("In the jewel box")
  }
}
