// Opens the page and works it as someone would, for the tests in this folder.
import test_tabs { BrowserTab, css, open_blank_tab }

// A tab in which nothing moves by itself.
pub fn still_tab(address: Str, has_touch_screen: Bool = false) -> BrowserTab {
  tab = open_blank_tab()
  tab.set_reduced_motion(true)
  if has_touch_screen { tab.add_touch_screen() }
  tab.visit(address)
  tab
}

pub fn press_at(tab: BrowserTab, x: Int, y: Int) {
  tab.point_at(css("#tray"), F64(x), F64(y))
  tab.pointer_down()
}

pub fn move_through(tab: BrowserTab, path: [(Int, Int)]) {
  for (x, y) in path { tab.point_at(css("#tray"), F64(x), F64(y)) }
}

pub fn drag_along(tab: BrowserTab, path: [(Int, Int)]) {
  press_at(tab, path[0].0, path[0].1)
  move_through(tab, path[1..])
  tab.pointer_up()
}

pub fn tap_at(tab: BrowserTab, places: [(Int, Int)]) {
  for place in places { drag_along(tab, [place]) }
}

// Presses each key some number of times.
pub fn press_keys(tab: BrowserTab, keys: [(Text, Int)]) {
  for (key, times) in keys {
    for _ in 0..times { tab.press(key) }
  }
}

// It begins at the corner that's farthest from the lamp, whose label would take the first tap.
pub fn tap_box(tab: BrowserTab, left: Int, top: Int, right: Int, bottom: Int) {
  tap_at(tab, [(right, bottom), (left, bottom), (left, top), (right, top), (right, bottom)])
}

pub fn cut_box(tab: BrowserTab, left: Int, top: Int, right: Int, bottom: Int) {
  tab.click("Cut a hole")
  tap_box(tab, left, top, right, bottom)
}

pub fn plain_box_tab() -> BrowserTab {
  tab = still_tab("/")
  tap_box(tab, 200, 200, 800, 800)
  tab
}

pub fn frame_tab() -> BrowserTab {
  tab = plain_box_tab()
  cut_box(tab, 400, 400, 600, 600)
  tab
}

// Presses Copy link, and gives the address that was copied.
pub fn copy_link(tab: BrowserTab) -> Text {
  tab.click("Copy link")
  (_, query) = (tab.copied() else "").cut('?')
  "/?{query else ""}"
}
