import test_tabs { BrowserTab, css, open_tab }

with test_tabs

fn press_at(tab: BrowserTab, x: Int, y: Int) {
  tab.point_at(css("#tray"), F64(x), F64(y))
  tab.pointer_down()
}

fn move_through(tab: BrowserTab, path: [(Int, Int)]) {
  for (x, y) in path { tab.point_at(css("#tray"), F64(x), F64(y)) }
}

fn drag_along(tab: BrowserTab, path: [(Int, Int)]) {
  press_at(tab, path[0].0, path[0].1)
  move_through(tab, path[1..])
  tab.pointer_up()
}

fn lamp_place(tab: BrowserTab) -> Text? { tab.attribute(css(".lamp"), "transform") }

test "the lamp follows a drag until it's let go, and stays on the tray" {
  tab = open_tab("/")
  drag_along(tab, [(200, 130), (610, 400)])
  move_through(tab, [(700, 700)])
  expect lamp_place(tab) == "translate(600 400)"
  drag_along(tab, [(600, 400), (1100, 400)])
  expect lamp_place(tab) == "translate(960 400)"
}

test "the arrow keys move the lamp" {
  tab = open_tab("/")
  for key in ["right", "right", "left", "down", "down", "down", "up"] {
    tab.press_in(css(".lamp"), key)
  }

  expect lamp_place(tab) == "translate(215 180)"
}
