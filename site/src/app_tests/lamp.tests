// The lamp.
import test_tabs { css, open_tab, wait }
import ./screen { first_color, lamp_place }
import ./tabs { drag_along, move_through, still_tab }

with test_tabs

test "the lamp follows a drag until it's let go, and stays on the tray" {
  tab = open_tab("/")
  drag_along(tab, [(200, 130), (610, 400)])
  move_through(tab, [(700, 700)])
  expect lamp_place(tab) == "translate(600 400)"
  drag_along(tab, [(600, 400), (1100, 400)])
  expect lamp_place(tab) == "translate(960 400)"
}

test "the lamp can be dragged by the words that say to drag it" {
  tab = still_tab("/")
  drag_along(tab, [(190, 192), (400, 462)])
  expect lamp_place(tab) == "translate(400 400)"
}

test "any part of the lamp's label takes hold of it, whether that's below the lamp or above" {
  set_time_limit(2m)
  tab = open_tab("/")
  tab.set_frame_rate(10)
  if each(false, true) { wait(14s) }
  tab.click("Circle the gem")
  (label, tray) = (tab.bounding_box(css(".lamp text")), tab.bounding_box(css("#tray")))
  x = label.x + label.width * each(0.02, 0.98) - tray.x
  y = label.y + label.height * each(0.05, 0.95) - tray.y
  tab.point_at(css("#tray"), x * 1000.0 / tray.width, y * 1000.0 / tray.width)
  tab.pointer_down()
  expect tab.count(css(".lamp.held")) == 1
}

test "the arrow keys move the lamp" {
  tab = open_tab("/")
  for key in ["right", "right", "left", "down", "down", "down", "up"] {
    tab.press_in(css(".lamp"), key)
  }

  expect lamp_place(tab) == "translate(215 180)"
}

test "the lamp circles, and the light in the gem follows it, until it's moved by hand" {
  tab = open_tab("/")
  tab.set_frame_rate(10)
  (start, color) = (lamp_place(tab), first_color(tab))
  wait(4s)
  expect lamp_place(tab) != start and first_color(tab) != color
  tab.press_in(css(".lamp"), "up")
  left_at = lamp_place(tab)
  wait(1s)
  expect lamp_place(tab) == left_at and not tab.is_checked("Circle the gem")
  tab.click("Circle the gem")
  wait(1s)
  expect lamp_place(tab) != left_at
}

test "nothing moves by itself for someone who has asked for less motion" {
  tab = still_tab("/")
  expect tab.count(css("#tray.cutting")) == 0
  wait(3s)
  expect lamp_place(tab) == "translate(190 130)"
}
