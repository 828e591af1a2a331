// Drawing a shape with a pointer or the keys: strokes, taps, closing the line, and refusals.
import random
import test_tabs { css, open_tab, wait }
import ../helpers { box, polygon }
import ./examples { heart_figures, square, square_figures, star, still_open }
import ./screen {
  corners_of, expect_gem, expect_ink, expect_outline, expect_square, has_figures, is_cutting_hole,
  lamp_place, status, work_on,
}
import ./tabs {
  drag_along, move_through, plain_box_tab, press_at, press_keys, still_tab, tap_at, tap_box,
}

with test_tabs

const heart: List<(Int, Int)> = [
  (500, 400), (560, 290), (700, 260), (810, 380), (760, 580),
  (500, 860), (240, 580), (190, 380), (300, 260), (440, 290),
]

// To and fro across a square of 600 units, from the top to the bottom.
fn shading(passes: Int) -> List<(Int, Int)> {
  List.filled_by(2 * passes + 1, i => (200 + 600 * (i % 2), 300 + 300 * i / passes))
}

test "a square that's drawn is cut where it was drawn" {
  tab = open_tab("/")
  expect status(tab) == heart_figures
  drag_along(tab, square)
  expect status(tab) == square_figures
  expect tab.count(css(".facets path, .tops path")) == 25
  expect corners_of(tab, ".tops path") == ["410 410", "410 590", "590 410", "590 590"]
}

test "a drawn waist gets a top on each side" {
  tab = open_tab("/")
  drag_along(tab, [
    (300, 250), (700, 250), (520, 550), (700, 850), (300, 850), (480, 550), (300, 250),
  ])
  expect status(tab).starts_with("6 edges") and status(tab).ends_with("2 tops")
  expect tab.count(css(".tops path")) == 2
}

test "a nose that's drawn with a shake has three edges, as a hole or as a gem" {
  set_time_limit(2m)
  nose: List<(Int, Int)> = [
    (450, 620), (470, 619), (490, 621), (510, 619), (530, 621), (550, 620),
    (534, 644), (516, 666), (500, 690), (484, 666), (466, 644), (450, 620),
  ]
  triangle = polygon([(450, 620), (550, 620), (500, 690)])
  tab = plain_box_tab()
  tab.click("Cut a hole")
  drag_along(tab, nose)
  expect has_figures(tab, "7 edges", "1 hole")
  expect_outline(tab, box(200, 200, 800, 800), holes: [triangle])

  drag_along(tab, nose)
  expect has_figures(tab, "3 edges", "1 top")
  expect_outline(tab, triangle)
}

test "a corner is kept though the stroke begins only a few units before it" {
  lead = each(4, 11)
  tab = still_tab("/")
  drag_along(tab, [
    (350, 500 + lead),
    (350, 500),
    (650, 500),
    (650, 520),
    (350, 520),
    (350, 500 + lead),
  ])
  expect_outline(tab, box(350, 500, 650, 520))
}

test "a star that's let go just short of its first point keeps it, drawn either way round" {
  for path in [star + [(492, 243)], star[..1] + star[1..].reversed() + [(508, 243)]] {
    tab = open_tab("/")
    drag_along(tab, path)
    expect_gem(tab, star)
    expect status(tab).ends_with("· 1 top")
  }
}

test "a triangle that's let go short keeps its first corner" {
  triangle: List<(Int, Int)> = [(500, 220), (800, 800), (200, 800)]
  tab = open_tab("/")
  drag_along(tab, triangle + [(479, 260)])
  expect_gem(tab, triangle)
}

test "a heart that's begun at its cleft and let go short keeps the cleft" {
  tab = open_tab("/")
  drag_along(tab, heart + [(478, 360)])
  expect_gem(tab, heart)
}

test "a bolt that's let go beside its first edge waits for a second stroke" {
  bolt: List<(Int, Int)> = [
    (300, 950), (480, 580), (330, 580), (520, 220), (720, 220), (580, 480), (740, 480),
  ]
  tab = open_tab("/")
  drag_along(tab, bolt + [(430, 811)])
  expect status(tab) == still_open
  drag_along(tab, [(430, 811), (300, 950)])
  expect_gem(tab, bolt)
}

test "a star that's let go far short stays open, and Close shape keeps its first point" {
  tab = open_tab("/")
  drag_along(tab, star + [(468, 316)])
  expect status(tab) == still_open
  tab.click("Close shape")
  expect_gem(tab, star)
}

test "a square that runs on past its beginning, or crosses it, loses its overshoot" {
  for path in [square + [(400, 300)], [(270, 300)] + square[1..4] + [(300, 270)]] {
    tab = open_tab("/")
    drag_along(tab, path)
    expect status(tab) == square_figures
    expect_gem(tab, square[..4])
  }
}

test "a last dash into the ring closes the shape" {
  tab = open_tab("/")
  drag_along(tab, square[..4] + [(300, 450)])
  drag_along(tab, [(300, 360), (300, 305)])
  expect_gem(tab, square[..4])
}

test "a tap that's 30 units from the ring closes the shape, and one that's 31 away doesn't" {
  corners: List<(Int, Int)> = [(700, 700), (300, 700), (300, 300), (700, 300)]
  near = still_tab("/")
  tap_at(near, corners + [(700, 670)])
  expect_square(near, 300, 700)

  far = still_tab("/")
  tap_at(far, corners + [(700, 669)])
  expect status(far) == still_open and far.count(css(".ink .tap")) == 5
}

test "a double click on the ring cuts the gem and begins a sketch, which Escape drops" {
  tab = still_tab("/")
  tap_box(tab, 300, 300, 700, 700)
  tap_at(tab, [(700, 700)])
  expect status(tab) == still_open and tab.count(css(".ink .tap")) == 1
  tab.press("escape")
  expect tab.count(css(".ink")) == 0
  expect_square(tab, 300, 700)
}

test "an open shape can be closed by its button, once it has three corners" {
  tab = open_tab("/")
  tap_at(tab, square[..2])
  expect tab.is_disabled("Close shape")
  tap_at(tab, square[2..3])
  tab.click("Close shape")
  expect status(tab) == "3 edges · 19 facets · 1 top"
}

test "a press that moves 11 units is a tap, and one that moves 12 is a stroke" {
  tab = still_tab("/")
  drag_along(tab, [(500, 500), (511, 500)])
  expect_ink(tab, [(500, 500)])
  expect tab.count(css(".ink .tap")) == 1 and tab.count(css(".ink .tap[cx='500'][cy='500']")) == 1
  tab.press("escape")
  drag_along(tab, [(500, 500), (512, 500)])
  expect_ink(tab, [(500, 500), (512, 500)])
  expect tab.count(css(".ink .tap")) == 0
}

test "a shape can be made of several strokes and taps, and a wrong one undone" {
  tab = open_tab("/")
  drag_along(tab, square[..3])
  expect status(tab) == still_open
  tap_at(tab, [(500, 900)])
  tab.click("Undo")
  tap_at(tab, [(300, 700), (310, 310)])
  expect status(tab) == square_figures
}

test "a heart that's drawn in two halves, each from its cleft, is cut as the pen lifts" {
  tab = open_tab("/")
  drag_along(tab, heart[..6])
  drag_along(tab, [(490, 408), (440, 290), (300, 260), (190, 380), (240, 580), (488, 850)])
  expect status(tab).starts_with("10 edges") and status(tab).ends_with("· 1 top")
}

test "a triangle whose sides are both drawn down from its apex is cut with its base" {
  tab = open_tab("/")
  drag_along(tab, [(500, 250), (200, 800)])
  drag_along(tab, [(500, 250), (800, 800)])
  drag_along(tab, [(200, 800), (800, 800)])
  expect_gem(tab, [(500, 250), (200, 800), (800, 800)])
  expect status(tab).ends_with("· 1 top")
}

test "a crown keeps its notches, though one stroke is drawn toward the loose end" {
  tab = open_tab("/")
  drag_along(tab, [(300, 400), (300, 700), (700, 700)])
  drag_along(tab, [(700, 400), (620, 550), (700, 700)])
  drag_along(tab, [(300, 400), (400, 500), (500, 350), (600, 460), (700, 400)])
  expect_gem(tab, [
    (300, 400), (300, 700), (700, 700), (620, 550), (700, 400), (600, 460), (500, 350), (400, 500),
  ])
  expect status(tab).ends_with("· 1 top")
}

test "a stroke from the ring moves the ring, and Undo, Redo and a reload keep track of it" {
  left_lobe = heart[7..].reversed()
  joined = heart[..6].reversed() + left_lobe
  tab = open_tab("/")
  drag_along(tab, heart[..6])
  drag_along(tab, heart[..1] + left_lobe)
  expect status(tab) == still_open
  expect_ink(tab, joined)
  tab.click("Undo")
  expect_ink(tab, heart[..6])
  tab.click("Redo")
  expect_ink(tab, joined)
  tab.reload()
  expect_ink(tab, joined)
  tab.click("Close shape")
  expect_gem(tab, joined)
  expect status(tab).ends_with("· 1 top")
}

test "a stroke is shown as it will be joined, and Escape keeps it that way for Undo" {
  tab = open_tab("/")
  drag_along(tab, square[..2])
  press_at(tab, 300, 300)
  move_through(tab, [(300, 700)])
  expect_ink(tab, [(700, 300), (300, 300), (300, 700)])
  tab.press("escape")
  tab.pointer_up()
  tab.click("Undo")
  expect_ink(tab, [(700, 300), (300, 300), (300, 700)])
}

test "a stroke that's far from both ends is joined straight to the loose one" {
  tab = open_tab("/")
  drag_along(tab, square[..2])
  drag_along(tab, square[2..4])
  expect_ink(tab, square[..4])
  tab.click("Close shape")
  expect_gem(tab, square[..4])
}

test "Escape drops a stroke, even while the pointer is down" {
  tab = open_tab("/")
  press_at(tab, 300, 300)
  move_through(tab, square[1..3])
  tab.press("escape")
  move_through(tab, square[3..])
  tab.pointer_up()
  expect status(tab) == heart_figures
  tab.click("Undo")
  expect tab.attribute(css(".ink .line"), "d") == "M300 300L700 300L700 700"
}

test "a second finger doesn't draw, and an interrupted stroke is dropped" {
  tab = open_tab("/")
  tab.finger_down(css("#tray"), 300.0, 300.0)
  tab.finger_move(css("#tray"), 700.0, 300.0)
  tab.finger_down(css("#tray"), 500.0, 800.0, finger: 2)
  tab.finger_move(css("#tray"), 600.0, 800.0, finger: 2)
  tab.finger_up(finger: 2)
  expect tab.attribute(css(".way-back"), "d") == "M700 300L300 300"
  tab.cancel_touch()
  expect status(tab) == heart_figures
  tab.click("Redo")
  expect tab.attribute(css(".way-back"), "d") == "M700 300L300 300"
}

test "a shape can be tapped out with the keyboard alone" {
  tab = still_tab("/")
  press_keys(tab, [("tab", 2), ("enter", 1)])
  for way in ["right", "down", "left", "up"] { press_keys(tab, [(way, 8), ("enter", 1)]) }
  expect status(tab) == square_figures
  expect_gem(tab, [(500, 500), (700, 500), (700, 700), (500, 700)])
}

test "the keys put a corner wherever they lead on the tray, and leave the lamp alone" {
  set_time_limit(2m)
  var rng = random.new(each(0..3))
  tab = still_tab("/")
  tab.focus(css(".nib"))
  var x = 500, y = 500
  for (key, right, down) in [("left", -1, 0), ("down", 0, 1), ("right", 1, 0), ("up", 0, -1)] {
    (steps, fine_steps) = (rng.between(8, 28), rng.below(3))
    press_keys(tab, [(key, steps), ("shift+{key}", fine_steps), (["enter", "space"][steps % 2], 1)])
    distance = 25 * steps + 5 * fine_steps
    (x, y) = ((x + right * distance).clamp(0, 1000), (y + down * distance).clamp(0, 1000))
    expect tab.count(css(".ink .tap[cx='{x}'][cy='{y}']")) == 1
  }

  expect lamp_place(tab) == "translate(190 130)"
}

test "a shape that's too small is refused, and the gem stays" {
  tab = open_tab("/")
  drag_along(tab, [(300, 300), (330, 300), (330, 330), (300, 300)])
  expect status(tab) == "That’s too small to cut. Draw a bigger, wider shape."
  expect tab.count(css(".facets path, .tops path")) == 121
  tab.set_frame_rate(2)
  wait(9s)
  expect status(tab) == heart_figures
}

test "a square of 50 by 50 is cut, and one that's a unit narrower is too small" {
  tab = still_tab("/")
  tap_box(tab, 400, 400, 450, 450)
  expect_square(tab, 400, 450)
  tap_box(tab, 400, 400, 449, 450)
  expect status(tab) == "That’s too small to cut. Draw a bigger, wider shape."
  expect_outline(tab, box(400, 400, 450, 450))
}

test "a line with too many corners says so and leaves the gem, and Undo brings back its sketch" {
  set_time_limit(60s)
  tab = still_tab("/")
  tap_box(tab, 300, 300, 700, 700)
  drag_along(tab, shading(60))
  tab.click("Close shape")
  expect status(tab) == "That has too many corners to cut. Try a simpler shape."
  expect_outline(tab, box(300, 300, 700, 700))
  tab.click("Undo")
  expect_ink(tab, shading(60))
}

test "a square that's shaded in one stroke is cut, or said to have too many corners" {
  set_time_limit(60s)
  tab = still_tab("/")
  drag_along(tab, shading(each(100, 50, 30)))
  tab.click("Close shape")
  expect status(tab).contains(" edges · ") or status(tab).contains("too many corners")
}

test "a line that's too tangled says so and leaves the gem, and Undo brings back its sketch" {
  set_time_limit(2m)
  (is_hole, comes_back) = each((false, false), (true, true))
  tab = plain_box_tab()
  before = work_on(tab)
  if is_hole { tab.click("Cut a hole") }
  path = List.filled_by(310, i => if i % 2 == 0 { (20, 20 + i / 4) } else { (980, 980) })
  drag_along(tab, path + path[..Int(comes_back)])
  if not comes_back { tab.click("Close shape") }
  expect status(tab) == "That line is too tangled to cut. Try a shorter one."
  expect work_on(tab) == before
  tab.click("Undo")
  expect_ink(tab, path + path[..Int(comes_back)])
  expect is_cutting_hole(tab) == is_hole
}
