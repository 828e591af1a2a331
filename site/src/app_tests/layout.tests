// How the page fits its window.
import test_tabs { BrowserTab, css, open_tab }
import ./examples { no_room, square }
import ./screen { status }
import ./tabs { still_tab, tap_at, tap_box }

with test_tabs

const small_windows: List<(Int, Int)> = [
  (640, 360), (667, 375), (739, 360), (932, 430), (1280, 599), (640, 599), (739, 599), (640, 600),
  (739, 600), (739, 1000), (540, 540), (320, 568), (360, 640), (430, 932),
]

fn is_in_view(tab: BrowserTab, target: Str, width: Int, height: Int) -> Bool {
  bounds = tab.bounding_box(target)
  0.0 <= bounds.x
    and 0.0 <= bounds.y
    and bounds.x + bounds.width <= F64(width)
    and bounds.y + bounds.height <= F64(height)
}

test "the page fits a phone, a tablet and a laptop" {
  tab = open_tab("/")
  tab.click("Keep this gem")
  for width in [320, 390, 768, 1280] {
    tab.resize(width, 800)
    expect not tab.overflows_horizontally(css("html"))
  }
}

// The sizes lie to either side of each change of layout.
test "from 740 by 600 up, the tray, the caption and its buttons are on the first screen" {
  set_time_limit(3m)
  tab = still_tab("/", has_touch_screen: each(false, true))
  tab.click("Cut a hole")

  // These leave the caption with its most buttons, and with its longest words.
  if each(false, true) { tap_at(tab, square[..2]) } else { tap_box(tab, 10, 300, 300, 600) }
  for width in [740, 800, 900, 1024, 1151, 1152, 1300, 1920] {
    for height in [600, 640, 700, 768, 900, 1200] {
      tab.resize(width, height)
      for target in ["#tray", ".caption p", ".caption .row", ".caption button:last-child"] {
        expect is_in_view(tab, css(target), width, height)
      }

      // The caption is under the tray, and not over it.
      tray = tab.bounding_box(css("#tray"))
      expect tray.width >= 400.0 and tab.bounding_box(css(".caption p")).y >= tray.y + tray.height
      expect not tab.overflows_horizontally(css(".caption .row"))
    }
  }
}

test "in a smaller window the whole tray fits, with room for a finger to scroll by" {
  set_time_limit(2m)
  tab = still_tab("/", has_touch_screen: true)
  for (width, height) in small_windows {
    tab.resize(width, height)
    tray = tab.bounding_box(css("#tray"))
    (beside, below) = (F64(width) - tray.x - tray.width, F64(height) - tray.height)
    expect min(tray.x, min(beside, below)) >= 0.0 and max(beside, below) >= 88.0
    expect tray.width >= 280.0 and not tab.overflows_horizontally(css("html"))
  }
}

test "Smaller and Larger are on the first screen of a phone or a laptop" {
  tab = still_tab("/")
  for (width, height) in [(360, 640), (390, 664), (1024, 700), (1280, 600), (1440, 800)] {
    tab.resize(width, height)
    for button in ["Smaller", "Larger"] {
      bounds = tab.bounding_box(button)
      expect bounds.y + bounds.height <= F64(height) and bounds.x + bounds.width <= F64(width)
    }
  }
}

test "the tray, its caption and a refusal are in view on a small laptop, or a phone" {
  set_time_limit(2m)
  (width, height) = each((1024, 768), (1024, 700), (1100, 900), (667, 375), (844, 390), (390, 800))
  tab = still_tab("/")
  tab.resize(width, height)
  for target in [css("#tray"), css(".caption p"), "Undo", "Cut a hole"] {
    expect is_in_view(tab, target, width, height)
  }

  tap_box(tab, 50, 300, 950, 700)
  tab.click("Larger")
  expect status(tab) == no_room and is_in_view(tab, css(".caption .warning"), width, height)
}

test "however far the page is scrolled to press Larger, its refusal is in view" {
  set_time_limit(3m)
  tab = still_tab("/")
  tab.click("Larger")
  for (width, height) in small_windows + [(740, 600), (1024, 768), (1440, 600)] {
    tab.resize(width, height)
    for top in [0.0, F64(height) - tab.bounding_box("Larger").height] {
      tab.scroll_by(css(".size"), 0.0, tab.bounding_box("Larger").y - top)
      tab.press_in("Larger", "enter")
      expect status(tab) == no_room and is_in_view(tab, css(".caption .warning"), width, height)
    }
  }
}
