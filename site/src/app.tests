// The page's other tests are in app_tests/, which has a file for each subject.
import test_tabs { open_tab }
import ./app_tests/screen { status }
import ./app_tests/tabs { press_keys }

with test_tabs

test "the page survives being used at random" {
  set_time_limit(2m)
  tab = open_tab("/")
  tab.set_frame_rate(2)
  tab.run_random_steps(40)
}

test "the first gem in README.md comes out as it says" {
  set_time_limit(60s)
  tab = open_tab("/")
  tab.set_frame_rate(2)
  press_keys(tab, [("tab", 2), ("enter", 1)])
  for way in ["right", "down", "left", "up"] { press_keys(tab, [(way, 8), ("enter", 1)]) }
  expect status(tab) == "4 edges · 25 facets · 1 top"
  tab.type("Tiers", "4")
  expect status(tab) == "4 edges · 49 facets · 1 top"
  tab.click("Keep this gem")
  expect tab.is_visible("Open gem 1, ruby")
}
