// The page's other tests are in app_tests/, which has a file for each subject.
import test_tabs { open_tab }

with test_tabs

test "the page survives being used at random" {
  set_time_limit(2m)
  tab = open_tab("/")
  tab.set_frame_rate(2)
  tab.run_random_steps(40)
}
