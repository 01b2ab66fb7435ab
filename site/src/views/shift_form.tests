import test_tabs
import ../visiting { enter, open_page }

with test_tabs

test "the left key goes back to usual hours that overlap sleep" {
  set_time_limit(120s)
  tab = open_page()
  enter(tab, "Sleep before a workday to", "09:30")
  tab.press_in("Try a shift", "right")
  expect tab.value("Try a shift") == "60"
  tab.press("left")
  expect tab.value("Try a shift") == "0"
}
