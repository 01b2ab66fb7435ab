import test_tabs
import ../testing/controls { enter, travel }
import ../testing/figures { june_in_tromso }
import ../testing/pictures { shutter_at }
import ../testing/pointers { open_page }

with test_tabs

test "a day off adds its hours to the jars, and a second click takes them back" {
  set_time_limit(120s)
  tab = open_page()
  tab.click("Friday")

  // Each of four Fridays loses nine hours of work and travel, and gains half an hour of sleep.
  expect june_in_tromso(tab) == 278 + 34
  expect tab.attribute("Friday", "aria-pressed") == "false"
  tab.click("Friday")
  expect june_in_tromso(tab) == 278
}

test "each of the usual hours changes the count" {
  set_time_limit(120s)
  tab = open_page()
  enter(tab, "Work to", "16:00")
  expect june_in_tromso(tab) == 278 + 22
  enter(tab, travel, "0")
  expect june_in_tromso(tab) == 278 + 44
  enter(tab, "Sleep before a workday from", "22:30")
  expect june_in_tromso(tab) == 278 + 33
  enter(tab, "Sleep before a day off to", "10:30")
  expect june_in_tromso(tab) == 278 + 17
  expect [15.8, 16.2, 22.7].map(hour => shutter_at(tab, 9, 15, hour)) == ["work", "open", "sleep"]
}
