import test_tabs { css }
import ../rules/plan { Plan }
import ../rules/samples { split_day }
import ../testing/controls { enter, move_to }
import ../testing/figures { totals }
import ../testing/pictures { is_golden }
import ../testing/plans { link_to }
import ../testing/pointers { open_page }

with test_tabs

test "picking a city brings its coordinates and its clocks" {
  set_time_limit(120s)
  tab = open_page()
  move_to(tab, "lond")
  expect tab.value("Moving to") == "London"
  expect tab.texts(css("#there summary")) == ["51.5°N 0.1°W · UTC · European summer time"]
  expect totals(tab) == ["1,913 h", "1,811 h"]
}

test "a southern year is an hourglass too, with June at its waist" {
  set_time_limit(120s)
  tab = open_page()
  move_to(tab, "Sydney")
  expect tab.texts(css("#there .jar-labels li"))[0] == "Jan 203"
  expect tab.texts(css("#there .jar-labels li"))[5] == "Jun 100"
  expect is_golden(tab, "there", 12, 21, 19.0, top_month: 1)
  expect not is_golden(tab, "there", 6, 21, 19.0, top_month: 1)
}

test "a city that's behind UTC has its sun at the right hours" {
  set_time_limit(120s)
  tab = open_page()
  move_to(tab, "New York")

  // The sun is up from 07:16 to 16:32 at midwinter.
  expect [7.0, 7.5, 16.3, 16.8].map(hour => is_golden(tab, "there", 12, 21, hour))
    == [false, true, true, false]
}

test "a search that finds nothing is dropped when the field is left" {
  set_time_limit(120s)
  tab = open_page()
  tab.type("Moving to", "Atlantis")
  expect tab.has_text(css("#there"), "That isn't in the list.")
  tab.press("enter")
  tab.press("tab")
  expect tab.value("Moving to") == "Tromsø"
}

test "Enter in a field that hasn't been typed in keeps its city" {
  set_time_limit(120s)
  tab = open_page()
  tab.click("Moving to")
  tab.press("enter")
  expect tab.value("Moving to") == "Tromsø"
}

test "a longitude that doesn't suit the time zone is queried" {
  set_time_limit(120s)
  tab = open_page()
  tab.click(css("#there summary"))
  enter(tab, "Longitude, °E", "-75")
  expect tab.has_text(css("#there .alert"), "6 hours from the sun's")
  tab.type("Standard time", "UTC−5")
  expect tab.count(css("#there .alert")) == 0
}

test "the clocks can change on dates of one's own" {
  set_time_limit(120s)
  tab = open_page()
  tab.click(css("#here summary"))
  tab.type("Clock changes", "Summer time on my own dates")
  tab.type("Forward an hour: month", "Feb")
  tab.type("Back an hour: month", "Jun")
  expect tab.value("Back an hour: day") == "30"
  tab.type("Back an hour: day", "10")

  // On its real clocks, Lisbon's sun sets at 18:29 on 1 March, and at 21:05 on 21 June.
  expect is_golden(tab, "here", 3, 1, 19.0) and not is_golden(tab, "here", 6, 21, 20.5)
}

test "a link's offset is shown even if no country uses it" {
  set_time_limit(120s)
  tab = open_page(address: link_to(Plan { ..Plan.example(), here: split_day }))
  tab.click(css("#here summary"))
  expect tab.value("Standard time") == "-90"
}
