// A break in the workday, from its fields to the figures, the blind and the advice.
import test_tabs { css, role }
import ./testing/controls { enter, enter_both_sleeps, enter_hours }
import ./testing/figures { june_in_tromso, suggested, totals, warnings }
import ./testing/pictures { shutter_at }
import ./testing/pointers { open_page }

with test_tabs

test "a lunch break frees its hours, and changes the advice for winter" {
  set_time_limit(120s)
  tab = open_page()
  tab.click("Best in winter")
  expect not tab.is_checked("Break") and suggested(tab)[1] == "Start 2 h later, at 11:00."
  tab.click("Break")
  expect tab.value("Break from") == "12:00" and tab.value("Break to") == "13:00"
  expect totals(tab)[0] == "2,174 h" and june_in_tromso(tab) == 300
  expect tab.texts(css("#there .facts b"))[1] == "48 days"
  expect suggested(tab)[1] == "Start 45 min earlier, at 08:15."
  expect tab.texts(css("#there .suggestion em")) == ["122 sunny minutes"]
  tab.click(role(:tab, "Lisbon"))
  expect tab.texts(css("tbody tr:last-child > *"))[3] == "2,088 h 00 min"
  tab.click("Break")
  expect totals(tab) == ["1,913 h", "1,806 h"]
}

test "a break is a gap in the blind, which a shift moves, and changing it ends the trial" {
  set_time_limit(120s)
  tab = open_page()
  tab.click("Break")
  gap: List<Text> = ["work", "open", "open", "work"]
  expect [11.8, 12.2, 12.8, 13.2].map(hour => shutter_at(tab, 9, 15, hour)) == gap
  tab.type("Try a shift", "120")
  expect [13.8, 14.2, 14.8, 15.2].map(hour => shutter_at(tab, 9, 15, hour)) == gap
  expect shutter_at(tab, 9, 15, 12.5) == "work" and june_in_tromso(tab) == 300
  enter(tab, "Break to", "12:30")
  expect tab.value("Try a shift") == "0" and june_in_tromso(tab) == 278 + 11
}

test "a day that has no room for the break is named, and can have none, or its own" {
  set_time_limit(120s)
  tab = open_page()
  tab.click("Break")
  tab.click("Some days are different…")
  enter(tab, "Friday's work to", "13:00")
  expect tab.texts(warnings) == [
    "Work on Fri gets no break. A break has to begin after work begins, and end before it ends.",
  ]
  expect totals(tab)[0] == "2,332 h"
  tab.click("Friday's break")
  expect tab.count(warnings) == 0 and totals(tab)[0] == "2,332 h"
  tab.click("Friday's break")
  enter_hours(tab, "Friday's break", "10:30", "11:00")
  expect tab.count(warnings) == 0 and totals(tab)[0] == "2,358 h" and june_in_tromso(tab) == 314
}

test "a day's own break needs no usual one, and goes with the day's other hours" {
  set_time_limit(120s)
  tab = open_page()
  tab.click("Some days are different…")
  expect tab.count(css("dialog [type=checkbox]")) == 5
  tab.click("Monday's break")
  tab.click("Done")
  expect june_in_tromso(tab) == 278 + 4
  tab.click("Break")
  tab.click("Different on Mon…")
  tab.click("Tuesday's break")
  expect june_in_tromso(tab) == 300 - 5
  tab.click("Use the usual hours")
  tab.click("Replace my hours")
  expect june_in_tromso(tab) == 300 and tab.is_checked("Tuesday's break")
}

test "equal times are no break, with no warning, and their fields stay" {
  set_time_limit(120s)
  tab = open_page()
  tab.click("Break")
  enter(tab, "Break from", "20:00")
  expect tab.has_text(warnings, "Work on Mon, Tue, Wed, Thu and Fri gets no break.")
  enter(tab, "Break to", "20:00")
  expect tab.count(warnings) == 0 and totals(tab) == ["1,913 h", "1,806 h"]
  expect tab.value("Break from") == "20:00"
}

test "a night shift's break may run past midnight" {
  set_time_limit(120s)
  tab = open_page()
  enter_hours(tab, "Work", "22:00", "06:00")
  enter_both_sleeps(tab, "08:00", "15:00")
  expect june_in_tromso(tab) == 312 and totals(tab)[0] == "1,886 h"
  tab.click("Break")
  enter_hours(tab, "Break", "23:30", "00:30")
  expect june_in_tromso(tab) == 334 and totals(tab)[0] == "1,886 h" and tab.count(warnings) == 0
}
