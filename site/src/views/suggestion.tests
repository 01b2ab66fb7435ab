import test_tabs { css, role, wait }
import ../testing/controls { bar, enter, move_to, try_button, try_suggestion }
import ../testing/figures { shift_shown, suggested, totals }
import ../testing/pictures { shutter_at }
import ../testing/pointers { open_page }

with test_tabs

test "each place is told its best shift, and what that rescues" {
  set_time_limit(120s)
  tab = open_page()
  expect suggested(tab) == ["Start 2 h later, at 11:00.", "Start 2 h later, at 11:00."]
  expect tab.has_text(css("#here .suggestion"), "a year, or about 182 hours.")
  expect tab.has_text(css("#there .suggestion"), "a year, or about 144 hours.")

  // The two sets of formulas round a few of the year's sunsets differently.
  shown = tab.texts(css("#here .suggestion em"))[0]
  minutes = shown.replace(",", "").replace(" sunny minutes", "").to_int() else 0
  expect (minutes - 10_902).abs() <= 10
}

test "the suggestion stops at the limits, and at sleep" {
  set_time_limit(120s)
  tab = open_page()
  tab.type("Later by up to", "Not at all")

  // Two hours earlier would gain more in Lisbon, but the commute would begin in bed.
  expect suggested(tab) == ["Start 1 h 30 min earlier, at 07:30.", "Keep your hours."]
  tab.type("Earlier by up to", "1 h")
  expect suggested(tab)[0] == "Start 1 h earlier, at 08:00."
}

test "winter is each hemisphere's own" {
  set_time_limit(120s)
  tab = open_page()
  move_to(tab, "Sydney")
  tab.click("Best in winter")
  expect tab.has_text(css("#here .suggestion"), "from November to January, or about 128 hours.")
  expect tab.has_text(css("#there .suggestion"), "from May to July, or about 130 hours.")
}

test "trying a shift moves the shutters and the totals, and can be undone" {
  set_time_limit(120s)
  tab = open_page()
  try_suggestion(tab, "here")
  expect totals(tab)[0] == "2,095 h"
  expect tab.has_text(css(".headline"), "That's with work 2 h later in both places.")
  expect [10.3, 10.7, 19.3, 19.7].map(hour => shutter_at(tab, 9, 15, hour))
    == ["open", "work", "work", "open"]
  expect suggested(tab)[0] == "Start 2 h later, at 11:00."
  expect tab.has_text(css("#here .suggestion"), "or about 182 hours.")
  expect tab.texts(try_button("here")) == ["Put it back"]
  tab.click(try_button("here"))
  expect totals(tab) == ["1,913 h", "1,806 h"]
}

test "the chart has each shift's gain, and only a possible one can be clicked" {
  set_time_limit(120s)
  tab = open_page()
  expect tab.count(css("#here .chart .overlaps_sleep")) == 10
  expect tab.count(css("#here .chart .past_limits")) == 8

  // In Lisbon, 30 minutes earlier loses 7 hours, an hour later gains 68, and two gain 182.
  bars = tab.bounding_boxes(css("#here .chart .possible span"))
  expect bars.size == 15
  expect (bars[10].height / bars[14].height).is_near(68.0 / 182.0, 0.01)
  expect bars[4].y.is_near(bars[14].y + bars[14].height, 0.5)
  tab.click(bar("here", 60))
  tab.click(bar("here", -240))
  expect totals(tab)[0] == "1,981 h"
}

test "each bar says what its shift would do, and the best and the tried are marked" {
  set_time_limit(120s)
  tab = open_page()
  expect tab.count(css("#here .chart button")) == 33
  expect tab.name_of(bar("here", -105)) == "1 h 45 min earlier: overlaps sleep"
  expect tab.name_of(bar("here", -30)).starts_with("30 min earlier: loses ")
  expect tab.name_of(css("#here .chart button.best")).starts_with("2 h later: gains 181 h")
  expect tab.name_of(bar("here", 135)).ends_with(", past your limits")
  expect tab.name_of(css("#here .chart button[aria-pressed=true]")) == "usual hours"
  tab.type("Try a shift", "60")
  expect tab.name_of(css("#here .chart button[aria-pressed=true]")).starts_with("1 h later: gains ")
}

test "the keys read a bar that's past the limits, and try one that's possible" {
  set_time_limit(120s)
  tab = open_page()
  tab.press_in(try_button("here"), "tab")
  for _ in 0..9 { tab.press("right") }
  wait(1s)
  expect tab.texts(role(:tooltip)) == [tab.name_of(bar("here", 135))]
  tab.press("left")
  tab.press("enter")
  expect shift_shown(tab) == "2 h later"
}

test "no new start is named if the days start at different times" {
  set_time_limit(120s)
  tab = open_page()
  tab.click("Some days are different…")
  enter(tab, "Friday's work from", "09:30")
  tab.click("Done")
  expect suggested(tab)[0] == "Start 2 h later."
}

test "hours that overlap sleep are moved clear of it, if they can be" {
  set_time_limit(120s)
  tab = open_page()
  enter(tab, "Sleep before a workday to", "10:30")
  expect suggested(tab)[1] == "Start 2 h later, at 11:00."
  expect tab.has_text(css("#there .suggestion"), "gets work clear of your sleep, at a cost of")
  tab.press_in("Try a shift", "right")
  expect tab.value("Try a shift") == "120"
  tab.press("home")
  expect tab.value("Try a shift") == "0"
  enter(tab, "Sleep before a workday to", "10:31")
  expect tab.has_text(
    css("#there .suggestion"),
    "No quarter-hour shift within your limits keeps work clear",
  )
}

test "getting clear of sleep says what it costs, even if that's nothing" {
  set_time_limit(120s)
  tab = open_page()
  enter(tab, "Sleep before a workday to", "10:30")
  said = tab.texts(css("#there .verdict p"))[0].cut_text("at a cost of ").1 else ""
  minutes = said.cut(' ').0.replace(",", "").to_int() else 0
  expect (minutes - 15_989).abs() <= 10
  move_to(tab, "Longyearbyen")
  tab.click("Best in winter")
  expect tab.has_text(css("#there .suggestion"), "at a cost of 0 sunny minutes from November")
}

test "with no work there's nothing to suggest" {
  set_time_limit(120s)
  tab = open_page()
  enter(tab, "Work to", "09:00")
  expect tab.has_text(css("#here .suggestion"), "There's no workday to move.")
  tab.type("Try a shift", "60")
  expect shift_shown(tab) == "usual hours"
}

test "the advice doesn't rule out a shift between the quarter hours, which isn't tried" {
  set_time_limit(120s)
  tab = open_page()

  // Ten minutes earlier would be clear of sleep, and would rescue 36 hours in Lisbon.
  enter(tab, "Work from", "07:00")
  enter(tab, "Work to", "15:00")
  enter(tab, "Sleep before a workday to", "06:20")
  expect tab.has_text(css("#here .verdict"), "No quarter-hour shift within your limits rescues")

  // Now only five to ten minutes earlier would be clear of it.
  enter(tab, "Sleep before a workday from", "15:25")
  expect tab.has_text(css("#here .suggestion"), "No quarter-hour shift within your limits keeps")
}

test "being told to keep one's hours reads as English" {
  set_time_limit(120s)
  tab = open_page()
  enter(tab, "Work from", "07:00")
  enter(tab, "Work to", "15:00")
  enter(tab, "Sleep before a workday to", "06:20")
  start = "Keep your hours. No quarter-hour shift within your limits rescues any sun"
  expect tab.texts(css("#here .verdict p")) == ["{start} over the year."]
  tab.click("Best in winter")
  expect tab.texts(css("#here .verdict p")) == ["{start} from November to January."]
}

test "each kind of advice ends with its period, for the year and for winter" {
  set_time_limit(300s)
  (field, text, for_year, for_winter) = each(
    (
      "Work to",
      "17:00",
      "minutes a year, or about 144 hours.",
      "minutes from November to January, or about 26 hours.",
    ),
    ("Later by up to", "Not at all", "any sun over the year.", "any sun from November to January."),
    ("Sleep before a workday to", "10:30", "minutes a year.", "minutes from November to January."),
  )

  tab = open_page()
  tab.type(field, text)
  tab.press("tab")
  for (goal, ending) in [("Best in winter", for_winter), ("Best all year", for_year)] {
    tab.click(goal)
    expect tab.texts(css("#there .verdict p"))[0].ends_with(ending)
  }
}
