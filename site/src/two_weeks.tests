// A week for each place, each with its own figures, advice and trial.
import test_tabs { BrowserTab, css, open_tab, role, wait }
import ./rules/plan { Plan }
import ./testing/controls {
  bar, edit_week_in, enter, enter_hours, move_to, take_link, travel, try_button, try_suggestion,
  week_switch,
}
import ./testing/figures { june_in_tromso, saved_plan, suggested, totals, warnings }
import ./testing/pictures { point_at_day, shutter_at }
import ./testing/plans { link_to, offer, open_with_saved }
import ./testing/pointers { Pointer, open_page }

with test_tabs

const headings = css("#controls h2")

// The shift that each place's chart marks as shown.
fn tried(tab: BrowserTab) -> List<Text> {
  ["here", "there"].map(side => tab.name_of(css("#{side} .chart [aria-pressed=true]")).cut(':').0)
}

test "each place's figures, blind, reading and table go by its own week" {
  set_time_limit(120s)
  tab = open_page(address: link_to(offer()))
  expect totals(tab) == ["1,913 h", "2,081 h"] and june_in_tromso(tab) == 311
  hours = [8.1, 11.75, 16.5]
  expect hours.map(hour => shutter_at(tab, 9, 15, hour)) == ["open", "work", "work"]
  expect hours.map(hour => shutter_at(tab, 9, 15, hour, side: "there")) == ["work", "open", "open"]

  // Each of 261 workdays has 7 hours' work and half an hour's travel.
  expect tab.texts(css("tbody tr:last-child > *"))[3] == "1,957 h 30 min"

  // That leaves 8 and a half of a June Wednesday's 16 waking hours.
  point_at_day(tab, "there", 6, 16)
  expect tab.has_text(css("#there .reading"), "Wed 16 Jun · 8 h 30 min of free sun")
  expect tab.has_text(css("#here .reading"), "Wed 16 Jun · 5 h 3 min of free sun")
}

test "each place is told its own start, and Try it moves that place alone" {
  set_time_limit(120s)
  tab = open_page(address: link_to(offer()))
  expect suggested(tab) == ["Start 2 h later, at 11:00.", "Start 2 h later, at 10:00."]
  try_suggestion(tab, "there")
  expect totals(tab) == ["1,913 h", "2,122 h"]
  expect ["here", "there"].flat_map(side => tab.texts(try_button(side)))
    == ["Try it", "Put it back"]
  try_suggestion(tab, "here")
  expect totals(tab) == ["2,095 h", "2,122 h"]
  try_suggestion(tab, "there")
  expect totals(tab) == ["2,095 h", "2,081 h"]
}

test "a chart and a drag move their own place alone, as far as its own sleep allows" {
  set_time_limit(120s)
  tab = open_page(address: link_to(offer()))
  tab.click(bar("there", 30))
  tab.click(bar("here", 60))
  expect tried(tab) == ["1 h later", "30 min later"]
  drags: List<(Text, List<Text>)> = [
    ("there", ["1 h later", "45 min earlier"]),
    ("here", ["1 h 30 min earlier", "30 min later"]),
  ]

  for (side, dragged) in drags {
    point_at_day(tab, side, 9, 15)
    tab.pointer_down()
    point_at_day(tab, side, 9, 15, hour: 6.0)
    expect tried(tab) == dragged
    tab.press("escape")
    tab.pointer_up()
    expect tried(tab) == ["1 h later", "30 min later"]
  }
}

test "the switch copies the week, and what's entered next is for the new place" {
  set_time_limit(120s)
  tab = open_page()
  expect not tab.is_checked(week_switch)
    and tab.texts(headings) == ["Your week", "Move the workday"]
  tab.click(week_switch)
  expect totals(tab) == ["1,913 h", "1,806 h"]
  expect tab.texts(headings) == ["Your week in Tromsø", "Move the workday in Tromsø"]
  enter_hours(tab, "Work", "08:00", "15:30")
  enter(tab, travel, "15")
  tab.click("Break")
  enter_hours(tab, "Break", "11:30", "12:00")
  expect totals(tab) == ["1,913 h", "2,081 h"] and june_in_tromso(tab) == 311
  edit_week_in(tab, "Lisbon")
  expect tab.texts(headings) == ["Your week in Lisbon", "Move the workday in Lisbon"]
  expect tab.value("Work from") == "09:00" and not tab.is_checked("Break")
}

test "a trial ends with its own place's limits or hours, and outlasts the other's" {
  set_time_limit(120s)
  tab = open_page(address: link_to(offer()))
  for side in ["there", "here"] { try_suggestion(tab, side) }
  edit_week_in(tab, "Tromsø")
  tab.type("Later by up to", "1 h")
  expect totals(tab) == ["2,095 h", "2,081 h"]
  tab.type("Later by up to", "1 h 30 min")
  expect tried(tab) == ["2 h later", "usual hours"]
  tab.press_in("Try a shift", "end")
  tab.press("left")
  expect tried(tab) == ["2 h later", "1 h 15 min later"] and tab.value("Try a shift") == "75"
  edit_week_in(tab, "Lisbon")
  expect tab.value("Later by up to") == "120" and tab.value("Try a shift") == "120"
  enter(tab, "Work to", "16:00")
  expect tried(tab) == ["usual hours", "1 h 15 min later"]
}

test "turning the switch ends every trial, in any tab, even if the weeks are the same" {
  set_time_limit(300s)
  (trying, other) = (open_page(), open_page())
  turning = if each(false, true) { other } else { trying }
  for _ in 0..3 {
    for side in ["here", "there"] { trying.click(bar(side, 60)) }
    expect tried(trying) == ["1 h later", "1 h later"]
    turning.click(week_switch)
    expect tried(trying) == ["usual hours", "usual hours"]
  }

  turning.click(week_switch)
  try_suggestion(trying, "there")
  expect tried(trying) == ["2 h later", "2 h later"]
}

test "nothing that's entered for one place changes the other's figures, advice or trial" {
  set_time_limit(300s)
  (city, edited, other) = each(("Lisbon", "here", "there"), ("Tromsø", "there", "here"))
  tab = open_page(address: link_to(offer()))
  try_suggestion(tab, other)
  edit_week_in(tab, city)
  kept = tab.texts(css("#{other}"))
  for (control, text) in [
    ("Try a shift", "30"),
    ("Later by up to", "Not at all"),
    ("Break", ""),
    ("Monday", ""),
    ("Work to", "14:00"),
    (travel, "5"),
    ("Sleep before a workday to", "07:45"),
    ("Sleep before a day off to", "11:00"),
    ("Friday's work to", "13:30"),
    ("Friday's sleep to", "07:15"),
    ("Use the usual hours", ""),
  ] {
    if control == "Friday's work to" { tab.click("Some days are different…") }
    before = tab.texts(css("#{edited}"))
    if text.is_empty() { tab.click(control) } else { tab.type(control, text) }
    if control == "Use the usual hours" { tab.click("Replace my hours") }
    tab.press("tab")
    expect tab.texts(css("#{edited}")) != before and tab.texts(css("#{other}")) == kept
  }
}

test "the aim is shared, and a change of city keeps both weeks" {
  set_time_limit(120s)
  tab = open_page(address: link_to(offer()))
  edit_week_in(tab, "Tromsø")
  tab.click("Best in winter")
  expect tab.texts(css(".verdict p")).count(it => it.contains("from November to January")) == 2
  move_to(tab, "Lisbon")
  expect tab.texts(headings)[0] == "Your week in Lisbon (new)" and tab.value(travel) == "15"
  edit_week_in(tab, "Lisbon (now)")
  expect tab.value(travel) == "30"
  move_to(tab, "Tromsø")
  expect totals(tab) == ["1,913 h", "2,081 h"]
}

test "each warning names its place, whichever week is being edited" {
  set_time_limit(120s)
  tab = open_page(address: link_to(offer()))
  edit_week_in(tab, "Tromsø")
  enter(tab, "Work from", "07:00")
  overlap = "Work or travel in Tromsø on Mon, Tue, Wed, Thu and Fri overlaps sleep. Those minutes count as sleep."
  expect totals(tab) == ["1,913 h", "1,962 h"] and tab.texts(warnings) == [overlap]
  edit_week_in(tab, "Lisbon")
  expect tab.texts(warnings) == [overlap] and suggested(tab)[0] == "Start 2 h later, at 11:00."
  tab.click("Some days are different…")
  tab.click("Monday's break")
  enter(tab, "Monday's work to", "09:00")
  shown = tab.texts(css("dialog .alert"))
  expect shown.size == 3 and shown[2] == overlap
  expect shown[0].starts_with("Work in Lisbon on Mon begins and ends")
  expect shown[1].starts_with("Work in Lisbon on Mon gets no break")
  tab.click("Done")
  tab.click(week_switch)
  expect tab.texts(warnings) == shown[..2].map(it => it.replace(" in Lisbon", ""))
}

test "what's left typed in one place's field never reaches the other's" {
  set_time_limit(120s)
  tab = open_page(pointer: :finger)
  tab.click(week_switch)
  lisbon = css("#controls [role=tab]", text: "Lisbon")
  pointer = each(Pointer.all)
  for typed in ["20", "300"] {
    tab.type(travel, typed)
    pointer.press(tab, lisbon)
    expect tab.value(travel) == "30" and tab.count(role(:alert)) == 0
    edit_week_in(tab, "Tromsø")
    expect tab.value(travel) == "20"
  }
}

test "a second week that's switched off is saved, goes in a link, and comes back with Undo" {
  set_time_limit(120s)
  tab = open_with_saved(offer())
  tab.click(week_switch)
  expect totals(tab) == ["1,913 h", "1,806 h"]
  link = take_link(tab)
  tab.reload()
  for each_tab in [tab, open_tab(link, browser: "friend")] {
    expect totals(each_tab) == ["1,913 h", "1,806 h"]
    each_tab.click(week_switch)
    expect totals(each_tab) == ["1,913 h", "2,081 h"]
  }

  tab.click("Start over")
  expect not tab.is_checked(week_switch) and not tab.is_checked("Break")
  expect saved_plan(tab) == Plan.example()
  tab.click("Undo")
  expect totals(tab) == ["1,913 h", "2,081 h"] and saved_plan(tab) == offer()
}

test "two tabs may each edit one of the weeks, and a trial ends just with its own" {
  set_time_limit(120s)
  (first, second) = (open_page(), open_page())
  first.click(week_switch)
  second.type("Try a shift", "60")
  first.click("Break")
  expect second.value("Try a shift") == "60" and not second.is_checked("Break")
  first.type("Try a shift", "30")
  second.click("Friday")
  expect first.value("Try a shift") == "30" and second.value("Try a shift") == "0"
  first.reload()
  expect june_in_tromso(first) == 300 and first.attribute("Friday", "aria-pressed") == "false"
}

test "Day by day closes if another tab switches its week off" {
  set_time_limit(120s)
  (tab, other) = (open_page(), open_page())
  tab.click(week_switch)
  tab.click("Some days are different…")
  expect tab.texts(css("dialog h2")) == ["Day by day in Tromsø"]
  other.click(week_switch)
  expect tab.count(css("dialog")) == 0
}

test "on a phone, the place's name stays in sight above its fields" {
  set_time_limit(120s)
  tab = open_page()
  move_to(tab, "Longyearbyen")
  tab.click(week_switch)
  tab.resize(340, 500)
  expect not tab.overflows_horizontally(css("html"))
  tab.scroll_by(css("html"), 0.0, tab.bounding_box(travel).y - 60.0)
  wait(1s)
  expect tab.bounding_box(week_switch).y < 0.0
  expect tab.bounding_box(css("h2", text: "Your week in Longyearbyen")).y == 0.0
  tab.click("Some days are different…")
  tab.focus("Sunday's sleep to")
  wait(1s)
  expect tab.bounding_box("Monday's sleep to").y < 0.0 <= tab.bounding_box(css("dialog h2")).y
  expect not tab.overflows_horizontally(css("dialog"))
}
