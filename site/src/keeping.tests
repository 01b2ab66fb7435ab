// Making a tried shift the usual hours.
import test_tabs { BrowserTab, css }
import ./rules/advice { Limits }
import ./rules/plan { Plan }
import ./rules/schedule { Day, Hours }
import ./testing/controls {
  bar, edit_week_in, enter, enter_both_sleeps, enter_hours, keep_button, take_link, travel,
  try_button, try_suggestion, week_switch,
}
import ./testing/figures { hours_shown, suggested, totals }
import ./testing/pictures { point_at_day }
import ./testing/plans { link_to, night_worker, offer, open_with_saved }
import ./testing/pointers { open_page }

with test_tabs

// How many of those buttons each place has.
fn buttons(tab: BrowserTab) -> List<Int> {
  ["here", "there"].map(side => tab.count(keep_button(side)))
}

fn limits(tab: BrowserTab) -> List<Text> {
  ["Earlier by up to", "Later by up to"].map(label => tab.value(label))
}

fn expect_late_start(tab: BrowserTab) {
  expect hours_shown(tab, "Work") == "11:00 to 19:00" and totals(tab) == ["2,095 h", "1,950 h"]
  expect buttons(tab) == [0, 0] and tab.value("Try a shift") == "0"
  expect limits(tab) == ["240", "0"] and suggested(tab) == ["Keep your hours.", "Keep your hours."]
}

test "either place keeps a suggestion, which is saved, goes in a link and can be moved back" {
  set_time_limit(300s)
  (tab, side) = (open_page(), each("here", "there"))
  expect buttons(tab) == [0, 0]
  try_suggestion(tab, "here")
  expect buttons(tab) == [1, 1]
  tab.click(keep_button(side))
  expect_late_start(tab)
  tab.reload()
  expect_late_start(tab)
  link = take_link(tab)
  tab.type("Try a shift", "-120")
  tab.click(keep_button(side))
  expect totals(tab) == ["1,913 h", "1,806 h"] and tab.is_disabled("Start over")
  tab.visit(link)
  expect_late_start(tab)
}

test "the break moves too, and so do a day's own hours, and a day with no break has none" {
  set_time_limit(120s)
  tab = open_page()
  tab.click("Break")
  tab.click("Some days are different…")
  tab.click("Wednesday's break")
  enter(tab, "Friday's work to", "13:00")
  enter_hours(tab, "Friday's break", "10:30", "11:00")
  tab.click("Done")
  tab.type("Try a shift", "-90")
  expect tab.texts(css("#here .keep p")) == ["Trying 1 h 30 min earlier."]
  tab.click(keep_button("here"))
  expect hours_shown(tab, "Work") == "07:30 to 15:30"
    and hours_shown(tab, "Break") == "10:30 to 11:30"
  expect totals(tab) == ["2,380 h", "2,122 h"] and limits(tab) == ["30", "210"]
  tab.click("Different on Wed and Fri…")
  expect hours_shown(tab, "Friday's work") == "07:30 to 11:30"
  expect hours_shown(tab, "Friday's break") == "09:00 to 09:30"
  expect not tab.is_checked("Wednesday's break")
}

test "a chart's shift moves a day that's switched off, and no limit goes above four hours" {
  set_time_limit(120s)
  tab = open_page()
  tab.click("Saturday")
  tab.click("Some days are different…")
  enter_hours(tab, "Saturday's work", "10:00", "14:00")
  tab.click("Done")
  tab.click("Saturday")
  for label in ["Earlier by up to", "Later by up to"] { tab.type(label, "4 h") }
  tab.click(bar("there", 60))
  tab.click(keep_button("there"))
  expect totals(tab) == ["1,981 h", "1,862 h"] and limits(tab) == ["240", "180"]
  tab.click("Saturday")
  expect totals(tab) == ["1,783 h", "1,688 h"]
  tab.click("Different on Sat…")
  expect hours_shown(tab, "Saturday's work") == "11:00 to 15:00"
}

test "a dragged shift may take the end of work past midnight" {
  set_time_limit(120s)
  tab = open_page()
  enter_hours(tab, "Work", "15:00", "23:00")
  enter_both_sleeps(tab, "03:00", "10:00")
  point_at_day(tab, "here", 9, 15, hour: 18.0)
  tab.pointer_down()
  point_at_day(tab, "here", 9, 15, hour: 19.5)
  tab.pointer_up()
  tab.click(keep_button("here"))
  expect hours_shown(tab, "Work") == "16:30 to 00:30" and totals(tab) == ["2,534 h", "2,297 h"]
  expect suggested(tab) == ["Start 30 min later, at 17:00.", "Start 30 min later, at 17:00."]
}

test "a shift can be kept by keyboard, and the focus stays in its suggestion" {
  set_time_limit(120s)
  tab = open_page()
  tab.press_in(try_button("here"), "enter")
  tab.press("tab")
  expect tab.is_focused(keep_button("here"))
  tab.press(each("enter", "space"))
  expect_late_start(tab)
  expect tab.is_focused(css("#here .keep"))
}

test "with two weeks a place keeps its own shift, and the other's week and trial go on" {
  set_time_limit(120s)
  tab = open_with_saved(offer())
  try_suggestion(tab, "there")
  expect buttons(tab) == [0, 1]
  try_suggestion(tab, "here")
  edit_week_in(tab, "Lisbon")
  tab.click(keep_button("there"))
  expect buttons(tab) == [1, 0] and totals(tab) == ["2,095 h", "2,122 h"]
  expect hours_shown(tab, "Work") == "09:00 to 17:00" and limits(tab) == ["120", "120"]
  expect tab.value("Try a shift") == "120"
  expect tab.has_text(css(".headline"), "an extra 27 hours")
  expect tab.has_text(css(".headline"), "That's with work 2 h later in Lisbon.")
  edit_week_in(tab, "Tromsø")
  expect hours_shown(tab, "Work") == "10:00 to 17:30"
    and hours_shown(tab, "Break") == "13:30 to 14:00"
  expect tab.value("Try a shift") == "0" and tab.value(travel) == "15"
  tab.reload()
  expect tab.has_text(css(".headline"), "an extra 209 hours")
}

test "the present place's kept shift leaves the new place's week and trial alone too" {
  set_time_limit(120s)
  tab = open_with_saved(offer())
  for side in ["there", "here"] { try_suggestion(tab, side) }
  edit_week_in(tab, "Tromsø")
  tab.click(keep_button("here"))
  expect buttons(tab) == [0, 1] and totals(tab) == ["2,095 h", "2,122 h"]
  expect hours_shown(tab, "Work") == "08:00 to 15:30" and limits(tab) == ["120", "120"]
  expect tab.value("Try a shift") == "120"
}

test "a second week that's switched off stays as it was" {
  set_time_limit(120s)
  (tab, side) = (open_with_saved(offer()), each("here", "there"))
  tab.click(week_switch)
  try_suggestion(tab, side)
  tab.click(keep_button(side))
  expect_late_start(tab)
  tab.click(week_switch)
  expect hours_shown(tab, "Work") == "08:00 to 15:30" and limits(tab) == ["120", "120"]
  expect totals(tab) == ["2,095 h", "2,081 h"]
}

test "a shift that's kept in a link's plan isn't saved" {
  set_time_limit(120s)
  tab = open_with_saved(offer())
  saved = tab.stored(:local, "plan")
  tab.visit(link_to(Plan.example()))
  try_suggestion(tab, "here")
  tab.click(keep_button("here"))
  expect_late_start(tab)
  tab.click("Go to my own plan")
  expect totals(tab) == ["1,913 h", "2,081 h"] and tab.stored(:local, "plan") == saved
}

test "a shift is kept once, even with a double click, and with another tab trying it too" {
  set_time_limit(120s)
  tabs = [open_page(), open_page()]
  for tab in tabs { tab.type("Try a shift", "60") }
  tabs[0].double_click(keep_button("here"))
  for tab in tabs {
    expect hours_shown(tab, "Work") == "10:00 to 18:00" and limits(tab) == ["180", "60"]
    expect buttons(tab) == [0, 0] and totals(tab) == ["1,981 h", "1,862 h"]
  }
}

const warning = css("#here .suggestion .alert")

fn expect_refusal_in(tab: BrowserTab, side: Str, days: Str) {
  expect tab.is_disabled(keep_button(side))
  expect tab.has_text(css("#{side} .keep"), ", across midnight.")
  expect tab.texts(css("#{side} .suggestion .alert")) == [
    "This takes the start of work on {days} across midnight, so it can't be kept. Enter these hours and their days by hand instead.",
  ]
}

fn expect_refusal(tab: BrowserTab, days: Str) {
  for side in ["here", "there"] { expect_refusal_in(tab, side, days) }
}

test "a start that crosses midnight is refused either way, but can be typed" {
  set_time_limit(120s)
  tab = open_page(address: link_to(night_worker()))
  tab.type("Try a shift", "45")
  expect tab.count(warning) == 0
  tab.type("Try a shift", "60")
  expect_refusal(tab, "Mon, Tue, Wed, Thu and Fri")
  enter_hours(tab, "Work", "00:00", "06:00")
  expect hours_shown(tab, "Work") == "00:00 to 06:00" and tab.count(css(".alert")) == 0
  tab.type("Try a shift", "-15")
  expect_refusal(tab, "Mon, Tue, Wed, Thu and Fri")
}

test "a start that crosses midnight is refused for that, even if typing it would overlap sleep" {
  set_time_limit(120s)
  var nights = night_worker()
  nights.schedule.set_sleep_on(0, Hours { from: 0, to: 8 * 60 })
  tab = open_page(address: link_to(nights))
  tab.type("Try a shift", "120")
  expect tab.value("Try a shift") == "120"
  expect_refusal(tab, "Mon, Tue, Wed, Thu and Fri")
  tab.type("Try a shift", "45")
  tab.click(keep_button("here"))
  expect hours_shown(tab, "Work") == "23:45 to 05:45" and tab.count(css(".alert")) == 0
}

test "with two weeks, a start across midnight only stops its own place's shift" {
  set_time_limit(120s)
  tab = open_page()
  tab.click(week_switch)
  enter_hours(tab, "Work", "23:00", "07:00")
  enter_both_sleeps(tab, "11:00", "18:00")
  for side in ["here", "there"] { tab.click(bar(side, 60)) }
  expect totals(tab) == ["1,981 h", "1,821 h"]
  expect tab.is_enabled(keep_button("here")) and tab.count(warning) == 0
  expect_refusal_in(tab, "there", "Mon, Tue, Wed, Thu and Fri")
  tab.click(keep_button("here"))
  expect totals(tab) == ["1,981 h", "1,821 h"] and buttons(tab) == [0, 1]
  expect_refusal_in(tab, "there", "Mon, Tue, Wed, Thu and Fri")
  tab.reload()
  expect totals(tab) == ["1,981 h", "1,932 h"]
}

fn enter_late_friday(tab: BrowserTab) {
  enter_hours(tab, "Work", "18:00", "02:00")
  enter_both_sleeps(tab, "10:00", "16:00")
  tab.click("Some days are different…")
  enter_hours(tab, "Friday's work", "23:00", "07:00")
  tab.click("Done")
}

test "a shift that would put Friday's work on Thursday's can't be kept, unless Friday is off" {
  set_time_limit(300s)
  tab = open_page()
  enter_late_friday(tab)
  tab.type("Try a shift", "60")
  expect totals(tab) == ["1,962 h", "2,102 h"]
  expect_refusal(tab, "Fri")
  tab.type("Try a shift", "45")
  expect totals(tab) == ["1,939 h", "2,096 h"] and tab.count(warning) == 0
  tab.click(keep_button("there"))
  expect hours_shown(tab, "Work") == "18:45 to 02:45" and totals(tab) == ["1,939 h", "2,096 h"]
  tab.click("Start over")
  enter_late_friday(tab)
  tab.click("Friday")
  tab.type("Try a shift", "60")
  tab.click(keep_button("there"))
  expect hours_shown(tab, "Work") == "19:00 to 03:00" and totals(tab) == ["2,035 h", "2,275 h"]
}

fn enter_early_week(tab: BrowserTab) {
  enter_hours(tab, "Work", "02:00", "10:00")
  enter(tab, travel, "0")
  enter_both_sleeps(tab, "14:00", "21:00")
}

test "a start can be kept at 00:00, but not before it" {
  set_time_limit(300s)
  tab = open_page()
  enter_early_week(tab)
  try_suggestion(tab, "here")
  tab.click(keep_button("here"))
  expect hours_shown(tab, "Work") == "00:00 to 08:00" and totals(tab) == ["2,286 h", "2,367 h"]
  tab.click("Start over")
  enter_early_week(tab)
  tab.click("Some days are different…")
  enter_hours(tab, "Tuesday's work", "01:00", "09:00")
  tab.click("Done")
  expect suggested(tab) == ["Start 2 h earlier.", "Start 2 h earlier."]
  try_suggestion(tab, "here")
  expect totals(tab) == ["2,322 h", "2,388 h"]
  expect_refusal(tab, "Tue")
}

test "a shift that takes every start across midnight is still suggested and tried" {
  set_time_limit(120s)
  tab = open_page()
  enter_hours(tab, "Work", "00:00", "08:00")
  enter_both_sleeps(tab, "10:00", "17:00")
  expect suggested(tab) == ["Start 2 h earlier, at 22:00.", "Start 2 h earlier, at 22:00."]
  try_suggestion(tab, "there")
  expect totals(tab) == ["1,886 h", "1,913 h"] and tab.count(css(".alert")) == 2
  expect_refusal(tab, "Mon, Tue, Wed, Thu and Fri")
  tab.reload()
  expect totals(tab) == ["1,533 h", "1,725 h"]
}

test "the fullest plan keeps the furthest shift each way, and its figures are those that were tried" {
  set_time_limit(120s)
  var full = Plan { ..Plan.example(), limits: Limits { earlier: 240, later: 240 } }
  full.schedule.commute = 240
  full.schedule.usual_break = Hours { from: 720, to: 780 }
  for day in 0..7 {
    full.schedule.days[day] = Day {
      is_workday: true,
      own_work: Hours { from: 660 + day, to: 900 + day },
      own_sleep: Hours { from: 1430 + day, to: 120 + day },
      own_break: :taken(Hours { from: 750 + day, to: 790 + day }),
    }
  }

  full.switch_second_week(true)
  tab = open_page(address: link_to(full))
  usual = totals(tab)
  tab.click(bar("here", -240))
  tab.click(bar("there", 240))
  (tried, table_rows) = (totals(tab), tab.texts(css("tbody tr")))
  for side in ["here", "there"] { tab.click(keep_button(side)) }
  expect tried != usual and totals(tab) == tried and tab.texts(css("tbody tr")) == table_rows
  expect buttons(tab) == [0, 0] and limits(tab) == ["0", "240"]
}
