import test_tabs { BrowserTab, css, wait }
import ../rules/plan { Plan }
import ../rules/schedule { Day, Hours }
import ../testing/controls { edit_week_in, enter, take_link, week_switch }
import ../testing/figures { june_in_tromso, totals }
import ../testing/pictures { shutter_at }
import ../testing/plans { link_to }
import ../testing/pointers { open_page }

with test_tabs

test "a day can have its own hours, and be put back" {
  set_time_limit(120s)
  tab = open_page()
  tab.click("Some days are different…")
  enter(tab, "Friday's work to", "12:00")
  enter(tab, "Sunday's sleep to", "11:30")
  tab.click("Done")
  expect june_in_tromso(tab) == 278 + 4 * 5 - 4 * 3
  tab.click("Different on Fri and Sun…")
  tab.click("Use the usual hours")
  tab.click("Replace my hours")
  tab.press("escape")
  expect tab.count(css("dialog")) == 0 and june_in_tromso(tab) == 278
}

test "a day that's given its own hours and then switched off is a day off" {
  set_time_limit(120s)
  tab = open_page()
  tab.click("Some days are different…")
  enter(tab, "Friday's work to", "12:00")
  tab.click("Done")
  tab.click("Friday")
  expect june_in_tromso(tab) == 278 + 34
  expect shutter_at(tab, 9, 17, 10.0) == "open"
}

fn open_with_short_friday() -> BrowserTab {
  tab = open_page()
  tab.click("Some days are different…")
  enter(tab, "Friday's work to", "13:00")
  tab.click("Done")
  tab
}

test "a day's own work isn't called different while the day is switched off, and comes back" {
  set_time_limit(120s)
  tab = open_with_short_friday()
  tab.click("Friday")
  expect totals(tab) == ["2,326 h", "2,130 h"]
  tab.click("Some days are different…")
  expect tab.is_disabled("Use the usual hours")
  tab.click("Done")
  tab.click("Friday")
  expect tab.is_visible("Different on Fri…") and totals(tab) == ["2,124 h", "1,953 h"]
}

test "Day by day's heading covers none of the sentence under it, and stays in sight" {
  set_time_limit(120s)
  tab = open_page()
  tab.resize(each(1200, 390), 400)
  tab.click("Some days are different…")
  wait(1s)
  heading = tab.bounding_box(css("dialog h2"))
  sentence = css("dialog p", text: "A day's sleep is the one that you wake from on that day.")
  expect heading.y + heading.height <= tab.bounding_box(sentence).y
  tab.focus("Done")
  wait(1s)
  top = tab.bounding_box(css("dialog")).y
  expect tab.bounding_box(sentence).y < top <= tab.bounding_box(css("dialog h2")).y
}

const day_by_day = css("dialog.day-by-day")
const question = css("dialog:not(.day-by-day)")

fn open_with_roster() -> BrowserTab {
  tab = open_page()
  tab.click("Some days are different…")
  enter(tab, "Friday's work to", "13:00")
  enter(tab, "Sunday's sleep to", "10:00")
  tab
}

fn expect_question(tab: BrowserTab, days: Str) {
  expect tab.has_text(
    question,
    "The hours and breaks that you set for {days} would be lost for good.",
  )
}

test "Use the usual hours asks first, and either answer leaves Day by day open" {
  set_time_limit(120s)
  tab = open_with_roster()
  saved = tab.stored(:local, "plan")
  for is_escaped in [false, true, true] {
    tab.click("Use the usual hours")
    expect totals(tab) == ["2,046 h", "1,893 h"]
    expect_question(tab, "Fri and Sun")
    if is_escaped { tab.press("escape") } else { tab.click("Keep mine") }
    expect tab.is_visible(day_by_day) and not tab.is_visible(question)
    expect tab.stored(:local, "plan") == saved
  }

  tab.click("Use the usual hours")
  tab.click("Replace my hours")
  expect tab.is_visible(day_by_day) and totals(tab) == ["1,913 h", "1,806 h"]
}

test "with two weeks, only the one that's being edited loses its own hours" {
  set_time_limit(120s)
  (place, here, there) = each(("Lisbon", "1,913 h", "1,893 h"), ("Tromsø", "2,046 h", "1,806 h"))
  tab = open_with_roster()
  tab.click("Done")
  tab.click(week_switch)
  edit_week_in(tab, place)
  tab.click("Different on Fri and Sun…")
  tab.click("Use the usual hours")
  expect tab.has_text(question, "Use the usual hours every day in {place}?")
  tab.click("Replace my hours")
  expect totals(tab) == [here, there]
}

test "in a link's plan, the days of one's own plan keep their hours" {
  set_time_limit(120s)
  tab = open_with_short_friday()
  tab.visit(take_link(tab))
  tab.click("Different on Fri…")
  tab.click("Use the usual hours")
  tab.click("Replace my hours")
  expect totals(tab) == ["1,913 h", "1,806 h"]
  tab.click("Done")
  tab.click("Go to my own plan")
  expect tab.is_visible("Different on Fri…") and totals(tab) == ["2,124 h", "1,953 h"]
}

test "the question names each day that would lose anything, even one that's switched off" {
  set_time_limit(120s)
  short = Hours { from: 600, to: 660 }
  var sent = Plan.example()
  sent.schedule.days = [
    Day { is_workday: true, own_work: sent.schedule.work },
    Day { is_workday: true },
    Day { is_workday: true, own_break: :skipped },
    Day { is_workday: true, own_break: :taken(short) },
    Day { is_workday: false, own_work: short },
    Day { is_workday: false },
    Day { is_workday: false, own_break: :taken(short) },
  ]

  tab = open_page(address: link_to(sent))
  tab.click("Different on Mon, Wed and Thu…")
  tab.click("Use the usual hours")
  expect_question(tab, "Mon, Wed, Thu, Fri and Sun")
}

test "the question follows another tab's changes, and goes once it has nothing to ask" {
  set_time_limit(120s)
  (tab, other) = (open_with_roster(), open_page())
  tab.click("Use the usual hours")
  other.click("Different on Fri and Sun…")
  enter(other, "Monday's work to", "15:00")
  other.click("Done")
  expect_question(tab, "Mon, Fri and Sun")
  other.click("Start over")
  expect tab.is_visible(day_by_day) and not tab.is_visible(question)
  other.click("Undo")
  expect not tab.is_visible(question) and tab.value("Monday's work to") == "15:00"
}

test "the question goes if another tab switches its week off, and so can't wipe the first week" {
  set_time_limit(120s)
  (tab, other) = (open_with_roster(), open_page())
  tab.click("Done")
  tab.click(week_switch)
  tab.click("Different on Fri and Sun…")
  tab.click("Use the usual hours")
  expect_question(tab, "Fri and Sun")
  other.click(week_switch)
  expect tab.count(css("dialog")) == 0 and totals(tab) == ["2,046 h", "1,893 h"]
}
