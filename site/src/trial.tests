// When a trial ends by itself. two_weeks.tests has the same for a trial in each place.
import test_tabs
import ./testing/controls { enter }
import ./testing/figures { shift_shown, totals }
import ./testing/pointers { open_page }

with test_tabs

test "the slider stops at sleep, and a trial ends when its limit or the hours change" {
  set_time_limit(120s)
  tab = open_page()
  tab.press_in("Try a shift", "home")
  expect tab.value("Try a shift") == "-90"
  tab.type("Earlier by up to", "1 h")
  tab.type("Earlier by up to", "2 h")
  expect tab.value("Try a shift") == "0"
  tab.press_in("Try a shift", "right")
  expect shift_shown(tab) == "15 min later"
  enter(tab, "Work to", "16:00")
  expect shift_shown(tab) == "usual hours"
}

test "a shift that's being tried stops when another tab's change rules it out" {
  set_time_limit(120s)
  (first, second) = (open_page(), open_page())
  first.type("Try a shift", "-60")
  enter(second, "Sleep before a workday to", "08:00")
  expect shift_shown(first) == "usual hours"
  expect totals(first) == totals(second)

  // It doesn't come back by itself once it's possible again.
  enter(second, "Sleep before a workday to", "06:00")
  expect shift_shown(first) == "usual hours"
}

test "a trial outlasts just the changes that keep the week and allow it, whichever tab makes them" {
  set_time_limit(300s)
  (trying, other) = (open_page(), open_page())
  changing = if each(false, true) { other } else { trying }
  for (field, changed, usual, shown) in [
    ("Later by up to", "1 h", "2 h", "1 h earlier"),
    ("Moving to", "Oslo", "Tromsø", "1 h earlier"),
    ("Work to", "16:00", "17:00", "usual hours"),
    ("Earlier by up to", "45 min", "2 h", "usual hours"),
  ] {
    trying.type("Try a shift", "-60")
    for text in [changed, usual] {
      changing.type(field, text)
      changing.press(if field == "Moving to" { "enter" } else { "tab" })
      expect shift_shown(trying) == shown
    }
  }
}
