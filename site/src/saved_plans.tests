// The plan that's kept in the browser's storage, even when that's full, old or damaged.
import json
import test_tabs { css }
import ./rules/plan { Plan }
import ./rules/samples { old_example }
import ./testing/controls { leave_link_by, move_to, week_switch }
import ./testing/figures { june_in_tromso }
import ./testing/plans { link_to_oslo }
import ./testing/pointers { open_page }

with test_tabs

test "a plan outlasts a reload, and two tabs build on each other's changes" {
  set_time_limit(120s)
  (first, second) = (open_page(), open_page())
  first.click("Friday")
  second.click("Monday")
  first.reload()
  expect june_in_tromso(first) == 278 + 2 * 34 and june_in_tromso(second) == 278 + 2 * 34
}

test "the page still works when nothing can be saved" {
  set_time_limit(120s)
  tab = open_page()
  tab.set_storage_full(true)
  tab.click("Friday")
  tab.click("Monday")
  expect june_in_tromso(tab) == 278 + 2 * 34
}

test "an old saved plan opens with no break and one week" {
  set_time_limit(120s)
  tab = open_page()
  tab.store(:local, "plan", old_example.replace("1020", "960"), is_heard: false)
  tab.reload()
  expect june_in_tromso(tab) == 278 + 22
  expect not tab.is_checked(week_switch) and not tab.is_checked("Break")
}

const unread_notice = "Your saved plan couldn't be read, so this is the example."

test "a saved plan that can't be read says so, until a plan is saved" {
  set_time_limit(120s)
  tab = open_page()
  expect not tab.is_visible(unread_notice)
  move_to(tab, "Oslo")
  cut = (tab.stored(:local, "plan") else "").first_bytes(60)
  tab.store(:local, "plan", cut, is_heard: false)
  tab.reload()
  expect tab.is_visible(unread_notice)
  expect tab.value("Living in") == "Lisbon" and tab.value("Moving to") == "Tromsø"
  tab.click("Friday")
  expect not tab.is_visible(unread_notice)
  tab.reload()
  expect not tab.is_visible(unread_notice) and tab.stored(:local, "plan.unread") == cut
}

test "the notice shows just while the example stands in for a plan that can't be read" {
  set_time_limit(300s)
  good = json.encode(Plan.example())
  damaged: Text = each("", "null", "\{}", good.replace("69.65", "169.65"))
  tab = open_page()
  for (text, is_unread) in [(copy damaged, true), (copy good, false), (copy damaged, true)] {
    tab.store(:local, "plan", text)
    expect tab.is_visible(unread_notice) == is_unread
  }

  tab.visit("/?plan=cut")
  expect tab.is_visible(unread_notice) and tab.has_text(css("main"), "That link couldn't be read.")
  tab.visit(link_to_oslo())
  tab.click("Friday")
  expect not tab.is_visible(unread_notice)
  leave_link_by(tab, "Go to my own plan")
  expect tab.is_visible(unread_notice) and tab.stored(:local, "plan") == damaged
  tab.back()
  tab.click("Save it in place of mine")
  expect not tab.is_visible(unread_notice) and tab.value("Moving to") == "Oslo"
  expect tab.stored(:local, "plan.unread") == damaged
}

test "a plan that's been changed isn't called the example, even if it couldn't be saved" {
  set_time_limit(120s)
  tab = open_page()
  tab.store(:local, "plan", "cut")
  tab.set_storage_full(true)
  expect tab.is_visible(unread_notice)
  tab.click("Friday")
  expect june_in_tromso(tab) == 278 + 34 and not tab.is_visible(unread_notice)
}
