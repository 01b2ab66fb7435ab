// Copying a link, opening one, and saving its plan in place of one's own.
import json
import test_tabs { css }
import ./rules/cities
import ./rules/plan { Plan }
import ./rules/samples { old_example }
import ./rules/schedule { Hours }
import ./testing/controls { enter, leave_link_by, move_to, take_link, week_switch }
import ./testing/figures { june_in_tromso, saved_plan, totals }
import ./testing/plans { link_to_oslo, offer, open_with_saved }
import ./testing/pointers { open_page }

with test_tabs

test "a link shows its plan, and only replaces one's own when asked to" {
  set_time_limit(120s)
  tab = open_page()
  move_to(tab, "Oslo")
  link = take_link(tab)
  move_to(tab, "Bergen")
  tab.visit(link)
  expect tab.value("Moving to") == "Oslo"
  move_to(tab, "Kiruna")
  (button, kept) = each(("Go to my own plan", "Bergen"), ("Save it in place of mine", "Kiruna"))
  tab.click(button)
  if kept == "Kiruna" { tab.click("Replace my plan") }
  expect tab.value("Moving to") == kept
  tab.reload()
  expect tab.value("Moving to") == kept
}

test "a link carries the hours, the limits and the aim, as well as the places" {
  set_time_limit(120s)
  tab = open_page()
  enter(tab, "Living in", "Oslo")
  tab.click("Friday")
  tab.type("Later by up to", "1 h")
  tab.click("Best in winter")
  link = take_link(tab)
  tab.click("Start over")
  tab.visit(link)
  expect tab.value("Living in") == "Oslo" and june_in_tromso(tab) == 278 + 34
  expect tab.value("Later by up to") == "60"
  expect tab.attribute("Best in winter", "aria-pressed") == "true"
}

test "a link that's cut short or out of range says so" {
  set_time_limit(120s)
  text = json.encode(Plan.example())
  address: Href = "/?plan={each(Text(text[..40]), text.replace("69.65", "169.65"))}"
  tab = open_page(address: "{address}")
  expect tab.has_text(css(".link-notice"), "That link couldn't be read.")
  expect tab.value("Moving to") == "Tromsø"
}

const question = css("dialog")

test "saving a link's plan asks first, and names the plan that would be lost" {
  set_time_limit(120s)
  (tab, other) = (open_page(), open_page())
  move_to(tab, "Bergen")
  tab.visit(link_to_oslo())
  move_to(tab, "Kiruna")
  for is_escaped in [false, true] {
    tab.click("Save it in place of mine")
    expect other.value("Moving to") == "Bergen"
    expect tab.has_text(question, "from Lisbon to Bergen")
    if is_escaped { tab.press("escape") } else { tab.click("Keep mine") }
    expect tab.count(question) == 0
    expect tab.value("Moving to") == "Kiruna" and other.value("Moving to") == "Bergen"
  }

  tab.click("Save it in place of mine")
  tab.click("Replace my plan")
  for each_tab in [tab, other] {
    expect each_tab.value("Moving to") == "Kiruna"
    each_tab.reload()
    expect each_tab.value("Moving to") == "Kiruna"
  }
}

test "saving a link's plan doesn't ask if one's own is the example, or is the same" {
  set_time_limit(120s)
  (tab, other) = (open_page(), open_page())
  for _ in 0..2 {
    tab.visit(link_to_oslo())
    tab.click("Save it in place of mine")
    expect tab.count(question) == 0 and not tab.is_visible("Save it in place of mine")
    expect other.value("Moving to") == "Oslo"
  }
}

// Plans that each differ from the example in one part.
fn near_examples() -> List<Plan> {
  var plans = List.filled(8, Plan.example())
  plans[0].here.longitude = -9.0
  plans[1].there.clocks.changes = :unchanging
  plans[2].schedule.days[6].own_work = Hours { from: 600, to: 660 }
  plans[3].limits.later = 60
  plans[4].goal = :winter
  plans[5].schedule.usual_break = Hours { from: 720, to: 780 }
  plans[6].schedule.days[0].own_break = :skipped
  plans[7].switch_second_week(true)
  plans
}

test "any plan that would be lost is asked about, even if this tab missed its being saved" {
  set_time_limit(300s)
  (own, is_heard) = (each(near_examples()), each(true, false))
  tab = open_page(address: link_to_oslo())
  tab.store(:local, "plan", json.encode(own), is_heard: is_heard)
  tab.click("Save it in place of mine")
  expect saved_plan(tab) == own and tab.count(question) == 1
}

test "an old link opens as it did, and asks before it replaces a second week that's off" {
  set_time_limit(120s)
  tab = open_with_saved(offer())
  tab.click(week_switch)
  address: Href = "/?plan={old_example}"
  tab.visit("{address}")
  expect totals(tab) == ["1,913 h", "1,806 h"]
  expect not tab.is_checked(week_switch) and not tab.is_checked("Break")
  tab.click("Save it in place of mine")
  expect tab.has_text(question, "would be lost for good, and so would its second week.")
  expect saved_plan(tab)?.second?.week == offer().week(:there)
}

test "the question is about one's own plan as it is now, and only an answer replaces that" {
  set_time_limit(300s)
  (tab, other) = (open_page(), open_page())
  move_to(tab, "Bergen")
  tab.visit(link_to_oslo())
  tab.click("Save it in place of mine")
  for city in ["Kiruna", "Tromsø", "Oslo", "Paris"] {
    move_to(other, city)
    expect tab.has_text(question, "from Lisbon to {city}") and other.value("Moving to") == city
  }

  tab.click("Replace my plan")
  expect tab.count(question) == 0 and other.value("Moving to") == "Oslo"
}

test "going to one's own plan closes the question, and going back doesn't bring it up again" {
  set_time_limit(120s)
  tab = open_page()
  move_to(tab, "Bergen")
  tab.visit(link_to_oslo())
  leave_link_by(tab, "Go to my own plan")
  tab.back()
  tab.click("Save it in place of mine")
  expect tab.count(question) == 1
  tab.forward()
  expect tab.count(question) == 0 and tab.value("Moving to") == "Bergen"
  tab.back()
  expect tab.count(question) == 0 and tab.value("Moving to") == "Oslo"
  expect saved_plan(tab)?.there == cities.named("Bergen").place
}

test "one's own plan is asked about even if it couldn't be saved" {
  set_time_limit(120s)
  tab = open_page(address: link_to_oslo())
  tab.set_storage_full(true)
  leave_link_by(tab, "Go to my own plan")
  move_to(tab, "Bergen")
  tab.back()
  tab.click("Save it in place of mine")
  expect tab.has_text(question, "from Lisbon to Bergen")
}
