import test_tabs { css }
import ../rules/plan { Plan }
import ../testing/controls {
  enter, enter_both_sleeps, enter_hours, move_to, try_suggestion, week_switch,
}
import ../testing/figures { totals }
import ../testing/plans { link_to, offer }
import ../testing/pointers { open_page }

with test_tabs

const second_line = css(".headline span.muted")
const runs = css(".headline small")

test "the headline, the totals and the facts compare the two places" {
  set_time_limit(120s)
  tab = open_page()
  expect tab.texts(css(".headline")) == [
    "Moving from Lisbon to Tromsø would cost you 107 hours of free sun a year. The sun is up for 142 hours longer there, but not when you're free. Your longest run with no free sun would be 48 days there, and is 0 now.",
  ]
  expect totals(tab) == ["1,913 h", "1,806 h"]
  expect tab.texts(css("#here .facts b")) == ["43%", "0 days", "0"]
  expect tab.texts(css("#there .facts b")) == ["39%", "89 days", "48"]
}

test "the headline also tells of a move that gains sun, or changes nothing" {
  set_time_limit(120s)
  tab = open_page()
  move_to(tab, "Lisbon")
  expect tab.has_text(
    css(".headline"),
    "would leave you as much free sun in a year as you have now.",
  )
  enter(tab, "Living in", "tromso")
  expect tab.texts(css(".headline")) == [
    "Moving from Tromsø to Lisbon would give you an extra 107 hours of free sun a year. Your darkest month would have 87 h, where it has 0 h now.",
  ]
}

test "the headline and the facts follow a shift that's being tried" {
  set_time_limit(120s)
  tab = open_page()
  tab.type("Try a shift", "120")
  expect tab.has_text(css(".headline"), "would cost you 145 hours")
  expect tab.texts(css("#here .facts b")) == ["47%", "0 days", "0"]
  expect tab.texts(css("#there .facts b")) == ["42%", "56 days", "48"]
}

test "in Oslo every weekend has sun, so no more than five days in a row have none" {
  set_time_limit(120s)
  tab = open_page()
  move_to(tab, "Oslo")
  expect tab.texts(css("#there .facts b"))[2] == "5" and tab.count(runs) == 0
}

test "a run of sunless days goes by next year's weekdays, and by the shift that's being tried" {
  set_time_limit(120s)
  tab = open_page()
  move_to(tab, "Longyearbyen")

  // This runs from Monday 25 October 2027 to Friday 18 February 2028. With free noons, only the
  // polar night is left.
  expect tab.texts(css("#there .facts b"))[2] == "117"
  tab.type("Later by up to", "4 h")
  tab.type("Try a shift", "240")
  expect tab.texts(css("#there .facts b"))[2] == "112"
}

test "a move that gains sun over the year still gives its long run without any" {
  set_time_limit(120s)
  tab = open_page()
  enter_hours(tab, "Work", "22:00", "06:00")
  enter_both_sleeps(tab, "08:00", "15:00")
  enter(tab, "Living in", "Sydney")
  move_to(tab, "Longyearbyen")
  expect tab.has_text(css(".headline"), "give you an extra 156 hours")
  expect tab.has_text(runs, "would be 126 days there, and is 0 now.")
}

test "the runs are only given if the new one is the longer" {
  set_time_limit(120s)
  tab = open_page()
  enter(tab, "Living in", "Oslo")
  expect tab.has_text(runs, "would be 48 days there, and is 5 now.")
  for city in ["Tromsø", "Longyearbyen"] {
    enter(tab, "Living in", city)
    expect tab.count(runs) == 0
  }
}

test "a run of seven days is given, and one of six isn't" {
  set_time_limit(120s)
  (latitude, run) = each((67.44, 6), (67.45, 7))

  // With no work, the run is the polar night, which is only days long this far south.
  var sent = Plan.example()
  sent.there.latitude = latitude
  sent.schedule.work.to = sent.schedule.work.from
  tab = open_page(address: link_to(sent))
  expect tab.texts(css("#there .facts b"))[2] == "{run}"
  expect tab.count(runs) == if run == 7 { 1 } else { 0 }
}

test "with the same week twice, the whole difference is the place's" {
  set_time_limit(120s)
  tab = open_page()
  tab.click(week_switch)
  expect tab.texts(second_line)
    == ["The place costs you 107 hours, and the new week makes no change."]
  expect tab.has_text(runs, "would be 48 days there, and is 0 now.")

  // The sun is up at lunchtime on all of Lisbon's 261 workdays.
  move_to(tab, "Lisbon")
  tab.click("Break")
  expect tab.texts(second_line)
    == ["The place makes no change, and the new week gives you 261 hours."]
}

test "the place's part goes by the present week and its trial, and each trial is named" {
  set_time_limit(120s)
  tab = open_page(address: link_to(offer()))
  expect tab.has_text(css(".headline"), "give you an extra 168 hours")
  expect tab.texts(second_line)
    == ["The place costs you 107 hours, and the new week gives you 275 hours."]
  try_suggestion(tab, "there")
  expect tab.texts(second_line) == [
    "The place costs you 107 hours, and the new week gives you 316 hours. That's with work 2 h later in Tromsø.",
  ]
  try_suggestion(tab, "here")
  expect tab.has_text(css(".headline"), "give you an extra 27 hours")
  expect tab.texts(second_line) == [
    "The place costs you 145 hours, and the new week gives you 172 hours. That's with work 2 h later in Lisbon and 2 h later in Tromsø.",
  ]
  try_suggestion(tab, "there")
  expect tab.texts(second_line) == [
    "The place costs you 145 hours, and the new week gives you 131 hours. That's with work 2 h later in Lisbon.",
  ]
}

test "moving back again, the place gives and the new week costs" {
  set_time_limit(120s)
  var back = Plan { ..offer(), here: offer().there, there: offer().here }
  back.set_week(:here, offer().week(:there))
  back.set_week(:there, offer().week(:here))
  tab = open_page(address: link_to(back))
  expect tab.has_text(css(".headline"), "would cost you 168 hours")
  expect tab.texts(second_line)
    == ["The place gives you 222 hours, and the new week costs you 390 hours."]
}
