import test_tabs { BrowserTab, css, open_blank_tab, wait }
import ./rules/plan { Plan, Side, Week }
import ./rules/schedule { Hours }
import ./testing/controls {
  enter, enter_hours, keep_button, move_to, travel, try_suggestion, week_switch,
}
import ./testing/figures { hours_shown, suggested, totals }
import ./testing/plans { link_to, offer }
import ./testing/pointers { open_page }
import ./words

with test_tabs

test "the page opens on an example" {
  set_time_limit(120s)
  tab = open_page()
  expect tab.name_of(css("#there .hourglass [role=img]")) == "A year of daylight in Tromsø"
}

test "README.md's example, of a move from London to Helsinki, comes out as it says" {
  set_time_limit(120s)
  tab = open_page()
  enter(tab, "Living in", "London")
  move_to(tab, "Helsinki")
  enter_hours(tab, "Work", "08:30", "16:30")
  expect totals(tab) == ["1,774 h", "1,896 h"]
  expect tab.has_text(css(".headline"), "would give you an extra 122 hours")
  tab.click("Best in winter")
  expect suggested(tab) == ["Start 2 h later, at 10:30.", "Start 2 h later, at 10:30."]
  expect tab.has_text(css("#here .suggestion"), "or about 131 hours.")
  expect tab.has_text(css("#there .suggestion"), "or about 72 hours.")
  try_suggestion(tab, "there")
  expect hours_shown(tab, "Work") == "08:30 to 16:30" and totals(tab) == ["1,979 h", "2,028 h"]
  tab.click(keep_button("there"))
  expect hours_shown(tab, "Work") == "10:30 to 18:30" and totals(tab) == ["1,979 h", "2,028 h"]
}

test "the small print says how a workday is measured, and which days an hourglass shows" {
  set_time_limit(120s)
  tab = open_page()
  expect tab.has_text(css("main footer"), "A workday's length is by the clock")
  expect tab.has_text(css("main footer"), "joins that year's December to its January")
}

// A test can't read the window's color, which the look only takes from the outermost element.
test "the night sky fills the window, even where the page doesn't" {
  set_time_limit(120s)
  expect open_page().count(css("body > .dark")) == 1
}

test "the page fits a phone, where a link leads down to the hours" {
  set_time_limit(120s)
  tab = open_page()
  tab.resize(340, 700)
  tab.click(css("#here summary"))
  expect not tab.overflows_horizontally(css("html"))
  expect tab.texts(css("thead th")).size == tab.texts(css("tbody tr:first-child > *")).size
  tab.click("Set your own hours")
  wait(1s)
  expect tab.bounding_box("Work from").y < 700.0
}

test "clicking and typing at random breaks nothing" {
  set_time_limit(300s)
  open_page(address: each("/", link_to(offer()))).run_random_steps(40)
}

test "the keys reach everything that has a tooltip" {
  set_time_limit(300s)

  // The buttons that pour again are hidden from a page that's kept still.
  tab = open_page(is_still: false)
  var reached = 0
  while not tab.is_focused("Copy a link") {
    tab.press("tab")
    if tab.count(css("[data-tip]:focus")) == 0 { continue }
    var tips = Set<Text>()
    tab.press("home")
    while not tips.has(tab.name_of(css(":focus"))) {
      tips.add(tab.name_of(css(":focus")))
      tab.press("right")
    }

    reached += tips.size
  }

  expect reached == tab.count(css("[data-tip]"))
}

fn expect_fields(tab: BrowserTab, week: Week) {
  var spans: List<(Text, Hours)> = [
    ("Work", week.schedule.work),
    ("Sleep before a workday", week.schedule.workday_sleep),
    ("Sleep before a day off", week.schedule.day_off_sleep),
  ]

  expect tab.is_checked("Break") == (week.schedule.usual_break is not none)
  if week.schedule.usual_break is some(hours) { spans.push(("Break", hours)) }
  for (name, hours) in spans {
    expect tab.value("{name} from") == words.time_of_day(hours.from)
    expect tab.value("{name} to") == words.time_of_day(hours.to)
  }

  expect tab.value(travel) == "{week.schedule.commute}"
  expect tab.value("Earlier by up to") == "{week.limits.earlier}"
  expect tab.value("Later by up to") == "{week.limits.later}"
}

test "the fields show whatever plan a link has" (sent: Plan) {
  set_time_limit(300s)
  tab = open_page(address: link_to(sent))
  for side in Side.all {
    place = sent.place(side)
    tab.click(css("#{side.name} summary"))
    expect tab.value("Latitude, °N").to_float() == place.latitude
    expect tab.value("Longitude, °E").to_float() == place.longitude
    expect tab.value("Standard time") == "{place.clocks.standard_offset}"
    expect tab.value("Clock changes") == place.clocks.changes.name
    tab.click(css("#{side.name} summary"))
  }

  expect tab.is_checked(week_switch) == sent.has_two_weeks()
  expect_fields(tab, Week { schedule: sent.schedule, limits: sent.limits })
  if sent.second is some(second) and second.is_on {
    tab.click(css("#controls [role=tab]:last-child"))
    expect_fields(tab, second.week)
  }
}

test "the year is the reader's own, on either side of New Year in UTC" {
  set_time_limit(120s)
  (zone, hours, year) = each(("Pacific/Auckland", 3, 2028), ("America/Anchorage", 20, 2027))
  tab = open_blank_tab()
  tab.set_time_zone(zone)
  tab.set_reduced_motion(true)
  tab.visit("/")

  // 305 days on, it's 09:00 UTC on 31 December.
  wait(24h * 305 + 1h * hours)
  tab.reload()
  expect tab.has_text(css("main > header"), "The sun of {year},")
}
