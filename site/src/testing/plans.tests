// Plans for the page tests to start from, and their links.
import json
import test_tabs { BrowserTab }
import ../rules/cities
import ../rules/plan { Plan }
import ../rules/schedule { Hours }
import ./pointers { open_page }

pub fn link_to(shared: Plan) -> Text {
  address: Href = "/?plan={json.encode(shared)}"
  "{address}"
}

pub fn link_to_oslo() -> Text {
  link_to(Plan { ..Plan.example(), there: cities.named("Oslo").place })
}

// The example, with a shorter workday in Tromsø, a shorter journey and a break.
pub fn offer() -> Plan {
  var offered = Plan.example(), week = Plan.example().week(:there)
  week.schedule.work = Hours { from: 8 * 60, to: 15 * 60 + 30 }
  week.schedule.commute = 15
  week.schedule.usual_break = Hours { from: 11 * 60 + 30, to: 12 * 60 }
  offered.switch_second_week(true)
  offered.set_week(:there, week)
  offered
}

pub fn night_worker() -> Plan {
  var nights = Plan.example()
  nights.schedule.work = Hours { from: 23 * 60, to: 5 * 60 }
  nights.schedule.workday_sleep = Hours { from: 9 * 60, to: 16 * 60 }
  nights.schedule.day_off_sleep = nights.schedule.workday_sleep
  nights
}

// The page, with `own` as its saved plan.
pub fn open_with_saved(own: Plan) -> BrowserTab {
  tab = open_page(address: link_to(own))
  tab.click("Save it in place of mine")
  tab
}
