// What the page tests share. The figures that they expect were worked out apart from this code,
// a minute at a time, from NOAA's formulas and the tz database.
import json
import test_tabs { BrowserTab, css }
import ./rules/plan { Plan }
import ./rules/samples { day_of }
import ./rules/schedule { Hours }

pub fn link_to(shared: Plan) -> Text {
  address: Href = "/?plan={json.encode(shared)}"
  "{address}"
}

// Where a date and an hour are in an hourglass whose top row is the first of `top_month`.
pub fn spot(
  tab: BrowserTab,
  side: Str,
  month: Int,
  day: Int,
  hour: F64,
  top_month: Int = 7,
) -> (F64, F64) {
  box = tab.bounding_box(css("#{side} .hourglass"))
  row = F64((day_of(month, day) - day_of(top_month, 1)).floor_mod(365)) + 0.5
  (34.0 + (box.width - 44.0) * hour / 24.0, 22.0 + (box.height - 154.0) * row / 365.0)
}

pub fn is_golden(
  tab: BrowserTab,
  side: Str,
  month: Int,
  day: Int,
  hour: F64,
  top_month: Int = 7,
) -> Bool {
  (x, y) = spot(tab, side, month, day, hour, top_month: top_month)
  tab.color_at(css("#{side} .glass"), x, y).r > 240
}

// Sleep's curtain is blue, and work's slats are brown.
pub fn shutter_at(tab: BrowserTab, month: Int, day: Int, hour: F64, side: Str = "here") -> Text {
  (x, y) = spot(tab, side, month, day, hour)
  color = tab.color_at(css("#{side} .shutters"), x, y)
  if color.a < 100 { "open" } else if color.b > color.r { "sleep" } else { "work" }
}

pub fn enter(tab: BrowserTab, field: Str, text: Str) {
  tab.type(field, text)
  tab.press("enter")
}

pub fn move_to(tab: BrowserTab, city: Str) { enter(tab, "Moving to", city) }

// The sun doesn't set in Tromsø's June, so its jar has all of the free time in 22 workdays and 8
// days off. That's 278 hours at first, and a change to it is easy to work out by hand.
pub fn june_in_tromso(tab: BrowserTab) -> Int? {
  tab.texts(css("#there .jar-labels b"))[11].to_int()
}

pub fn totals(tab: BrowserTab) -> List<Text> { tab.texts(css(".total b")) }

pub fn suggested(tab: BrowserTab) -> List<Text> { tab.texts(css(".suggestion strong")) }

pub fn enter_hours(tab: BrowserTab, name: Str, from: Str, to: Str) {
  enter(tab, "{name} from", from)
  enter(tab, "{name} to", to)
}

pub fn enter_both_sleeps(tab: BrowserTab, from: Str, to: Str) {
  for day in ["a workday", "a day off"] { enter_hours(tab, "Sleep before {day}", from, to) }
}

pub const week_switch = "My week would be different there"

pub fn edit_week_in(tab: BrowserTab, place: Str) {
  tab.click(css("#controls [role=tab]", text: place))
}

// The example, with a shorter workday in Tromsø, a shorter journey and a break.
pub fn offer() -> Plan {
  var offered = Plan.example(), week = Plan.example().week(:there)
  week.schedule.work = Hours { from: 8 * 60, to: 15 * 60 + 30 }
  week.schedule.commute = 15
  week.schedule.usual_break = Hours { from: 11 * 60 + 30, to: 12 * 60 }
  offered.switch_second_week(true)
  offered.set_week(:there, week)
  offered
}

pub fn night_worker() -> Plan {
  var nights = Plan.example()
  nights.schedule.work = Hours { from: 23 * 60, to: 5 * 60 }
  nights.schedule.workday_sleep = Hours { from: 9 * 60, to: 16 * 60 }
  nights.schedule.day_off_sleep = nights.schedule.workday_sleep
  nights
}
