// Reads back what the page says. The figures that the tests expect were worked out apart from this
// code, a minute at a time, from NOAA's formulas and the tz database.
import json
import test_tabs { BrowserTab, css }
import ../rules/plan { Plan }

pub const warnings = css("#controls .alert")

pub fn totals(tab: BrowserTab) -> List<Text> { tab.texts(css(".total b")) }

pub fn suggested(tab: BrowserTab) -> List<Text> { tab.texts(css(".suggestion strong")) }

// The words above the slider, such as "1 h later".
pub fn shift_shown(tab: BrowserTab) -> Text { tab.texts(css("output")).join(", ") }

// As in "09:00 to 17:00".
pub fn hours_shown(tab: BrowserTab, name: Str) -> Text {
  "{tab.value("{name} from")} to {tab.value("{name} to")}"
}

// The sun doesn't set in Tromsø's June, so its jar has all of the free time in 22 workdays and 8
// days off. That's 278 hours at first, and a change to it is easy to work out by hand.
pub fn june_in_tromso(tab: BrowserTab) -> Int? {
  tab.texts(css("#there .jar-labels b"))[11].to_int()
}

pub fn saved_plan(tab: BrowserTab) -> Plan? {
  json.try_decode<Plan>(tab.stored(:local, "plan") else "")
}
