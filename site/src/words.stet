// How the page writes its places, dates, times and amounts.
import time
import ./rules/calendar { Calendar, Month, Period, Weekday }
import ./rules/cities
import ./rules/difference { whole_hours }
import ./rules/place { Place }
import ./rules/plan { Plan, Side }

pub const weekday_names = [
  "Monday", "Tuesday", "Wednesday", "Thursday", "Friday", "Saturday", "Sunday",
]

// As in "Mon, Tue and Fri".
pub fn weekday_list(days: [Weekday]) -> Text {
  var names: List<Text> = days.map(day => weekday_names[day].first_bytes(3))
  last = names.pop() else return ""
  if names.is_empty() { last } else { "{names.join(", ")} and {last}" }
}

pub fn month_name(month: Month) -> Text { time.month_names[month - 1] }

pub fn short_month(month: Month) -> Text { month_name(month).first_bytes(3) }

pub fn date(calendar: Calendar, day: Int) -> Text {
  weekday = weekday_names[calendar.weekday(day)].first_bytes(3)
  "{weekday} {calendar.date(day).day} {short_month(calendar.date(day).month)}"
}

pub fn period(calendar: Calendar, days: Period) -> Text {
  if days == calendar.whole_year() { return "a year" }
  (first, last) = (calendar.date(days.first), calendar.date(days.last))
  "from {month_name(first.month)} to {month_name(last.month)}"
}

pub fn time_of_day(minutes: Int) -> Text {
  "{(minutes / 60).zero_pad(2)}:{(minutes % 60).zero_pad(2)}"
}

pub fn utc_offset(minutes: Int) -> Text {
  if minutes == 0 { return "UTC" }
  whole = "UTC{if minutes < 0 { "−" } else { "+" }}{minutes.abs() / 60}"
  if minutes % 60 == 0 { whole } else { "{whole}:{(minutes.abs() % 60).zero_pad(2)}" }
}

pub fn latitude(place: Place) -> Text {
  "{place.latitude.abs().to_fixed(1)}°{if place.is_southern() { "S" } else { "N" }}"
}

pub fn coordinates(place: Place) -> Text {
  side = if place.longitude < 0.0 { "W" } else { "E" }
  "{latitude(place)} {place.longitude.abs().to_fixed(1)}°{side}"
}

pub fn place_name(place: Place) -> Text { cities.at(place)?.name else coordinates(place) }

// Two jobs may be in one city, and their weeks still have to be told apart.
pub fn side_name(plan: Plan, side: Side) -> Text {
  name = place_name(plan.place(side))
  if place_name(plan.here) != place_name(plan.there) { return name }
  "{name} ({if side == :here { "now" } else { "new" }})"
}

// As in " in Tromsø". With one week there's no need to say, so it's empty.
pub fn in_place(plan: Plan, side: Side) -> Text {
  if plan.has_two_weeks() { " in {side_name(plan, side)}" } else { "" }
}

// A few minutes of sun aren't rounded down to none.
pub fn hours(minutes: Int) -> Text {
  if 0 < minutes < 30 { "<1" } else { whole_hours(minutes).with_commas() }
}

// As in "1 h 30 min".
pub fn length(minutes: Int) -> Text {
  if minutes < 60 { return "{minutes} min" }
  whole = "{(minutes / 60).with_commas()} h"
  if minutes % 60 == 0 { whole } else { "{whole} {minutes % 60} min" }
}

// As in "5 h 00 min", which lines up in a column.
pub fn exact_length(minutes: Int) -> Text {
  "{(minutes / 60).with_commas()} h {(minutes % 60).zero_pad(2)} min"
}

pub fn shift(minutes: Int) -> Text {
  if minutes == 0 { return "usual hours" }
  "{length(minutes.abs())} {if minutes < 0 { "earlier" } else { "later" }}"
}
