// Finds a date and an hour in an hourglass, to point there or to see what's painted.
import test_tabs { BrowserTab, css }
import ../rules/samples { day_of }

// Where a date and an hour are in an hourglass whose top row is the first of `top_month`.
pub fn spot(
  tab: BrowserTab,
  side: Str,
  month: Int,
  day: Int,
  hour: F64,
  top_month: Int = 7,
) -> (F64, F64) {
  box = tab.bounding_box(css("#{side} .hourglass"))
  row = F64((day_of(month, day) - day_of(top_month, 1)).floor_mod(365)) + 0.5
  (34.0 + (box.width - 44.0) * hour / 24.0, 22.0 + (box.height - 154.0) * row / 365.0)
}

pub fn point_at_day(tab: BrowserTab, side: Str, month: Int, day: Int, hour: F64 = 12.0) {
  (x, y) = spot(tab, side, month, day, hour)
  tab.point_at(css("#{side} .hourglass"), x, y)
}

pub fn is_golden(
  tab: BrowserTab,
  side: Str,
  month: Int,
  day: Int,
  hour: F64,
  top_month: Int = 7,
) -> Bool {
  (x, y) = spot(tab, side, month, day, hour, top_month: top_month)
  tab.color_at(css("#{side} .glass"), x, y).r > 240
}

// Sleep's curtain is blue, and work's slats are brown.
pub fn shutter_at(tab: BrowserTab, month: Int, day: Int, hour: F64, side: Str = "here") -> Text {
  (x, y) = spot(tab, side, month, day, hour)
  color = tab.color_at(css("#{side} .shutters"), x, y)
  if color.a < 100 { "open" } else if color.b > color.r { "sleep" } else { "work" }
}
