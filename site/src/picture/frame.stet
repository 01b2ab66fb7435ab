// Where things go in an hourglass's picture, in CSS pixels. The clock runs from left to right, and
// the year from top to bottom, with a row for each day.
import ../rules/calendar { Calendar, Month, minutes_per_day }

pub const cap_height = 22.0

const left_margin = 34.0
const right_margin = 10.0
const room_for_jars = 132.0

pub data Frame { width: F64, height: F64, calendar: Calendar, first_month: Month }

pub fn Frame.left(self) -> F64 { left_margin }
pub fn Frame.right(self) -> F64 { @width - right_margin }
pub fn Frame.top(self) -> F64 { cap_height }
pub fn Frame.bottom(self) -> F64 { @height - room_for_jars }
pub fn Frame.glass_width(self) -> F64 { @right() - @left() }
pub fn Frame.glass_height(self) -> F64 { @bottom() - @top() }

pub fn Frame.x(self, time: Int) -> F64 {
  @left() + @glass_width() * F64(time) / F64(minutes_per_day)
}

// The top edge of a row.
pub fn Frame.y(self, row: Int) -> F64 { @top() + @glass_height() * F64(row) / F64(@row_count()) }

pub fn Frame.row_count(self) -> Int { @calendar.day_count() }

fn Frame.first_day(self) -> Int { @calendar.month(@first_month).first }

pub fn Frame.day_in(self, row: Int) -> Int { (@first_day() + row) % @row_count() }

pub fn Frame.row_of(self, day: Int) -> Int { (day - @first_day()).floor_mod(@row_count()) }

pub fn Frame.middle_of(self, day: Int) -> F64 { (@y(@row_of(day)) + @y(@row_of(day) + 1)) / 2.0 }
