// Where things go in an hourglass's picture, in CSS pixels. The clock runs from left to right, and
// the year from top to bottom, with a row for each day.
import ../rules/calendar { Calendar, Month, minutes_per_day }

pub const cap_height = 22.0
pub const base_height = 10.0
pub const jar_height = 72.0

const left_margin = 34.0
const right_margin = 10.0
const room_for_jars = 132.0

pub data Point { x: F64, y: F64 }

pub fn Point.beside(self, distance: F64) -> Point { Point { x: @x + distance, y: @y } }

// Part of the way along an S-shaped curve, which sets out and arrives heading straight down.
pub fn Point.toward(self, end: Point, part: F64) -> Point {
  across = part * part * (3.0 - 2.0 * part)
  down = 2.0 * part - across
  Point { x: @x + (end.x - @x) * across, y: @y + (end.y - @y) * down }
}

pub data Frame { width: F64, height: F64, calendar: Calendar, first_month: Month }

pub fn Frame.left(self) -> F64 { left_margin }
pub fn Frame.right(self) -> F64 { @width - right_margin }
pub fn Frame.top(self) -> F64 { cap_height }
pub fn Frame.bottom(self) -> F64 { @height - room_for_jars }
pub fn Frame.glass_width(self) -> F64 { @right() - @left() }
pub fn Frame.glass_height(self) -> F64 { @bottom() - @top() }

pub fn Frame.x(self, time: Int) -> F64 {
  @left() + @glass_width() * F64(time) / F64(minutes_per_day)
}

// The top edge of a row.
pub fn Frame.y(self, row: Int) -> F64 { @top() + @glass_height() * F64(row) / F64(@row_count()) }

pub fn Frame.row_count(self) -> Int { @calendar.day_count() }

fn Frame.first_day(self) -> Int { @calendar.month(@first_month).first }

pub fn Frame.day_in(self, row: Int) -> Int { (@first_day() + row) % @row_count() }

pub fn Frame.row_of(self, day: Int) -> Int { (day - @first_day()).floor_mod(@row_count()) }

pub fn Frame.middle_of(self, day: Int) -> F64 { (@y(@row_of(day)) + @y(@row_of(day) + 1)) / 2.0 }

// The light leaves the glass here.
pub fn Frame.spout(self) -> Point {
  Point { x: @x(minutes_per_day / 2), y: @bottom() + base_height }
}

// The jars stand in a row below the glass, in the same order as its months.
pub fn Frame.month_in(self, jar: Int) -> Month { (@first_month - 1 + jar) % 12 + 1 }

pub fn Frame.jar_of(self, month: Month) -> Int { (month - @first_month).floor_mod(12) }

// Each day has one row, and each month has one jar.
pub proof fn each_has_its_place(frame: Frame, index: Int, month: Month) {
  require 0 <= index < frame.calendar.day_count()
  claim frame.day_in(frame.row_of(index)) == index and frame.row_of(frame.day_in(index)) == index
  claim 0 <= frame.jar_of(month) < 12 and frame.month_in(frame.jar_of(month)) == month
}

pub fn Frame.jar_width(self) -> F64 { @glass_width() / 12.0 * 0.8 }

pub fn Frame.mouth_of(self, jar: Int) -> Point {
  Point { x: @left() + @glass_width() * (F64(jar) + 0.5) / 12.0, y: @height - jar_height - 2.0 }
}
