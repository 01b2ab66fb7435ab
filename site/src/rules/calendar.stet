// The days of one year, which are numbered from 0 on 1 January.
import time

pub const minutes_per_day = 1440
pub const minutes_per_week = 7 * minutes_per_day

// Monday is 0.
pub type Weekday = Int where 0 <= it < 7

pub const weekdays: [Weekday; 7] = [0, 1, 2, 3, 4, 5, 6]

// January is 1.
pub type Month = time.Month

const days_before_month = [0, 31, 59, 90, 120, 151, 181, 212, 243, 273, 304, 334, 365]

// Some days in a row, with both ends included. If `last` comes before `first`, the period wraps
// round New Year, as a northern winter does.
pub data Period { first: Int, last: Int }

pub fn Period.only(day: Int) -> Period {
  claim every other: Int { result.has(other) == (other == day) }

  Period { first: day, last: day }
}

pub fn Period.has(self, day: Int) -> Bool {
  if @first <= @last { @first <= day <= @last } else { day >= @first or day <= @last }
}

pub data Calendar { year: time.Year }

pub fn Calendar.next(self) -> Calendar { Calendar { year: @year + 1 } }

fn Calendar.leap_days(self) -> Int {
  if @year % 4 == 0 and (@year % 100 != 0 or @year % 400 == 0) { 1 } else { 0 }
}

pub fn Calendar.day_count(self) -> Int { 365 + @leap_days() }

pub fn Calendar.minute_count(self) -> Int { @day_count() * minutes_per_day }

fn Calendar.days_in_first(self, months: Int) -> Int {
  days_before_month[months] + (if months >= 2 { @leap_days() } else { 0 })
}

pub fn Calendar.whole_year(self) -> Period { Period { first: 0, last: @day_count() - 1 } }

pub fn Calendar.months(self, first: Month, last: Month) -> Period {
  Period { first: @days_in_first(first - 1), last: @days_in_first(last) - 1 }
}

pub fn Calendar.month(self, month: Month) -> Period { @months(month, month) }

pub proof fn each_day_is_in_one_month(calendar: Calendar, day: Int) {
  require 0 <= day < calendar.day_count()
  claim any month in 1..=12 { calendar.month(month).has(day) }
  claim every a in 1..=12 {
    every b in 1..a {
      not (calendar.month(a).has(day) and calendar.month(b).has(day))
    }
  }
}

pub fn Calendar.new_year(self) -> time.Date { time.Date { year: @year, month: 1, day: 1 } }

pub fn Calendar.date(self, day: Int) -> time.Date {
  time.Date.from_day_number(@new_year().day_number() + day)
}

pub fn Calendar.weekday(self, day: Int) -> Weekday {
  // Day number 0 is 1 January 1970, which was a Thursday.
  (@new_year().day_number() + day + 3).floor_mod(7)
}

pub fn Calendar.first_sunday(self, month: Month) -> Int {
  first = @month(month).first
  first + 6 - @weekday(first)
}

pub fn Calendar.last_sunday(self, month: Month) -> Int {
  last = @month(month).last
  last - (@weekday(last) + 1) % 7
}
