// What the clock on the wall reads at each minute of a year.
//
// A "minute" is a real one, counted from the local midnight that begins the year. A "reading" is
// counted in the same way but by the clock, so one hour of readings is skipped and one comes twice.
import json { Json }
import ./calendar { Calendar, Month, minutes_per_day }

const hour = 60

// Minutes ahead of UTC.
pub type UtcOffset = Int where -12 * hour <= it <= 14 * hour

pub table Changes | label: Str {
  unchanging      | "No clock changes"
  europe          | "European summer time"
  north_america   | "North American daylight saving"
  australia       | "Australian daylight saving"
  new_zealand     | "New Zealand daylight saving"
  always_summer   | "Summer time all year"
  own_dates       | "Summer time on my own dates"
}

pub type DayOfMonth = Int where 1 <= it <= 31

// A day past the end of its month stands for the month's last.
pub data Anniversary is Json { month: Month, day: DayOfMonth }

// How a place sets its clocks. The two dates only matter with `:own_dates`.
pub data Clocks is Json {
  standard_offset: UtcOffset,
  changes: Changes,
  forward_on: Anniversary = Anniversary { month: 3, day: 28 },
  back_on: Anniversary = Anniversary { month: 10, day: 31 },
}

// One year of a clock. It begins `utc_offset` ahead of UTC, and is moved by `jump` for the minutes
// in `from..to`. The jump is backward in the south, where a year begins in summer time.
pub data WallClock {
  minute_count: Int,
  utc_offset: Int,
  from: Int = hour,
  to: Int = hour,
  jump: Int = 0,
} where hour <= from <= to <= minute_count - hour and -hour <= jump <= hour

pub fn WallClock.reading(self, minute: Int) -> Int {
  // A clock change never pushes a minute out of its year.
  claim if 0 <= minute < @minute_count { 0 <= result < @minute_count }

  if @from <= minute < @to { minute + @jump } else { minute }
}

pub fn Clocks.in_year(self, calendar: Calendar) -> WallClock {
  claim never panics
  claim result.minute_count == calendar.minute_count()

  // A clock is always on standard time, or an hour ahead of it.
  claim every minute in 0..calendar.minute_count() {
    ahead = result.utc_offset + result.reading(minute) - minute - @standard_offset
    ahead == 0 and @changes != :always_summer or ahead == 60 and @changes != :unchanging
  }

  standard = WallClock { minute_count: calendar.minute_count(), utc_offset: @standard_offset }
  summer = WallClock { ..standard, utc_offset: @standard_offset + hour }
  if @changes == :always_summer { return summer }
  (forward, back) = @summer_time(calendar) else return standard
  if forward <= back {
    return WallClock { ..standard, from: forward, to: back, jump: hour }
  }

  // This year began an hour before standard midnight, so each change is an hour further into it.
  WallClock { ..summer, from: back + hour, to: forward + hour, jump: -hour }
}

// When summer time begins and ends, as the readings of a clock that stays on standard time.
fn Clocks.summer_time(self, calendar: Calendar) -> (Int, Int)? {
  match @changes {
    :unchanging | :always_summer => none
    :europe => {
      // All of Europe changes together, at 01:00 UTC.
      local = hour + @standard_offset
      (at(calendar.last_sunday(3), local), at(calendar.last_sunday(10), local))
    }
    :north_america => (at(calendar.first_sunday(3) + 7), at(calendar.first_sunday(11), time: hour))
    :australia => (at(calendar.first_sunday(10)), at(calendar.first_sunday(4)))
    :new_zealand => (at(calendar.last_sunday(9)), at(calendar.first_sunday(4)))
    :own_dates => (at(@forward_on.day_in(calendar)), at(@back_on.day_in(calendar)))
  }
}

fn at(day: Int, time: Int = 2 * hour) -> Int { day * minutes_per_day + time }

pub fn Anniversary.day_in(self, calendar: Calendar) -> Int {
  month = calendar.month(@month)
  min(month.first + @day - 1, month.last)
}
