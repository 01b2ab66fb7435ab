// Somewhere to live.
import json { Json }
import ./almanac { Almanac }
import ./calendar { Calendar, minutes_per_day }
import ./clocks { Clocks }
import ./meter { spent_at }
import ./routine { Routine }
import ./sun { Latitude, Longitude, Track }

pub data Place is Json { latitude: Latitude, longitude: Longitude, clocks: Clocks }

pub fn Place.track(self, calendar: Calendar) -> Track {
  Track(@latitude, @longitude, calendar, @clocks.in_year(calendar).utc_offset)
}

pub fn Place.almanac(self, calendar: Calendar) -> Almanac {
  claim result.calendar == calendar and result.clock == @clocks.in_year(calendar)
  claim every minute in 0..calendar.minute_count() {
    result.is_light[minute] == @track(calendar).is_up(minute)
  }

  Almanac(calendar, @clocks.in_year(calendar), @track(calendar))
}

// The year's first minute of free sun is on this day, or it has none and this is the day after it.
spec fn is_first_sunny_day(year: Almanac, routine: Routine, day: Int) -> Bool {
  any first in 0..=year.is_light.size {
    every minute in 0..first { spent_at(year, routine, minute) != :sunny }
      and if first == year.is_light.size {
        day == year.calendar.day_count()
      } else {
        spent_at(year, routine, first) == :sunny and day == year.day_at(first)
      }
  }
}

// How many of a year's days go by before its first minute of free sun. This stops there, which is
// much quicker than making the year's almanac.
pub fn Place.days_before_free_sun(self, calendar: Calendar, routine: Routine) -> Size {
  claim if @almanac(calendar) returns year { is_first_sunny_day(year, routine, result) }

  (clock, track, activities) = (@clocks.in_year(calendar), @track(calendar), routine.activities())
  for minute in 0..calendar.minute_count() {
    invariant if @almanac(calendar) returns year {
      every earlier in 0..minute { spent_at(year, routine, earlier) != :sunny }
    }

    (day, time) = (clock.reading(minute) / minutes_per_day, clock.reading(minute) % minutes_per_day)
    is_free = activities[calendar.weekday(day) * minutes_per_day + time] == :free
    if is_free and track.is_up(minute) { return day }
  }

  calendar.day_count()
}

pub fn Place.is_southern(self) -> Bool { @latitude < 0.0 }

// How far noon on the standard clock is from the sun's noon, in either direction.
pub fn Place.hours_off_sun(self) -> F64 {
  ahead = F64(@clocks.standard_offset) / 60.0 - @longitude / 15.0
  ((ahead + 12.0).floor_mod(24.0) - 12.0).abs()
}
