// Somewhere to live.
import json { Json }
import ./almanac { Almanac }
import ./calendar { Calendar }
import ./clocks { Clocks }
import ./sun { Latitude, Longitude, Track }

pub data Place is Json { latitude: Latitude, longitude: Longitude, clocks: Clocks }

pub fn Place.track(self, calendar: Calendar) -> Track {
  Track(@latitude, @longitude, calendar, @clocks.in_year(calendar).utc_offset)
}

pub fn Place.almanac(self, calendar: Calendar) -> Almanac {
  claim result.calendar == calendar and result.clock == @clocks.in_year(calendar)
  claim every minute in 0..calendar.minute_count() {
    result.is_light[minute] == @track(calendar).is_up(minute)
  }

  Almanac(calendar, @clocks.in_year(calendar), @track(calendar))
}

pub fn Place.is_southern(self) -> Bool { @latitude < 0.0 }

// How far noon on the standard clock is from the sun's noon, in either direction.
pub fn Place.hours_off_sun(self) -> F64 {
  ahead = F64(@clocks.standard_offset) / 60.0 - @longitude / 15.0
  ((ahead + 12.0).floor_mod(24.0) - 12.0).abs()
}
