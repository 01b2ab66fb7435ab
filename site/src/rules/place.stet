// Somewhere to live.
import json { Json }
import ./almanac { Almanac }
import ./calendar { Calendar }
import ./clocks { Clocks }
import ./sun { Latitude, Longitude, Track }

pub data Place is Json { latitude: Latitude, longitude: Longitude, clocks: Clocks }

pub fn Place.track(self, calendar: Calendar) -> Track {
  Track(@latitude, @longitude, calendar, @clocks.in_year(calendar).utc_offset)
}

pub fn Place.almanac(self, calendar: Calendar) -> Almanac {
  Almanac(calendar, @clocks.in_year(calendar), @track(calendar))
}

pub fn Place.is_southern(self) -> Bool { @latitude < 0.0 }
